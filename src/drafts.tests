import ./edit_lines { add_theme, remove_theme, rename_theme }
import ./samples { drafted, edited }

fn draft_of(lines: Str) -> Draft {
  drafted(edited(Catalog.new(), add_theme("natal") + add_theme("noite")), lines)
}

test "the example at the top of drafts.stet" {
  steps: List<(Text, Name?)> = [
    (remove_theme("natal"), none),
    (rename_theme("noite", "natal"), "noite"),
    (remove_theme("natal"), none),
    (add_theme("natal"), "noite"),
    (rename_theme("natal", "festas"), none),
    (add_theme("natal"), "natal"),
  ]

  for at, (_, origin) in steps {
    expect draft_of(steps[..at + 1].map(step => copy step.0).join("")).origin("natal") == origin
  }
}

test "a new theme has no origin, unless it ends under the name of a released one that's gone" {
  expect draft_of(add_theme("verao")).origin("verao") is none
  expect draft_of(rename_theme("natal", "festas") + add_theme("natal")).origin("natal") is none
  expect draft_of(add_theme("novo") + remove_theme("natal") + rename_theme("novo", "natal"))
      .origin("natal")
    == "natal"
}
