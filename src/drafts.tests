import ./edits { Edit }

fn draft_of(proposed: [Edit]) -> Draft {
  var released = Catalog.new()
  for theme in ["natal", "noite"] { released.add_theme(theme, catalog.base) }
  edits.apply(released, proposed)
}

fn add(theme: Name) -> Edit { :add_theme(edits.PlaceTheme { theme }) }
fn remove(theme: Name) -> Edit { :remove_theme(edits.RemoveTheme { theme }) }
fn rename(theme: Name, to: Name) -> Edit { :rename_theme(edits.RenameTheme { theme, to }) }

test "the example at the top of drafts.stet" {
  steps: List<(Edit, Name?)> = [
    (remove("natal"), none),
    (rename("noite", "natal"), "noite"),
    (remove("natal"), none),
    (add("natal"), "noite"),
    (rename("natal", "festas"), none),
    (add("natal"), "natal"),
  ]

  for at, (_, origin) in steps {
    expect draft_of(steps[..at + 1].map(step => copy step.0)).origin("natal") == origin
  }
}

test "a new theme has no origin, unless it ends under the name of a released one that's gone" {
  expect draft_of([add("verao")]).origin("verao") is none
  expect draft_of([rename("natal", "festas"), add("natal")]).origin("natal") is none
  expect draft_of([add("novo"), remove("natal"), rename("novo", "natal")]).origin("natal")
    == "natal"
}
