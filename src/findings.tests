import ./catalog { Name, base }
import ./drafts { Draft }
import ./edit_lines { add_theme, add_token, remove_token, rename_token, set_value }
import ./samples { edited, sample }

fn named(draft: Catalog, tokens: Set<TokenId>) -> Text {
  names = draft.names()
  tokens.map(token => copy names[token]).sorted().join(" ")
}

fn changed_in(theme: Name, lines: Str) -> Text {
  draft = edited(sample(), lines)
  named(draft, changed(aliases.resolve(sample(), theme), aliases.resolve(draft, theme)))
}

test "a change reaches through aliases, as far as a theme that overrides it" {
  softer = set_value("black", "#222")
  expect changed_in(base, softer) == "black text"
  expect changed_in("dark", softer) == "black surface"
  expect changed_in("natal", softer) == ""
}

test "another way to the same value is no change, and losing a value is one" {
  expect changed_in(base, set_value("text", "#000000FF")) == ""
  expect changed_in(base, rename_token("black", "ink")) == ""
  expect changed_in(base, remove_token("black")) == "black text"
}

test "a pair is measured in the theme's own colors" {
  var draft = sample()
  pair = Pair { text: draft.reserve("text"), background: draft.reserve("surface") }
  expect low_contrast(aliases.resolve(draft, "dark"), pair, 21) is none
  expect low_contrast(aliases.resolve(draft, "natal"), pair, 21)?.ratio == 14.25
}

fn on_white(text: Str, alpha: u8 = 255) -> Measured {
  ink = colors.parse(text) else panic("the tests' colors are valid")
  background = colors.rgb(255, 255, 255).with_alpha(alpha)
  Measured { text: ink, background, surface: none, ratio: contrast.ratio(ink, background) }
}

test "a pair is worse if it's new, if its ratio falls, or if it changes and can't be measured" {
  expect is_worse(none, on_white("#999"))
  expect is_worse(on_white("#999"), on_white("#aaa"))
  expect not is_worse(on_white("#999"), on_white(each("#999", "#888")))
  expect is_worse(on_white("#999"), on_white("#999", alpha: 128))
  expect not is_worse(on_white("#999", alpha: 128), on_white("#999", alpha: 128))
}

test "a component's need is a use, and so is a used token's alias in any theme" {
  var draft = sample()
  expect named(draft, unused(draft, Set())) == "black gap surface text white"
  needs = Set.of([Need { token: draft.reserve("black"), kind: :color }])
  expect named(draft, unused(draft, needs)) == "gap surface text white"
  draft = edited(draft, set_value("black", `{text}`, theme: "natal"))
  expect named(draft, unused(draft, needs)) == "gap surface"
}

test "tokens that point to each other in different themes are unused, until one is needed" {
  draft = edited(
    Catalog.new(),
    add_theme("dark")
      + add_token("sun", "color", "#fc0")
      + add_token("moon", "color", `{sun}`)
      + set_value("moon", "#ccc", theme: "dark")
      + set_value("sun", `{moon}`, theme: "dark"),
  )

  expect faults.approve(Draft(draft), faults.Needs {}) is not none
  expect named(draft, unused(draft, Set())) == "moon sun"
  need = Need { token: draft.ids[each("sun", "moon")], kind: :color }
  expect unused(draft, Set.of([need])).is_empty()
}
