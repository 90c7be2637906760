import ./catalog { Catalog, base }

// Each is a theme and its parent.
fn with_themes(themes: [(Name, Name)]) -> Catalog {
  var draft = Catalog.new()
  for (name, parent) in themes { draft.add_theme(name, parent) }
  draft
}

test "the nearest theme that defines a token wins" {
  var draft = with_themes([("natal", "dark"), ("dark", base), ("junina", base)])
  draft.add_token("ink", :color)
  ink = draft.reserve("ink")
  black = Definition.alias(draft.reserve("black"))
  white = Definition.alias(draft.reserve("white"))
  draft.define("ink", "dark", white)
  expect definitions_in(draft.themes, base).is_empty()

  draft.define("ink", base, black)
  expect definitions_in(draft.themes, "natal").get(ink) == white
  expect definitions_in(draft.themes, "junina").get(ink) == black

  draft.define("ink", "dark", none)
  expect definitions_in(draft.themes, "natal").get(ink) == black
}

test "a line of parents ends at the base, a loop or a missing theme" {
  expect ancestry(with_themes([("a", "b"), ("b", base)]).themes, "a") == :rooted
  expect ancestry(with_themes([("a", "a")]).themes, "a") == :looped
  expect ancestry(with_themes([("a", "b"), ("b", "c"), ("c", "b")]).themes, "a") == :looped
  expect ancestry(with_themes([("a", "b"), ("b", "c")]).themes, "a") == :missing("c")
}

test "a lineage has base, and the themes that exist in the line of parents" {
  draft = with_themes([("a", "b"), ("b", base), ("c", "d"), ("d", "c"), ("e", "gone")])
  for (theme, expected) in [
    ("base", "base"),
    ("a", "a b base"),
    ("b", "b base"),
    ("c", "base c d"),
    ("e", "base e"),
    ("gone", ""),
  ] {
    expect lineage(draft.themes, theme).keys().sorted().join(" ") == expected
  }
}
