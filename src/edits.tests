import ./aliases
import ./edit_lines { add_token, remove_theme, remove_token, rename_token, set_parent, unset_value }
import ./samples { edited, sample }

fn value_of(draft: Catalog, token: Name, theme: Name) -> Text? {
  :value(value) = try aliases.resolve(draft, theme).get(try draft.token(token)) else return none
  "{value}"
}

test "an alias is written in braces" {
  expect Written.read("\{color.brand}") == Written.alias("color.brand")
  expect "{Written.alias("color.brand")}" == `{color.brand}`
  expect Written.read(each(`{}`, `{a`, `a}`, `{a b}`, `{{a}}`, "brand")) is none
}

test "an alias may come before its target" {
  expect value_of(sample(), "text", base) == "#000000"
  expect value_of(sample(), "surface", "natal") == "#003300"
}

test "a theme is moved, emptied and removed" {
  moved = edited(sample(), set_parent("natal", parent: "base"))
  expect value_of(moved, "text", "natal") == "#003300"
  emptied = edited(moved, unset_value("black", theme: "natal"))
  expect value_of(emptied, "text", "natal") == "#000000"
  expect edited(emptied, remove_theme("dark")).themes.size == 2
}

test "aliases follow a rename, even when the old name is used again" {
  draft = edited(sample(), rename_token("black", "ink") + add_token("black", "color", "#111"))

  expect value_of(draft, "text", base) == "#000000"
  expect value_of(draft, "surface", "natal") == "#003300"
  expect value_of(draft, "black", "natal") == "#111111"
}

test "a refused edit is pointed out" {
  twice = remove_token("gap") + remove_token("gap")
  expect edited(sample(), twice) fails RefusedEdit { index: 1, refusal: :unknown_token }
}
