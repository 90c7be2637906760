import colors

fn with_tokens(names: [Name]) -> Catalog {
  var catalog = Catalog.new()
  for name in names { catalog.add_token(name, :color) }
  catalog
}

test "what a name may be" {
  expect ["a", "color.text-2_Hover", "4xl", "a".repeat(100)].all(name => is_name(name))
  expect not is_name(each("", "..", "-a", "a b", "a/b", "\{a}", "promoção", "a".repeat(101)))
}

test "a token takes over the id that was reserved for its name" {
  var catalog = Catalog.new()
  id = catalog.reserve("ink")
  expect catalog.token("ink") is none
  catalog.add_token("ink", :color)
  expect catalog.token("ink") == id
  expect catalog.add_token("ink", :size) fails :name_taken
}

test "a removed token loses its definition in every theme" {
  var catalog = with_tokens(["ink"])
  catalog.add_theme("dark", base)
  alias = Definition.alias(catalog.reserve("gray"))
  catalog.define("ink", base, alias)
  catalog.define("ink", "dark", alias)
  catalog.remove_token("ink")
  expect catalog.themes.all((_, theme) => theme.definitions.is_empty())
  expect catalog.remove_token("ink") fails :unknown_token
  expect catalog.define("ink", base, alias) fails :unknown_token
}

test "a rename keeps the id, and frees the old name for another token" {
  var catalog = with_tokens(["ink", "paper"])
  id = catalog.token("ink")
  catalog.rename_token("ink", "text")
  catalog.add_token("ink", :color)
  expect catalog.token("text") == id and catalog.token("ink") != id
  expect catalog.rename_token("ink", "paper") fails :name_taken
  catalog.remove_token("paper")
  expect catalog.rename_token("ink", "paper") fails :name_taken
  catalog.forget_reserved()
  catalog.rename_token("ink", "paper")
}

test "the base theme stays, and other themes have to exist" {
  var catalog = with_tokens(["ink"])
  expect catalog.add_theme(base, "dark") fails :name_taken
  expect catalog.set_parent(base, "dark") fails :base_is_fixed
  expect catalog.remove_theme(base) fails :base_is_fixed
  expect catalog.set_parent("dark", base) fails :unknown_theme
  expect catalog.remove_theme("dark") fails :unknown_theme
  expect catalog.define("ink", "dark", none) fails :unknown_theme
}

test "the limits on tokens and themes" {
  var catalog = Catalog.new()
  for i in 0..5_000 { catalog.add_token("t{i}", :size) }
  for i in 1..32 { catalog.add_theme("t{i}", base) }
  expect catalog.add_token("more", :size) fails :too_many_tokens
  expect catalog.add_theme("more", base) fails :too_many_themes
}

test "any catalog reads back from its JSON" (given: Catalog, token: TokenId, rgba: [u8; 4]) {
  // A Color can't be generated, so this adds one.
  var saved = copy given
  color = colors.rgb(rgba[0], rgba[1], rgba[2]).with_alpha(rgba[3])
  saved.themes.get_or_insert(base, Theme { parent: none }).definitions[token] =
    :literal(:color(color))
  expect json.decode<Catalog>(json.encode(saved)) == saved
}
