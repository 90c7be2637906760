part of theme_renames

proof fn keeps_definition(
  before: Catalog,
  after: Catalog,
  from: Name,
  to: Name,
  theme: Name,
  token: TokenId,
  levels: Int,
) {
  require renames_theme(before, after, from, to), theme != to
  claim layers.nearest(after.themes, renamed(theme, from, to), token, levels)
    == layers.nearest(before.themes, theme, token, levels)
  decreases max(levels, 0)

  if levels > 0 and before.parent(theme) is some(parent) {
    keeps_definition(before, after, from, to, parent, token, levels - 1)
  }
}

proof fn keeps_outcomes(before: Catalog, after: Catalog, from: Name, to: Name, theme: Name) {
  spec now = renamed(theme, from, to)

  require renames_theme(before, after, from, to), theme != to
  require aliases.resolve(before, theme) returns _, aliases.resolve(after, now) returns _

  claim every token: TokenId {
    aliases.resolve(after, now).get(token) == aliases.resolve(before, theme).get(token)
  } by {
    had = layers.definitions_in(before.themes, theme)
    has = layers.definitions_in(after.themes, now)
    prove every id: TokenId { has.get(id) == had.get(id) } by {
      keeps_definition(before, after, from, to, theme, id, before.themes.size)
    }

    aliases.end_alike(has, had, token)
  }
}

proof fn keeps_line(
  before: Catalog,
  after: Catalog,
  from: Name,
  to: Name,
  theme: Name,
  above: Name,
  levels: Int,
) {
  require renames_theme(before, after, from, to), theme != to, above != to
  claim layers.inherits(after.themes, renamed(theme, from, to), renamed(above, from, to), levels)
    == layers.inherits(before.themes, theme, above, levels)
  decreases max(levels, 0)

  if levels > 0 and before.parent(theme) is some(parent) {
    keeps_line(before, after, from, to, parent, above, levels - 1)
  }
}

proof fn inherits_from_a_theme(themes: layers.Themes, theme: Name, above: Name, levels: Int) {
  claim if layers.inherits(themes, theme, above, levels) { themes.has(above) }
  decreases max(levels, 0)

  if levels > 0 and themes.get(theme) is some(layer) and layer.parent is some(parent) {
    inherits_from_a_theme(themes, parent, above, levels - 1)
  }
}

proof fn keeps_cover(before: Draft, after: Draft, from: Name, to: Name, theme: Name) {
  spec now = renamed(theme, from, to)

  require is_rename(before, after, from, to), theme != to, to != base

  claim every named: Name { after.covers(named, now) == before.covers(named, theme) }

  inherits_from_a_theme(before.catalog.themes, theme, to, before.catalog.themes.size)
  prove every name: Name {
    if name != to {
      layers.covers(after.catalog.themes, renamed(name, from, to), now)
          == layers.covers(before.catalog.themes, name, theme)
        and after.origin(renamed(name, from, to)) == before.origin(name)
    }
  } by {
    keeps_line(before.catalog, after.catalog, from, to, theme, name, before.catalog.themes.size)
  }
}
