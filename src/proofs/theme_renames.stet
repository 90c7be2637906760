// Proves that renaming a theme harms nobody. catalog.stet makes the edit, drafts.stet keeps track
// of which theme is which, and components.stet saves the new names.
part of edits

import ../aliases
import ../catalog { TokenId, renamed, renames_theme }
import ../layers
import ../usage { Usage, appears, will_appear }

// True if that's all that has happened, as after a `rename_theme` edit.
pub spec fn is_rename(before: Draft, after: Draft, from: Name, to: Name) -> Bool {
  renames_theme(before.catalog, after.catalog, from, to)
    and drafts.follows_rename(before.origins, after.origins, from, to)
}

// It changes no value in any theme, and a component appears in the same themes as it did.
pub proof fn renaming_a_theme_is_harmless(
  before: Draft,
  after: Draft,
  from: Name,
  to: Name,
  theme: Name,
) {
  spec now = renamed(theme, from, to)

  require is_rename(before, after, from, to), before.catalog.themes.has(theme), to != base
  require aliases.resolve(before.catalog, theme) returns _,
    aliases.resolve(after.catalog, now) returns _

  claim every token: TokenId {
    aliases.resolve(after.catalog, now).get(token)
      == aliases.resolve(before.catalog, theme).get(token)
  }

  claim every used: Usage {
    will_appear(used, after, now) == will_appear(used, before, theme)
  }

  keeps_outcomes(before.catalog, after.catalog, from, to, theme)
  keeps_cover(before, after, from, to, theme)
}

// With the themes that a release saves for it, a component appears just where it was judged.
pub proof fn appears_where_it_was_judged(used: Usage, saved: Usage, draft: Draft, theme: Name) {
  require draft.catalog.is_consistent(), used.themes_in(draft) returns _
  require identical(saved.themes, used.themes_in(draft))

  claim appears(saved, draft.catalog, theme) == will_appear(used, draft, theme)

  prove every name: Name {
    if layers.covers(draft.catalog.themes, name, theme) { draft.catalog.themes.has(name) }
  } by {
    inherits_from_a_theme(draft.catalog.themes, theme, name, draft.catalog.themes.size)
  }
}

// ## Their steps

proof fn keeps_definition(
  before: Catalog,
  after: Catalog,
  from: Name,
  to: Name,
  theme: Name,
  token: TokenId,
  levels: Int,
) {
  require renames_theme(before, after, from, to), theme != to
  claim layers.nearest(after.themes, renamed(theme, from, to), token, levels)
    == layers.nearest(before.themes, theme, token, levels)
  decreases max(levels, 0)

  if levels > 0 and before.parent(theme) is some(parent) {
    keeps_definition(before, after, from, to, parent, token, levels - 1)
  }
}

proof fn keeps_outcomes(before: Catalog, after: Catalog, from: Name, to: Name, theme: Name) {
  spec now = renamed(theme, from, to)

  require renames_theme(before, after, from, to), theme != to
  require aliases.resolve(before, theme) returns _, aliases.resolve(after, now) returns _

  claim every token: TokenId {
    aliases.resolve(after, now).get(token) == aliases.resolve(before, theme).get(token)
  } by {
    had = layers.definitions_in(before.themes, theme)
    has = layers.definitions_in(after.themes, now)
    prove every id: TokenId { has.get(id) == had.get(id) } by {
      keeps_definition(before, after, from, to, theme, id, before.themes.size)
    }

    aliases.end_alike(has, had, token)
  }
}

proof fn keeps_line(
  before: Catalog,
  after: Catalog,
  from: Name,
  to: Name,
  theme: Name,
  above: Name,
  levels: Int,
) {
  require renames_theme(before, after, from, to), theme != to, above != to
  claim layers.inherits(after.themes, renamed(theme, from, to), renamed(above, from, to), levels)
    == layers.inherits(before.themes, theme, above, levels)
  decreases max(levels, 0)

  if levels > 0 and before.parent(theme) is some(parent) {
    keeps_line(before, after, from, to, parent, above, levels - 1)
  }
}

proof fn inherits_from_a_theme(themes: layers.Themes, theme: Name, above: Name, levels: Int) {
  claim if layers.inherits(themes, theme, above, levels) { themes.has(above) }
  decreases max(levels, 0)

  if levels > 0 and themes.get(theme) is some(layer) and layer.parent is some(parent) {
    inherits_from_a_theme(themes, parent, above, levels - 1)
  }
}

proof fn keeps_cover(before: Draft, after: Draft, from: Name, to: Name, theme: Name) {
  spec now = renamed(theme, from, to)

  require is_rename(before, after, from, to), theme != to, to != base

  claim every named: Name { after.covers(named, now) == before.covers(named, theme) }

  prove every name: Name {
    if name != to {
      layers.covers(after.catalog.themes, renamed(name, from, to), now)
          == layers.covers(before.catalog.themes, name, theme)
        and after.origin(renamed(name, from, to)) == before.origin(name)
    }
  } by {
    keeps_line(before.catalog, after.catalog, from, to, theme, name, before.catalog.themes.size)
  }
}
