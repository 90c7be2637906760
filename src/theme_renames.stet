// Proves that renaming a theme harms nobody. There's no code here: catalog.stet makes the edit,
// drafts.stet keeps track of which theme is which, and components.stet saves the new names.
part proofs/theme_renames

import ./aliases
import ./catalog { Catalog, Name, TokenId, base, renamed, renames_theme }
import ./drafts { Draft }
import ./layers
import ./usage { Usage, appears, will_appear }

// True if that's all that has happened, as after a `rename_theme` edit.
pub spec fn is_rename(before: Draft, after: Draft, from: Name, to: Name) -> Bool {
  renames_theme(before.catalog, after.catalog, from, to)
    and drafts.follows_rename(before.origins, after.origins, from, to)
}

// It changes no value in any theme, and a component appears in the same themes as it did.
pub proof fn renaming_a_theme_is_harmless(
  before: Draft,
  after: Draft,
  from: Name,
  to: Name,
  theme: Name,
) {
  spec now = renamed(theme, from, to)

  require is_rename(before, after, from, to), before.catalog.themes.has(theme), to != base
  require aliases.resolve(before.catalog, theme) returns _,
    aliases.resolve(after.catalog, now) returns _

  claim every token: TokenId {
    aliases.resolve(after.catalog, now).get(token)
      == aliases.resolve(before.catalog, theme).get(token)
  }

  claim every used: Usage {
    will_appear(used, after, now) == will_appear(used, before, theme)
  }

  keeps_outcomes(before.catalog, after.catalog, from, to, theme)
  keeps_cover(before, after, from, to, theme)
}

// With the themes that a release saves for it, a component appears just where it was judged.
pub proof fn appears_where_it_was_judged(used: Usage, saved: Usage, draft: Draft, theme: Name) {
  require draft.catalog.is_consistent(), used.themes_in(draft) returns _
  require identical(saved.themes, used.themes_in(draft))

  claim appears(saved, draft.catalog, theme) == will_appear(used, draft, theme)

  prove every name: Name {
    if layers.covers(draft.catalog.themes, name, theme) { draft.catalog.themes.has(name) }
  } by {
    inherits_from_a_theme(draft.catalog.themes, theme, name, draft.catalog.themes.size)
  }
}
