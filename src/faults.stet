// A draft's faults, which always stop its release: a loop, a missing target or a value of the wrong
// kind, in any theme, or the removal of a theme that a component names.
part proofs/faults

import ./aliases { Resolved }
import ./catalog { Catalog, Name, TokenId, reuses_no_id }
import ./drafts { Draft }
import ./layers
import ./values { Kind }

// A token that has to give a value of some kind. A token's declaration is such a need, in each
// theme where it has a definition, and so is a component's use of it, wherever that appears.
pub data Need { token: TokenId, kind: Kind }

// What the components need, under each theme that they name, by its name in the release.
pub data Needs { by_theme: Map<Name, Set<Need>> = Map() }

pub spec fn Needs.has(self, named: Name, need: Need) -> Bool {
  @by_theme.get(named) is some(needs) and needs.has(need)
}

pub fn Needs.add(edit self, themes: Set<Name>, more: Set<Need>) {
  claim every named: Name {
    @by_theme.has(named) == ((old @by_theme).has(named) or themes.has(named))
  }

  claim every named: Name {
    every need: Need {
      @has(named, need) == ((old self).has(named, need) or (themes.has(named) and more.has(need)))
    }
  }

  for named in themes {
    invariant every other: Name {
      every need: Need {
        @has(other, need)
          == ((old self).has(other, need)
            or (themes.has(other) and not _rest.has(other) and more.has(need)))
      }
    }

    @by_theme.get_or_insert(named, Set()).add_all(more)
  }
}

// Returns the needs of the components that appear in the theme.
pub fn Needs.in_theme(self, draft: Draft, theme: Name) -> Set<Need> {
  claim every need: Need {
    result.has(need) == any named: Name { @has(named, need) and draft.covers(named, theme) }
  }

  @under(draft.lineage(theme))
}

pub fn Needs.anywhere(self) -> Set<Need> {
  claim every need: Need {
    result.has(need) == any named: Name { @has(named, need) }
  }

  @under(Set.of(@by_theme.keys()))
}

fn Needs.under(self, themes: Set<Name>) -> Set<Need> {
  claim every need: Need {
    result.has(need) == any named in themes { @has(named, need) }
  }

  var found = Set<Need>()
  for named in themes {
    if @by_theme.get(named) is some(needs) { found.add_all(needs) }
  }

  found
}

pub type Fault =
  | missing_theme
  | theme_loop
  | missing_parent(Name)
  | alias_loop(TokenId)
  | missing_target(token: TokenId, target: TokenId)
  | wrong_kind(Need)

pub spec fn gives(resolved: Resolved, token: TokenId, kind: Kind) -> Bool {
  match kind {
    :color => resolved.get(token) is some(:value(:color(_)))
    :size => resolved.get(token) is some(:value(:size(_)))
  }
}

pub spec fn is_sound_by_itself(catalog: Catalog, theme: Name, resolved: Resolved) -> Bool {
  layers.is_rooted(catalog.themes, theme, catalog.themes.size) and every token, _ in resolved {
    catalog.kinds.get(token) is some(kind) and gives(resolved, token, kind)
  }
}

pub spec fn is_sound(catalog: Catalog, theme: Name, resolved: Resolved, needs: Set<Need>) -> Bool {
  is_sound_by_itself(catalog, theme, resolved)
    and every need in needs { gives(resolved, need.token, need.kind) }
}

pub fn Need.fault(self, resolved: Resolved) -> Fault? {
  claim (result is none) == gives(resolved, @token, @kind)

  match resolved.get(@token) else :missing(@token) {
    :value(value) => if value.kind() == @kind { none } else { :wrong_kind(self) }
    :missing(target) => :missing_target(@token, target)
    :looped => :alias_loop(@token)
  }
}

pub spec fn Fault.is_in(
  self,
  catalog: Catalog,
  theme: Name,
  resolved: Resolved,
  needs: Set<Need>,
) -> Bool {
  match self {
    :missing_theme => false  // That's for a theme that the draft doesn't have.
    :theme_loop => layers.ancestry(catalog.themes, theme) is :looped
    :missing_parent(parent) => layers.ancestry(catalog.themes, theme) == :missing(parent)
    :alias_loop(token) => resolved.get(token) is some(:looped)
    :missing_target(token, target) => if resolved.get(token) is some(outcome) {
      outcome == :missing(target)
    } else {
      target == token and any need in needs { need.token == token }
    }
    :wrong_kind(need) => (needs.has(need) or catalog.kinds.get(need.token) == need.kind)
      and resolved.get(need.token) is some(:value(_))
      and not gives(resolved, need.token, need.kind)
  }
}

// Returns each of the theme's faults once. `resolved` is that theme's.
pub fn in_theme(catalog: Catalog, theme: Name, resolved: Resolved, needs: Set<Need>) -> Set<Fault> {
  claim result.is_empty() == is_sound(catalog, theme, resolved, needs)
  claim every fault: Fault {
    result.has(fault) == fault.is_in(catalog, theme, resolved, needs)
  }

  var found = Set<Fault>()
  match layers.ancestry(catalog.themes, theme) {
    :rooted => {}
    :looped => found.add(:theme_loop)
    :missing(parent) => found.add(:missing_parent(parent))
  }

  spec of_parents = found
  for token, _ in resolved {
    invariant every fault in of_parents { found.has(fault) }
    invariant every fault in found { fault.is_in(catalog, theme, resolved, needs) }

    kind = catalog.kinds.get(token) else panic("a token's definitions are removed with it")
    if Need { token, kind }.fault(resolved) is some(fault) { found.add(fault) }
  }

  for need in needs {
    invariant every fault in of_parents { found.has(fault) }
    invariant every fault in found { fault.is_in(catalog, theme, resolved, needs) }

    if need.fault(resolved) is some(fault) { found.add(fault) }
  }

  proof none_is_missed(catalog, theme, resolved, needs, found)
  found
}

// Only `approve` makes one, and a release can't be saved without it.
pub check Approved { pub readonly catalog: Catalog }

// It judges the very draft that a report shows, and only then frees the names that no token has.
pub fn approve(draft: Draft, needs: Needs) -> Approved? {
  claim (result is not none)
    == (every named, _ in needs.by_theme { draft.keeps(named) }
      and every theme, _ in draft.catalog.themes {
        is_sound(
          draft.catalog,
          theme,
          aliases.resolve(draft.catalog, theme),
          needs.in_theme(draft, theme),
        )
      })

  // What's saved has the draft's tokens, names, definitions and values.
  claim if result is some(approved) {
    identical(approved.catalog.themes, draft.catalog.themes)
      and identical(approved.catalog.kinds, draft.catalog.kinds)
      and reuses_no_id(draft.catalog, approved.catalog)
      and every name: Name { approved.catalog.ids.get(name) == draft.catalog.token(name) }
  }

  claim if result is some(approved) {
    every theme: Name {
      aliases.resolve(approved.catalog, theme) == aliases.resolve(draft.catalog, theme)
    }
  }

  // No name is freed that an alias or a component still needs.
  claim if result is some(approved) and draft.catalog.is_consistent() {
    approved.catalog.is_consistent() and every _, needed in needs.by_theme {
      every need in needed { approved.catalog.has_name_for(need.token) }
    }
  }

  if needs.by_theme.any((named, _) => not draft.keeps(named)) { return none }
  for theme, _ in draft.catalog.themes {
    (resolved, needed) = (aliases.resolve(draft.catalog, theme), needs.in_theme(draft, theme))
    if not in_theme(draft.catalog, theme, resolved, needed).is_empty() { return none }
  }

  prove draft.catalog.has_every_target()
  proof needed_tokens_exist(draft, needs)

  var tidied = copy draft.catalog
  tidied.forget_reserved()
  Approved { catalog: tidied }
}
