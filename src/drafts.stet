// A draft is the catalog that a proposal makes from the latest release. Its edits may remove, add
// and rename themes, so a name doesn't say which released theme one of them is. Its *origin* does,
// which is that theme's name in the release. A theme with no origin is new.
//
// 1. A theme keeps its origin when it's renamed.
// 2. A theme that's added under the name that one was removed by is that one again. If several were
//    removed by that name, the latest comes back first.
// 3. After the last edit, a new theme under the name of a released one that's gone is that one.
//
// Say that the release has natal and noite:
//
//     Edit                     The origin of natal   Removed by that name
//     (none yet)               natal
//     remove natal                                   natal
//     rename noite to natal    noite                 natal
//     remove natal                                   natal, noite
//     add natal                noite                 natal
//     rename natal to festas                         natal
//     add natal                natal
import ./catalog { Catalog, Name }
import ./layers

pub data Draft { catalog: Catalog, origins: Origins }

pub fn Draft.new(take released: Catalog) -> Draft {
  Draft { origins: Origins(Set.of(released.themes.keys())), catalog: released }
}

// It's none if the theme is new, or if the draft has no such theme.
pub fn Draft.origin(self, theme: Name) -> Name? {
  if @catalog.themes.has(theme) { @origins.of(theme) } else { none }
}

// True if that released theme is still there, under any name.
pub fn Draft.keeps(self, released: Name) -> Bool {
  claim result == any theme: Name { @origin(theme) == released }

  @catalog.themes.any((theme, _) => @origin(theme) == released)
}

// ## Following the edits, by rules 1 and 2

pub type Origins {
  pub readonly released: Set<Name>,
  present: Map<Name, Name?>,  // The origin of each of the draft's themes.
  // Those of the themes removed by each name, with the latest last.
  removed: Map<Name, List<Name?>>,
}
  // Each origin is a theme of the release.
  claim every _, origin in @present {
    if origin is some(name) { @released.has(name) }
  }
  claim every _, waiting in @removed {
    every origin in waiting {
      if origin is some(name) { @released.has(name) }
    }
  }

fn Origins.new(take released: Set<Name>) -> Origins {
  claim every theme: Name {
    result.of(theme) == (if released.has(theme) { some(theme) } else { none })
      and result.removed_by(theme).is_empty()
  }

  present = Map.of_pairs(released.map(theme => (copy theme, some(copy theme))))
  Origins { released, present, removed: Map() }
}

pub fn Origins.of(self, theme: Name) -> Name? { try @present.get(theme) }

pub fn Origins.rename(edit self, from: Name, to: Name) {
  claim follows_rename(old self, self, from, to)

  @present[to] = @present.swap_remove(from) else none
}

pub fn Origins.remove(edit self, theme: Name) {
  claim follows_removal(old self, self, theme)

  origin = @present.swap_remove(theme) else none
  @removed.get_or_insert(theme, []).push(origin)
}

pub fn Origins.add(edit self, theme: Name) {
  claim follows_addition(old self, self, theme)

  @present[theme] = @removed.get_or_insert(theme, []).pop() else none
}

// ## Rebuilt themes, by rule 3

pub fn Draft.is_rebuilt(self, theme: Name) -> Bool {
  is_new = @catalog.themes.has(theme) and @origin(theme) is none
  is_new and @origins.released.has(theme) and not @keeps(theme)
}

// This has to wait for the last edit, since a later one could still move either theme.
pub fn Draft.match_rebuilt_themes(edit self) {
  claim matches_rebuilt_themes(old self, self)

  rebuilt = @catalog.themes.keys().filter(theme => @is_rebuilt(theme))
  for at, theme in rebuilt {
    invariant identical(@origins.released, (old self).origins.released)
    invariant every name: Name {
      @origins.of(name)
        == if rebuilt[..at].has(name) { some(name) } else { (old self).origins.of(name) }
    }

    @origins.present[theme] = theme
  }
}

// ## Up a theme's line of parents

// True if a component that names the released theme `named` appears in the draft's theme.
pub spec fn Draft.covers(self, named: Name, theme: Name) -> Bool {
  any name: Name {
    @origin(name) == named and layers.covers(@catalog.themes, name, theme)
  }
}

// The origins of the theme and its ancestors. Components have those names until it's released.
pub fn Draft.lineage(self, theme: Name) -> Set<Name> {
  claim every named: Name { result.has(named) == @covers(named, theme) }

  Set.of(layers.lineage(@catalog.themes, theme).filter_map(name => @origin(name)))
}

// This looks at up to `levels` themes, starting with the theme itself.
pub spec fn Draft.first_origin(self, theme: Name, levels: Int) -> Name? {
  if levels <= 0 { return none }
  layer = try @catalog.themes.get(theme)
  if @origin(theme) is some(origin) { return origin }
  @first_origin(try layer.parent, levels - 1)
}

// The theme's origin, or if it's new, that of its nearest ancestor that has one.
pub fn Draft.nearest_origin(self, theme: Name) -> Name? {
  spec count = @catalog.themes.size
  claim result == @first_origin(theme, count)
  claim if @origin(theme) is some(origin) { result == origin }

  var at = theme
  for passed in 0..@catalog.themes.size {
    invariant @first_origin(theme, count) == @first_origin(at, count - passed)

    layer = try @catalog.themes.get(at)
    if @origin(at) is some(origin) { return origin }
    at = try layer.parent
  }

  none
}

// ## The three rules, for the claims

pub spec fn Origins.removed_by(self, name: Name) -> [Name?] { @removed.get(name) else [] }

pub spec fn follows_rename(before: Origins, after: Origins, from: Name, to: Name) -> Bool {
  identical(after.released, before.released)
    and after.of(to) == before.of(from)
    and (from == to or after.of(from) is none)
    and every name: Name {
      after.removed_by(name) == before.removed_by(name)
        and (name == from or name == to or after.of(name) == before.of(name))
    }
}

pub spec fn follows_removal(before: Origins, after: Origins, theme: Name) -> Bool {
  after.of(theme) is none
    and after.removed_by(theme) == before.removed_by(theme) + [before.of(theme)]
    and leaves_other_names(before, after, theme)
}

pub spec fn follows_addition(before: Origins, after: Origins, theme: Name) -> Bool {
  leaves_other_names(before, after, theme)
    and if before.removed_by(theme).is_empty() {
      after.of(theme) is none and after.removed_by(theme).is_empty()
    } else {
      before.removed_by(theme) == after.removed_by(theme) + [after.of(theme)]
    }
}

pub spec fn leaves_other_names(before: Origins, after: Origins, theme: Name) -> Bool {
  identical(after.released, before.released) and every name: Name {
    name == theme
      or (after.of(name) == before.of(name) and after.removed_by(name) == before.removed_by(name))
  }
}

pub spec fn matches_rebuilt_themes(before: Draft, after: Draft) -> Bool {
  identical(after.catalog, before.catalog)
    and identical(after.origins.released, before.origins.released)
    and every theme: Name {
      after.origin(theme)
        == if before.is_rebuilt(theme) { some(theme) } else { before.origin(theme) }
    }
}

// True if no theme, present or removed, has an origin other than its own name.
pub spec fn Origins.go_by_name(self) -> Bool {
  every name: Name {
    (@of(name) else name) == name
      and every origin in @removed_by(name) { (origin else name) == name }
  }
}

// A name that both have is still the same theme's, unless a released theme has moved from it or to
// it. A report shows such a move.
pub spec fn swaps_no_theme_unseen(released: Catalog, draft: Draft) -> Bool {
  every name: Name {
    if released.themes.has(name) and draft.catalog.themes.has(name) {
      draft.keeps(name) or draft.origin(name) is not none
    }
  }
}
