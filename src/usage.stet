// Which tokens a component uses, and in which themes. Tokens are kept by id, so a component follows
// a rename. Themes are kept by name, so a release that renames one rewrites them.
import json { Json }
import ./aliases
import ./catalog { Catalog, Name, TokenId, base }
import ./contrast { Ratio }
import ./drafts { Draft }
import ./faults { Need, Needs }
import ./layers

// The surface is what's behind the background.
pub data Pair {
  text: TokenId,
  background: TokenId,
  surface: TokenId? = none,
  minimum: Ratio? = none,
}

pub spec fn Pair.has(self, token: TokenId) -> Bool {
  @text == token or @background == token or @surface == token
}

pub type NamedThemes = Set<Name> where not it.is_empty()

pub data Usage {
  pairs: Set<Pair>,
  colors: Set<TokenId>,  // Those that aren't in a pair, such as a border's.
  sizes: Set<TokenId>,
  themes: NamedThemes = Set.of([copy base]),
}

pub Usage is Json { is_saved = true }

pub data Component { id: Int, name: Text, usage: Usage }

pub spec fn appears(used: Usage, catalog: Catalog, theme: Name) -> Bool {
  any named in used.themes { layers.covers(catalog.themes, named, theme) }
}

pub spec fn will_appear(used: Usage, draft: Draft, theme: Name) -> Bool {
  any named in used.themes { draft.covers(named, theme) }
}

// Returns its themes under the draft's names. The draft has to keep them, as an approved one does.
pub fn Usage.themes_in(self, draft: Draft) -> NamedThemes {
  claim every theme: Name {
    result.has(theme) == (draft.origin(theme) is some(named) and @themes.has(named))
  }

  Set.of(
    draft.catalog.themes.keys()
      .filter(theme => draft.origin(theme) is some(named) and @themes.has(named))
  )
}

pub spec fn relies_on(used: Usage, need: Need) -> Bool {
  match need.kind {
    :color => used.colors.has(need.token) or any pair in used.pairs { pair.has(need.token) }
    :size => used.sizes.has(need.token)
  }
}

pub fn Usage.needs(self) -> Set<Need> {
  claim every need: Need { result.has(need) == relies_on(self, need) }

  var needs = Set<Need>()
  for pair in @pairs {
    invariant every need: Need {
      needs.has(need)
        == (need.kind is :color
          and any done in @pairs { not _rest.has(done) and done.has(need.token) })
    }

    needs.add(Need { token: pair.text, kind: :color })
    needs.add(Need { token: pair.background, kind: :color })
    if pair.surface is some(token) { needs.add(Need { token, kind: :color }) }
  }

  spec of_pairs = needs
  for token in @colors {
    invariant every need: Need {
      needs.has(need)
        == (of_pairs.has(need)
          or (need.kind is :color and @colors.has(need.token) and not _rest.has(need.token)))
    }

    needs.add(Need { token, kind: :color })
  }

  spec of_colors = needs
  for token in @sizes {
    invariant every need: Need {
      needs.has(need)
        == (of_colors.has(need)
          or (need.kind is :size and @sizes.has(need.token) and not _rest.has(need.token)))
    }

    needs.add(Need { token, kind: :size })
  }

  needs
}

pub fn needs_of(components: [Component]) -> Needs {
  claim every named: Name {
    result.by_theme.has(named) == any component in components { component.usage.themes.has(named) }
  }

  claim every named: Name {
    every need: Need {
      result.has(named, need) == any component in components {
        component.usage.themes.has(named) and relies_on(component.usage, need)
      }
    }
  }

  var needs = Needs {}
  for component in components { needs.add(component.usage.themes, component.usage.needs()) }
  needs
}

// True if each of its tokens has a value of the right kind, or it doesn't appear in the theme.
pub spec fn has_values(used: Usage, draft: Draft, theme: Name) -> Bool {
  every need: Need {
    if will_appear(used, draft, theme) and relies_on(used, need) {
      faults.gives(aliases.resolve(draft.catalog, theme), need.token, need.kind)
    }
  }
}

pub spec fn works_in(used: Usage, draft: Draft) -> Bool {
  every named in used.themes { draft.keeps(named) }
    and every theme, _ in draft.catalog.themes { has_values(used, draft, theme) }
}

// No release breaks a component, and no component holds one back over a theme that it isn't in.
pub proof fn approved_when_components_work(draft: Draft, components: [Component]) {
  require faults.approve(draft, needs_of(components)) returns _
  require every theme, _ in draft.catalog.themes {
    aliases.resolve(draft.catalog, theme) returns _
      and needs_of(components).in_theme(draft, theme) returns _
  }

  claim (faults.approve(draft, needs_of(components)) is not none)
    == (every component in components { works_in(component.usage, draft) }
      and every theme, _ in draft.catalog.themes {
        faults.is_sound_by_itself(draft.catalog, theme, aliases.resolve(draft.catalog, theme))
      })

  needs = needs_of(components)
  prove every theme, _ in draft.catalog.themes {
    faults.is_sound(
      draft.catalog,
      theme,
      aliases.resolve(draft.catalog, theme),
      needs.in_theme(draft, theme),
    )
      == (faults.is_sound_by_itself(draft.catalog, theme, aliases.resolve(draft.catalog, theme))
        and every component in components { has_values(component.usage, draft, theme) })
  } by {
    needed_in_theme(components, draft, theme)
  }
}

proof fn needed_in_theme(components: [Component], draft: Draft, theme: Name) {
  require needs_of(components).in_theme(draft, theme) returns _
  claim every need: Need {
    needs_of(components).in_theme(draft, theme).has(need) == any component in components {
      will_appear(component.usage, draft, theme) and relies_on(component.usage, need)
    }
  }
}

// A token counts as listed whatever themes its component names.
pub proof fn needed_anywhere(components: [Component]) {
  claim every need: Need {
    needs_of(components).anywhere().has(need)
      == any component in components { relies_on(component.usage, need) }
  }

  prove every component in components {
    component.usage.themes.has(component.usage.themes.key_at(0))
  }
}
