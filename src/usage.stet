// Which tokens a component uses, and in which themes. Tokens are kept by id, so a component follows
// a rename.
import json { Json }
import ./catalog { Catalog, Name, TokenId, base }
import ./faults { Need, Needs }
import ./layers

pub data Pair { text: TokenId, background: TokenId }

pub type NamedThemes = Set<Name> where not it.is_empty()

pub data Usage {
  pairs: Set<Pair>,
  colors: Set<TokenId>,  // Those that aren't in a pair, such as a border's.
  sizes: Set<TokenId>,
  themes: NamedThemes = Set.of([copy base]),
}

pub Usage is Json { is_saved = true }

pub data Component { id: Int, name: Text, usage: Usage }

pub spec fn appears(used: Usage, catalog: Catalog, theme: Name) -> Bool {
  any named in used.themes { layers.covers(catalog.themes, named, theme) }
}

pub spec fn relies_on(used: Usage, need: Need) -> Bool {
  match need.kind {
    :color => used.colors.has(need.token)
      or any pair in used.pairs { pair.text == need.token or pair.background == need.token }
    :size => used.sizes.has(need.token)
  }
}

pub fn Usage.needs(self) -> Set<Need> {
  claim every need: Need { result.has(need) == relies_on(self, need) }

  var needs = Set<Need>()
  for pair in @pairs {
    needs.add(Need { token: pair.text, kind: :color })
    needs.add(Need { token: pair.background, kind: :color })
  }

  for token in @colors { needs.add(Need { token, kind: :color }) }
  for token in @sizes { needs.add(Need { token, kind: :size }) }
  needs
}

pub fn needs_of(components: [Component]) -> Needs {
  claim every named: Name {
    result.by_theme.has(named) == any component in components { component.usage.themes.has(named) }
  }

  claim every named: Name {
    every need: Need {
      result.has(named, need) == any component in components {
        component.usage.themes.has(named) and relies_on(component.usage, need)
      }
    }
  }

  var needs = Needs {}
  for component in components { needs.add(component.usage.themes, component.usage.needs()) }
  needs
}
