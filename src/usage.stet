// Which tokens a component uses. They're kept by id, so a component follows a rename.
import json { Json }
import ./catalog { TokenId }
import ./faults { Need }

pub data Pair { text: TokenId, background: TokenId }

// `colors` is for those that aren't in a pair, such as a border's.
pub data Usage { pairs: Set<Pair>, colors: Set<TokenId>, sizes: Set<TokenId> }
pub Usage is Json { is_saved = true }

pub data Component { id: Int, name: Text, usage: Usage }

pub spec fn relies_on(used: Usage, need: Need) -> Bool {
  match need.kind {
    :color => used.colors.has(need.token)
      or any pair in used.pairs { pair.text == need.token or pair.background == need.token }
    :size => used.sizes.has(need.token)
  }
}

pub fn Usage.needs(self) -> Set<Need> {
  claim every need: Need { result.has(need) == relies_on(self, need) }

  var needs = Set<Need>()
  for pair in @pairs {
    needs.add(Need { token: pair.text, kind: :color })
    needs.add(Need { token: pair.background, kind: :color })
  }

  for token in @colors { needs.add(Need { token, kind: :color }) }
  for token in @sizes { needs.add(Need { token, kind: :size }) }
  needs
}

pub fn needs_of(components: [Component]) -> Set<Need> {
  claim every need: Need {
    result.has(need) == any component in components { relies_on(component.usage, need) }
  }

  var needs = Set<Need>()
  for component in components { needs.add_all(component.usage.needs()) }
  needs
}
