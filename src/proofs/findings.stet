part of findings

spec fn is_closed(catalog: Catalog, needs: Set<Need>, tokens: Set<TokenId>) -> Bool {
  every need in needs { tokens.has(need.token) } and every token in tokens {
    every target: TokenId {
      if points_to(catalog, token, target) { tokens.has(target) }
    }
  }
}

spec fn is_in_order(catalog: Catalog, needs: Set<Need>, tokens: [TokenId]) -> Bool {
  every at, token in tokens {
    any need in needs { need.token == token }
      or any earlier in 0..at { points_to(catalog, tokens[earlier], token) }
  }
}

proof fn has_reached(catalog: Catalog, needs: Set<Need>, tokens: Set<TokenId>, steps: Int) {
  require is_closed(catalog, needs, tokens)
  claim every token: TokenId {
    if is_reached(catalog, needs, token, steps) { tokens.has(token) }
  }

  decreases max(steps, 0)

  if steps > 0 { has_reached(catalog, needs, tokens, steps - 1) }
}

proof fn are_reached(catalog: Catalog, needs: Set<Need>, tokens: [TokenId], steps: Int) {
  require is_in_order(catalog, needs, tokens)
  claim every at, token in tokens {
    if at <= steps { is_reached(catalog, needs, token, steps) }
  }

  decreases max(steps, 0)

  if steps > 0 { are_reached(catalog, needs, tokens, steps - 1) }
}

proof fn is_used_after(catalog: Catalog, needs: Set<Need>, token: TokenId, steps: Steps) {
  require is_reached(catalog, needs, token, steps.count)
  claim is_used(catalog, needs, token)
}

proof fn are_the_used(catalog: Catalog, needs: Set<Need>, tokens: Set<TokenId>) {
  require is_closed(catalog, needs, tokens), is_in_order(catalog, needs, tokens.keys())
  claim every token: TokenId { tokens.has(token) == is_used(catalog, needs, token) }

  are_reached(catalog, needs, tokens.keys(), tokens.size)

  prove every steps: Steps {
    every token: TokenId {
      if is_reached(catalog, needs, token, steps.count) { tokens.has(token) }
    }
  } by {
    has_reached(catalog, needs, tokens, steps.count)
  }
}

// ## Removing the unused tokens

proof fn uses_targets(catalog: Catalog, needs: Set<Need>, token: TokenId, target: TokenId) {
  require is_used(catalog, needs, token), points_to(catalog, token, target)
  claim is_used(catalog, needs, target)

  prove every steps: Steps {
    if is_reached(catalog, needs, token, steps.count) { is_used(catalog, needs, target) }
  } by {
    is_used_after(catalog, needs, target, Steps { count: max(steps.count, 0) + 1 })
  }
}

proof fn keeps_parents(
  before: Catalog,
  needs: Set<Need>,
  after: Catalog,
  theme: Name,
  levels: Int,
) {
  require is_pruned(before, needs, after)
  claim layers.is_rooted(after.themes, theme, levels)
    == layers.is_rooted(before.themes, theme, levels)
  decreases max(levels, 0)

  if levels > 0 and before.parent(theme) is some(parent) {
    keeps_parents(before, needs, after, parent, levels - 1)
  }
}

proof fn keeps_definition(
  before: Catalog,
  needs: Set<Need>,
  after: Catalog,
  theme: Name,
  token: TokenId,
  levels: Int,
) {
  require is_pruned(before, needs, after)

  spec had = layers.nearest(before.themes, theme, token, levels)
  claim layers.nearest(after.themes, theme, token, levels)
    == if is_used(before, needs, token) { had } else { none }
  claim if had is some(:alias(target)) { points_to(before, token, target) }

  decreases max(levels, 0)

  if levels > 0 and before.parent(theme) is some(parent) {
    keeps_definition(before, needs, after, parent, token, levels - 1)
  }
}

proof fn keeps_chain(
  before: Catalog,
  needs: Set<Need>,
  after: Catalog,
  theme: Name,
  token: TokenId,
  steps: Int,
) {
  require is_pruned(before, needs, after), is_used(before, needs, token)
  require layers.definitions_in(before.themes, theme) returns _,
    layers.definitions_in(after.themes, theme) returns _
  claim aliases.followed(layers.definitions_in(after.themes, theme), token, steps)
    == aliases.followed(layers.definitions_in(before.themes, theme), token, steps)
  decreases max(steps, 0)

  keeps_definition(before, needs, after, theme, token, before.themes.size)
  if steps > 0 and layers.definitions_in(before.themes, theme).get(token) is some(:alias(target)) {
    uses_targets(before, needs, token, target)
    keeps_chain(before, needs, after, theme, target, steps - 1)
  }
}

proof fn keeps_outcomes(before: Catalog, needs: Set<Need>, after: Catalog, theme: Name) {
  require is_pruned(before, needs, after)
  require aliases.resolve(before, theme) returns _, aliases.resolve(after, theme) returns _
  claim every token: TokenId {
    aliases.resolve(after, theme).get(token)
      == if is_used(before, needs, token) {
        aliases.resolve(before, theme).get(token)
      } else {
        none
      }
  } by {
    keeps_definition(before, needs, after, theme, token, before.themes.size)
    if is_used(before, needs, token) {
      had = layers.definitions_in(before.themes, theme)
      has = layers.definitions_in(after.themes, theme)
      prove every steps: Steps {
        aliases.followed(has, token, steps.count) == aliases.followed(had, token, steps.count)
      } by {
        keeps_chain(before, needs, after, theme, token, steps.count)
      }

      prove every steps: Steps {
        every others: Steps {
          if aliases.followed(had, token, steps.count) is some(one)
              and aliases.followed(had, token, others.count) is some(other) {
            one == other
          }
        }
      } by {
        aliases.ends_once(had, token, steps.count, others.count)
      }
    }
  }
}
