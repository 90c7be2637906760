part of findings

spec fn is_closed(draft: Catalog, needs: Set<Need>, tokens: Set<TokenId>) -> Bool {
  every need in needs { tokens.has(need.token) } and every token in tokens {
    every target: TokenId {
      if points_to(draft, token, target) { tokens.has(target) }
    }
  }
}

spec fn is_in_order(draft: Catalog, needs: Set<Need>, tokens: [TokenId]) -> Bool {
  every at, token in tokens {
    any need in needs { need.token == token }
      or any earlier in 0..at { points_to(draft, tokens[earlier], token) }
  }
}

proof fn has_reached(draft: Catalog, needs: Set<Need>, tokens: Set<TokenId>, steps: Int) {
  require is_closed(draft, needs, tokens)
  claim every token: TokenId {
    if is_reached(draft, needs, token, steps) { tokens.has(token) }
  }

  decreases max(steps, 0)

  if steps > 0 { has_reached(draft, needs, tokens, steps - 1) }
}

proof fn are_reached(draft: Catalog, needs: Set<Need>, tokens: [TokenId], steps: Int) {
  require is_in_order(draft, needs, tokens)
  claim every at, token in tokens {
    if at <= steps { is_reached(draft, needs, token, steps) }
  }

  decreases max(steps, 0)

  if steps > 0 { are_reached(draft, needs, tokens, steps - 1) }
}

proof fn is_used_after(draft: Catalog, needs: Set<Need>, token: TokenId, steps: Steps) {
  require is_reached(draft, needs, token, steps.count)
  claim is_used(draft, needs, token)
}

proof fn are_the_used(draft: Catalog, needs: Set<Need>, tokens: Set<TokenId>) {
  require is_closed(draft, needs, tokens), is_in_order(draft, needs, tokens.keys())
  claim every token: TokenId { tokens.has(token) == is_used(draft, needs, token) }

  are_reached(draft, needs, tokens.keys(), tokens.size)
  prove every token in tokens { is_used(draft, needs, token) } by {
    is_used_after(draft, needs, token, Steps { count: tokens.size })
  }

  prove every steps: Steps {
    every token: TokenId {
      if is_reached(draft, needs, token, steps.count) { tokens.has(token) }
    }
  } by {
    has_reached(draft, needs, tokens, steps.count)
  }
}
