part of aliases

spec fn ends_like(definitions: Definitions, token: TokenId, other: TokenId) -> Bool {
  every outcome: Outcome {
    if ends_in(definitions, other, outcome) { ends_in(definitions, token, outcome) }
  }
}

proof fn ends_after(definitions: Definitions, token: TokenId, outcome: Outcome, steps: Steps) {
  require outcome is not :looped, followed(definitions, token, steps.count) == outcome
  claim ends_in(definitions, token, outcome)
}

proof fn ends_at_once(definitions: Definitions, token: TokenId) {
  claim if not definitions.has(token) { ends_in(definitions, token, :missing(token)) }
  claim if definitions.get(token) is some(:literal(value)) {
    ends_in(definitions, token, :value(value))
  }

  if not definitions.has(token) {
    ends_after(definitions, token, :missing(token), Steps { count: 1 })
  }

  if definitions.get(token) is some(:literal(value)) {
    ends_after(definitions, token, :value(value), Steps { count: 1 })
  }
}

proof fn still_going(definitions: Definitions, token: TokenId, steps: Steps) {
  require ends_in(definitions, token, :looped)
  claim followed(definitions, token, steps.count) is none
}

proof fn alias_ends_like_target(definitions: Definitions, token: TokenId, target: TokenId) {
  require definitions.get(token) == Definition.alias(target)
  claim ends_like(definitions, token, target)

  prove every outcome: Outcome {
    if ends_in(definitions, target, outcome) { ends_in(definitions, token, outcome) }
  } by {
    if outcome is :looped {
      prove every steps: Steps { followed(definitions, token, steps.count) is none } by {
        still_going(definitions, target, Steps { count: steps.count - 1 })
      }
    } else {
      prove every steps: Steps {
        if followed(definitions, target, steps.count) == outcome {
          ends_in(definitions, token, outcome)
        }
      } by {
        ends_after(definitions, token, outcome, Steps { count: steps.count + 1 })
      }
    }
  }
}

spec fn is_closed(definitions: Definitions, tokens: Set<TokenId>) -> Bool {
  every token in tokens {
    definitions.get(token) is some(:alias(target)) and tokens.has(target)
  }
}

proof fn never_leaves(definitions: Definitions, tokens: Set<TokenId>, token: TokenId, steps: Int) {
  require is_closed(definitions, tokens), tokens.has(token)
  claim followed(definitions, token, steps) is none
  decreases max(steps, 0)

  if steps > 0 and definitions.get(token) is some(:alias(target)) {
    never_leaves(definitions, tokens, target, steps - 1)
  }
}

proof fn closed_set_loops(definitions: Definitions, tokens: Set<TokenId>) {
  require is_closed(definitions, tokens)
  claim every token in tokens { ends_in(definitions, token, :looped) }

  prove every token in tokens { ends_in(definitions, token, :looped) } by {
    prove every steps: Steps { followed(definitions, token, steps.count) is none } by {
      never_leaves(definitions, tokens, token, steps.count)
    }
  }
}

pub proof fn ends_once(definitions: Definitions, token: TokenId, steps: Int, others: Int) {
  claim if followed(definitions, token, steps) is some(one)
      and followed(definitions, token, others) is some(other) {
    one == other
  }

  decreases max(steps, 0)

  if steps > 0 and definitions.get(token) is some(:alias(target)) {
    ends_once(definitions, target, steps - 1, others - 1)
  }
}

// The same definitions, in any order, give a token just one outcome.
pub proof fn end_alike(one: Definitions, other: Definitions, token: TokenId) {
  require every id: TokenId { one.get(id) == other.get(id) }
  claim every first: Outcome {
    every second: Outcome {
      if ends_in(one, token, first) and ends_in(other, token, second) { first == second }
    }
  }

  prove every steps: Steps {
    followed(one, token, steps.count) == followed(other, token, steps.count)
  }

  prove every steps: Steps {
    every others: Steps {
      if followed(one, token, steps.count) is some(first)
          and followed(one, token, others.count) is some(second) {
        first == second
      }
    }
  } by {
    ends_once(one, token, steps.count, others.count)
  }
}
