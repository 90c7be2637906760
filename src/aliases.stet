// Follows aliases to their values.
part proofs/aliases

import ./catalog { Catalog, Definition, Name, TokenId }
import ./layers
import ./values { Value }

pub type Definitions = Map<TokenId, Definition>

// Where following a token's aliases ends. `missing` holds the first token that has no definition.
pub type Outcome = value(Value) | missing(TokenId) | looped

// Follows one alias at a time. It's none if that hasn't ended after so many steps.
pub spec fn followed(definitions: Definitions, token: TokenId, steps: Int) -> Outcome? {
  if steps <= 0 { return none }
  definition = definitions.get(token) else return Outcome.missing(token)
  match definition {
    :literal(value) => Outcome.value(value)
    :alias(target) => followed(definitions, target, steps - 1)
  }
}

pub spec data Steps { count: Int }

pub spec fn ends_in(definitions: Definitions, token: TokenId, outcome: Outcome) -> Bool {
  if outcome is :looped {
    every steps: Steps { followed(definitions, token, steps.count) is none }
  } else {
    any steps: Steps { followed(definitions, token, steps.count) == outcome }
  }
}

// The outcome of each token that a theme defines or inherits.
pub type Resolved = Map<TokenId, Outcome>

// The layers are merged before any alias is followed. So every step of an alias starts again from
// the requested theme, and not from the theme in which that alias was found.
pub fn resolve(catalog: Catalog, theme: Name) -> Resolved {
  spec definitions = layers.definitions_in(catalog.themes, theme)
  claim every token: TokenId { result.has(token) == definitions.has(token) }
  claim every token, outcome in result { ends_in(definitions, token, outcome) }

  // An alias has no value without its target.
  claim every token: TokenId {
    if catalog.definition(theme, token) is some(:alias(target)) {
      result.has(token) and if result.get(token) is some(:value(_)) { result.has(target) }
    }
  }

  follow_all(layers.definitions_in(catalog.themes, theme))
}

// Each alias is followed once, however long the chains are.
fn follow_all(definitions: Definitions) -> Resolved {
  claim every token: TokenId { result.has(token) == definitions.has(token) }
  claim every token, outcome in result { ends_in(definitions, token, outcome) }

  var known = Resolved()
  for start, _ in definitions {
    invariant every token, outcome in known {
      definitions.has(token) and ends_in(definitions, token, outcome)
    }

    invariant every token, _ in definitions { _rest.has(token) or known.has(token) }

    (passed, outcome) = follow(definitions, known, start)
    known[start] = outcome
    for token in passed { known[token] = outcome }
  }

  known
}

// Returns the outcome of `start`, and the aliases that were passed on the way, which share it.
fn follow(definitions: Definitions, known: Resolved, start: TokenId) -> (Set<TokenId>, Outcome) {
  proved require every token, outcome in known { ends_in(definitions, token, outcome) }
  claim ends_in(definitions, start, result.1)
  claim every token in result.0 {
    definitions.has(token) and ends_in(definitions, token, result.1)
  }

  var passed = Set<TokenId>(), at = start
  while not passed.has(at) {
    invariant at == start or passed.has(start)
    invariant every token in passed { ends_like(definitions, token, at) }
    invariant every token in passed {
      definitions.get(token) is some(:alias(target)) and (target == at or passed.has(target))
    }

    proof ends_at_once(definitions, at)
    if known.get(at) is some(outcome) { return (passed, outcome) }
    definition = definitions.get(at) else return (passed, :missing(at))
    match definition {
      :literal(value) => return (passed, :value(value))
      :alias(target) => {
        proof alias_ends_like_target(definitions, at, target)
        passed.add(at)
        at = target
      }
    }
  }

  proof closed_set_loops(definitions, passed)
  (passed, :looped)
}
