// Finds the values that change, the pairs that are hard to read, and the tokens that nothing uses.
part proofs/findings

import colors { Color }
import graph
import ./aliases { Resolved, Steps }
import ./catalog { Catalog, Name, TokenId }
import ./contrast { Ratio }
import ./faults { Need }
import ./layers
import ./usage { Pair }
import ./values { Value }

pub fn value_of(resolved: Resolved, token: TokenId) -> Value? {
  claim if resolved.get(token) is some(:value(found)) { result == found } else { result is none }

  :value(value) = try resolved.get(token) else return none
  value
}

// Gaining a value or losing one is a change too.
pub spec fn differs(before: Resolved, after: Resolved, token: TokenId) -> Bool {
  (before.get(token) is some(:value(_)) or after.get(token) is some(:value(_)))
    and before.get(token) != after.get(token)
}

pub fn changed(before: Resolved, after: Resolved) -> Set<TokenId> {
  claim every token: TokenId { result.has(token) == differs(before, after, token) }

  not_kept(before, after).union(not_kept(after, before))
}

// Returns the tokens that have a value in `one`, and don't have that value in `other`.
fn not_kept(one: Resolved, other: Resolved) -> Set<TokenId> {
  claim every token: TokenId {
    result.has(token) == (one.get(token) is some(:value(_)) and one.get(token) != other.get(token))
  }

  Set.of(
    one.keys()
      .filter(token => one.get(token) is some(:value(_)) and one.get(token) != other.get(token))
  )
}

pub data Measured { text: Color, background: Color, surface: Color?, ratio: Ratio? }

// It's none if one of its tokens gives no color, which is a fault.
pub fn measure(resolved: Resolved, pair: Pair) -> Measured? {
  claim if resolved.get(pair.text) is some(:value(:color(ink)))
      and resolved.get(pair.background) is some(:value(:color(paper)))
      and if pair.surface is some(token) { faults.gives(resolved, token, :color) } {
    result is some(found)
      and found.text == ink
      and found.background == paper
      and found.ratio == contrast.ratio(ink, contrast.backdrop(paper, found.surface))
      and if pair.surface is some(token) {
        resolved.get(token) is some(:value(:color(below))) and found.surface == below
      } else {
        found.surface is none
      }
  } else {
    result is none
  }

  (text, background) = (try color_of(resolved, pair.text), try color_of(resolved, pair.background))
  surface = if pair.surface is some(token) { some(try color_of(resolved, token)) } else { none }
  ratio = contrast.ratio(text, contrast.backdrop(background, surface))
  Measured { text, background, surface, ratio }
}

fn color_of(resolved: Resolved, token: TokenId) -> Color? {
  :color(color) = try value_of(resolved, token) else return none
  color
}

// Returns the pair's colors and ratio, if it's below the threshold.
pub fn low_contrast(resolved: Resolved, pair: Pair, threshold: Ratio) -> Measured? {
  claim (result is not none)
    == (measure(resolved, pair) is some(found)
      and not (found.ratio is some(ratio) and ratio >= threshold))
  claim result is none or result == measure(resolved, pair)

  measured = try measure(resolved, pair)
  if contrast.is_below(measured.ratio, threshold) { measured } else { none }
}

// True unless the pair was the same before, or is known to have been no better.
pub fn is_worse(before: Measured?, after: Measured) -> Bool {
  // A pair that drops below a threshold is always worse, and one that's untouched never is.
  claim every threshold: Ratio {
    if before?.ratio is some(had)
        and had >= threshold
        and contrast.is_below(after.ratio, threshold) {
      result
    }
  }

  claim if before is none { result }
  claim if before == after { not result }
  claim if before?.ratio is some(had) and after.ratio is some(has) { result == (has < had) }

  earlier = before else return true
  if earlier.ratio is some(was) and after.ratio is some(now) { return now < was }
  earlier != after
}

pub spec fn points_to(catalog: Catalog, token: TokenId, target: TokenId) -> Bool {
  any theme: Name {
    catalog.definition(theme, token) is some(:alias(to)) and to == target
  }
}

// True if at most so many aliases lead to it from a token that a component lists. Each of them may
// be in a different theme.
pub spec fn is_reached(catalog: Catalog, needs: Set<Need>, token: TokenId, steps: Int) -> Bool {
  if any need in needs { need.token == token } { return true }
  steps > 0 and any source: TokenId {
    points_to(catalog, source, token) and is_reached(catalog, needs, source, steps - 1)
  }
}

pub spec fn is_used(catalog: Catalog, needs: Set<Need>, token: TokenId) -> Bool {
  any steps: Steps { is_reached(catalog, needs, token, steps.count) }
}

// Returns the tokens that no component reaches.
pub fn unused(catalog: Catalog, needs: Set<Need>) -> Set<TokenId> {
  claim every token: TokenId {
    result.has(token) == (catalog.kinds.has(token) and not is_used(catalog, needs, token))
  }

  used = graph.reachable(needs.map(need => need.token), token => targets(catalog, token))

  proof are_the_used(catalog, needs, used)
  Set.of(catalog.kinds.keys()).difference(used)
}

fn targets(catalog: Catalog, token: TokenId) -> List<TokenId> {
  claim never panics
  claim terminates
  claim every target: TokenId { result.has(target) == points_to(catalog, token, target) }

  prove every name, theme in catalog.themes {
    catalog.definition(name, token) == theme.definitions.get(token)
  }

  catalog.themes.filter_map((_, theme) => {
    :alias(target) = try theme.definitions.get(token) else return none
    target
  })
}

// True if `after` is `before` with just its unused tokens removed.
pub spec fn is_pruned(before: Catalog, needs: Set<Need>, after: Catalog) -> Bool {
  after.themes.size == before.themes.size
    and every theme: Name {
      after.themes.has(theme) == before.themes.has(theme)
        and after.parent(theme) == before.parent(theme)
    }
    and every token: TokenId {
      if is_used(before, needs, token) {
        after.kinds.get(token) == before.kinds.get(token) and every theme: Name {
          after.definition(theme, token) == before.definition(theme, token)
        }
      } else {
        not after.kinds.has(token) and every theme: Name { after.definition(theme, token) is none }
      }
    }
}

// Removing all the unused tokens gives a sound theme no fault, and changes no component's values.
pub proof fn pruning_is_harmless(before: Catalog, needs: Set<Need>, after: Catalog, theme: Name) {
  require is_pruned(before, needs, after)
  require aliases.resolve(before, theme) returns _, aliases.resolve(after, theme) returns _

  claim if faults.is_sound_by_itself(before, theme, aliases.resolve(before, theme)) {
    faults.is_sound_by_itself(after, theme, aliases.resolve(after, theme))
  }

  claim every need in needs {
    aliases.resolve(after, theme).get(need.token) == aliases.resolve(before, theme).get(need.token)
  }

  keeps_outcomes(before, needs, after, theme)
  keeps_parents(before, needs, after, theme, before.themes.size)
  prove every need in needs { is_used(before, needs, need.token) }
}
