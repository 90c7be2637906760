// A release's exceptions are its regressions, each of which a maintainer has to accept.
import ./aliases
import ./catalog { Name }
import ./comparison { Candidate }
import ./contrast { Ratio }
import ./findings
import ./report/pairs { LowPair }
import ./usage { Component, Pair }

// Only `accept` makes one, and a release can't be saved without it.
pub check Accepted { pub readonly lines: List<LowPair> }

// Returns the draft's regressions in a report's order, if each of them is among those offered.
// There may be millions, so it stops at the first that isn't.
pub fn accept(candidate: Candidate, offered: Set<LowPair>) -> Accepted? {
  claim (result is not none) == every line: LowPair {
    if pairs.has_regression(candidate, line) { offered.has(line) }
  }

  claim if result is some(accepted) {
    every line: LowPair {
      accepted.lines.has(line) == pairs.has_regression(candidate, line)
    }
  }

  if not candidate.has_minimum() { return Accepted { lines: [] } }
  names = candidate.draft.catalog.names()
  var lines = List<LowPair>()
  themes = candidate.themes()
  for at, theme in themes {
    invariant every line in lines { offered.has(line) }
    invariant every line: LowPair {
      lines.has(line) == (themes[..at].has(line.theme) and pairs.has_regression(candidate, line))
    }

    compared = candidate.compare(theme)
    spec earlier = lines
    for i, component in candidate.components {
      invariant every line: LowPair {
        lines.has(line)
          == (earlier.has(line) or any done in candidate.components[..i] {
            line.is_true_of(:regressions, done, compared, names)
          })
      }

      found = pairs.regressions_of(component, compared, names)
      prove every line in found { pairs.has_regression(candidate, line) }
      if not found.all(line => offered.has(line)) { return none }
      lines.append(found)
    }
  }

  Accepted { lines }
}

// If a pair ends below both its minimum and the ratio that it had, or can no longer be measured,
// then its line was offered, and the release records it. `origin` is the theme's name in the
// release.
pub proof fn no_harm_goes_unrecorded(
  candidate: Candidate,
  offered: Set<LowPair>,
  component: Component,
  pair: Pair,
  theme: Name,
  origin: Name,
  had: Ratio,
  minimum: Ratio,
) {
  spec names = candidate.draft.catalog.names()

  require any listed in candidate.components { identical(listed, component) }
  require component.usage.pairs.has(pair), pair.minimum == minimum
  require candidate.themes() returns _,
    candidate.compare(theme) returns _,
    candidate.draft.catalog.names() returns _
  require names.has(pair.text),
    names.has(pair.background),
    if pair.surface is some(token) { names.has(token) }
  require candidate.draft.origin(theme) == origin
  require usage.appears(component.usage, candidate.released, origin),
    usage.will_appear(component.usage, candidate.draft, theme)
  require findings.measure(aliases.resolve(candidate.released, origin), pair)?.ratio == had
  require findings.measure(aliases.resolve(candidate.draft.catalog, theme), pair) is some(now)
    and not (now.ratio is some(has) and (has >= had or has >= minimum))

  claim if accept(candidate, offered) returns some(accepted) {
    any line in accepted.lines {
      offered.has(line)
        and line.ratio_before == had
        and line.describes(component, pair, candidate.compare(theme), names)
    }
  }

  compared = candidate.compare(theme)
  line = LowPair {
    theme,
    component: component.name,
    text: names[pair.text],
    background: names[pair.background],
    surface: if pair.surface is some(token) { names.get(token) } else { none },
    minimum,
    ratio: findings.measure(compared.present.after.values, pair)?.ratio,
    ratio_before: had,
    is_worse: true,
  }

  prove compared.present.after.shows(component) and candidate.draft.nearest_origin(theme) == origin
  prove compared.baseline.shows(component)
  prove line.describes(component, pair, compared, names)
  prove line.is_true_of(:regressions, component, compared, names)
  prove pairs.has_regression(candidate, line)
}

// However low a pair is, it stops no release if it has no minimum, keeps its colors, or ends at
// least as high as it was.
pub proof fn only_harm_stops_a_release(candidate: Candidate, offered: Set<LowPair>) {
  require candidate.themes() returns _
  require every theme in candidate.themes() {
    candidate.compare(theme) returns _ and every component in candidate.components {
      every pair in component.usage.pairs {
        pair.minimum is none
          or not candidate.compare(theme).present.after.shows(component)
          or is_no_worse(
            candidate.compare(theme).baseline.measure(component, pair),
            findings.measure(candidate.compare(theme).present.after.values, pair),
          )
      }
    }
  }

  claim if accept(candidate, offered) returns verdict { verdict is not none }

  prove every line: LowPair { not pairs.has_regression(candidate, line) }
}

spec fn is_no_worse(before: findings.Measured?, after: findings.Measured?) -> Bool {
  before == after or (before?.ratio is some(had) and after?.ratio is some(has) and has >= had)
}
