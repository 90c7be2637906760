// A release's exceptions are its regressions, each of which a maintainer has to accept.
import ./aliases
import ./catalog { Name }
import ./contrast { Ratio }
import ./findings
import ./report { LowPair, Question }
import ./usage { Component, Pair }

// Only `accept` makes one, and a release can't be saved without it.
pub check Accepted { pub readonly lines: List<LowPair> }

// Returns the draft's regressions in a report's order, if each of them is among those offered.
// There may be millions, so it stops at the first that isn't.
pub fn accept(question: Question, offered: Set<LowPair>) -> Accepted? {
  claim (result is not none) == every line: LowPair {
    if question.has_regression(line) { offered.has(line) }
  }

  claim if result is some(accepted) {
    every line: LowPair { accepted.lines.has(line) == question.has_regression(line) }
  }

  if not question.has_minimum() { return Accepted { lines: [] } }
  names = question.draft.names()
  var lines = List<LowPair>()
  themes = question.themes()
  for at, theme in themes {
    invariant every line in lines { offered.has(line) }
    invariant every line: LowPair {
      lines.has(line) == (themes[..at].has(line.theme) and question.has_regression(line))
    }

    compared = question.compare(theme)
    spec earlier = lines
    for i, component in question.components {
      invariant every line: LowPair {
        lines.has(line)
          == (earlier.has(line) or any done in question.components[..i] {
            line.is_true_of(:regressions, done, compared, names)
          })
      }

      found = compared.regressions(component, names)
      prove every line in found { question.has_regression(line) }
      if not found.all(line => offered.has(line)) { return none }
      lines.append(found)
    }
  }

  Accepted { lines }
}

// If a pair ends below both its minimum and the ratio that it had, or can no longer be measured,
// then its line was offered, and the release records it. `former` is the theme's released name.
pub proof fn no_harm_goes_unrecorded(
  question: Question,
  offered: Set<LowPair>,
  component: Component,
  pair: Pair,
  theme: Name,
  former: Name,
  had: Ratio,
  minimum: Ratio,
) {
  spec names = question.draft.names()

  require any listed in question.components { identical(listed, component) }
  require component.usage.pairs.has(pair), pair.minimum == minimum
  require question.themes() returns _,
    question.compare(theme) returns _,
    question.draft.names() returns _
  require names.has(pair.text),
    names.has(pair.background),
    if pair.surface is some(token) { names.has(token) }
  require question.draft.former_name(theme) == former
  require usage.appears(component.usage, question.released, former),
    usage.will_appear(component.usage, question.draft, theme)
  require findings.measure(aliases.resolve(question.released, former), pair)?.ratio == had
  require findings.measure(aliases.resolve(question.draft, theme), pair) is some(now)
    and not (now.ratio is some(has) and (has >= had or has >= minimum))

  claim if accept(question, offered) returns some(accepted) {
    any line in accepted.lines {
      offered.has(line)
        and line.ratio_before == had
        and line.describes(component, pair, question.compare(theme), names)
    }
  }

  compared = question.compare(theme)
  line = LowPair {
    theme,
    component: component.name,
    text: names[pair.text],
    background: names[pair.background],
    surface: if pair.surface is some(token) { names.get(token) } else { none },
    minimum,
    ratio: findings.measure(compared.after, pair)?.ratio,
    ratio_before: had,
    is_worse: true,
  }

  prove compared.shows_after(component) and question.baseline_theme(theme) == former
  prove component.usage.themes.has_any(compared.baseline.lineage)
  prove line.describes(component, pair, compared, names)
  prove line.is_true_of(:regressions, component, compared, names)
  prove question.has_regression(line)
}

// However low a pair is, it stops no release if it has no minimum, keeps its colors, or ends at
// least as high as it was.
pub proof fn only_harm_stops_a_release(question: Question, offered: Set<LowPair>) {
  require question.themes() returns _
  require every theme in question.themes() {
    question.compare(theme) returns _ and every component in question.components {
      every pair in component.usage.pairs {
        pair.minimum is none
          or not question.compare(theme).shows_after(component)
          or is_no_worse(
            question.compare(theme).baseline.measure(component, pair),
            findings.measure(question.compare(theme).after, pair),
          )
      }
    }
  }

  claim if accept(question, offered) returns verdict { verdict is not none }

  prove every line: LowPair { not question.has_regression(line) }
}

spec fn is_no_worse(before: findings.Measured?, after: findings.Measured?) -> Bool {
  before == after or (before?.ratio is some(had) and after?.ratio is some(has) and has >= had)
}
