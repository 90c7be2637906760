// A release's exceptions are its regressions, each of which a maintainer has to accept.
import ./report { LowPair, Question }

// Only `accept` makes one, and a release can't be saved without it.
pub check Accepted { pub readonly lines: List<LowPair> }

// Returns the draft's regressions in a report's order, if each of them is among those offered.
// There may be millions, so it stops at the first that isn't.
pub fn accept(question: Question, offered: Set<LowPair>) -> Accepted? {
  claim (result is not none) == every line: LowPair {
    if question.has_regression(line) { offered.has(line) }
  }

  claim if result is some(accepted) {
    every line: LowPair { accepted.lines.has(line) == question.has_regression(line) }
  }

  if not question.has_minimum() { return Accepted { lines: [] } }
  names = question.draft.names()
  var lines = List<LowPair>()
  themes = question.themes()
  for at, theme in themes {
    invariant every line in lines { offered.has(line) }
    invariant every line: LowPair {
      lines.has(line) == (themes[..at].has(line.theme) and question.has_regression(line))
    }

    compared = question.compare(theme)
    spec earlier = lines
    for i, component in question.components {
      invariant every line in lines { offered.has(line) }
      invariant every line: LowPair {
        lines.has(line)
          == (earlier.has(line) or any done in question.components[..i] {
            line.is_true_of(:regressions, done, compared, names)
          })
      }

      found = compared.regressions(component, names)
      prove every line in found { question.has_regression(line) }
      if not found.all(line => offered.has(line)) { return none }
      lines.append(found)
    }
  }

  Accepted { lines }
}
