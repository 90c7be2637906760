// A release's exceptions are its regressions, each of which a maintainer has to accept.
import ./report { LowPair, Question }

// Only `accept` makes one, and a release can't be saved without it.
pub check Accepted { pub readonly lines: List<LowPair> }

// Returns the draft's regressions in a report's order, if each of them is among those offered.
// There may be millions, so it stops at the first that isn't.
pub fn accept(question: Question, offered: Set<LowPair>) -> Accepted? {
  claim (result is not none) == every line: LowPair {
    if question.has_regression(line) { offered.has(line) }
  }

  claim if result is some(accepted) {
    every line: LowPair { accepted.lines.has(line) == question.has_regression(line) }
  }

  // This saves resolving every theme twice more.
  if not question.components.any(component => component.usage.has_minimum()) {
    return Accepted { lines: [] }
  }

  names = question.draft.names()
  var lines = List<LowPair>()
  for theme in question.themes() {
    compared = question.compare(theme)
    for component in question.components {
      found = compared.regressions(component, names)
      if not found.all(line => offered.has(line)) { return none }
      lines.append(found)
    }
  }

  Accepted { lines }
}
