// A report's `faults`, by the names of their tokens.
import ../aliases
import ../catalog { Name, Names }
import ../comparison { Candidate }
import ../faults { Fault, Needs }
import ../listing { Listing, Window }
import ../values { Kind }

pub type Problem =
  | missing_theme
  | theme_loop
  | missing_parent
  | alias_loop
  | missing_target
  | wrong_kind

pub data FaultLine {
  theme: Name,
  problem: Problem,
  token: Name? = none,
  target: Name? = none,
  expected: Kind? = none,
}

pub fn add(
  edit lines: Listing<FaultLine>,
  window: Window,
  theme: Name,
  found: Set<Fault>,
  names: Names,
) {
  proved require lines.fills(window)
  claim lines.fills(window) and lines.total == old lines.total + found.size
  claim lines.extends(old lines) and hides_none(lines, theme, found, names)
  claim every line in lines.items {
    (old lines.items).has(line) or (line.theme == theme and line.is_true(found, names))
  }

  for fault in found { lines.add(window, () => line_for(theme, fault, names)) }
}

fn line_for(theme: Name, fault: Fault, names: Names) -> FaultLine {
  claim result.theme == theme and result.describes(fault, names)

  match fault {
    :missing_theme => FaultLine { theme, problem: :missing_theme }
    :theme_loop => FaultLine { theme, problem: :theme_loop }
    :missing_parent(parent) => FaultLine { theme, problem: :missing_parent, target: parent }
    :alias_loop(token) => FaultLine { theme, problem: :alias_loop, token: names[token] }
    :missing_target(token, target) => FaultLine {
      theme,
      problem: :missing_target,
      token: names[token],
      target: names[target],
    }
    :wrong_kind(need) => FaultLine {
      theme,
      problem: :wrong_kind,
      token: names[need.token],
      expected: need.kind,
    }
  }
}

// ## What it means for the list to be true and complete

// True if it counts every fault in those themes, each line is true, and only the window cuts it
// short.
pub spec fn are_right(
  lines: Listing<FaultLine>,
  window: Window,
  candidate: Candidate,
  themes: [Name],
  needs: Needs,
) -> Bool {
  lines.fills(window)
    and lines.total == themes.sum(theme => count(candidate, theme, needs))
    and every line in lines.items {
      line.is_true(
        candidate.faults_in(candidate.compare(line.theme), needs),
        candidate.draft.catalog.names(),
      )
    }
    and every theme in themes {
      hides_none(
        lines,
        theme,
        candidate.faults_in(candidate.compare(theme), needs),
        candidate.draft.catalog.names(),
      )
    }
}

pub spec fn count(candidate: Candidate, theme: Name, needs: Needs) -> Int {
  opaque

  missing = if candidate.is_missing(theme, needs) { 1 } else { 0 }
  if not candidate.draft.catalog.themes.has(theme) { return missing }
  missing
    + faults.in_theme(
      candidate.draft.catalog,
      theme,
      aliases.resolve(candidate.draft.catalog, theme),
      needs.in_theme(candidate.draft, theme),
    ).size
}

pub spec fn FaultLine.describes(self, fault: Fault, names: Names) -> Bool {
  match fault {
    :missing_theme => @problem is :missing_theme
    :theme_loop => @problem is :theme_loop
    :missing_parent(parent) => @problem is :missing_parent and @target == parent
    :alias_loop(token) => @problem is :alias_loop and @token == names.get(token)
    :missing_target(token, target) =>
      @problem is :missing_target and @token == names.get(token) and @target == names.get(target)
    :wrong_kind(need) =>
      @problem is :wrong_kind and @token == names.get(need.token) and @expected == need.kind
  }
}

pub spec fn FaultLine.is_true(self, found: Set<Fault>, names: Names) -> Bool {
  any fault in found { @describes(fault, names) }
}

pub spec fn hides_none(
  lines: Listing<FaultLine>,
  theme: Name,
  found: Set<Fault>,
  names: Names,
) -> Bool {
  if lines.is_whole() {
    every fault in found {
      any line in lines.items { line.theme == theme and line.describes(fault, names) }
    }
  }
}
