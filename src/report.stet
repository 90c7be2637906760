// Compares a draft with the release that it was made from, in every theme.
import json { Json }
import ./aliases { Resolved }
import ./catalog { Catalog, Name, Names, TokenId }
import ./faults { Fault }
import ./findings
import ./listing { Listing, Window }
import ./usage { Component }
import ./values { Kind, Value }

pub data Report is Json {
  over: Int,  // The version that the draft is compared with.
  is_releasable: Bool = true,
  faults: Listing<FaultLine> = Listing {},
  renames: List<Rename> = [],
  changes: Listing<Change> = Listing {},
  unused: List<Name> = [],
}

pub type Problem = theme_loop | missing_parent | alias_loop | missing_target | wrong_kind

pub data FaultLine {
  theme: Name,
  problem: Problem,
  token: Name? = none,
  target: Name? = none,
  expected: Kind? = none,
}

pub data Rename { from: Name, to: Name }

pub data Change { theme: Name, token: Name, before: Value?, after: Value? }
pub Change is Json { writes_null = true }

pub data Question {
  over: Int,
  released: Catalog,
  draft: Catalog,
  components: List<Component>,
  window: Window,
}

// One theme, before and after. A theme that doesn't exist on one side has no values there.
data Comparison { theme: Name, before: Resolved, after: Resolved, changed: Set<TokenId> }

// Tokens go by their names in the draft, which still has those of the tokens that it removes.
pub fn make(question: Question) -> Report {
  (released, draft) = (question.released, question.draft)
  (names, needs) = (draft.names(), usage.needs_of(question.components))
  var report = Report {
    over: question.over,
    renames: renames(released, names),
    unused: findings.unused(draft, needs).map(token => copy names[token]).sorted(),
  }

  for theme in Set.of(released.themes.keys() + draft.themes.keys()).keys().sorted() {
    (before, after) = (aliases.resolve(released, theme), aliases.resolve(draft, theme))
    compared = Comparison { theme, changed: findings.changed(before, after), before, after }
    report.add_changes(compared, names, question.window)
    if not draft.themes.has(theme) { continue }

    for fault in faults.in_theme(draft, theme, compared.after, needs) {
      report.is_releasable = false
      report.faults.add(question.window, () => fault_line(theme, fault, names))
    }
  }

  report
}

fn renames(released: Catalog, names: Names) -> List<Rename> {
  all = released.ids.map((from, token) => Rename { from, to: names[token] })
  all.filter(rename => rename.from != rename.to).sorted_by(rename => rename.from[..])
}

fn Report.add_changes(edit self, compared: Comparison, names: Names, window: Window) {
  for (name, token) in compared.changed
      .map(token => (copy names[token], token))
      .sorted_by(entry => entry.0[..]) {
    @changes.add(window, () => Change {
      theme: compared.theme,
      token: name,
      before: findings.value_of(compared.before, token),
      after: findings.value_of(compared.after, token),
    })
  }
}

fn fault_line(theme: Name, fault: Fault, names: Names) -> FaultLine {
  match fault {
    :theme_loop => FaultLine { theme, problem: :theme_loop }
    :missing_parent(parent) => FaultLine { theme, problem: :missing_parent, target: parent }
    :alias_loop(token) => FaultLine { theme, problem: :alias_loop, token: names[token] }
    :missing_target(token, target) => FaultLine {
      theme,
      problem: :missing_target,
      token: names[token],
      target: names[target],
    }
    :wrong_kind(need) => FaultLine {
      theme,
      problem: :wrong_kind,
      token: names[need.token],
      expected: need.kind,
    }
  }
}
