// A report lists what a draft would change, break or make unreadable, in every theme.
part report_rules, proofs/report

import json { Json }
import ./aliases { Resolved }
import ./catalog { Catalog, Name, Names, TokenId }
import ./comparison { Candidate, Comparison }
import ./contrast { Ratio }
import ./faults { Fault, Need, Needs }
import ./findings
import ./layers
import ./listing { Listing, Window }
import ./report/changes { Change, Labels }
import ./report/pairs { Filter, LowPair }
import ./usage { Component }
import ./values { Kind }

pub data Report is Json {
  over: Int,  // The version that the draft is compared with.
  threshold: Ratio,
  is_releasable: Bool = true,
  faults: Listing<FaultLine> = Listing {},
  renames: List<Rename> = [],
  theme_renames: List<Rename> = [],
  changes: Listing<Change> = Listing {},
  low_contrast: Listing<LowPair> = Listing {},
  regressions: Listing<LowPair> = Listing {},
  components: List<Affected> = [],
  unused: List<Name> = [],
}

pub type Problem =
  | missing_theme
  | theme_loop
  | missing_parent
  | alias_loop
  | missing_target
  | wrong_kind

pub data FaultLine {
  theme: Name,
  problem: Problem,
  token: Name? = none,
  target: Name? = none,
  expected: Kind? = none,
}

pub data Rename { from: Name, to: Name }

// Each list has the names of themes.
pub data Affected {
  id: Int,
  name: Text,
  changed_in: List<Name> = [],     // One of its tokens changes value.
  unreadable_in: List<Name> = [],  // One of its pairs gets worse, and ends low.
  broken_in: List<Name> = [],      // A token has no value of its kind, or a named theme is gone.
}

// What a draft does to one component in one theme.
pub data Effects { is_changed: Bool, is_unreadable: Bool, is_broken: Bool }

fn Affected.add(edit self, theme: Name, effects: Effects) {
  claim @adds_to(old self, theme, effects)

  if effects.is_changed { @changed_in.push(theme) }
  if effects.is_unreadable { @unreadable_in.push(theme) }
  if effects.is_broken { @broken_in.push(theme) }
}

fn Affected.is_untouched(self) -> Bool {
  @changed_in.is_empty() and @unreadable_in.is_empty() and @broken_in.is_empty()
}

// Outside `changes`, tokens go by their names in the draft, which still has those of the tokens
// that it removes.
pub fn make(candidate: Candidate, over: Int, threshold: Ratio?, window: Window) -> Report {
  spec named = candidate.draft.names()
  spec named_in_changes = Labels(candidate).names
  spec needed = usage.needs_of(candidate.components)
  claim result.over == over and result.threshold == (threshold else 4.5)
  claim result.is_releasable == (result.faults.total == 0 and result.regressions.total == 0)
  claim if faults.approve(candidate.draft, needed) returns approved {
    (result.faults.total == 0) == (approved is not none)
  }

  claim result.regressions == pairs.regressions(candidate, window)
  claim are_the_renames(result.renames, candidate)
  claim every line in result.renames { candidate.draft.token(line.to) is not none }
  claim are_the_theme_renames(result.theme_renames, candidate)
  claim are_the_names(result.unused, findings.unused(candidate.draft, needed.anywhere()), named)

  // Only the window cuts a list short.
  claim result.fills(window)
  claim result.counts(candidate, threshold, candidate.themes(), needed)

  // Each line is true, and a list that isn't cut short hides nothing.
  claim every line in result.changes.items {
    line.is_true(candidate.compare(line.theme), named_in_changes)
  }

  claim every theme in candidate.themes() {
    changes.hides_none(result.changes, candidate.compare(theme), named_in_changes)
  }

  claim every line in result.low_contrast.items {
    line.is_true(:low(threshold), candidate, candidate.compare(line.theme), named)
  }

  claim every theme in candidate.themes() {
    pairs.hides_none(
      result.low_contrast,
      :low(threshold),
      candidate,
      candidate.compare(theme),
      named,
    )
  }

  claim every line in result.faults.items {
    line.is_true(candidate.faults_in(candidate.compare(line.theme), needed), named)
  }

  claim every theme in candidate.themes() {
    hides_no_fault(
      result.faults,
      theme,
      candidate.faults_in(candidate.compare(theme), needed),
      named,
    )
  }

  // A component is listed under just the themes in which it's changed, made unreadable or broken.
  claim every line in result.components {
    any component in candidate.components {
      line.is_for(component) and every theme in candidate.themes() {
        line.effects(theme) == effects_on(candidate, threshold, component, candidate.compare(theme))
      }
    }
  }

  claim every line in result.components {
    line.changed_in.size + line.unreadable_in.size + line.broken_in.size > 0 and every theme: Name {
      candidate.themes().has(theme) or line.effects(theme).is_none()
    }
  }

  claim every component in candidate.components {
    every theme in candidate.themes() {
      effects_on(candidate, threshold, component, candidate.compare(theme)).is_none()
        or any line in result.components { line.is_for(component) }
    }
  }

  (draft, needs) = (candidate.draft, usage.needs_of(candidate.components))
  (names, labels) = (draft.names(), Labels(candidate))
  var report = Report {
    over,
    threshold: threshold else pairs.default_threshold,
    renames: renames(candidate),
    theme_renames: theme_renames(candidate),
    unused: names_of(findings.unused(draft, needs.anywhere()), names),
  }

  needs_of_each = candidate.components.map(component => component.usage.needs())
  var affected =
    candidate.components.map(component => Affected { id: component.id, name: component.name })

  (themes, low) = (candidate.themes(), Filter.low(threshold))
  for at, theme in themes {
    invariant report.over == over and report.threshold == (threshold else 4.5)
    invariant report.fills(window)
    invariant report.counts(candidate, threshold, themes[..at], needs)
    invariant (report.faults.total == 0) == every done in themes[..at] {
      not candidate.is_missing(done, needs)
        and if draft.themes.has(done) {
          faults.is_sound(draft, done, aliases.resolve(draft, done), needs.in_theme(draft, done))
        }
    }

    invariant every line in report.changes.items {
      line.is_true(candidate.compare(line.theme), labels.names)
    }

    invariant every done in themes[..at] {
      changes.hides_none(report.changes, candidate.compare(done), labels.names)
    }

    invariant every line in report.low_contrast.items {
      line.is_true(low, candidate, candidate.compare(line.theme), names)
    }

    invariant every done in themes[..at] {
      pairs.hides_none(report.low_contrast, low, candidate, candidate.compare(done), names)
    }

    // As with the two lists above, the lines so far are true, and the themes so far hide none.
    invariant every line in report.faults.items {
      line.is_true(candidate.faults_in(candidate.compare(line.theme), needs), names)
    }

    invariant every done in themes[..at] {
      hides_no_fault(
        report.faults,
        done,
        candidate.faults_in(candidate.compare(done), needs),
        names,
      )
    }

    invariant affected.size == candidate.components.size
    invariant every i, component in candidate.components { affected[i].is_for(component) }
    invariant every line in affected {
      every other: Name { themes[..at].has(other) or line.effects(other).is_none() }
    }

    invariant every i, component in candidate.components {
      every done in themes[..at] {
        affected[i].effects(done)
          == effects_on(candidate, threshold, component, candidate.compare(done))
      }
    }

    compared = candidate.compare(theme)
    found = candidate.faults_in(compared, needs)
    proof breaking_is_a_fault(candidate, compared, needs, found)
    proof counts_of_theme(candidate, theme, compared, needs, found)
    report.add_faults(theme, found, names, window)
    changes.add(edit report.changes, window, compared, labels)
    is_unreadable = pairs.add(edit report.low_contrast, window, low, candidate, compared, names)
    spec earlier = affected
    add_effects(
      edit affected,
      candidate,
      threshold,
      needs_of_each,
      compared,
      is_unreadable,
      not found.is_empty(),
    )

    prove every i, component in candidate.components {
      affected[i].effects(theme) == effects_on(candidate, threshold, component, compared)
    } by {
      prove earlier[i].effects(theme).is_none()
        or earlier[i].effects(theme) == effects_on(candidate, threshold, component, compared)
    }

    prove every i in 0..affected.size {
      every other: Name {
        other == theme or affected[i].effects(other) == earlier[i].effects(other)
      }
    }
  }

  prove every theme, _ in draft.themes { themes.has(theme) }
  prove every theme, _ in needs.by_theme { themes.has(theme) }
  prove (report.faults.total == 0)
    == (every theme, _ in needs.by_theme { draft.keeps_theme(theme) }
      and every theme, _ in draft.themes {
        faults.is_sound(draft, theme, aliases.resolve(draft, theme), needs.in_theme(draft, theme))
      })

  report.regressions = pairs.regressions(candidate, window)
  report.is_releasable = report.faults.total == 0 and report.regressions.total == 0
  report.components = affected.filter(component => not component.is_untouched())
  report
}

fn names_of(tokens: Set<TokenId>, names: Names) -> List<Name> {
  claim are_the_names(result, tokens, names)

  tokens.map(token => copy names[token]).sorted()
}

fn renames(candidate: Candidate) -> List<Rename> {
  claim are_the_renames(result, candidate)

  names = candidate.draft.names()
  all = candidate.released.ids.map((from, token) => Rename { from, to: names[token] })
  all
    .filter(rename => rename.from != rename.to and candidate.draft.token(rename.to) is not none)
    .sorted_by(rename => rename.from[..])
}

fn theme_renames(candidate: Candidate) -> List<Rename> {
  claim are_the_theme_renames(result, candidate)

  all = candidate.draft.themes.keys()
    .filter_map(to => Rename { from: try candidate.origin(to), to })
  all.filter(rename => rename.from != rename.to).sorted_by(rename => rename.from[..])
}

fn Report.add_faults(edit self, theme: Name, found: Set<Fault>, names: Names, window: Window) {
  proved require @faults.fills(window)
  claim @faults.fills(window) and @faults.total == old @faults.total + found.size
  claim @faults.extends(old @faults) and hides_no_fault(@faults, theme, found, names)
  claim every line in @faults.items {
    (old @faults.items).has(line) or (line.theme == theme and line.is_true(found, names))
  }

  for fault in found { @faults.add(window, () => fault_line(theme, fault, names)) }
}

// Each list has an item for each component.
fn add_effects(
  edit affected: [Affected],
  candidate: Candidate,
  threshold: Ratio?,
  needs_of_each: [Set<Need>],
  compared: Comparison,
  is_unreadable: [Bool],
  has_faults: Bool,
) {
  spec count = candidate.components.size
  proved require affected.size == count
    and needs_of_each.size == count
    and is_unreadable.size == count
  proved require every i, component in candidate.components {
    is_unreadable[i] == Filter.low(threshold).lists_worse(component, compared)
      and every need: Need {
        needs_of_each[i].has(need) == usage.relies_on(component.usage, need)
      }
      and if candidate.breaks(component, compared) { has_faults }
  }

  claim every i, component in candidate.components {
    affected[i].adds_to(
      (old affected)[i],
      compared.theme,
      effects_on(candidate, threshold, component, compared),
    )
  }

  is_removed = not candidate.draft.keeps_theme(compared.theme)
  for i, component in candidate.components {
    invariant every done in 0..i {
      affected[done].adds_to(
        (old affected)[done],
        compared.theme,
        effects_on(candidate, threshold, candidate.components[done], compared),
      )
    }

    invariant every later in i..count { identical(affected[later], (old affected)[later]) }

    needs = needs_of_each[i]
    effects = Effects {
      is_changed: compared.present.affects(component, needs)
        or compared.removed.affects(component, needs),
      is_unreadable: is_unreadable[i],
      is_broken: (is_removed and component.usage.themes.has(compared.theme))
        or (has_faults
          and compared.present.after.shows(component)
          and needs.any(need => need.fault(compared.present.after.values) is not none)),
    }

    prove effects == effects_on(candidate, threshold, component, compared)
    affected[i].add(compared.theme, effects)
  }
}

fn fault_line(theme: Name, fault: Fault, names: Names) -> FaultLine {
  claim result.theme == theme and result.describes(fault, names)

  match fault {
    :missing_theme => FaultLine { theme, problem: :missing_theme }
    :theme_loop => FaultLine { theme, problem: :theme_loop }
    :missing_parent(parent) => FaultLine { theme, problem: :missing_parent, target: parent }
    :alias_loop(token) => FaultLine { theme, problem: :alias_loop, token: names[token] }
    :missing_target(token, target) => FaultLine {
      theme,
      problem: :missing_target,
      token: names[token],
      target: names[target],
    }
    :wrong_kind(need) => FaultLine {
      theme,
      problem: :wrong_kind,
      token: names[need.token],
      expected: need.kind,
    }
  }
}
