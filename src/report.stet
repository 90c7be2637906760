// A report shows what a draft would change, break or make unreadable. This goes through the themes
// once, and has the modules in report/ write its lists.
part proofs/report

import json { Json }
import ./aliases
import ./catalog { Name, Names, TokenId }
import ./comparison { Candidate, Comparison }
import ./contrast { Ratio }
import ./faults { Fault, Needs }
import ./findings
import ./listing { Listing, Window }
import ./report/affected { Affected }
import ./report/changes { Change, Labels }
import ./report/fault_lines { FaultLine }
import ./report/pairs { Filter, LowPair }
import ./report/renames { Rename }
import ./usage

pub data Report is Json {
  over: Int,  // The version that the draft is compared with.
  threshold: Ratio,
  is_releasable: Bool = true,
  faults: Listing<FaultLine> = Listing {},
  renames: List<Rename> = [],
  theme_renames: List<Rename> = [],
  changes: Listing<Change> = Listing {},
  low_contrast: Listing<LowPair> = Listing {},
  regressions: Listing<LowPair> = Listing {},
  components: List<Affected> = [],
  unused: List<Name> = [],
}

// `over` is the release's version, and the window cuts the four long lists. Outside `changes`,
// tokens go by their names in the draft, which still has those of the tokens that it removes.
pub fn make(candidate: Candidate, over: Int, threshold: Ratio?, window: Window) -> Report {
  spec needed = usage.needs_of(candidate.components)
  claim result.over == over and result.threshold == (threshold else 4.5)
  claim result.is_releasable == (result.faults.total == 0 and result.regressions.total == 0)
  claim if faults.approve(candidate.draft, needed) returns approved {
    (result.faults.total == 0) == (approved is not none)
  }

  claim fault_lines.are_right(result.faults, window, candidate, candidate.themes(), needed)
  claim renames.are_of_tokens(result.renames, candidate)
  claim every line in result.renames { candidate.draft.catalog.token(line.to) is not none }
  claim renames.are_of_themes(result.theme_renames, candidate)
  claim changes.are_right(result.changes, window, candidate, candidate.themes())
  claim pairs.are_right(result.low_contrast, window, :low(threshold), candidate, candidate.themes())
  claim result.regressions == pairs.regressions(candidate, window)
  claim affected.are_right(result.components, candidate, :low(threshold), candidate.themes())
  claim are_the_names(
    result.unused,
    findings.unused(candidate.draft.catalog, needed.anywhere()),
    candidate.draft.catalog.names(),
  )

  (draft, needs) = (candidate.draft, usage.needs_of(candidate.components))
  (names, labels) = (draft.catalog.names(), Labels(candidate))
  var report = Report {
    over,
    threshold: threshold else pairs.default_threshold,
    renames: renames.of_tokens(candidate),
    theme_renames: renames.of_themes(candidate),
    unused: names_of(findings.unused(draft.catalog, needs.anywhere()), names),
  }

  needs_of_each = candidate.components.map(component => component.usage.needs())

  // Every component has a line until the end, when those that show no effect are dropped.
  var tallies =
    candidate.components.map(component => Affected { id: component.id, name: component.name })
  (themes, low) = (candidate.themes(), Filter.low(threshold))
  for at, theme in themes {
    invariant report.over == over and report.threshold == (threshold else 4.5)
    invariant (report.faults.total == 0) == every done in themes[..at] {
      not candidate.is_missing(done, needs)
        and if draft.catalog.themes.has(done) {
          faults.is_sound(
            draft.catalog,
            done,
            aliases.resolve(draft.catalog, done),
            needs.in_theme(draft, done),
          )
        }
    }

    invariant fault_lines.are_right(report.faults, window, candidate, themes[..at], needs)
    invariant changes.are_right(report.changes, window, candidate, themes[..at])
    invariant pairs.are_right(report.low_contrast, window, low, candidate, themes[..at])
    invariant tallies.size == candidate.components.size
    invariant every i, component in candidate.components {
      tallies[i].is_right(candidate, low, component, themes[..at])
    }

    compared = candidate.compare(theme)
    found = candidate.faults_in(compared, needs)
    proof breaking_is_a_fault(candidate, compared, needs, found)
    proof counts_of_theme(candidate, theme, compared, needs, found)
    fault_lines.add(edit report.faults, window, theme, found, names)
    changes.add(edit report.changes, window, compared, labels)
    is_unreadable = pairs.add(edit report.low_contrast, window, low, candidate, compared, names)
    spec earlier = tallies
    affected.add(
      edit tallies,
      candidate,
      compared,
      needs_of_each,
      is_unreadable,
      not found.is_empty(),
    )

    prove every i, component in candidate.components {
      tallies[i].effects(theme) == affected.effects_on(candidate, low, component, compared)
    } by {
      prove earlier[i].effects(theme).is_none()
        or earlier[i].effects(theme) == affected.effects_on(candidate, low, component, compared)
    }

    prove every i in 0..tallies.size {
      every other: Name {
        other == theme or tallies[i].effects(other) == earlier[i].effects(other)
      }
    }
  }

  prove every theme, _ in draft.catalog.themes { themes.has(theme) }
  prove every theme, _ in needs.by_theme { themes.has(theme) }
  prove (report.faults.total == 0)
    == (every theme, _ in needs.by_theme { draft.keeps(theme) }
      and every theme, _ in draft.catalog.themes {
        faults.is_sound(
          draft.catalog,
          theme,
          aliases.resolve(draft.catalog, theme),
          needs.in_theme(draft, theme),
        )
      })

  report.regressions = pairs.regressions(candidate, window)
  report.is_releasable = report.faults.total == 0 and report.regressions.total == 0
  report.components = tallies.filter(line => not line.is_untouched())
  proof untouched_can_go(tallies, report.components, candidate, low, themes)
  report
}

fn names_of(tokens: Set<TokenId>, names: Names) -> List<Name> {
  claim are_the_names(result, tokens, names)

  tokens.map(token => copy names[token]).sorted()
}

pub spec fn are_the_names(lines: [Name], tokens: Set<TokenId>, names: Names) -> Bool {
  every name: Name {
    lines.has(name) == any token in tokens { names.get(token) == name }
  }
}
