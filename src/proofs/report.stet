part of report

proof fn breaking_is_a_fault(
  candidate: Candidate,
  compared: Comparison,
  needs: Needs,
  found: Set<Fault>,
) {
  require identical(needs, usage.needs_of(candidate.components))
  require identical(compared.present.after.lineage, candidate.draft.lineage(compared.theme))
  require identical(found, candidate.faults_in(compared, needs))
  claim every component in candidate.components {
    if candidate.breaks(component, compared) { not found.is_empty() }
  }
}

proof fn counts_of_theme(
  candidate: Candidate,
  theme: Name,
  compared: Comparison,
  needs: Needs,
  found: Set<Fault>,
) {
  require identical(compared, candidate.compare(theme))
  require identical(found, candidate.faults_in(compared, needs))
  claim fault_lines.count(candidate, theme, needs) == found.size
  claim changes.count(candidate, theme)
    == compared.removed.changed.size + compared.present.changed.size
  claim every filter: Filter {
    pairs.count(candidate, filter, theme)
      == filter.count(candidate, compared.baseline, compared.present.after)
  }
}

// `all` has a line for each component, and `kept` has just those that show an effect.
proof fn untouched_can_go(
  all: [Affected],
  kept: [Affected],
  candidate: Candidate,
  low: Filter,
  themes: [Name],
) {
  require all.size == candidate.components.size
  require every i, component in candidate.components {
    all[i].is_right(candidate, low, component, themes)
  }

  require every line in kept { all.has(line) and not line.is_untouched() }
  require every line in all { line.is_untouched() or kept.has(line) }

  claim affected.are_right(kept, candidate, low, themes)
}
