part of report

proof fn breaking_is_a_fault(
  candidate: Candidate,
  compared: Comparison,
  needs: Needs,
  found: Set<Fault>,
) {
  require identical(needs, usage.needs_of(candidate.components))
  require identical(
    compared.present.after.lineage,
    layers.former_lineage(candidate.draft, compared.theme),
  )
  require identical(found, candidate.faults_in(compared, needs))
  claim every component in candidate.components {
    if candidate.breaks(component, compared) { not found.is_empty() }
  }
}

proof fn counts_of_theme(
  candidate: Candidate,
  theme: Name,
  compared: Comparison,
  needs: Needs,
  found: Set<Fault>,
) {
  require identical(compared, candidate.compare(theme))
  require identical(found, candidate.faults_in(compared, needs))
  claim fault_lines.count(candidate, theme, needs) == found.size
  claim changes.count(candidate, theme)
    == compared.removed.changed.size + compared.present.changed.size
  claim every filter: Filter {
    pairs.count(candidate, filter, theme)
      == filter.count(candidate, compared.baseline, compared.present.after)
  }
}
