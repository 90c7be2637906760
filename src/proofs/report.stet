part of report

proof fn breaking_is_a_fault(
  question: Question,
  compared: Comparison,
  needs: Needs,
  found: Set<Fault>,
) {
  require identical(needs, usage.needs_of(question.components))
  require identical(compared.lineage_after, layers.former_lineage(question.draft, compared.theme))
  require identical(found, question.faults_in(compared, needs))
  claim every component in question.components {
    if question.breaks(component, compared) { not found.is_empty() }
  }
}

proof fn counts_of_theme(
  question: Question,
  theme: Name,
  compared: Comparison,
  needs: Needs,
  found: Set<Fault>,
) {
  require identical(compared, question.compare(theme))
  require identical(found, question.faults_in(compared, needs))
  claim question.count_faults(theme, needs) == found.size
  claim question.count_changes(theme)
    == findings.changed(compared.removed.values, Map()).size + compared.changed.size
  claim every filter: Filter {
    question.count_pairs(filter, theme) == filter.count(
      question, compared.after, compared.lineage_after, compared.baseline.values,
      compared.baseline.lineage,
    )
  }
}
