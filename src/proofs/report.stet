part of report

proof fn breaking_is_a_fault(
  question: Question,
  compared: Comparison,
  needs: Needs,
  found: Set<Fault>,
) {
  require identical(needs, usage.needs_of(question.components))
  require identical(compared.lineage_after, layers.lineage(question.draft.themes, compared.theme))
  require identical(found, question.faults_in(compared, needs))
  claim every component in question.components {
    if question.breaks(component, compared) { not found.is_empty() }
  }
}
