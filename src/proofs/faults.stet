part of faults

proof fn none_is_missed(
  draft: Catalog,
  theme: Name,
  resolved: Resolved,
  needs: Set<Need>,
  found: Set<Fault>,
) {
  require every token, _ in resolved {
    draft.kinds.get(token) is some(kind)
      and if Need { token, kind }.fault(resolved) is some(fault) { found.has(fault) }
  }

  require every need in needs {
    if need.fault(resolved) is some(fault) { found.has(fault) }
  }

  claim every fault: Fault {
    if fault.is_in(draft, theme, resolved, needs) {
      found.has(fault) or fault is :theme_loop | :missing_parent(_)
    }
  }
}
