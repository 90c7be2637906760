part of faults

proof fn none_is_missed(
  catalog: Catalog,
  theme: Name,
  resolved: Resolved,
  needs: Set<Need>,
  found: Set<Fault>,
) {
  require every token, _ in resolved {
    catalog.kinds.get(token) is some(kind)
      and if Need { token, kind }.fault(resolved) is some(fault) { found.has(fault) }
  }

  require every need in needs {
    if need.fault(resolved) is some(fault) { found.has(fault) }
  }

  claim every fault: Fault {
    if fault.is_in(catalog, theme, resolved, needs) {
      found.has(fault) or fault is :theme_loop | :missing_parent(_)
    }
  }
}

proof fn needed_token_exists(draft: Draft, needs: Needs, named: Name, need: Need, theme: Name) {
  require draft.origin(theme) == named, needs.has(named, need)
  require needs.in_theme(draft, theme) returns _, aliases.resolve(draft.catalog, theme) returns _
  require is_sound(
    draft.catalog,
    theme,
    aliases.resolve(draft.catalog, theme),
    needs.in_theme(draft, theme),
  )
  claim draft.catalog.kinds.has(need.token)

  prove needs.in_theme(draft, theme).has(need)
}

proof fn needed_tokens_exist(draft: Draft, needs: Needs) {
  require every named, _ in needs.by_theme { draft.keeps(named) }
  require every theme, _ in draft.catalog.themes {
    needs.in_theme(draft, theme) returns _
      and aliases.resolve(draft.catalog, theme) returns _
      and is_sound(
        draft.catalog,
        theme,
        aliases.resolve(draft.catalog, theme),
        needs.in_theme(draft, theme),
      )
  }

  claim every named, needed in needs.by_theme {
    every need in needed { draft.catalog.kinds.has(need.token) }
  } by {
    prove every theme: Name {
      if draft.origin(theme) == named { draft.catalog.kinds.has(need.token) }
    } by {
      needed_token_exists(draft, needs, named, need, theme)
    }
  }
}
