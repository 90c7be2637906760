part of faults

proof fn none_is_missed(
  draft: Catalog,
  theme: Name,
  resolved: Resolved,
  needs: Set<Need>,
  found: Set<Fault>,
) {
  require every token, _ in resolved {
    draft.kinds.get(token) is some(kind)
      and if Need { token, kind }.fault(resolved) is some(fault) { found.has(fault) }
  }

  require every need in needs {
    if need.fault(resolved) is some(fault) { found.has(fault) }
  }

  claim every fault: Fault {
    if fault.is_in(draft, theme, resolved, needs) {
      found.has(fault) or fault is :theme_loop | :missing_parent(_)
    }
  }
}

proof fn needed_token_exists(draft: Catalog, needs: Needs, named: Name, need: Need, theme: Name) {
  require draft.themes.has(theme), draft.former_name(theme) == named, needs.has(named, need)
  require needs.in_theme(draft, theme) returns _, aliases.resolve(draft, theme) returns _
  require is_sound(draft, theme, aliases.resolve(draft, theme), needs.in_theme(draft, theme))
  claim draft.kinds.has(need.token)

  prove layers.covers(draft.themes, theme, theme)
  prove layers.will_cover(draft, named, theme)
  prove needs.in_theme(draft, theme).has(need)
}

proof fn needed_tokens_exist(draft: Catalog, needs: Needs) {
  require every named, _ in needs.by_theme { draft.keeps_theme(named) }
  require every theme, _ in draft.themes {
    needs.in_theme(draft, theme) returns _
      and aliases.resolve(draft, theme) returns _
      and is_sound(draft, theme, aliases.resolve(draft, theme), needs.in_theme(draft, theme))
  }

  claim every named, needed in needs.by_theme {
    every need in needed { draft.kinds.has(need.token) }
  } by {
    prove every theme: Name {
      if draft.themes.has(theme) and draft.former_name(theme) == named {
        draft.kinds.has(need.token)
      }
    } by {
      needed_token_exists(draft, needs, named, need, theme)
    }
  }
}
