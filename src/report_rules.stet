// What it means for a report to be true and complete, for the claims in report.stet.
part of report

pub spec fn Report.fills(self, window: Window) -> Bool {
  @faults.fills(window) and @changes.fills(window) and @low_contrast.fills(window)
}

// True if each total is the number of lines in those themes, whatever the window is.
pub spec fn Report.counts(
  self,
  candidate: Candidate,
  threshold: Ratio?,
  themes: [Name],
  needs: Needs,
) -> Bool {
  @faults.total == themes.sum(theme => count_faults(candidate, theme, needs))
    and @changes.total == themes.sum(theme => changes.count(candidate, theme))
    and @low_contrast.total == themes.sum(theme => pairs.count(candidate, :low(threshold), theme))
}

pub spec fn are_the_names(lines: [Name], tokens: Set<TokenId>, names: Names) -> Bool {
  every name: Name {
    lines.has(name) == any token in tokens { names.get(token) == name }
  }
}

pub spec fn are_the_renames(lines: [Rename], candidate: Candidate) -> Bool {
  every line: Rename {
    lines.has(line)
      == (line.from != line.to
        and candidate.released.ids.get(line.from) is some(token)
        and candidate.draft.kinds.has(token)
        and candidate.draft.names().get(token) == line.to)
  }
}

pub spec fn are_the_theme_renames(lines: [Rename], candidate: Candidate) -> Bool {
  every line: Rename {
    lines.has(line)
      == (line.from != line.to
        and candidate.released.themes.has(line.from)
        and candidate.draft.themes.has(line.to)
        and candidate.draft.former_name(line.to) == line.from)
  }
}

// If a name is there before and after, and `theme_renames` doesn't mention it, then it's the
// released theme of that name, to a report and to the components.
pub proof fn compared_by_name(candidate: Candidate, renames: [Rename], theme: Name) {
  spec (released, draft) = (candidate.released, candidate.draft)

  require catalog.swaps_no_theme_unseen(released, draft), are_the_theme_renames(renames, candidate)
  require released.themes.has(theme), draft.themes.has(theme)
  require every line in renames { line.from != theme and line.to != theme }

  claim draft.former_name(theme) == theme
  claim identical(candidate.compare(theme).present.before.values, aliases.resolve(released, theme))
  claim identical(candidate.compare(theme).baseline.values, aliases.resolve(released, theme))

  prove every to: Name { not renames.has(Rename { from: theme, to }) }
  prove every from: Name { not renames.has(Rename { from, to: theme }) }
}

// ## Faults

pub spec fn count_faults(candidate: Candidate, theme: Name, needs: Needs) -> Int {
  opaque

  missing = if candidate.is_missing(theme, needs) { 1 } else { 0 }
  if not candidate.draft.themes.has(theme) { return missing }
  missing
    + faults.in_theme(
      candidate.draft,
      theme,
      aliases.resolve(candidate.draft, theme),
      needs.in_theme(candidate.draft, theme),
    ).size
}

pub spec fn FaultLine.describes(self, fault: Fault, names: Names) -> Bool {
  match fault {
    :missing_theme => @problem is :missing_theme
    :theme_loop => @problem is :theme_loop
    :missing_parent(parent) => @problem is :missing_parent and @target == parent
    :alias_loop(token) => @problem is :alias_loop and @token == names.get(token)
    :missing_target(token, target) =>
      @problem is :missing_target and @token == names.get(token) and @target == names.get(target)
    :wrong_kind(need) =>
      @problem is :wrong_kind and @token == names.get(need.token) and @expected == need.kind
  }
}

pub spec fn FaultLine.is_true(self, found: Set<Fault>, names: Names) -> Bool {
  any fault in found { @describes(fault, names) }
}

pub spec fn hides_no_fault(
  lines: Listing<FaultLine>,
  theme: Name,
  found: Set<Fault>,
  names: Names,
) -> Bool {
  if lines.is_whole() {
    every fault in found {
      any line in lines.items { line.theme == theme and line.describes(fault, names) }
    }
  }
}

// ## Affected components

pub spec fn effects_on(
  candidate: Candidate,
  threshold: Ratio?,
  component: Component,
  compared: Comparison,
) -> Effects {
  opaque

  Effects {
    is_changed: any need: Need {
      usage.relies_on(component.usage, need)
        and (compared.present.differs_for(component, need.token)
          or compared.removed.differs_for(component, need.token))
    },
    is_unreadable: Filter.low(threshold).lists_worse(component, compared),
    is_broken: candidate.breaks(component, compared),
  }
}

pub spec fn Effects.is_none(self) -> Bool { not (@is_changed or @is_unreadable or @is_broken) }

pub spec fn Affected.is_for(self, component: Component) -> Bool {
  @id == component.id and @name == component.name
}

pub spec fn Affected.effects(self, theme: Name) -> Effects {
  Effects {
    is_changed: @changed_in.has(theme),
    is_unreadable: @unreadable_in.has(theme),
    is_broken: @broken_in.has(theme),
  }
}

spec fn Affected.adds_to(self, earlier: Affected, theme: Name, effects: Effects) -> Bool {
  @id == earlier.id
    and @name == earlier.name
    and gains(earlier.changed_in, @changed_in, theme, effects.is_changed)
    and gains(earlier.unreadable_in, @unreadable_in, theme, effects.is_unreadable)
    and gains(earlier.broken_in, @broken_in, theme, effects.is_broken)
}

spec fn gains(before: [Name], after: [Name], theme: Name, is_added: Bool) -> Bool {
  every name: Name {
    after.has(name) == (before.has(name) or (is_added and name == theme))
  }
}
