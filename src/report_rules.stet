// What it means for a report to be true and complete, for the claims in report.stet.
part of report

pub spec fn Report.fills(self, window: Window) -> Bool {
  @faults.fills(window) and @changes.fills(window) and @low_contrast.fills(window)
}

// True if each total is the number of lines in those themes, whatever the window is.
pub spec fn Report.counts(
  self,
  candidate: Candidate,
  threshold: Ratio?,
  themes: [Name],
  needs: Needs,
) -> Bool {
  @faults.total == themes.sum(theme => count_faults(candidate, theme, needs))
    and @changes.total == themes.sum(theme => changes.count(candidate, theme))
    and @low_contrast.total == themes.sum(theme => count_pairs(candidate, :low(threshold), theme))
}

pub spec fn are_the_names(lines: [Name], tokens: Set<TokenId>, names: Names) -> Bool {
  every name: Name {
    lines.has(name) == any token in tokens { names.get(token) == name }
  }
}

pub spec fn are_the_renames(lines: [Rename], candidate: Candidate) -> Bool {
  every line: Rename {
    lines.has(line)
      == (line.from != line.to
        and candidate.released.ids.get(line.from) is some(token)
        and candidate.draft.kinds.has(token)
        and candidate.draft.names().get(token) == line.to)
  }
}

pub spec fn are_the_theme_renames(lines: [Rename], candidate: Candidate) -> Bool {
  every line: Rename {
    lines.has(line)
      == (line.from != line.to
        and candidate.released.themes.has(line.from)
        and candidate.draft.themes.has(line.to)
        and candidate.draft.former_name(line.to) == line.from)
  }
}

// If a name is there before and after, and `theme_renames` doesn't mention it, then it's the
// released theme of that name, to a report and to the components.
pub proof fn compared_by_name(candidate: Candidate, renames: [Rename], theme: Name) {
  spec (released, draft) = (candidate.released, candidate.draft)

  require catalog.swaps_no_theme_unseen(released, draft), are_the_theme_renames(renames, candidate)
  require released.themes.has(theme), draft.themes.has(theme)
  require every line in renames { line.from != theme and line.to != theme }

  claim draft.former_name(theme) == theme
  claim identical(candidate.compare(theme).present.before.values, aliases.resolve(released, theme))
  claim identical(candidate.compare(theme).baseline.values, aliases.resolve(released, theme))

  prove every to: Name { not renames.has(Rename { from: theme, to }) }
  prove every from: Name { not renames.has(Rename { from, to: theme }) }
}

// ## Low contrast and regressions

pub spec fn LowPair.describes(
  self,
  component: Component,
  pair: Pair,
  compared: Comparison,
  names: Names,
) -> Bool {
  before = compared.baseline.measure(component, pair)
  @theme == compared.theme
    and @component == component.name
    and names.get(pair.text) == @text
    and names.get(pair.background) == @background
    and if pair.surface is some(token) {
      @surface is some(name) and names.get(token) == name
    } else {
      @surface is none
    }
    and @minimum == pair.minimum
    and findings.measure(compared.present.after.values, pair) is some(after)
    and @ratio == after.ratio
    and @ratio_before == before?.ratio
    and @is_worse == findings.is_worse(before, after)
}

// True if the pair belongs on the list, in a theme where its component appears.
pub spec fn Filter.takes(
  self,
  pair: Pair,
  after: Resolved,
  before: Resolved,
  was_shown: Bool,
) -> Bool {
  match self {
    :low(threshold) =>
      findings.low_contrast(after, pair, threshold else pair.minimum else 4.5) is not none
    :regressions => pair.minimum is some(minimum)
      and findings.low_contrast(after, pair, minimum) is some(now)
      and (not was_shown or findings.is_worse(findings.measure(before, pair), now))
  }
}

pub spec fn Filter.lists(self, component: Component, pair: Pair, compared: Comparison) -> Bool {
  was_shown = compared.baseline.shows(component)
  compared.present.after.shows(component)
    and @takes(pair, compared.present.after.values, compared.baseline.values, was_shown)
}

pub spec fn Filter.lists_worse(self, component: Component, compared: Comparison) -> Bool {
  opaque

  any pair in component.usage.pairs {
    @lists(component, pair, compared) and compared.worsens(component, pair)
  }
}

// These take a comparison's sides, since `compare` isn't known to return inside a sum.
pub spec fn Filter.count_of(self, component: Component, before: Side, after: Side) -> Int {
  if not after.shows(component) { return 0 }
  was_shown = before.shows(component)
  component.usage.pairs.keys().count(pair => @takes(pair, after.values, before.values, was_shown))
}

pub spec fn Filter.count(self, candidate: Candidate, before: Side, after: Side) -> Int {
  candidate.components.sum(component => @count_of(component, before, after))
}

pub spec fn count_pairs(candidate: Candidate, filter: Filter, theme: Name) -> Int {
  opaque

  baseline = candidate.in_release(candidate.baseline_theme(theme))
  filter.count(candidate, baseline, candidate.in_draft(theme))
}

pub spec fn LowPair.is_true_of(
  self,
  filter: Filter,
  component: Component,
  compared: Comparison,
  names: Names,
) -> Bool {
  opaque

  any pair in component.usage.pairs {
    filter.lists(component, pair, compared) and @describes(component, pair, compared, names)
  }
}

pub spec fn LowPair.is_true(
  self,
  filter: Filter,
  candidate: Candidate,
  compared: Comparison,
  names: Names,
) -> Bool {
  @theme == compared.theme
    and any component in candidate.components { @is_true_of(filter, component, compared, names) }
}

pub spec fn has_regression(candidate: Candidate, line: LowPair) -> Bool {
  candidate.themes().has(line.theme)
    and line.is_true(
      :regressions,
      candidate,
      candidate.compare(line.theme),
      candidate.draft.names(),
    )
}

pub spec fn has_pairs_of(
  lines: Listing<LowPair>,
  filter: Filter,
  component: Component,
  compared: Comparison,
  names: Names,
) -> Bool {
  if lines.is_whole() {
    every pair in component.usage.pairs {
      if filter.lists(component, pair, compared) {
        any line in lines.items { line.describes(component, pair, compared, names) }
      }
    }
  }
}

pub spec fn hides_no_pair(
  lines: Listing<LowPair>,
  filter: Filter,
  candidate: Candidate,
  compared: Comparison,
  names: Names,
) -> Bool {
  every component in candidate.components {
    has_pairs_of(lines, filter, component, compared, names)
  }
}

// ## Faults

pub spec fn count_faults(candidate: Candidate, theme: Name, needs: Needs) -> Int {
  opaque

  missing = if candidate.is_missing(theme, needs) { 1 } else { 0 }
  if not candidate.draft.themes.has(theme) { return missing }
  missing
    + faults.in_theme(
      candidate.draft,
      theme,
      aliases.resolve(candidate.draft, theme),
      needs.in_theme(candidate.draft, theme),
    ).size
}

pub spec fn FaultLine.describes(self, fault: Fault, names: Names) -> Bool {
  match fault {
    :missing_theme => @problem is :missing_theme
    :theme_loop => @problem is :theme_loop
    :missing_parent(parent) => @problem is :missing_parent and @target == parent
    :alias_loop(token) => @problem is :alias_loop and @token == names.get(token)
    :missing_target(token, target) =>
      @problem is :missing_target and @token == names.get(token) and @target == names.get(target)
    :wrong_kind(need) =>
      @problem is :wrong_kind and @token == names.get(need.token) and @expected == need.kind
  }
}

pub spec fn FaultLine.is_true(self, found: Set<Fault>, names: Names) -> Bool {
  any fault in found { @describes(fault, names) }
}

pub spec fn hides_no_fault(
  lines: Listing<FaultLine>,
  theme: Name,
  found: Set<Fault>,
  names: Names,
) -> Bool {
  if lines.is_whole() {
    every fault in found {
      any line in lines.items { line.theme == theme and line.describes(fault, names) }
    }
  }
}

// ## Affected components

pub spec fn effects_on(
  candidate: Candidate,
  threshold: Ratio?,
  component: Component,
  compared: Comparison,
) -> Effects {
  opaque

  Effects {
    is_changed: any need: Need {
      usage.relies_on(component.usage, need)
        and (compared.present.differs_for(component, need.token)
          or compared.removed.differs_for(component, need.token))
    },
    is_unreadable: Filter.low(threshold).lists_worse(component, compared),
    is_broken: candidate.breaks(component, compared),
  }
}

pub spec fn Effects.is_none(self) -> Bool { not (@is_changed or @is_unreadable or @is_broken) }

pub spec fn Affected.is_for(self, component: Component) -> Bool {
  @id == component.id and @name == component.name
}

pub spec fn Affected.effects(self, theme: Name) -> Effects {
  Effects {
    is_changed: @changed_in.has(theme),
    is_unreadable: @unreadable_in.has(theme),
    is_broken: @broken_in.has(theme),
  }
}

spec fn Affected.adds_to(self, earlier: Affected, theme: Name, effects: Effects) -> Bool {
  @id == earlier.id
    and @name == earlier.name
    and gains(earlier.changed_in, @changed_in, theme, effects.is_changed)
    and gains(earlier.unreadable_in, @unreadable_in, theme, effects.is_unreadable)
    and gains(earlier.broken_in, @broken_in, theme, effects.is_broken)
}

spec fn gains(before: [Name], after: [Name], theme: Name, is_added: Bool) -> Bool {
  every name: Name {
    after.has(name) == (before.has(name) or (is_added and name == theme))
  }
}
