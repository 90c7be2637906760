// What it means for a report to be true and complete, for the claims in report.stet.
part of report

pub spec fn Report.fills(self, window: Window) -> Bool {
  @faults.fills(window) and @changes.fills(window) and @low_contrast.fills(window)
}

// True if each total is the number of lines in those themes, whatever the window is.
pub spec fn Report.counts(self, question: Question, themes: [Name], needs: Needs) -> Bool {
  @faults.total == themes.sum(theme => question.count_faults(theme, needs))
    and @changes.total == themes.sum(theme => question.count_changes(theme))
    and @low_contrast.total
      == themes.sum(theme => question.count_pairs(:low(question.threshold), theme))
}

pub spec fn are_the_names(lines: [Name], tokens: Set<TokenId>, names: Names) -> Bool {
  every name: Name {
    lines.has(name) == any token in tokens { names.get(token) == name }
  }
}

pub spec fn are_the_renames(lines: [Rename], question: Question) -> Bool {
  every line: Rename {
    lines.has(line)
      == (line.from != line.to
        and question.released.ids.get(line.from) is some(token)
        and question.draft.kinds.has(token)
        and question.draft.names().get(token) == line.to)
  }
}

pub spec fn are_the_theme_renames(lines: [Rename], question: Question) -> Bool {
  every line: Rename {
    lines.has(line)
      == (line.from != line.to
        and question.released.themes.has(line.from)
        and question.draft.themes.has(line.to)
        and question.draft.former_name(line.to) == line.from)
  }
}

// A released theme is compared with itself under the name that it ends with, or else it's removed.
// No other theme has values before.
pub proof fn compared_with_itself(question: Question, former: Name, theme: Name) {
  spec (released, draft) = (question.released, question.draft)
  spec is_same = draft.themes.has(theme) and draft.former_name(theme) == former

  claim if released.themes.has(former) and is_same {
    identical(question.compare(theme).before, aliases.resolve(released, former))
      and question.compare(former).removed.values.is_empty()
  }

  claim if not draft.keeps_theme(former) {
    identical(question.compare(former).removed.values, aliases.resolve(released, former))
  }

  claim if not draft.themes.has(theme)
      or draft.former_name(theme) is none
      or (is_same and not released.themes.has(former)) {
    question.compare(theme).before.is_empty()
  }

  claim if draft.former_names.is_empty() { draft.former_name(theme) == theme }
}

// If a name is there before and after, and `theme_renames` doesn't mention it, then it's the
// released theme of that name, to a report and to the components.
pub proof fn compared_by_name(question: Question, renames: [Rename], theme: Name) {
  spec (released, draft) = (question.released, question.draft)

  require catalog.swaps_no_theme_unseen(released, draft), are_the_theme_renames(renames, question)
  require released.themes.has(theme), draft.themes.has(theme)
  require every line in renames { line.from != theme and line.to != theme }

  claim draft.former_name(theme) == theme
  claim identical(question.compare(theme).before, aliases.resolve(released, theme))
  claim identical(question.compare(theme).baseline.values, aliases.resolve(released, theme))

  prove every to: Name { not renames.has(Rename { from: theme, to }) }
  prove every from: Name { not renames.has(Rename { from, to: theme }) }
}

spec fn Question.appeared(self, component: Component, theme: Name?) -> Bool {
  theme is some(name) and usage.appears(component.usage, @released, name)
}

// "Before" goes by the release's parents, and "after" by the draft's.
pub proof fn shown_where_it_appears(question: Question, component: Component, theme: Name) {
  claim question.compare(theme).shows_before(component)
    == question.appeared(component, question.origin(theme))
  claim question.compare(theme).shows_after(component)
    == usage.will_appear(component.usage, question.draft, theme)
  claim component.usage.themes.has_any(question.compare(theme).removed.lineage)
    == question.appeared(component, question.if_removed(theme))
  claim component.usage.themes.has_any(question.compare(theme).baseline.lineage)
    == question.appeared(component, question.baseline_theme(theme))
}

// ## Changed values

pub spec fn Question.count_changes(self, theme: Name) -> Int {
  opaque

  findings.changed(@released_values(@if_removed(theme)), Map()).size
    + findings.changed(@released_values(@origin(theme)), aliases.resolve(@draft, theme)).size
}

pub spec fn Change.describes(
  self,
  theme: Name,
  token: TokenId,
  before: Resolved,
  after: Resolved,
  names: Names,
) -> Bool {
  @theme == theme
    and names.get(token) == @token
    and @before == findings.value_of(before, token)
    and @after == findings.value_of(after, token)
}

pub spec fn Change.is_true(self, compared: Comparison, names: Names) -> Bool {
  opaque

  any token in compared.changed {
    @describes(compared.theme, token, compared.before, compared.after, names)
  }
    or any token: TokenId {
      compared.loses(token)
        and @describes(compared.theme, token, compared.removed.values, Map(), names)
    }
}

pub spec fn Comparison.loses(self, token: TokenId) -> Bool {
  @removed.values.get(token) is some(:value(_))
}

pub spec fn hides_no_change(lines: Listing<Change>, compared: Comparison, names: Names) -> Bool {
  if lines.is_whole() {
    every token in compared.changed {
      any line in lines.items {
        line.describes(compared.theme, token, compared.before, compared.after, names)
      }
    }
      and every token: TokenId {
        if compared.loses(token) {
          any line in lines.items {
            line.describes(compared.theme, token, compared.removed.values, Map(), names)
          }
        }
      }
  }
}

// ## Low contrast and regressions

pub spec fn Question.baseline_theme(self, theme: Name) -> Name? {
  layers.nearest_known(@draft, @released.themes, theme)
}

pub spec fn ReleasedTheme.measure(self, component: Component, pair: Pair) -> findings.Measured? {
  if component.usage.themes.has_any(@lineage) { findings.measure(@values, pair) } else { none }
}

pub spec fn LowPair.describes(
  self,
  component: Component,
  pair: Pair,
  compared: Comparison,
  names: Names,
) -> Bool {
  before = compared.baseline.measure(component, pair)
  @theme == compared.theme
    and @component == component.name
    and names.get(pair.text) == @text
    and names.get(pair.background) == @background
    and if pair.surface is some(token) {
      @surface is some(name) and names.get(token) == name
    } else {
      @surface is none
    }
    and @minimum == pair.minimum
    and findings.measure(compared.after, pair) is some(after)
    and @ratio == after.ratio
    and @ratio_before == before?.ratio
    and @is_worse == findings.is_worse(before, after)
}

pub spec fn Comparison.worsens(self, component: Component, pair: Pair) -> Bool {
  findings.measure(@after, pair) is some(after)
    and findings.is_worse(@baseline.measure(component, pair), after)
}

// True if the pair belongs on the list, in a theme where its component appears.
pub spec fn Filter.takes(
  self,
  pair: Pair,
  after: Resolved,
  before: Resolved,
  was_shown: Bool,
) -> Bool {
  match self {
    :low(threshold) =>
      findings.low_contrast(after, pair, threshold else pair.minimum else 4.5) is not none
    :regressions => pair.minimum is some(minimum)
      and findings.low_contrast(after, pair, minimum) is some(now)
      and (not was_shown or findings.is_worse(findings.measure(before, pair), now))
  }
}

pub spec fn Filter.lists(self, component: Component, pair: Pair, compared: Comparison) -> Bool {
  was_shown = component.usage.themes.has_any(compared.baseline.lineage)
  compared.shows_after(component)
    and @takes(pair, compared.after, compared.baseline.values, was_shown)
}

pub spec fn Filter.lists_worse(self, component: Component, compared: Comparison) -> Bool {
  opaque

  any pair in component.usage.pairs {
    @lists(component, pair, compared) and compared.worsens(component, pair)
  }
}

// These take a comparison's parts, since `compare` isn't known to return inside a sum.
pub spec fn Filter.count_of(
  self,
  component: Component,
  after: Resolved,
  lineage_after: Set<Name>,
  before: Resolved,
  lineage_before: Set<Name>,
) -> Int {
  if not component.usage.themes.has_any(lineage_after) { return 0 }
  was_shown = component.usage.themes.has_any(lineage_before)
  component.usage.pairs.keys().count(pair => @takes(pair, after, before, was_shown))
}

pub spec fn Filter.count(
  self,
  question: Question,
  after: Resolved,
  lineage_after: Set<Name>,
  before: Resolved,
  lineage_before: Set<Name>,
) -> Int {
  question.components.sum(
    component => @count_of(component, after, lineage_after, before, lineage_before)
  )
}

pub spec fn Question.count_pairs(self, filter: Filter, theme: Name) -> Int {
  opaque

  source = @baseline_theme(theme)
  filter.count(
    self,
    aliases.resolve(@draft, theme),
    layers.former_lineage(@draft, theme),
    @released_values(source),
    @released_lineage(source),
  )
}

pub spec fn LowPair.is_true_of(
  self,
  filter: Filter,
  component: Component,
  compared: Comparison,
  names: Names,
) -> Bool {
  opaque

  any pair in component.usage.pairs {
    filter.lists(component, pair, compared) and @describes(component, pair, compared, names)
  }
}

pub spec fn LowPair.is_true(
  self,
  filter: Filter,
  question: Question,
  compared: Comparison,
  names: Names,
) -> Bool {
  @theme == compared.theme
    and any component in question.components { @is_true_of(filter, component, compared, names) }
}

pub spec fn Question.has_regression(self, line: LowPair) -> Bool {
  @themes().has(line.theme)
    and line.is_true(:regressions, self, @compare(line.theme), @draft.names())
}

pub spec fn has_pairs_of(
  lines: Listing<LowPair>,
  filter: Filter,
  component: Component,
  compared: Comparison,
  names: Names,
) -> Bool {
  if lines.is_whole() {
    every pair in component.usage.pairs {
      if filter.lists(component, pair, compared) {
        any line in lines.items { line.describes(component, pair, compared, names) }
      }
    }
  }
}

pub spec fn hides_no_pair(
  lines: Listing<LowPair>,
  filter: Filter,
  question: Question,
  compared: Comparison,
  names: Names,
) -> Bool {
  every component in question.components { has_pairs_of(lines, filter, component, compared, names) }
}

// ## Faults

pub spec fn Question.is_missing(self, theme: Name, needs: Needs) -> Bool {
  needs.by_theme.has(theme) and not @draft.keeps_theme(theme)
}

pub spec fn Question.count_faults(self, theme: Name, needs: Needs) -> Int {
  opaque

  missing = if @is_missing(theme, needs) { 1 } else { 0 }
  if not @draft.themes.has(theme) { return missing }
  missing
    + faults.in_theme(
      @draft,
      theme,
      aliases.resolve(@draft, theme),
      needs.in_theme(@draft, theme),
    ).size
}

pub spec fn FaultLine.describes(self, fault: Fault, names: Names) -> Bool {
  match fault {
    :missing_theme => @problem is :missing_theme
    :theme_loop => @problem is :theme_loop
    :missing_parent(parent) => @problem is :missing_parent and @target == parent
    :alias_loop(token) => @problem is :alias_loop and @token == names.get(token)
    :missing_target(token, target) =>
      @problem is :missing_target and @token == names.get(token) and @target == names.get(target)
    :wrong_kind(need) =>
      @problem is :wrong_kind and @token == names.get(need.token) and @expected == need.kind
  }
}

pub spec fn FaultLine.is_true(self, found: Set<Fault>, names: Names) -> Bool {
  any fault in found { @describes(fault, names) }
}

pub spec fn hides_no_fault(
  lines: Listing<FaultLine>,
  theme: Name,
  found: Set<Fault>,
  names: Names,
) -> Bool {
  if lines.is_whole() {
    every fault in found {
      any line in lines.items { line.theme == theme and line.describes(fault, names) }
    }
  }
}

// ## Affected components

// A component has no values where it doesn't appear.
pub spec fn Comparison.differs_for(self, component: Component, token: TokenId) -> Bool {
  was = if @shows_before(component) { findings.value_of(@before, token) } else { none }
  now = if @shows_after(component) { findings.value_of(@after, token) } else { none }
  was != now or (component.usage.themes.has_any(@removed.lineage) and @loses(token))
}

pub spec fn Question.makes_unreadable(self, component: Component, compared: Comparison) -> Bool {
  Filter.low(@threshold).lists_worse(component, compared)
}

pub spec fn Question.breaks(self, component: Component, compared: Comparison) -> Bool {
  if component.usage.themes.has(compared.theme) and not @draft.keeps_theme(compared.theme) {
    return true
  }

  compared.shows_after(component) and any need: Need {
    usage.relies_on(component.usage, need)
      and not faults.gives(compared.after, need.token, need.kind)
  }
}

pub spec fn Question.effects(self, component: Component, compared: Comparison) -> Effects {
  opaque

  Effects {
    is_changed: any need: Need {
      usage.relies_on(component.usage, need) and compared.differs_for(component, need.token)
    },
    is_unreadable: @makes_unreadable(component, compared),
    is_broken: @breaks(component, compared),
  }
}

pub spec fn Effects.is_none(self) -> Bool { not (@is_changed or @is_unreadable or @is_broken) }

pub spec fn Affected.is_for(self, component: Component) -> Bool {
  @id == component.id and @name == component.name
}

pub spec fn Affected.effects(self, theme: Name) -> Effects {
  Effects {
    is_changed: @changed_in.has(theme),
    is_unreadable: @unreadable_in.has(theme),
    is_broken: @broken_in.has(theme),
  }
}

spec fn Affected.adds_to(self, earlier: Affected, theme: Name, effects: Effects) -> Bool {
  @id == earlier.id
    and @name == earlier.name
    and gains(earlier.changed_in, @changed_in, theme, effects.is_changed)
    and gains(earlier.unreadable_in, @unreadable_in, theme, effects.is_unreadable)
    and gains(earlier.broken_in, @broken_in, theme, effects.is_broken)
}

spec fn gains(before: [Name], after: [Name], theme: Name, is_added: Bool) -> Bool {
  every name: Name {
    after.has(name) == (before.has(name) or (is_added and name == theme))
  }
}
