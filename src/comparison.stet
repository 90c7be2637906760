// Compares a draft with the release that it was made from, one theme at a time. A report and a
// release both go by these comparisons.
import ./aliases { Resolved }
import ./catalog { Catalog, Name, TokenId }
import ./faults { Fault, Need, Needs }
import ./findings
import ./layers
import ./usage { Component, Pair }

// A draft that's up for release, and all that it's judged against.
pub data Candidate { released: Catalog, draft: Catalog, components: List<Component> }

// A theme as the release has it. Both parts are empty if there's no such theme.
pub data ReleasedTheme { values: Resolved, lineage: Set<Name> }

// What's listed under one name: the draft's theme, before and after, and the released theme if the
// draft removes it. There are both only where one theme is renamed to a removed one's name.
//
// A theme that doesn't exist on one side has no values there, and a component has none on a side
// whose lineage has none of its themes. Lineages have the release's names, as components do.
pub type Comparison {
  pub readonly theme: Name,
  pub readonly before: Resolved,
  pub readonly after: Resolved,
  pub readonly changed: Set<TokenId>,
  pub readonly lineage_before: Set<Name>,
  pub readonly lineage_after: Set<Name>,
  pub readonly removed: ReleasedTheme,

  // This gives pairs their "before". For a new theme it's the nearest released ancestor, so that it
  // isn't blamed for the low pairs that it inherits.
  pub readonly baseline: ReleasedTheme,
}
  claim every token: TokenId {
    @changed.has(token) == findings.differs(@before, @after, token)
  }

pub fn Candidate.compare(self, theme: Name) -> Comparison {
  claim result.theme == theme
  claim identical(result.before, @released_values(@origin(theme)))
  claim identical(result.after, aliases.resolve(@draft, theme))
  claim identical(result.lineage_before, @released_lineage(@origin(theme)))
  claim identical(result.lineage_after, layers.former_lineage(@draft, theme))
  claim identical(result.removed.values, @released_values(@if_removed(theme)))
  claim identical(result.removed.lineage, @released_lineage(@if_removed(theme)))
  claim identical(result.baseline.values, @released_values(@baseline_theme(theme)))
  claim identical(result.baseline.lineage, @released_lineage(@baseline_theme(theme)))

  (origin, removed) = (@origin(theme), @if_removed(theme))
  (before, after) = (@released_values(origin), aliases.resolve(@draft, theme))
  source = layers.nearest_known(@draft, @released.themes, theme)
  baseline = ReleasedTheme {
    values: if source == origin { before } else { @released_values(source) },
    lineage: @released_lineage(source),
  }

  Comparison {
    theme,
    changed: findings.changed(before, after),
    before,
    after,
    lineage_before: @released_lineage(origin),
    lineage_after: layers.former_lineage(@draft, theme),
    removed: ReleasedTheme {
      values: @released_values(removed),
      lineage: @released_lineage(removed),
    },
    baseline,
  }
}

// The release's name for the draft's theme. It's none if either of them lacks that theme.
pub fn Candidate.origin(self, theme: Name) -> Name? {
  former = try @draft.former_name(theme)
  if @draft.themes.has(theme) and @released.themes.has(former) { former } else { none }
}

pub fn Candidate.if_removed(self, theme: Name) -> Name? {
  if @draft.keeps_theme(theme) { none } else { theme }
}

pub spec fn Candidate.baseline_theme(self, theme: Name) -> Name? {
  layers.nearest_known(@draft, @released.themes, theme)
}

pub fn Candidate.released_values(self, theme: Name?) -> Resolved {
  aliases.resolve(@released, theme else return Map())
}

pub fn Candidate.released_lineage(self, theme: Name?) -> Set<Name> {
  layers.lineage(@released.themes, theme else return Set())
}

pub fn Comparison.shows_before(self, component: Component) -> Bool {
  component.usage.themes.has_any(@lineage_before)
}

pub fn Comparison.shows_after(self, component: Component) -> Bool {
  component.usage.themes.has_any(@lineage_after)
}

pub fn Candidate.themes(self) -> List<Name> {
  claim every theme: Name {
    result.has(theme)
      == (@released.themes.has(theme)
        or @draft.themes.has(theme)
        or any component in @components { component.usage.themes.has(theme) })
  }

  var all = Set.of(@released.themes.keys() + @draft.themes.keys())
  for at, component in @components {
    invariant every theme: Name {
      all.has(theme)
        == (@released.themes.has(theme)
          or @draft.themes.has(theme)
          or any done in @components[..at] { done.usage.themes.has(theme) })
    }

    all.add_all(component.usage.themes)
  }

  all.keys().sorted()
}

// Without one there are no regressions, so the themes needn't be resolved again to look for them.
pub fn Candidate.has_minimum(self) -> Bool {
  @components.any(component => component.usage.pairs.any(pair => pair.minimum is not none))
}

// ## Faults

// A theme that the draft removes has one fault if a component names it, and otherwise none.
pub fn Candidate.faults_in(self, compared: Comparison, needs: Needs) -> Set<Fault> {
  spec theme = compared.theme
  claim result.is_empty()
    == (not @is_missing(theme, needs)
      and if @draft.themes.has(theme) {
        faults.is_sound(@draft, theme, compared.after, needs.in_theme(@draft, theme))
      })

  claim every fault: Fault {
    result.has(fault)
      == if fault is :missing_theme {
        @is_missing(theme, needs)
      } else {
        @draft.themes.has(theme)
          and fault.is_in(@draft, theme, compared.after, needs.in_theme(@draft, theme))
      }
  }

  name = compared.theme
  var found = Set<Fault>()
  if @draft.themes.has(name) {
    found = faults.in_theme(@draft, name, compared.after, needs.in_theme(@draft, name))
  }

  if needs.by_theme.has(name) and not @draft.keeps_theme(name) { found.add(:missing_theme) }
  found
}

pub spec fn Candidate.is_missing(self, theme: Name, needs: Needs) -> Bool {
  needs.by_theme.has(theme) and not @draft.keeps_theme(theme)
}

pub spec fn Candidate.breaks(self, component: Component, compared: Comparison) -> Bool {
  if component.usage.themes.has(compared.theme) and not @draft.keeps_theme(compared.theme) {
    return true
  }

  compared.shows_after(component) and any need: Need {
    usage.relies_on(component.usage, need)
      and not faults.gives(compared.after, need.token, need.kind)
  }
}

// ## What a component sees

pub spec fn ReleasedTheme.measure(self, component: Component, pair: Pair) -> findings.Measured? {
  if component.usage.themes.has_any(@lineage) { findings.measure(@values, pair) } else { none }
}

pub spec fn Comparison.worsens(self, component: Component, pair: Pair) -> Bool {
  findings.measure(@after, pair) is some(after)
    and findings.is_worse(@baseline.measure(component, pair), after)
}

// `needs` are the component's own.
pub fn Comparison.changes(self, component: Component, needs: Set<Need>) -> Bool {
  claim result == any need in needs { @differs_for(component, need.token) }

  if component.usage.themes.has_any(@removed.lineage)
      and needs.any(need => findings.value_of(@removed.values, need.token) is not none) {
    return true
  }

  match (@shows_before(component), @shows_after(component)) {
    (true, true) => needs.any(need => @changed.has(need.token))
    (true, false) => needs.any(need => findings.value_of(@before, need.token) is not none)
    (false, true) => needs.any(need => findings.value_of(@after, need.token) is not none)
    (false, false) => false
  }
}

// A component has no values where it doesn't appear.
pub spec fn Comparison.differs_for(self, component: Component, token: TokenId) -> Bool {
  was = if @shows_before(component) { findings.value_of(@before, token) } else { none }
  now = if @shows_after(component) { findings.value_of(@after, token) } else { none }
  was != now or (component.usage.themes.has_any(@removed.lineage) and @loses(token))
}

pub spec fn Comparison.loses(self, token: TokenId) -> Bool {
  @removed.values.get(token) is some(:value(_))
}

// ## Each theme is compared with the right one

// A released theme is compared with itself under the name that it ends with, or else it's removed.
// No other theme has values before.
pub proof fn compared_with_itself(candidate: Candidate, former: Name, theme: Name) {
  spec (released, draft) = (candidate.released, candidate.draft)
  spec is_same = draft.themes.has(theme) and draft.former_name(theme) == former

  claim if released.themes.has(former) and is_same {
    identical(candidate.compare(theme).before, aliases.resolve(released, former))
      and candidate.compare(former).removed.values.is_empty()
  }

  claim if not draft.keeps_theme(former) {
    identical(candidate.compare(former).removed.values, aliases.resolve(released, former))
  }

  claim if not draft.themes.has(theme)
      or draft.former_name(theme) is none
      or (is_same and not released.themes.has(former)) {
    candidate.compare(theme).before.is_empty()
  }

  claim if draft.former_names.is_empty() { draft.former_name(theme) == theme }
}

spec fn Candidate.appeared(self, component: Component, theme: Name?) -> Bool {
  theme is some(name) and usage.appears(component.usage, @released, name)
}

// "Before" goes by the release's parents, and "after" by the draft's.
pub proof fn shown_where_it_appears(candidate: Candidate, component: Component, theme: Name) {
  claim candidate.compare(theme).shows_before(component)
    == candidate.appeared(component, candidate.origin(theme))
  claim candidate.compare(theme).shows_after(component)
    == usage.will_appear(component.usage, candidate.draft, theme)
  claim component.usage.themes.has_any(candidate.compare(theme).removed.lineage)
    == candidate.appeared(component, candidate.if_removed(theme))
  claim component.usage.themes.has_any(candidate.compare(theme).baseline.lineage)
    == candidate.appeared(component, candidate.baseline_theme(theme))
}
