// Compares a draft with the release that it was made from, one theme at a time. A report and a
// release both go by these comparisons.
import ./aliases { Resolved }
import ./catalog { Catalog, Name, TokenId }
import ./faults { Fault, Need, Needs }
import ./findings
import ./layers
import ./usage { Component, Pair }
import ./values { Value }

// A draft that's up for release, and all that it's judged against.
pub data Candidate { released: Catalog, draft: Catalog, components: List<Component> }

// ## One theme, before and after

// A theme as the release or the draft has it. Both parts are empty if there's no such theme.
pub data Side {
  values: Resolved = Map(),
  lineage: Set<Name> = Set(),  // The theme and its ancestors, by the names that components have.
}

pub fn Side.shows(self, component: Component) -> Bool { component.usage.themes.has_any(@lineage) }

// A component has no values where it doesn't appear.
pub spec fn Side.value_for(self, component: Component, token: TokenId) -> Value? {
  if @shows(component) { findings.value_of(@values, token) } else { none }
}

pub spec fn Side.measure(self, component: Component, pair: Pair) -> findings.Measured? {
  if @shows(component) { findings.measure(@values, pair) } else { none }
}

pub type Difference {
  pub readonly before: Side,
  pub readonly after: Side,
  pub readonly changed: Set<TokenId>,
}
  claim every token: TokenId {
    @changed.has(token) == findings.differs(@before.values, @after.values, token)
  }

fn Difference.new(take before: Side, take after: Side) -> Difference {
  Difference { changed: findings.changed(before.values, after.values), before, after }
}

pub spec fn Difference.differs_for(self, component: Component, token: TokenId) -> Bool {
  @before.value_for(component, token) != @after.value_for(component, token)
}

// True if one of the component's tokens changes value. `needs` are its own.
pub fn Difference.affects(self, component: Component, needs: Set<Need>) -> Bool {
  claim result == any need in needs { @differs_for(component, need.token) }

  match (@before.shows(component), @after.shows(component)) {
    (true, true) => needs.any(need => @changed.has(need.token))
    (true, false) => needs.any(need => findings.value_of(@before.values, need.token) is not none)
    (false, true) => needs.any(need => findings.value_of(@after.values, need.token) is not none)
    (false, false) => false
  }
}

// ## All that goes by one theme's name

// Usually one of the two differences is empty. Neither is where a theme is renamed to a removed
// one's name.
pub type Comparison {
  pub readonly theme: Name,
  pub readonly present: Difference,  // The draft's theme. If it's new, it has nothing before.
  // The release's, if the draft removes it. It has nothing after.
  pub readonly removed: Difference,

  // This gives pairs their "before". For a new theme it's the nearest released ancestor, so that it
  // isn't blamed for the low pairs that it inherits.
  pub readonly baseline: Side,
}

pub fn Candidate.compare(self, theme: Name) -> Comparison {
  claim result.theme == theme
  claim identical(result.present.before, @in_release(@origin(theme)))
  claim identical(result.present.after, @in_draft(theme))
  claim identical(result.removed.before, @in_release(@if_removed(theme)))
  claim identical(result.removed.after, Side {})
  claim identical(result.baseline, @in_release(@baseline_theme(theme)))

  origin = @origin(theme)
  present = Difference(@in_release(origin), @in_draft(theme))
  removed = Difference(@in_release(@if_removed(theme)), Side {})
  source = layers.nearest_known(@draft, @released.themes, theme)
  baseline = if source == origin { present.before } else { @in_release(source) }
  Comparison { theme, baseline, present, removed }
}

// The release's name for the draft's theme. It's none if either of them lacks that theme.
pub fn Candidate.origin(self, theme: Name) -> Name? {
  former = try @draft.former_name(theme)
  if @draft.themes.has(theme) and @released.themes.has(former) { former } else { none }
}

pub fn Candidate.if_removed(self, theme: Name) -> Name? {
  if @draft.keeps_theme(theme) { none } else { theme }
}

pub spec fn Candidate.baseline_theme(self, theme: Name) -> Name? {
  layers.nearest_known(@draft, @released.themes, theme)
}

pub fn Candidate.in_release(self, theme: Name?) -> Side {
  name = theme else return Side {}
  Side { values: aliases.resolve(@released, name), lineage: layers.lineage(@released.themes, name) }
}

pub fn Candidate.in_draft(self, theme: Name) -> Side {
  Side { values: aliases.resolve(@draft, theme), lineage: layers.former_lineage(@draft, theme) }
}

pub fn Candidate.themes(self) -> List<Name> {
  claim every theme: Name {
    result.has(theme)
      == (@released.themes.has(theme)
        or @draft.themes.has(theme)
        or any component in @components { component.usage.themes.has(theme) })
  }

  var all = Set.of(@released.themes.keys() + @draft.themes.keys())
  for at, component in @components {
    invariant every theme: Name {
      all.has(theme)
        == (@released.themes.has(theme)
          or @draft.themes.has(theme)
          or any done in @components[..at] { done.usage.themes.has(theme) })
    }

    all.add_all(component.usage.themes)
  }

  all.keys().sorted()
}

// Without one there are no regressions, so the themes needn't be resolved again to look for them.
pub fn Candidate.has_minimum(self) -> Bool {
  @components.any(component => component.usage.pairs.any(pair => pair.minimum is not none))
}

pub spec fn Comparison.worsens(self, component: Component, pair: Pair) -> Bool {
  findings.measure(@present.after.values, pair) is some(after)
    and findings.is_worse(@baseline.measure(component, pair), after)
}

// ## Faults

// A theme that the draft removes has one fault if a component names it, and otherwise none.
pub fn Candidate.faults_in(self, compared: Comparison, needs: Needs) -> Set<Fault> {
  spec theme = compared.theme
  claim result.is_empty()
    == (not @is_missing(theme, needs)
      and if @draft.themes.has(theme) {
        faults.is_sound(@draft, theme, compared.present.after.values, needs.in_theme(@draft, theme))
      })

  claim every fault: Fault {
    result.has(fault)
      == if fault is :missing_theme {
        @is_missing(theme, needs)
      } else {
        @draft.themes.has(theme)
          and fault.is_in(
            @draft,
            theme,
            compared.present.after.values,
            needs.in_theme(@draft, theme),
          )
      }
  }

  name = compared.theme
  var found = Set<Fault>()
  if @draft.themes.has(name) {
    found =
      faults.in_theme(@draft, name, compared.present.after.values, needs.in_theme(@draft, name))
  }

  if needs.by_theme.has(name) and not @draft.keeps_theme(name) { found.add(:missing_theme) }
  found
}

pub spec fn Candidate.is_missing(self, theme: Name, needs: Needs) -> Bool {
  needs.by_theme.has(theme) and not @draft.keeps_theme(theme)
}

pub spec fn Candidate.breaks(self, component: Component, compared: Comparison) -> Bool {
  if component.usage.themes.has(compared.theme) and not @draft.keeps_theme(compared.theme) {
    return true
  }

  compared.present.after.shows(component) and any need: Need {
    usage.relies_on(component.usage, need)
      and not faults.gives(compared.present.after.values, need.token, need.kind)
  }
}

// ## Each theme is compared with the right one

// A released theme is compared with itself under the name that it ends with, or else it's removed.
// No other theme has values before.
pub proof fn compared_with_itself(candidate: Candidate, former: Name, theme: Name) {
  spec (released, draft) = (candidate.released, candidate.draft)
  spec is_same = draft.themes.has(theme) and draft.former_name(theme) == former

  claim if released.themes.has(former) and is_same {
    identical(candidate.compare(theme).present.before.values, aliases.resolve(released, former))
      and candidate.compare(former).removed.before.values.is_empty()
  }

  claim if not draft.keeps_theme(former) {
    identical(candidate.compare(former).removed.before.values, aliases.resolve(released, former))
  }

  claim if not draft.themes.has(theme)
      or draft.former_name(theme) is none
      or (is_same and not released.themes.has(former)) {
    candidate.compare(theme).present.before.values.is_empty()
  }

  claim if draft.former_names.is_empty() { draft.former_name(theme) == theme }
}

spec fn Candidate.appeared(self, component: Component, theme: Name?) -> Bool {
  theme is some(name) and usage.appears(component.usage, @released, name)
}

// "Before" goes by the release's parents, and "after" by the draft's.
pub proof fn shown_where_it_appears(candidate: Candidate, component: Component, theme: Name) {
  claim candidate.compare(theme).present.before.shows(component)
    == candidate.appeared(component, candidate.origin(theme))
  claim candidate.compare(theme).present.after.shows(component)
    == usage.will_appear(component.usage, candidate.draft, theme)
  claim candidate.compare(theme).removed.before.shows(component)
    == candidate.appeared(component, candidate.if_removed(theme))
  claim candidate.compare(theme).baseline.shows(component)
    == candidate.appeared(component, candidate.baseline_theme(theme))
}
