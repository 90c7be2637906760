// Compares a draft with the release that it was made from, one theme at a time. A report and a
// release both go by these comparisons.
import ./aliases { Resolved }
import ./catalog { Catalog, Name, TokenId }
import ./drafts { Draft }
import ./faults { Fault, Need, Needs }
import ./findings
import ./layers
import ./usage { Component, Pair }
import ./values { Value }

// A draft that's up for release, and all that it's judged against.
pub data Candidate { released: Catalog, draft: Draft, components: List<Component> }

// ## One theme, before and after

// A theme as the release or the draft has it. Both parts are empty if there's no such theme.
pub data Side {
  values: Resolved = Map(),
  lineage: Set<Name> = Set(),  // The theme and its ancestors, by the names that components have.
}

pub fn Side.shows(self, component: Component) -> Bool { component.usage.themes.has_any(@lineage) }

// A component has no values where it doesn't appear.
pub spec fn Side.value_for(self, component: Component, token: TokenId) -> Value? {
  if @shows(component) { findings.value_of(@values, token) } else { none }
}

pub spec fn Side.measure(self, component: Component, pair: Pair) -> findings.Measured? {
  if @shows(component) { findings.measure(@values, pair) } else { none }
}

pub type Difference {
  pub readonly before: Side,
  pub readonly after: Side,
  pub readonly changed: Set<TokenId>,
}
  claim every token: TokenId {
    @changed.has(token) == findings.differs(@before.values, @after.values, token)
  }

fn Difference.new(take before: Side, take after: Side) -> Difference {
  Difference { changed: findings.changed(before.values, after.values), before, after }
}

pub spec fn Difference.differs_for(self, component: Component, token: TokenId) -> Bool {
  @before.value_for(component, token) != @after.value_for(component, token)
}

// True if one of the component's tokens changes value. `needs` are its own.
pub fn Difference.affects(self, component: Component, needs: Set<Need>) -> Bool {
  claim result == any need in needs { @differs_for(component, need.token) }

  match (@before.shows(component), @after.shows(component)) {
    (true, true) => needs.any(need => @changed.has(need.token))
    (true, false) => needs.any(need => findings.value_of(@before.values, need.token) is not none)
    (false, true) => needs.any(need => findings.value_of(@after.values, need.token) is not none)
    (false, false) => false
  }
}

// ## All that goes by one theme's name

// Usually `present` or `removed` is empty. Both have values only where a theme is renamed to a
// removed one's name.
pub type Comparison {
  pub readonly theme: Name,

  // The draft's theme of that name, against its origin. If it's new, it has nothing before.
  pub readonly present: Difference,

  // The released theme of that name, if the draft removes it. It has nothing after.
  pub readonly removed: Difference,

  // This gives pairs their "before". For a new theme it's the nearest released ancestor, so that it
  // isn't blamed for the low pairs that it inherits.
  pub readonly baseline: Side,
}

pub fn Candidate.compare(self, theme: Name) -> Comparison {
  claim result.theme == theme
  claim identical(result.present.before, @in_release(@draft.origin(theme)))
  claim identical(result.present.after, @in_draft(theme))
  claim identical(result.removed.before, @in_release(@if_removed(theme)))
  claim identical(result.removed.after, Side {})
  claim identical(result.baseline, @in_release(@draft.nearest_origin(theme)))

  origin = @draft.origin(theme)
  present = Difference(@in_release(origin), @in_draft(theme))
  removed = Difference(@in_release(@if_removed(theme)), Side {})
  source = @draft.nearest_origin(theme)
  baseline = if source == origin { present.before } else { @in_release(source) }
  Comparison { theme, baseline, present, removed }
}

// The theme, unless the draft keeps it.
pub fn Candidate.if_removed(self, theme: Name) -> Name? {
  if @draft.keeps(theme) { none } else { theme }
}

pub fn Candidate.in_release(self, theme: Name?) -> Side {
  name = theme else return Side {}
  Side { values: aliases.resolve(@released, name), lineage: layers.lineage(@released.themes, name) }
}

pub fn Candidate.in_draft(self, theme: Name) -> Side {
  Side { values: aliases.resolve(@draft.catalog, theme), lineage: @draft.lineage(theme) }
}

// The names to compare, in a report's order.
pub fn Candidate.themes(self) -> List<Name> {
  claim every theme: Name {
    result.has(theme)
      == (@released.themes.has(theme)
        or @draft.catalog.themes.has(theme)
        or any component in @components { component.usage.themes.has(theme) })
  }

  var all = Set.of(@released.themes.keys() + @draft.catalog.themes.keys())
  for at, component in @components {
    invariant every theme: Name {
      all.has(theme)
        == (@released.themes.has(theme)
          or @draft.catalog.themes.has(theme)
          or any done in @components[..at] { done.usage.themes.has(theme) })
    }

    all.add_all(component.usage.themes)
  }

  all.keys().sorted()
}

// Without one there are no regressions, so the themes needn't be resolved again to look for them.
pub fn Candidate.has_minimum(self) -> Bool {
  @components.any(component => component.usage.pairs.any(pair => pair.minimum is not none))
}

pub spec fn Comparison.worsens(self, component: Component, pair: Pair) -> Bool {
  findings.measure(@present.after.values, pair) is some(after)
    and findings.is_worse(@baseline.measure(component, pair), after)
}

// ## Faults

// A theme that the draft removes has one fault if a component names it, and otherwise none.
pub fn Candidate.faults_in(self, compared: Comparison, needs: Needs) -> Set<Fault> {
  spec theme = compared.theme
  claim result.is_empty()
    == (not @is_missing(theme, needs)
      and if @draft.catalog.themes.has(theme) {
        faults.is_sound(
          @draft.catalog,
          theme,
          compared.present.after.values,
          needs.in_theme(@draft, theme),
        )
      })

  claim every fault: Fault {
    result.has(fault)
      == if fault is :missing_theme {
        @is_missing(theme, needs)
      } else {
        @draft.catalog.themes.has(theme)
          and fault.is_in(
            @draft.catalog,
            theme,
            compared.present.after.values,
            needs.in_theme(@draft, theme),
          )
      }
  }

  name = compared.theme
  var found = Set<Fault>()
  if @draft.catalog.themes.has(name) {
    found = faults.in_theme(
      @draft.catalog,
      name,
      compared.present.after.values,
      needs.in_theme(@draft, name),
    )
  }

  if needs.by_theme.has(name) and not @draft.keeps(name) { found.add(:missing_theme) }
  found
}

pub spec fn Candidate.is_missing(self, theme: Name, needs: Needs) -> Bool {
  needs.by_theme.has(theme) and not @draft.keeps(theme)
}

pub spec fn Candidate.breaks(self, component: Component, compared: Comparison) -> Bool {
  if component.usage.themes.has(compared.theme) and not @draft.keeps(compared.theme) { return true }

  compared.present.after.shows(component) and any need: Need {
    usage.relies_on(component.usage, need)
      and not faults.gives(compared.present.after.values, need.token, need.kind)
  }
}

// ## Each theme is compared with the right one

// A released theme is compared with itself under the name that it ends with, or else it's removed.
// No other theme has values before.
pub proof fn compared_with_itself(candidate: Candidate, origin: Name, theme: Name) {
  spec (released, draft) = (candidate.released, candidate.draft)

  claim if draft.origin(theme) == origin {
    identical(candidate.compare(theme).present.before.values, aliases.resolve(released, origin))
      and candidate.compare(origin).removed.before.values.is_empty()
  }

  claim if not draft.keeps(origin) {
    identical(candidate.compare(origin).removed.before.values, aliases.resolve(released, origin))
  }

  claim if draft.origin(theme) is none { candidate.compare(theme).present.before.values.is_empty() }
}

spec fn Candidate.appeared(self, component: Component, theme: Name?) -> Bool {
  theme is some(name) and usage.appears(component.usage, @released, name)
}

// "Before" goes by the release's parents, and "after" by the draft's.
pub proof fn shown_where_it_appears(candidate: Candidate, component: Component, theme: Name) {
  claim candidate.compare(theme).present.before.shows(component)
    == candidate.appeared(component, candidate.draft.origin(theme))
  claim candidate.compare(theme).present.after.shows(component)
    == usage.will_appear(component.usage, candidate.draft, theme)
  claim candidate.compare(theme).removed.before.shows(component)
    == candidate.appeared(component, candidate.if_removed(theme))
  claim candidate.compare(theme).baseline.shows(component)
    == candidate.appeared(component, candidate.draft.nearest_origin(theme))
}
