// A report's `components`: those that a draft changes, makes unreadable or breaks, and where.
import ../catalog { Name }
import ../comparison { Candidate, Comparison }
import ../faults { Need }
import ../usage { Component }
import ./pairs { Filter }

// Each list has the names of themes.
pub data Affected {
  id: Int,
  name: Text,
  changed_in: List<Name> = [],     // One of its tokens changes value.
  unreadable_in: List<Name> = [],  // One of its pairs gets worse, and ends low.
  broken_in: List<Name> = [],      // A token has no value of its kind, or a named theme is gone.
}

// What a draft does to one component in one theme.
pub data Effects { is_changed: Bool, is_unreadable: Bool, is_broken: Bool }

fn Affected.add(edit self, theme: Name, effects: Effects) {
  claim @adds_to(old self, theme, effects)

  if effects.is_changed { @changed_in.push(theme) }
  if effects.is_unreadable { @unreadable_in.push(theme) }
  if effects.is_broken { @broken_in.push(theme) }
}

pub fn Affected.is_untouched(self) -> Bool {
  @changed_in.is_empty() and @unreadable_in.is_empty() and @broken_in.is_empty()
}

// Adds what happens in one theme. Each list has an item for each component, in order.
pub fn add(
  edit lines: [Affected],
  candidate: Candidate,
  compared: Comparison,
  needs_of_each: [Set<Need>],
  is_unreadable: [Bool],
  has_faults: Bool,
) {
  spec count = candidate.components.size
  proved require lines.size == count and needs_of_each.size == count and is_unreadable.size == count
  proved require every i, component in candidate.components {
    every need: Need {
      needs_of_each[i].has(need) == usage.relies_on(component.usage, need)
    } and if candidate.breaks(component, compared) { has_faults }
  }

  claim every i, component in candidate.components {
    lines[i].adds_to(
      (old lines)[i],
      compared.theme,
      effects_given(candidate, component, compared, is_unreadable[i]),
    )
  }

  is_removed = not candidate.draft.keeps(compared.theme)
  for i, component in candidate.components {
    invariant every done in 0..i {
      lines[done].adds_to(
        (old lines)[done],
        compared.theme,
        effects_given(candidate, candidate.components[done], compared, is_unreadable[done]),
      )
    }

    invariant every later in i..count { identical(lines[later], (old lines)[later]) }

    needs = needs_of_each[i]
    effects = Effects {
      is_changed: compared.present.affects(component, needs)
        or compared.removed.affects(component, needs),
      is_unreadable: is_unreadable[i],
      is_broken: (is_removed and component.usage.themes.has(compared.theme))
        or (has_faults
          and compared.present.after.shows(component)
          and needs.any(need => need.fault(compared.present.after.values) is not none)),
    }

    prove effects == effects_given(candidate, component, compared, is_unreadable[i])
    lines[i].add(compared.theme, effects)
  }
}

// ## What it means for the list to be true and complete

// True if it has each component that's affected and no other, under just the themes in which that's
// changed, made unreadable or broken. `low` says which pairs are low.
pub spec fn are_right(
  lines: [Affected],
  candidate: Candidate,
  low: Filter,
  themes: [Name],
) -> Bool {
  every line in lines {
    any component in candidate.components { line.is_right(candidate, low, component, themes) }
      and line.changed_in.size + line.unreadable_in.size + line.broken_in.size > 0
  }
    and every component in candidate.components {
      every theme in themes {
        effects_on(candidate, low, component, candidate.compare(theme)).is_none()
          or any line in lines { line.is_for(component) }
      }
    }
}

// True if it's the component's line, with its effects in those themes and in no others.
pub spec fn Affected.is_right(
  self,
  candidate: Candidate,
  low: Filter,
  component: Component,
  themes: [Name],
) -> Bool {
  @is_for(component)
    and every theme in themes {
      @effects(theme) == effects_on(candidate, low, component, candidate.compare(theme))
    }
    and every other: Name { themes.has(other) or @effects(other).is_none() }
}

pub spec fn effects_on(
  candidate: Candidate,
  low: Filter,
  component: Component,
  compared: Comparison,
) -> Effects {
  effects_given(candidate, component, compared, low.lists_worse(component, compared))
}

pub spec fn effects_given(
  candidate: Candidate,
  component: Component,
  compared: Comparison,
  is_unreadable: Bool,
) -> Effects {
  opaque

  Effects {
    is_changed: any need: Need {
      usage.relies_on(component.usage, need)
        and (compared.present.differs_for(component, need.token)
          or compared.removed.differs_for(component, need.token))
    },
    is_unreadable,
    is_broken: candidate.breaks(component, compared),
  }
}

pub spec fn Effects.is_none(self) -> Bool { not (@is_changed or @is_unreadable or @is_broken) }

pub spec fn Affected.is_for(self, component: Component) -> Bool {
  @id == component.id and @name == component.name
}

pub spec fn Affected.effects(self, theme: Name) -> Effects {
  Effects {
    is_changed: @changed_in.has(theme),
    is_unreadable: @unreadable_in.has(theme),
    is_broken: @broken_in.has(theme),
  }
}

spec fn Affected.adds_to(self, earlier: Affected, theme: Name, effects: Effects) -> Bool {
  @id == earlier.id
    and @name == earlier.name
    and gains(earlier.changed_in, @changed_in, theme, effects.is_changed)
    and gains(earlier.unreadable_in, @unreadable_in, theme, effects.is_unreadable)
    and gains(earlier.broken_in, @broken_in, theme, effects.is_broken)
}

spec fn gains(before: [Name], after: [Name], theme: Name, is_added: Bool) -> Bool {
  every name: Name {
    after.has(name) == (before.has(name) or (is_added and name == theme))
  }
}
