// A report's `low_contrast` and `regressions`: the pairs that are hard to read. A release is
// stopped by the same regressions.
import json { Json }
import ../aliases { Resolved }
import ../catalog { Name, Names }
import ../comparison { Candidate, Comparison, Side }
import ../contrast { Ratio }
import ../findings
import ../listing { Listing, Window }
import ../usage { Component, Pair }

// WCAG asks this of normal text, at level AA.
pub const default_threshold: Ratio = 4.5

// The two ratios are none where they can't be measured.
pub data LowPair {
  theme: Name,
  component: Text,
  text: Name,
  background: Name,
  surface: Name?,
  minimum: Ratio?,
  ratio: Ratio?,
  ratio_before: Ratio?,
  is_worse: Bool,
}

pub LowPair is Json {
  writes_null = true
  is_saved = true
}

// Which of the two lists of pairs is meant.
pub type Filter = low(threshold: Ratio?) | regressions

// The ratio that a pair has to reach to stay off the list, or none if it's never on it.
fn Filter.bar(self, pair: Pair) -> Ratio? {
  match self {
    :low(threshold) => threshold else pair.minimum else default_threshold
    :regressions => pair.minimum
  }
}

// What a line says of its pair. It's far cheaper than the line, which copies names.
data Verdict { ratio: Ratio?, ratio_before: Ratio?, is_worse: Bool }

// It's none if the pair stays off the list. `was_shown` is true if its component appears in the
// baseline.
fn Filter.judge(self, pair: Pair, compared: Comparison, was_shown: Bool) -> Verdict? {
  after = try findings.low_contrast(compared.present.after.values, pair, try @bar(pair))
  before = if was_shown { findings.measure(compared.baseline.values, pair) } else { none }
  is_worse = findings.is_worse(before, after)
  if self is :regressions and not is_worse { return none }
  Verdict { ratio: after.ratio, ratio_before: before?.ratio, is_worse }
}

fn Verdict.line(self, theme: Name, component: Component, pair: Pair, names: Names) -> LowPair {
  LowPair {
    theme,
    component: component.name,
    text: names[pair.text],
    background: names[pair.background],
    surface: pair.surface.map(token => copy names[token]),
    minimum: pair.minimum,
    ratio: @ratio,
    ratio_before: @ratio_before,
    is_worse: @is_worse,
  }
}

// All of the component's regressions in this theme, in a report's order.
pub fn regressions_of(component: Component, compared: Comparison, names: Names) -> List<LowPair> {
  claim every line: LowPair {
    result.has(line) == line.is_true_of(:regressions, component, compared, names)
  }

  if not compared.present.after.shows(component) { return [] }
  was_shown = compared.baseline.shows(component)
  component.usage.pairs.filter_map(pair => {
    verdict = try Filter.regressions.judge(pair, compared, was_shown)
    verdict.line(compared.theme, component, pair, names)
  })
}

pub fn regressions(candidate: Candidate, window: Window) -> Listing<LowPair> {
  claim result.fills(window)
  claim result.total == candidate.themes().sum(theme => count(candidate, :regressions, theme))
  claim every line in result.items { has_regression(candidate, line) }
  claim if result.is_whole() {
    every line: LowPair {
      if has_regression(candidate, line) { result.items.has(line) }
    }
  }

  var lines = Listing<LowPair> {}
  if not candidate.has_minimum() { return lines }
  (themes, names) = (candidate.themes(), candidate.draft.catalog.names())
  for at, theme in themes {
    invariant lines.fills(window)
    invariant lines.total == themes[..at].sum(done => count(candidate, :regressions, done))
    invariant every line in lines.items { has_regression(candidate, line) }
    invariant every done in themes[..at] {
      hides_none(lines, :regressions, candidate, candidate.compare(done), names)
    }

    compared = candidate.compare(theme)
    _ = add(edit lines, window, :regressions, candidate, compared, names)
  }

  lines
}

// Returns, for each component, whether any of its listed pairs has got worse.
pub fn add(
  edit lines: Listing<LowPair>,
  window: Window,
  filter: Filter,
  candidate: Candidate,
  compared: Comparison,
  names: Names,
) -> List<Bool> {
  proved require lines.fills(window)
  claim lines.fills(window) and lines.extends(old lines)
  claim every line in lines.items {
    (old lines.items).has(line) or line.is_true(filter, candidate, compared, names)
  }

  claim hides_none(lines, filter, candidate, compared, names)
  claim lines.total
    == old lines.total + filter.count(candidate, compared.baseline, compared.present.after)
  claim result.size == candidate.components.size
  claim every i, component in candidate.components {
    result[i] == filter.lists_worse(component, compared)
  }

  var is_any_worse = List<Bool>()
  for at, component in candidate.components {
    invariant is_any_worse.size == at

    is_any_worse.push(add_component(edit lines, window, filter, component, compared, names))
  }

  is_any_worse
}

fn add_component(
  edit lines: Listing<LowPair>,
  window: Window,
  filter: Filter,
  component: Component,
  compared: Comparison,
  names: Names,
) -> Bool {
  proved require lines.fills(window)
  claim lines.fills(window) and lines.extends(old lines)
  claim every line in lines.items {
    (old lines.items).has(line) or line.is_true_of(filter, component, compared, names)
  }

  claim has_pairs_of(lines, filter, component, compared, names)
  claim lines.total
    == old lines.total + filter.count_of(component, compared.baseline, compared.present.after)
  claim result == filter.lists_worse(component, compared)

  if not compared.present.after.shows(component) { return false }
  was_shown = compared.baseline.shows(component)
  var is_any_worse = false
  for pair in component.usage.pairs {
    invariant if lines.is_whole() {
      every done in component.usage.pairs {
        if not _rest.has(done) and filter.lists(component, done, compared) {
          any line in lines.items { line.describes(component, done, compared, names) }
        }
      }
    }

    invariant is_any_worse == any done in component.usage.pairs {
      not _rest.has(done)
        and filter.lists(component, done, compared)
        and compared.worsens(component, done)
    }

    verdict = filter.judge(pair, compared, was_shown) else continue
    if verdict.is_worse { is_any_worse = true }
    spec earlier = lines
    lines.add(window, () => verdict.line(compared.theme, component, pair, names))

    prove lines.extends(earlier)
    prove if lines.is_whole() {
      lines.items.last() is some(line) and line.describes(component, pair, compared, names)
    }
  }

  is_any_worse
}

// ## What it means for the lists to be true and complete

// True if it counts every pair that belongs on it in those themes, each line is true, and only the
// window cuts it short.
pub spec fn are_right(
  lines: Listing<LowPair>,
  window: Window,
  filter: Filter,
  candidate: Candidate,
  themes: [Name],
) -> Bool {
  lines.fills(window)
    and lines.total == themes.sum(theme => count(candidate, filter, theme))
    and every line in lines.items {
      line.is_true(
        filter,
        candidate,
        candidate.compare(line.theme),
        candidate.draft.catalog.names(),
      )
    }
    and every theme in themes {
      hides_none(
        lines,
        filter,
        candidate,
        candidate.compare(theme),
        candidate.draft.catalog.names(),
      )
    }
}

pub spec fn LowPair.describes(
  self,
  component: Component,
  pair: Pair,
  compared: Comparison,
  names: Names,
) -> Bool {
  before = compared.baseline.measure(component, pair)
  @theme == compared.theme
    and @component == component.name
    and names.get(pair.text) == @text
    and names.get(pair.background) == @background
    and if pair.surface is some(token) {
      @surface is some(name) and names.get(token) == name
    } else {
      @surface is none
    }
    and @minimum == pair.minimum
    and findings.measure(compared.present.after.values, pair) is some(after)
    and @ratio == after.ratio
    and @ratio_before == before?.ratio
    and @is_worse == findings.is_worse(before, after)
}

// True if the pair belongs on the list, in a theme where its component appears.
pub spec fn Filter.takes(
  self,
  pair: Pair,
  after: Resolved,
  before: Resolved,
  was_shown: Bool,
) -> Bool {
  match self {
    :low(threshold) =>
      findings.low_contrast(after, pair, threshold else pair.minimum else 4.5) is not none
    :regressions => pair.minimum is some(minimum)
      and findings.low_contrast(after, pair, minimum) is some(now)
      and (not was_shown or findings.is_worse(findings.measure(before, pair), now))
  }
}

pub spec fn Filter.lists(self, component: Component, pair: Pair, compared: Comparison) -> Bool {
  was_shown = compared.baseline.shows(component)
  compared.present.after.shows(component)
    and @takes(pair, compared.present.after.values, compared.baseline.values, was_shown)
}

pub spec fn Filter.lists_worse(self, component: Component, compared: Comparison) -> Bool {
  opaque

  any pair in component.usage.pairs {
    @lists(component, pair, compared) and compared.worsens(component, pair)
  }
}

// These take a comparison's sides, since `compare` isn't known to return inside a sum.
pub spec fn Filter.count_of(self, component: Component, before: Side, after: Side) -> Int {
  if not after.shows(component) { return 0 }
  was_shown = before.shows(component)
  component.usage.pairs.keys().count(pair => @takes(pair, after.values, before.values, was_shown))
}

pub spec fn Filter.count(self, candidate: Candidate, before: Side, after: Side) -> Int {
  candidate.components.sum(component => @count_of(component, before, after))
}

pub spec fn count(candidate: Candidate, filter: Filter, theme: Name) -> Int {
  opaque

  baseline = candidate.in_release(candidate.draft.nearest_origin(theme))
  filter.count(candidate, baseline, candidate.in_draft(theme))
}

pub spec fn LowPair.is_true_of(
  self,
  filter: Filter,
  component: Component,
  compared: Comparison,
  names: Names,
) -> Bool {
  opaque

  any pair in component.usage.pairs {
    filter.lists(component, pair, compared) and @describes(component, pair, compared, names)
  }
}

pub spec fn LowPair.is_true(
  self,
  filter: Filter,
  candidate: Candidate,
  compared: Comparison,
  names: Names,
) -> Bool {
  @theme == compared.theme
    and any component in candidate.components { @is_true_of(filter, component, compared, names) }
}

pub spec fn has_regression(candidate: Candidate, line: LowPair) -> Bool {
  candidate.themes().has(line.theme)
    and line.is_true(
      :regressions,
      candidate,
      candidate.compare(line.theme),
      candidate.draft.catalog.names(),
    )
}

pub spec fn has_pairs_of(
  lines: Listing<LowPair>,
  filter: Filter,
  component: Component,
  compared: Comparison,
  names: Names,
) -> Bool {
  if lines.is_whole() {
    every pair in component.usage.pairs {
      if filter.lists(component, pair, compared) {
        any line in lines.items { line.describes(component, pair, compared, names) }
      }
    }
  }
}

pub spec fn hides_none(
  lines: Listing<LowPair>,
  filter: Filter,
  candidate: Candidate,
  compared: Comparison,
  names: Names,
) -> Bool {
  every component in candidate.components {
    has_pairs_of(lines, filter, component, compared, names)
  }
}
