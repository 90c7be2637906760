// A slow, plain design system, written from SPEC.md, README.md and NOTES.md. It shares nothing with
// the real one: it goes by names, keeps values as text, and looks up one step at a time.
import json { Json }
import ./contrast { Ratio }
import ./steps { Cell, Layer, Step, Token, Uses }

// It holds the names of tokens, or else their colors.
pub data Stack is Json { text: Text, background: Text, surface: Text? }

fn Stack.layers(self) -> List<Text> {
  if @surface is some(surface) { [@text, @background, surface] } else { [@text, @background] }
}

pub data Part {
  pairs: Map<Stack, Ratio?>,
  colors: List<Text>,
  sizes: List<Text>,
  themes: List<Text>,
}

pub data Model {
  kinds: Map<Text, Text> = Map(),
  parents: Map<Text, Text> = Map.of_pairs([("base", "")]),
  cells: Map<(Text, Text), Text> = Map(),  // By theme and token.
  components: List<Part> = [],             // Their ids count from 1.
}

// ## Values

fn Model.line_of(self, theme: Str) -> List<Text> {
  var line = List<Text>(), at = copy theme
  while @parents.has(at) and not line.has(at) {
    line.push(at)
    at = @parents[at]
  }

  line
}

fn Model.shows(self, component: Part, theme: Str) -> Bool {
  @parents.has(theme)
    and (component.themes.has("base") or @line_of(theme).any(layer => component.themes.has(layer)))
}

fn Model.cell(self, theme: Str, token: Str) -> Text? {
  @line_of(theme).filter_map(layer => copy @cells.get((copy layer, copy token))).first()
}

type End = value(Text) | missing(Text) | endless

fn Model.follow(self, theme: Str, token: Str) -> End {
  var at = copy token
  for _ in 0..=@kinds.size {
    cell = @cell(theme, at) else return :missing(at)
    if not cell.starts_with("\{") { return :value(cell) }
    at = cell.trim_prefix("\{").trim_suffix("}")
  }

  :endless
}

pub fn Model.value(self, theme: Str, token: Str) -> Text? {
  :value(value) = @follow(theme, token) else return none
  value
}

fn Model.value_for(self, component: Part, theme: Str, token: Str) -> Text? {
  if @shows(component, theme) { @value(theme, token) } else { none }
}

// ## Faults

fn Model.fault(self, theme: Str, token: Str, kind: Str) -> Text? {
  match @follow(theme, token) {
    :value(value) if value.starts_with("#") == (kind == "color") => none
    :value(_) => "{theme} wrong_kind {token} {kind}"
    :missing(target) => "{theme} missing_target {token} {target}"
    :endless => "{theme} alias_loop {token}"
  }
}

// Each token, with the kind that it's used as.
fn Part.needs(self) -> List<(Text, Text)> {
  colors = @pairs.keys().flat_map(pair => pair.layers()) + @colors
  colors.map(token => (copy token, copy "color")) + @sizes.map(token => (copy token, copy "size"))
}

pub fn Model.faults(self) -> List<Text> {
  var found = Set<Text>()
  for theme, _ in @parents {
    line = @line_of(theme)
    next = @parents[line[line.size - 1]]
    if line.has(next) {
      found.add("{theme} theme_loop")
    } else if next != "" {
      found.add("{theme} missing_parent {next}")
    }

    defined = @kinds.filter((token, _) => @cell(theme, token) is not none).into_list()
    present = @components.filter(component => @shows(component, theme))
    for (token, kind) in defined + present.flat_map(component => component.needs()) {
      if @fault(theme, token, kind) is some(fault) { found.add(fault) }
    }
  }

  for theme in @components.flat_map(component => copy component.themes) {
    if not @parents.has(theme) { found.add("{theme} missing_theme") }
  }

  found.keys().sorted()
}

// A component is refused if it would be broken in any theme.
pub fn Model.register(edit self, used: Uses) -> Bool {
  var pairs = Map<Stack, Ratio?>()
  for pair in used.pairs {
    surface = pair.surface.map(token => "{token}")
    stack = Stack { text: "{pair.text}", background: "{pair.background}", surface }
    edit kept = pairs.get_or_insert(stack, none)
    if (pair.minimum?.units else 0) > (kept?.units else 0) { kept = pair.minimum }
  }

  @components.push(Part {
    pairs,
    colors: Set.of(used.colors.map(token => "{token}")).keys(),
    sizes: Set.of(used.sizes.map(token => "{token}")).keys(),
    themes: Set.of(used.named_themes().map(theme => "{theme}")).keys().sorted(),
  })

  if @faults().is_empty() { return true }
  _ = @components.pop()
  false
}

// ## Contrast

// Red, green, blue and alpha, each from 0 to 255.
fn channels(color: Str) -> List<F64> {
  digits = "{color}ff"
  [1, 3, 5, 7].map(at => F64(digits[at..at + 2].parse_digits(16) else panic("it's in hex")))
}

fn luminance(color: [F64]) -> F64 {
  linear = color.map(channel => {
    c = channel / 255.0
    if c <= 0.04045 { c / 12.92 } else { ((c + 0.055) / 1.055).pow(2.4) }
  })

  0.2126 * linear[0] + 0.7152 * linear[1] + 0.0722 * linear[2]
}

fn painted(top: [F64], below: [F64]) -> List<F64> {
  [0, 1, 2].map(i => (below[i] + (top[i] - below[i]) * top[3] / 255.0).round())
}

fn hundredths(colors: Stack?) -> Int? {
  stack = try colors
  var paper = channels(stack.background)
  if paper[3] < 255.0 {
    surface = channels(try stack.surface)
    if surface[3] < 255.0 { return none }
    paper = painted(paper, surface)
  }

  seen = painted(channels(stack.text), paper)
  ratio = (luminance(seen) + 0.05) / (luminance(paper) + 0.05)

  // Without the nudge, black on white could fall a hair short of 21.
  (100.0 * max(ratio, 1.0 / ratio) + 1e-9).floor().to_int()
}

fn Model.colors(self, component: Part, theme: Str, pair: Stack) -> Stack? {
  values = pair.layers().filter_map(token => @value_for(component, theme, token))
  if values.count(value => value.starts_with("#")) < pair.layers().size { return none }
  Stack { text: values[0], background: values[1], surface: values.get(2) }
}

// ## Edits

// A theme, by the name that it was removed by. `released` is none if the proposal had added it.
data Removal { name: Text, released: Text? }

pub data Draft {
  released: Model,
  before: Model,  // The release, with the draft's names.
  after: Model,
  new_names: Map<Text, Text>,  // By released name.
  new_theme_names: Map<Text, Text>,
  removals: List<Removal> = [],  // In order, without those that have been added again.
  awaited: Set<Text> = Set(),    // Names that have been removed or pointed at, and have no token.
}

pub fn Draft.new(released: Model) -> Draft {
  new_names = Map.of(released.kinds.keys(), name => (copy name, copy name))
  new_theme_names = Map.of(released.parents.keys(), name => (copy name, copy name))
  Draft { released, before: released, after: released, new_names, new_theme_names }
}

pub fn Draft.refusal(self, step: Step) -> Str? {
  (kinds, parents) = (@after.kinds, @after.parents)
  match step {
    :add_token(token, _, _) if kinds.has(token.name) => "name_taken"
    :rename(token, _) | :remove_token(token) | :set(token, _, _) | :unset(token, _)
      if not kinds.has(token.name) => "unknown_token"
    :rename(_, to) if kinds.has(to.name) or @awaited.has(to.name) => "name_taken"
    :add_theme(theme, _) if parents.has(theme.name) => "name_taken"
    :set_parent(:base, _) | :remove_theme(:base) => "base_is_fixed"
    :rename_theme(:base, _) => "base_keeps_name"
    :set(_, theme, _)
        | :unset(_, theme)
        | :set_parent(theme, _)
        | :remove_theme(theme)
        | :rename_theme(theme, _) if not parents.has(theme.name) => "unknown_theme"
    :rename_theme(_, to) if parents.has(to.name) => "name_taken"
    :rename_theme(_, to) if parents.values().has(to.name) => "name_is_awaited"
    else => none
  }
}

pub fn Draft.apply(edit self, step: Step) {
  match step {
    :add_token(token, kind, value) => {
      @after.kinds["{token}"] = "{kind}"
      @awaited.swap_remove(token.name)
      if value is some(cell) { @set(token, :base, cell) }
    }
    :rename(from, to) => {
      (@before, @after) = (@before.renamed(from.name, to.name), @after.renamed(from.name, to.name))
      for _, edit name in @new_names { name = swapped(name, from.name, to.name) }
    }
    :remove_token(token) => {
      @after.kinds.swap_remove("{token}")
      @after.cells.retain((key, _) => key.1 != "{token}")
      @awaited.add(token.name)
    }
    :set(token, theme, cell) => @set(token, theme, cell)
    :unset(token, theme) => @after.cells.swap_remove(("{theme}", "{token}"))
    :add_theme(theme, parent) => {
      @after.parents["{theme}"] = "{parent}"
      @bring_back(theme.name)
    }
    :set_parent(theme, parent) => @after.parents["{theme}"] = "{parent}"
    :remove_theme(theme) => {
      @after.parents.swap_remove("{theme}")
      @after.cells.retain((key, _) => key.0 != "{theme}")
      @bury(theme.name)
    }
    :rename_theme(from, to) => {
      @relabel(from.name, to.name)
      @after = @after.with_theme_renamed(from.name, to.name)
    }
  }
}

// While a released theme is removed, it goes by its released name and a tilde, so that no other
// theme can be taken for it.
fn Draft.bury(edit self, theme: Str) {
  released = copy @new_theme_names.keys().first_where(name => @new_theme_names[name] == theme)
  if released is some(name) { @relabel(theme, "{name}~") }
  @removals.push(Removal { name: theme, released })
}

fn Draft.bring_back(edit self, theme: Str) {
  latest = @removals.find_last_where(removal => removal.name == theme) else return
  if @removals.remove(latest).released is some(name) { @relabel("{name}~", theme) }
}

// After the last edit, a new theme under the name of a released one that's gone is that theme.
pub fn Draft.finished(self) -> Draft {
  var draft = copy self
  for released, _ in @released.parents {
    is_new = draft.after.parents.has(released) and not draft.new_theme_names.values().has(released)
    if is_new and draft.new_theme_names[released] == "{released}~" {
      draft.relabel("{released}~", released)
    }
  }

  draft
}

// The release's theme goes by another name from here on, and so do the components' mentions of it.
fn Draft.relabel(edit self, from: Str, to: Str) {
  @before = @before.with_theme_renamed(from, to)
  @after.components = @after.with_theme_renamed(from, to).components
  for _, edit name in @new_theme_names { name = swapped(name, from, to) }
}

fn Model.with_theme_renamed(self, from: Str, to: Str) -> Model {
  Model {
    kinds: @kinds,
    parents: Map.of_pairs(
      @parents.map((theme, parent) => (swapped(theme, from, to), swapped(parent, from, to)))
    ),
    cells: Map.of_pairs(
      @cells.map((key, cell) => ((swapped(key.0, from, to), copy key.1), copy cell))
    ),
    components: @components.map(component => Part {
      ..component,
      themes: component.themes.map(theme => swapped(theme, from, to)).sorted(),
    }),
  }
}

fn Draft.set(edit self, token: Token, theme: Layer, cell: Cell) {
  @after.cells[("{theme}", "{token}")] = cell.spelled()
  if cell is :alias(target) and not @after.kinds.has(target.name) { @awaited.add(target.name) }
}

fn Model.renamed(self, from: Str, to: Str) -> Model {
  Model {
    kinds: Map.of_pairs(@kinds.map((token, kind) => (swapped(token, from, to), copy kind))),
    parents: @parents,
    cells: Map.of_pairs(
      @cells.map(
        (key, cell) => (
          (copy key.0, swapped(key.1, from, to)),
          swapped(cell, "\{{from}}", "\{{to}}"),
        )
      )
    ),
    components: @components.map(component => Part {
      pairs: Map.of_pairs(
        component.pairs.map((pair, minimum) => (pair.renamed(from, to), minimum))
      ),
      colors: component.colors.map(token => swapped(token, from, to)),
      sizes: component.sizes.map(token => swapped(token, from, to)),
      themes: component.themes,
    }),
  }
}

fn Stack.renamed(self, from: Str, to: Str) -> Stack {
  Stack {
    text: swapped(@text, from, to),
    background: swapped(@background, from, to),
    surface: @surface.map(token => swapped(token, from, to)),
  }
}

fn swapped(text: Str, from: Str, to: Str) -> Text {
  if text == from { to } else { text }
}

// ## Reports

// Each line has the values of one JSON object, in order, with "null" for a null.
pub data Lines {
  faults: List<Text>,  // These are sorted, since they come in no promised order.
  renames: List<Text>,
  theme_renames: List<Text>,
  unused: List<Text>,
  changes: List<Text> = [],
  low_contrast: List<Text> = [],
  regressions: List<Text> = [],
  components: List<Text> = [],
}

fn shown(ratio: Int?) -> Text {
  known = ratio else return "null"
  "{known / 100}.{(known % 100).zero_pad(2)}"
}

fn Draft.low_pairs(self, theme: Str, component: Part, threshold: Int?) -> List<Text> {
  source = @after.line_of(theme).first_where(layer => @before.parents.has(layer)) else theme
  component.pairs.filter_map((pair, minimum) => {
    old_colors = @before.colors(component, source, pair)
    colors = try @after.colors(component, theme, pair)
    (was, now) = (hundredths(old_colors), hundredths(colors))
    if now is some(ratio) and ratio >= (threshold else minimum?.units else 450) { return none }
    is_worse = if was is some(a) and now is some(b) { b < a } else { old_colors != colors }
    tokens = "{pair.text} {pair.background} {pair.surface else "null"}"
    "{tokens} {shown(minimum?.units)} {shown(now)} {shown(was)} {is_worse}"
  })
}

pub fn Draft.regressions(self) -> List<Text> {
  var found = List<Text>()
  for theme in @after.parents.keys().sorted() {
    for i, component in @after.components {
      held = Part {
        ..component,
        pairs: component.pairs.filter((_, minimum) => minimum is not none),
      }

      for pair in @low_pairs(theme, held, none) {
        if pair.ends_with("true") { found.push("{theme} C{i + 1} {pair}") }
      }
    }
  }

  found
}

fn Model.unused(self) -> List<Text> {
  var used = Set.of(@components.flat_map(component => component.needs()).map(need => copy need.0))
  for _ in Token.all {
    for (_, token), cell in @cells {
      if used.has(token) and cell.starts_with("\{") { used.add(cell[1..cell.size - 1]) }
    }
  }

  @kinds.keys().filter(token => not used.has(token)).sorted()
}

// The draft has to be finished. The threshold is in hundredths.
pub fn Draft.report(self, threshold: Int?) -> Lines {
  (before, after) = (@before, @after)
  themes = Layer.all.map(theme => "{theme}").sorted().flat_map(theme => ["{theme}~", "{theme}"])
  var lines = Lines {
    faults: after.faults().map(fault => fault.replace("~", "")).sorted(),
    renames: @new_names
      .filter((from, to) => from != to and after.kinds.has(to))
      .map((from, to) => "{from} {to}")
      .sorted(),
    theme_renames: @new_theme_names
      .filter((from, to) => from != to and after.parents.has(to))
      .map((from, to) => "{from} {to}")
      .sorted(),
    unused: after.unused(),
    regressions: @regressions(),
  }

  // Each token's name in the report, and its name in the model. A removed one comes first.
  removed = @new_names.filter((_, last) => not after.kinds.has(last)).into_list()
  kept = after.kinds.keys().map(token => (copy token, copy token))
  tokens = (removed + kept).sorted_by(names => names.0[..])
  for theme in themes {
    for (name, token) in tokens {
      (was, now) = (before.value(theme, token), after.value(theme, token))
      if was != now {
        lines.changes.push("{theme.trim_suffix("~")} {name} {was else "null"} {now else "null"}")
      }
    }

    for i, component in after.components {
      for pair in @low_pairs(theme, component, threshold) {
        lines.low_contrast.push("{theme} C{i + 1} {pair}")
      }
    }
  }

  for i, component in after.components {
    own = component.needs()
    changed = themes.filter(
      theme => own.any(
        need => before.value_for(component, theme, need.0)
          != after.value_for(component, theme, need.0)
      )
    )
    unreadable = themes.filter(
      theme => @low_pairs(theme, component, threshold).any(pair => pair.ends_with("true"))
    )
    broken = themes.filter(
      theme => (component.themes.has(theme) and not after.parents.has(theme))
        or (after.shows(component, theme)
          and own.any(need => after.fault(theme, need.0, need.1) is not none))
    )
    if (changed + unreadable + broken).is_empty() { continue }
    lines.components.push(
      "{i + 1} C{i + 1} [{listed(changed)}] [{listed(unreadable)}] [{listed(broken)}]"
    )
  }

  lines
}

fn listed(themes: [Text]) -> Text {
  Set.of(themes.map(theme => theme.replace("~", ""))).keys().join(",")
}

// Reads a real report's JSON.
pub fn Lines.read(report: Str) -> Lines {
  sent = json.parse(report)
  for name in ["faults", "changes", "low_contrast", "regressions"] {
    expect sent.at(name).at("total").int() == sent.at(name).at("items").items().count()
  }

  expect sent.at("is_releasable").bool()
    == ["faults", "regressions"].all(name => sent.at(name).at("total").int() == 0)
  Lines {
    faults: lines_of(sent.at("faults").at("items")).sorted(),
    renames: lines_of(sent.at("renames")),
    theme_renames: lines_of(sent.at("theme_renames")),
    unused: sent.at("unused").decode<List<Text>>(),
    changes: lines_of(sent.at("changes").at("items")),
    low_contrast: lines_of(sent.at("low_contrast").at("items")),
    regressions: lines_of(sent.at("regressions").at("items")),
    components: lines_of(sent.at("components")),
  }
}

fn lines_of(list: json.Node) -> List<Text> {
  objects = list.decode<List<Map<Text, json.RawJson>>>()
  objects.map(object => object.map((_, value) => value.text().replace(`"`, "")).join(" "))
}
