// A slow, plain design system, written from SPEC.md. It shares nothing with the real one: it goes
// by names, keeps values as text, and looks up one step at a time.

pub data Model {
  kinds: Map<Text, Text> = Map(),
  parents: Map<Text, Text> = Map.of_pairs([("base", "")]),
  cells: Map<(Text, Text), Text> = Map(),  // By theme and token.
  pairs: List<(Text, Text)> = [],          // The one component's text and background tokens,
  sizes: List<Text> = [],                  // and its sizes.
}

fn Model.line_of(self, theme: Str) -> List<Text> {
  var line = List<Text>(), at = copy theme
  while @parents.has(at) and not line.has(at) {
    line.push(at)
    at = @parents[at]
  }

  line
}

fn Model.cell(self, theme: Str, token: Str) -> Text? {
  @line_of(theme).filter_map(layer => copy @cells.get((copy layer, copy token))).first()
}

pub fn Model.value(self, theme: Str, token: Str) -> Text? {
  var at = copy token
  for _ in 0..=@kinds.size {
    cell = try @cell(theme, at)
    if not cell.starts_with("\{") { return cell }
    at = cell.trim_prefix("\{").trim_suffix("}")
  }

  none
}

fn Model.gives(self, theme: Str, token: Str, kind: Str) -> Bool {
  @value(theme, token) is some(value) and value.starts_with("#") == (kind == "color")
}

pub fn Model.component_tokens(self) -> List<Text> {
  @pairs.map(pair => copy pair.0) + @pairs.map(pair => copy pair.1) + @sizes
}

pub fn Model.breaks_component(self, theme: Str) -> Bool {
  @pairs.any(pair => not @gives(theme, pair.0, "color") or not @gives(theme, pair.1, "color"))
    or @sizes.any(token => not @gives(theme, token, "size"))
}

pub fn Model.is_faulty(self, theme: Str) -> Bool {
  not @line_of(theme).has("base")
    or @kinds.any(
      (token, kind) => @cell(theme, token) is not none and not @gives(theme, token, kind)
    )
    or @breaks_component(theme)
}

// Of black, white and #777777, only a color on itself and gray with white are below 4.5.
pub fn Model.is_low(self, theme: Str, pair: (Text, Text)) -> Bool {
  if not @gives(theme, pair.0, "color") or not @gives(theme, pair.1, "color") { return false }
  both = [@value(theme, pair.0), @value(theme, pair.1)]
  both[0] == both[1] or (both.has("#777777") and both.has("#ffffff"))
}

pub fn Model.unused(self) -> List<Text> {
  @kinds.keys()
    .filter(token => not @component_tokens().has(token) and not @cells.values().has("\{{token}}"))
    .sorted()
}

pub fn Model.renamed(self, from: Str, to: Str) -> Model {
  Model {
    kinds: Map.of_pairs(@kinds.map((token, kind) => (swapped(token, from, to), copy kind))),
    parents: @parents,
    cells: Map.of_pairs(
      @cells.map(
        (key, cell) => (
          (copy key.0, swapped(key.1, from, to)),
          swapped(cell, "\{{from}}", "\{{to}}"),
        )
      )
    ),
    pairs: @pairs.map(pair => (swapped(pair.0, from, to), swapped(pair.1, from, to))),
    sizes: @sizes.map(token => swapped(token, from, to)),
  }
}

fn swapped(text: Str, from: Str, to: Str) -> Text {
  if text == from { to } else { text }
}
