import ./catalog { base }

fn color(text: Str) -> Value { Value.read(text) else panic("the tests' colors are valid") }

fn Catalog.point(edit self, token: Name, theme: Name, target: Name) {
  if @token(token) is none { @add_token(token, :color) }
  id = @reserve(target)
  @define(token, theme, :alias(id))
}

fn Catalog.paint(edit self, token: Name, theme: Name, text: Str) {
  if @token(token) is none { @add_token(token, :color) }
  @define(token, theme, :literal(color(text)))
}

fn Catalog.outcome(self, token: Name, theme: Name) -> Outcome? {
  resolve(self, theme).get(try @token(token))
}

test "every step of an alias starts again from the requested theme" {
  var draft = Catalog.new()
  draft.add_theme("dark", base)
  draft.add_theme("natal", "dark")
  draft.point("button", base, "brand")
  draft.paint("brand", base, "#ff0")
  draft.point("brand", "dark", "accent")
  draft.paint("accent", base, "#00f")
  draft.paint("accent", "natal", "#f00")

  expect draft.outcome("button", base) == :value(color("#ff0"))
  expect draft.outcome("button", "dark") == :value(color("#00f"))
  expect draft.outcome("button", "natal") == :value(color("#f00"))
}

test "a loop can be in one theme alone, and catches what leads into it" {
  var draft = Catalog.new()
  draft.add_theme("dark", base)
  draft.point("link", base, "ink")
  draft.point("ink", base, "paper")
  draft.paint("paper", base, "#fff")
  draft.point("paper", "dark", "ink")

  token: Name = each("link", "ink", "paper")
  expect draft.outcome(token, base) == :value(color("#fff"))
  expect draft.outcome(token, "dark") == :looped
}

test "a target that only a child theme defines is missing from its parent" {
  var draft = Catalog.new()
  draft.add_theme("natal", base)
  draft.point("banner", base, "holly")
  draft.paint("holly", "natal", "#080")
  holly = draft.reserve("holly")

  expect draft.outcome("banner", "natal") == :value(color("#080"))
  expect draft.outcome("banner", base) == :missing(holly)
  expect draft.outcome("holly", base) is none
}

test "the longest chain resolves, and so does the longest loop" {
  var draft = Catalog.new()
  for i in 0..5_000 { draft.point("t{i}", base, "t{(i + 1) % 5_000}") }
  expect resolve(draft, base).count((_, outcome) => outcome == :looped) == 5_000
  draft.paint("t4999", base, "#123")
  expect resolve(draft, base).count((_, outcome) => outcome == :value(color("#123"))) == 5_000
}
