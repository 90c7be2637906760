// Runs generated proposals through the real code and the model, and releases those that are sound.
import json
import ./catalog { Catalog }
import ./drafts
import ./edits { Edit }
import ./model { Draft, Lines, Model }
import ./steps { Layer, Literal, Step, Token, Uses, first_steps, first_uses }
import ./usage { Component, Pair, Usage }

// The real thing and the model, side by side.
data Twins {
  released: Catalog,
  proposed: List<Edit> = [],
  draft: drafts.Draft,
  components: List<Component> = [],
  plain: Draft,
}

fn Twins.new() -> Twins {
  var twins = Twins {
    released: Catalog.new(),
    draft: drafts.Draft(Catalog.new()),
    plain: Draft(Model {}),
  }

  for step in first_steps { expect twins.try_step(step) }
  expect twins.try_release()
  for used in first_uses { expect twins.try_registering(used) }
  twins
}

fn Twins.try_step(edit self, step: Step) -> Bool {
  expected = @plain.refusal(step)
  proposed = @proposed + [json.decode<Edit>(step.as_json())]
  @draft = edits.apply(@released, proposed) catch edits.RefusedEdit(refused) {
    expect expected == refused.refusal.name
    return false
  }

  expect expected is none
  @proposed = proposed
  @plain.apply(step)
  true
}

// Either way, a new proposal begins.
fn Twins.try_release(edit self) -> Bool {
  approved = faults.approve(@draft, usage.needs_of(@components))
  after = @plain.finished().after
  is_sound = after.faults().is_empty()
  expect (approved is not none) == is_sound
  if approved is some(saved) {
    @released = saved.catalog
    for edit component in @components { component.usage.themes = component.usage.themes_in(@draft) }
  }

  @plain = Draft(if is_sound { after } else { @plain.released })
  (@proposed, @draft) = ([], drafts.Draft(@released))
  is_sound
}

// This is for between proposals.
fn Twins.try_registering(edit self, used: Uses) -> Bool {
  if not @plain.released.register(used) { return false }
  @plain = Draft(@plain.released)
  id = @components.size + 1
  @components.push(Component {
    id,
    name: "C{id}",
    usage: Usage {
      pairs: Set.of(@plain.released.components[id - 1].pairs.map((pair, minimum) => Pair {
        text: @released.ids[pair.text],
        background: @released.ids[pair.background],
        surface: pair.surface.map(name => @released.ids[name]),
        minimum,
      })),
      colors: Set.of(used.colors.map(token => @id(token))),
      sizes: Set.of(used.sizes.map(token => @id(token))),
      themes: Set.of(used.named_themes().map(theme => Name("{theme}"))),
    },
  })

  true
}

fn Twins.id(self, token: Token) -> TokenId { @released.ids[token.name] }

fn Twins.report(
  self,
  threshold: Ratio?,
  window: Window = Window { offset: 0, limit: 10_000 },
) -> Report {
  make(
    Candidate { released: @released, draft: @draft, components: @components },
    1,
    threshold,
    window,
  )
}

fn Twins.expect_agreement(self, threshold: Ratio?) {
  expect Lines.read(json.encode(@report(threshold))) == @plain.finished().report(threshold?.units)
}

data Round { new_component: Uses?, steps: List<Step>, threshold: Ratio }

test "edits, reports and releases agree with the model" (rounds: List<Round>) {
  var twins = Twins()
  for round in rounds {
    if round.new_component is some(used) { _ = twins.try_registering(used) }
    for step in round.steps {
      if twins.try_step(step) { twins.expect_agreement(round.threshold) }
    }

    twins.expect_agreement(4.5)
    twins.expect_agreement(none)
    _ = twins.try_release()
  }
}

// Generated steps seldom repaint one pair twice. 4.47 is gray on white.
test "every change of a text or its background agrees with the model" {
  (text, background) = (each(Literal.all[..7]), each(Literal.all[..7]))
  var twins = Twins()
  expect twins.try_step(:set(:c, :base, :literal(text)))
  expect twins.try_step(:set(:d, :base, :literal(background)))
  expect twins.try_release()
  token = each(Token.c, Token.d)
  for value in Literal.all {
    expect twins.try_step(:set(token, :base, :literal(value)))
    thresholds: List<Ratio?> = [none, 1, 4.47, 4.48, 21]
    for threshold in thresholds { twins.expect_agreement(threshold) }
  }
}

test "every change of a color in a pair with a surface agrees with the model" {
  some_colors: List<Literal> = [:white, :navy, :veil, :smoke]
  var twins = Twins()
  expect twins.try_step(:set(:d, :base, :literal(each(some_colors))))
  expect twins.try_step(:add_token(:f, :color, steps.Cell.literal(each(some_colors))))
  expect twins.try_release()
  pair = steps.TokenPair { text: :c, background: :d, surface: Token.f, minimum: 11.44 }
  expect twins.try_registering(Uses { pairs: [pair] })
  token = each(Token.c, Token.d, Token.f)
  for value in Literal.all {
    expect twins.try_step(:set(token, :base, :literal(value)))
    twins.expect_agreement(21)
  }
}

test "a component has values and pairs only where it appears, on each side" {
  var twins = Twins()
  twins.components.truncate(1)
  twins.components[0].usage.themes = Set.of<Name>(["dark"])
  expect twins.try_step(:set_parent(:natal, :base)) and twins.try_step(:add_theme(:junina, :dark))

  report = twins.report(21)
  expect report.components == [Affected { id: 1, name: "C1", changed_in: ["junina", "natal"] }]
  expect report.low_contrast.total == 0

  expect twins.try_step(:set(:c, :base, :literal(:gray)))
  expect twins.report(21).low_contrast.items.map(pair => copy pair.theme) == ["dark", "junina"]
}

// Generated steps seldom add two themes at once.
test "every way to place two new themes agrees with the model" {
  var twins = Twins()
  expect twins.try_step(:remove_theme(:natal)) and twins.try_step(:set(:c, :dark, :literal(:gray)))
  expect twins.try_release()
  expect twins.try_step(:add_theme(:natal, each(Layer.all)))
  expect twins.try_step(:add_theme(:junina, each(Layer.all)))
  twins.expect_agreement(21)
  moves: List<Step> = [
    :set(:c, :natal, :literal(:slate)),
    :set_parent(:dark, :junina),
    :remove_theme(:dark),
  ]
  for step in moves {
    expect twins.try_step(step)
    twins.expect_agreement(21)
  }
}

// Generated steps seldom give a component a token that base lacks.
test "every two moves of a seasonal component's themes agree with the model" {
  var twins = Twins()
  seasonal: List<Step> = [
    :add_theme(:junina, :natal),
    :add_token(:f, :color, none),
    :set(:f, :natal, :literal(:navy)),
  ]

  for step in seasonal { expect twins.try_step(step) }
  expect twins.try_release()
  pair = steps.TokenPair { text: :f, background: :d }
  expect twins.try_registering(Uses { pairs: [pair], themes: [:natal] })
  expect twins.try_registering(Uses { colors: [:f], themes: [:junina] })

  var moves = List<Step>()
  for theme in Layer.all {
    moves.extend([:remove_theme(theme), :add_theme(theme, :base), :unset(:f, theme)])
    for parent in Layer.all { moves.push(:set_parent(theme, parent)) }
  }

  _ = twins.try_step(each(moves))
  for second in moves {
    var moved = copy twins
    _ = moved.try_step(second)
    moved.expect_agreement(21)
    _ = moved.try_release()
  }
}

// Tries each way to go on with that many of the moves, and to release what they make.
fn Twins.explore(self, moves: [Step], depth: Int) {
  @expect_agreement(21)
  var released = copy self
  if released.try_release() { released.expect_agreement(21) }
  if depth == 0 { return }
  for move in moves {
    var moved = copy self
    if moved.try_step(move) { moved.explore(moves, depth - 1) }
  }
}

// Generated steps seldom pass one name from theme to theme.
test "every four additions, removals and renames of themes agree with the model" {
  var twins = Twins()
  expect twins.try_step(:set_parent(:natal, each(Layer.base, Layer.dark))) and twins.try_release()
  pair = steps.TokenPair { text: :c, background: :d, minimum: 7 }
  expect twins.try_registering(Uses { pairs: [pair], themes: [:natal] })

  var moves = List<Step>()
  for theme in Layer.all[1..] {
    moves.extend([:remove_theme(theme), :add_theme(theme, :base), :add_theme(theme, :natal)])
    for to in Layer.all[1..] { moves.push(:rename_theme(theme, to)) }
  }

  if twins.try_step(each(moves)) { twins.explore(moves, depth: 3) }
}

// Each pick chooses among the edits that fit, so a run is long enough to pass a name on many times.
test "any run of additions, removals and renames of themes agrees with the model" (
  picks: [u8; 24],
) {
  var twins = Twins()
  expect twins.try_step(:set_parent(:natal, :base)) and twins.try_release()
  pair = steps.TokenPair { text: :c, background: :d, minimum: 7 }
  expect twins.try_registering(Uses { pairs: [pair], themes: [:natal] })

  var moves = List<Step>()
  for theme in Layer.all[1..] {
    moves.extend([:remove_theme(theme), :add_theme(theme, :base)])
    for to in Layer.all[1..] { moves.push(:rename_theme(theme, to)) }
  }

  for pick in picks {
    fitting = moves.filter(move => twins.plain.refusal(move) is none)
    expect twins.try_step(fitting[pick % fitting.size])
    twins.expect_agreement(21)
  }

  if twins.try_release() { twins.expect_agreement(21) }
}

test "every four additions, removals and renames of tokens agree with the model" {
  var twins = Twins()
  tokens: List<Token> = [:c, :d, :f]
  var moves = List<Step>()
  for token in tokens {
    moves.extend([:remove_token(token), :add_token(token, :color, steps.Cell.literal(:navy))])
    for to in tokens { moves.push(:rename(token, to)) }
  }

  if twins.try_step(each(moves)) { twins.explore(moves, depth: 3) }
}

fn Listing.cut_to<T: Copy>(self, window: Window) -> Listing<T> {
  Listing {
    total: @total,
    items: @items[min(window.offset, @items.size)..].first_items(window.limit),
  }
}

type Small = Int where 0 <= it <= 8

test "a window cuts the four long lists, and changes nothing else" (
  proposed: List<Step>,
  offset: Small,
  limit: Small,
) {
  var twins = Twins()
  for step in proposed { _ = twins.try_step(step) }
  (whole, window) = (twins.report(21), Window { offset, limit })
  expect twins.report(21, window) == Report {
    ..whole,
    faults: whole.faults.cut_to(window),
    changes: whole.changes.cut_to(window),
    low_contrast: whole.low_contrast.cut_to(window),
    regressions: whole.regressions.cut_to(window),
  }
}

test "removing all the tokens that are called unused harms nothing else" (proposed: List<Step>) {
  var twins = Twins()
  expect twins.try_step(:add_token(:f, :color, steps.Cell.alias(:c))) and twins.try_release()
  for step in proposed {
    if not (twins.try_step(step) and twins.try_release()) { continue }
    unused = twins.report(4.5).unused
    var without = copy twins
    for name in unused {
      expect Token.from_name(name) is some(token) and without.try_step(:remove_token(token))
    }

    report = without.report(4.5)
    expect report.is_releasable and report.components.is_empty() and report.unused.is_empty()
    expect report.changes.items.all(change => unused.has(change.token))
  }
}
