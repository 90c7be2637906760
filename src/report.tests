// Runs generated proposals through the real code and the model, and releases those that are sound.
import json
import ./edits { Edit }
import ./model { Model }
import ./usage { Pair, Usage }

// With so few names, steps often meet.
type Token = a | b | c | d | e | f
type Layer = base | dark | natal | junina
type Cell = black | white | gray | size | alias(Token)

type Step =
  | add_token(Token, Kind, Cell)
  | rename(Token, Token)
  | remove_token(Token)
  | set(Token, Layer, Cell)
  | unset(Token, Layer)
  | add_theme(Layer, Layer)
  | set_parent(Layer, Layer)
  | remove_theme(Layer)

fn Cell.spelled(self) -> Text {
  match self {
    :black => "#000000"
    :white => "#ffffff"
    :gray => "#777777"
    :size => "16px"
    :alias(token) => "\{{token}}"
  }
}

fn Step.as_edit(self) -> Edit {
  fields = match self {
    :add_token(token, kind, cell) => "op:add_token token:{token} kind:{kind} value:{cell.spelled()}"
    :rename(token, to) => "op:rename_token token:{token} to:{to}"
    :remove_token(token) => "op:remove_token token:{token}"
    :set(token, theme, cell) => "op:set_value token:{token} theme:{theme} value:{cell.spelled()}"
    :unset(token, theme) => "op:unset_value token:{token} theme:{theme}"
    :add_theme(theme, parent) => "op:add_theme theme:{theme} parent:{parent}"
    :set_parent(theme, parent) => "op:set_parent theme:{theme} parent:{parent}"
    :remove_theme(theme) => "op:remove_theme theme:{theme}"
  }

  json.decode<Edit>(`{"` + fields.replace(":", `":"`).replace(" ", `","`) + `"}`)
}

// The real catalog and the model, side by side.
data Twins { real: Catalog, plain: Model }

// A step that's refused is skipped. catalog.tests says which those are.
fn Twins.try_step(edit self, step: Step) -> Bool {
  @real = edits.apply(@real, [step.as_edit()]) catch edits.RefusedEdit(_) { return false }
  match step {
    :add_token(token, kind, cell) => {
      @plain.kinds["{token}"] = "{kind}"
      @plain.cells[("base", "{token}")] = cell.spelled()
    }
    :rename(token, to) => @plain = @plain.renamed("{token}", "{to}")
    :remove_token(token) => {
      @plain.kinds.swap_remove("{token}")
      @plain.cells.retain((key, _) => key.1 != "{token}")
    }
    :set(token, theme, cell) => @plain.cells[("{theme}", "{token}")] = cell.spelled()
    :unset(token, theme) => @plain.cells.swap_remove(("{theme}", "{token}"))
    :add_theme(theme, parent) | :set_parent(theme, parent) => @plain.parents["{theme}"] = "{parent}"
    :remove_theme(theme) => {
      @plain.parents.swap_remove("{theme}")
      @plain.cells.retain((key, _) => key.0 != "{theme}")
    }
  }

  true
}

fn first_release() -> (Twins, Component) {
  var twins = Twins { real: Catalog.new(), plain: Model { pairs: [("a", "b")], sizes: ["e"] } }
  steps: List<Step> = [
    :add_theme(:dark, :base),
    :add_theme(:natal, :dark),
    :add_token(:a, :color, :alias(:c)),
    :add_token(:b, :color, :alias(:d)),
    :add_token(:c, :color, :black),
    :add_token(:d, :color, :white),
    :add_token(:e, :size, :size),
    :set(:a, :dark, :alias(:d)),
    :set(:b, :dark, :alias(:c)),
  ]

  for step in steps { expect twins.try_step(step) }
  pair = Pair { text: twins.real.reserve("a"), background: twins.real.reserve("b") }
  used = Usage { pairs: Set.of([pair]), colors: Set(), sizes: Set.of([twins.real.reserve("e")]) }
  (twins, Component { id: 1, name: "Card", usage: used })
}

fn shown(value: Value?) -> Text? { value.map(known => "{known}") }

// `before` has the draft's names.
fn expect_agreement(report: Report, before: Model, after: Model) {
  themes = Layer.all.map(theme => "{theme}").sorted()
  kept = themes.filter(theme => after.parents.has(theme))

  var changes = List<(Text, Text, Text?, Text?)>()
  for theme in themes {
    for token in Token.all {
      (was, now) = (before.value(theme, token.name), after.value(theme, token.name))
      if was != now { changes.push((theme, token.name, was, now)) }
    }
  }

  expect changes
    == report.changes.items.map(c => ("{c.theme}", "{c.token}", shown(c.before), shown(c.after)))
  faulty = kept.filter(theme => after.is_faulty(theme))
  expect Set.of(faulty) == Set.of(report.faults.items.map(fault => "{fault.theme}"))
  expect report.is_releasable == faulty.is_empty()
  expect after.unused() == report.unused.map(name => "{name}")
  low = kept.filter(theme => after.is_low(theme, after.pairs[0]))
  expect low == report.low_contrast.items.map(pair => "{pair.theme}")

  card = report.components.first() else Affected { id: 1, name: "Card" }
  changed_in =
    themes.filter(theme => changes.any(c => c.0 == theme and after.component_tokens().has(c.1)))
  expect changed_in == card.changed_in.map(name => "{name}")
  expect kept.filter(theme => after.breaks_component(theme)) == card.broken_in.map(name => "{name}")
  for theme in low {
    if not before.is_low(theme, before.pairs[0]) {
      expect card.unreadable_in.any(name => name == theme)
    }
  }

  expect card.unreadable_in.all(name => low.has(name) and changed_in.has(name))
}

test "reports and releases agree with the model" (proposals: List<List<Step>>) {
  (first, card) = first_release()
  var released = first
  for steps in proposals {
    var draft = copy released, before = copy released.plain
    for step in steps {
      if draft.try_step(step) and step is :rename(from, to) {
        before = before.renamed(from.name, to.name)
      }

      report = make(Question {
        over: 1,
        released: released.real,
        draft: draft.real,
        components: [card],
        threshold: 4.5,
        window: Window { offset: 0, limit: 1_000 },
      })

      expect_agreement(report, before, draft.plain)
    }

    is_sound = not draft.plain.parents.any((theme, _) => draft.plain.is_faulty(theme))
    approved = faults.approve(draft.real, usage.needs_of([card]))
    expect (approved is not none) == is_sound
    if approved is some(saved) { released = Twins { real: saved.catalog, plain: draft.plain } }
  }
}
