// Runs generated histories through the whole server and the model. Unlike report.tests, this covers
// what the routes load and save, and proposals that stay open while others are released.
import format
import json { Json }
import server/scenarios { Reply, kill, start }
import ./contrast { Ratio }
import ./model { Draft, Lines, Model, Stack }
import ./scenes { accepting, admin, test_keys, try_proposing, try_releasing, with_server }
import ./steps { Few, Layer, Step, Token, Uses, first_steps, first_uses }

with scenarios
with Keys, KeyChecks = test_keys()

data Proposed { id: Int, steps: List<Step> }

data History {
  version: Int = 0,
  latest: Model = Model {},
  open: List<Proposed> = [],
  exceptions: List<Text> = ["[]"],
}

// It's none if an edit doesn't fit, and then the reply has to say which.
fn History.draft(self, proposed: [Step], reply: Reply) -> Draft? {
  var draft = Draft(@latest)
  for i, step in proposed {
    if draft.refusal(step) is not none {
      expect reply.text_at("code") == "edit_refused" and reply.text_at("field") == "edits[{i}]"
      return none
    }

    draft.apply(step)
  }

  draft.finished()
}

fn History.propose(edit self, proposed: [Step]) {
  reply = try_proposing(admin(), proposed.map(step => step.as_json()).join(""))
  if @draft(proposed, reply) is none { return }
  @open.push(Proposed { id: reply.int_at("id"), steps: proposed })
}

fn History.review_and_release(edit self) {
  proposed = @open.pop() else return
  shown = admin().get("/proposals/{proposed.id}/report?threshold=7")
  var reply = try_releasing(admin(), proposed.id, over: @version)
  draft = @draft(proposed.steps, shown) else {
    expect reply.body == shown.body
    return
  }

  expect Lines.read(shown.body) == draft.report(700) and shown.int_at("over") == @version
  if draft.after.faults().is_empty() {
    expect (reply.status() == 201) == (shown.json_at("is_releasable") == "true")
    if not draft.regressions().is_empty() { reply = @accept(proposed.id, shown, reply) }
    (@version, @latest) = (@version + 1, draft.after)
    expect reply.int_at("version") == @version
    @exceptions.push(shown.json_at("regressions.items"))
  } else {
    expect reply.text_at("code") == "has_faults"
  }
}

// Each of the report's regressions is needed, and together they're enough.
fn History.accept(self, id: Int, report: Reply, refusal: Reply) -> Reply {
  expect refusal.text_at("code") == "has_regressions"
  path = "/proposals/{id}/release"
  lines = json.decode<List<json.RawJson>>(report.json_at("regressions.items"))
  for at in 0..lines.size {
    var others = copy lines
    _ = others.remove(at)
    expect admin().post(path, accepting(json.encode(others), @version)).body == refusal.body
  }

  admin().post(path, accepting(json.encode(lines.reversed() + lines), @version))
}

fn History.register(edit self, used: Uses) {
  id = @latest.components.size + 1
  fields = json.encode(used).trim_prefix("\{").replace(`,"themes":[]`, "")
  reply = admin().post("/components", "\{\"name\":\"C{id}\",{fields}")
  if @latest.register(used) {
    expect reply.int_at("id") == id
  } else if used.themes.find_where(theme => not @latest.parents.has(theme.name)) is some(at) {
    expect reply.text_at("code") == "unknown_theme" and reply.text_at("field") == "themes[{at}]"
  } else {
    expect reply.text_at("code") == "unusable_token"
  }
}

data ShownPair is Json { stack: format.Flat<Stack>, minimum: Ratio? }

fn History.expect_published(self) {
  for theme in Layer.all {
    shown = admin().get("/releases/latest/themes/{theme}")
    if not @latest.parents.has(theme.name) {
      expect shown.status() == 404
      continue
    }

    values = Token.all.filter_map(token => ("{token}", try @latest.value(theme.name, token.name)))
    expect shown.json_at("values") == json.encode(Map.of_pairs(values))
  }

  for i, component in @latest.components {
    shown = admin().get("/components/{i + 1}")
    pairs =
      component.pairs.map((stack, minimum) => ShownPair { stack: format.Flat(stack), minimum })
    expect shown.json_at("pairs") == json.encode(pairs)
    expect shown.json_at("colors") == json.encode(component.colors)
    expect shown.json_at("sizes") == json.encode(component.sizes)
    expect shown.json_at("themes") == json.encode(component.themes)
  }

  for version, items in @exceptions {
    shown = admin().get("/releases/{version}/exceptions")
    expect shown.json_at("items") == items
    expect shown.json_at("accepted_by") == if items == "[]" { "null" } else { "1" }
  }

  expect Lines.read(admin().get("/report").body) == Draft(@latest).report(none)
}

// `release` takes the newest proposal that hasn't been tried.
type Action = propose(Step, Few<Step>) | release | publish(Step) | register(Uses) | crash
type Actions = List<Action> where it.size <= 16

fn play(actions: [Action]) {
  with_server(() => {
    var history = History {}
    history.propose(first_steps)
    history.review_and_release()
    for used in first_uses { history.register(used) }
    for action in actions {
      match action {
        :propose(first, more) => history.propose([first] + more)
        :release => history.review_and_release()
        :publish(step) => {
          history.propose([step])
          history.review_and_release()
        }
        :register(used) => history.register(used)
        :crash => {
          kill()
          start([])
        }
      }
    }

    history.expect_published()
  })
}

test "the server agrees with the model" (actions: Actions) { play(actions) }

test "an open proposal meets a new token under an old name" {
  play([
    :propose(:set(:c, :dark, :literal(:veil)), [:rename(:a, :e)]),
    :propose(:set(:c, :base, :literal(:navy)), [:set(:a, :natal, :alias(:c))]),
    :publish(:rename(:c, :f)),
    :crash,
    :publish(:add_token(:c, :color, none)),
    :register(Uses { colors: [:c] }),
    :release,
    :register(Uses { colors: [:c, :f] }),
    :release,
    :publish(:remove_token(:c)),
  ])
}

test "accepted regressions outlast a rename and a restart" {
  play([
    :publish(:set(:c, :base, :literal(:gray))),
    :publish(:add_theme(:junina, :natal)),
    :publish(:set(:d, :base, :literal(:veil))),
    :publish(:rename(:a, :f)),
    :crash,
  ])
}

test "components follow themes that swap names, and an open proposal goes by the names" {
  play([
    :register(Uses { colors: [:c], themes: [:natal, :base] }),
    :propose(:set(:c, :natal, :literal(:navy)), []),
    :propose(:rename_theme(:dark, :junina), [
      :rename_theme(:natal, :dark),
      :rename_theme(:junina, :natal),
    ]),
    :release,
    :crash,
    :release,
    :publish(:rename_theme(:natal, :junina)),
    :register(Uses { themes: [:natal] }),
  ])
}
