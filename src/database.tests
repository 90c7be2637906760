import keys
import sql
import server/scenarios { becomes_true, start }
import server/test_db
import ./main
import ./scenes { admin, test_keys, with_server }

with scenarios
with Keys, KeyChecks = test_keys()

// An earlier build is one that has only the first `count` migrations.
type Earlier<count> {}
Earlier<count> is db.Schema { steps = Migrations.steps.first_items(count) }

fn starts<Build: db.Schema>() -> Bool {
  with db.Pool = db.new_pool() {
    var opened = test_db.of_scene()
    opened.migrate<Build>() catch _ { return false }
    true
  }
}

test "a build from before minimums can't start once this one has" {
  test_db.run(main.main, Migrations.steps[..10], autostart: false, () => {
    expect starts<Earlier<10>>()
    start([])
    expect becomes_true(1m, () => admin().get("/healthz").end is :status(200))
    expect not starts<Earlier<10>>()
  })
}

type AllButLast {}

AllButLast is db.Schema {
  steps = Migrations.steps.first_items(Migrations.steps.size - 1)
}

// Every earlier build lacks the last migration, whichever that is.
test "no build that lacks a migration can start" {
  with_server(() => { expect starts<Migrations>() and not starts<AllButLast>() })
}

test "an earlier build's rows read back as they were, and that build then can't start" {
  edits = `[{"op":"set_value","token":"text","theme":"natal","value":"#999999"}]`
  line = `{"theme":"natal","component":"Card","text":"text","background":"page","surface":null,"minimum":4.50,"ratio":2.84,"ratio_before":21.00,"is_worse":true}`
  rows: List<Sql> = [
    `insert into proposal (author_id, title, edits, status) values (1, 'Paler', '[{"op":"set_value","theme":"natal","token":"text","value":"#999999"}]', 'released')`,
    `
      insert into release (version, proposal_id, maintainer_id, catalog, exceptions, reason) values (1, 1, 1,
      '{"ids":{"page":2,"text":1},"kinds":[[1,"color"],[2,"color"]],"next_id":3,"former_names":{},"themes":{
        "base":{"definitions":[[1,{"literal":"#000000"}],[2,{"literal":"#ffffff"}]]},
        "natal":{"parent":"base","definitions":[[1,{"literal":"#999999"}]]}}}',
      '[{"text":"text","ratio":2.84,"theme":"natal","minimum":4.50,"surface":null,"is_worse":true,"component":"Card","background":"page","ratio_before":21.00}]',
      'For a week')
      `,
    `insert into component (owner_id, name, usage) values (1, 'Card', '{"pairs":[{"text":1,"minimum":4.50,"background":2}],"sizes":[],"colors":[],"themes":["natal"]}')`,
  ]

  test_db.run(main.main, Migrations.steps[..11], inserts: rows, () => {
    expect not starts<Earlier<11>>()
    start([])
    expect admin().get("/releases/1/themes/natal").json_at("values")
      == `{"page":"#ffffff","text":"#999999"}`
    expect admin().get("/releases/1/exceptions").json_at("items") == "[{line}]"
    expect admin().get("/proposals/1").json_at("edits") == edits
    expect admin().get("/components/1").body
      == `{"id":1,"owner_id":1,"name":"Card","pairs":[{"text":"text","background":"page","minimum":4.50}],"colors":[],"sizes":[],"themes":["natal"]}`
  })
}
