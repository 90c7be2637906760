// Today's build reads what earlier ones stored, and keeps those with fewer rules from starting.
import keys
import sql { Sql }
import server/db { Schema }
import server/scenarios { becomes_true, start }
import server/test_db
import ./database { Migrations }
import ./edit_lines { rename_theme, set_value }
import ./main
import ./samples { in_themes, red_banner, seasonal_red }
import ./scenes { admin, outline, publish, report_on, test_keys, with_key, with_server }
import ./storefront { brand }

with scenarios
with Keys, KeyChecks = test_keys()

// An earlier build is one that has only the first so many migrations. Each of these is named for
// the first that it lacks.
const before_admin_has_no_stored_key = 9
const before_release_has_exceptions = 10
const before_rebuilt_themes_keep_minimums = 11

// The database has that many migrations and these rows, and then today's server starts on it.
fn with_rows_of(build: Int, rows: [Sql], scene: fn()) {
  test_db.run(main.main, Migrations.steps[..build], inserts: rows, scene)
}

// ## Starting an earlier build

type Earlier<count> {}
Earlier<count> is db.Schema { steps = Migrations.steps.first_items(count) }

fn starts<Build: db.Schema>() -> Bool {
  with db.Pool = db.new_pool() {
    var opened = test_db.of_scene()
    opened.migrate<Build>() catch _ { return false }
    true
  }
}

test "a build from before minimums can't start once this one has" {
  test_db.run(
    main.main,
    Migrations.steps[..before_release_has_exceptions],
    autostart: false,
    () => {
      expect starts<Earlier<before_release_has_exceptions>>()
      start([])
      expect becomes_true(1m, () => admin().get("/healthz").end is :status(200))
      expect not starts<Earlier<before_release_has_exceptions>>()
    },
  )
}

type AllButLast {}

AllButLast is db.Schema {
  steps = Migrations.steps.first_items(Migrations.steps.size - 1)
}

// Every earlier build lacks the last migration, whichever that is.
test "no build that lacks a migration can start" {
  with_server(() => { expect starts<Migrations>() and not starts<AllButLast>() })
}

// ## Reading what an earlier build stored

test "an earlier build's rows read back as they were, and that build then can't start" {
  edits = `[{"op":"set_value","token":"text","theme":"natal","value":"#999999"}]`
  line = `{"theme":"natal","component":"Card","text":"text","background":"page","surface":null,"minimum":4.50,"ratio":2.84,"ratio_before":21.00,"is_worse":true}`
  rows: List<Sql> = [
    `insert into proposal (author_id, title, edits, status) values (1, 'Paler', '[{"op":"set_value","theme":"natal","token":"text","value":"#999999"}]', 'released')`,
    `
      insert into release (version, proposal_id, maintainer_id, catalog, exceptions, reason) values (1, 1, 1,
      '{"ids":{"page":2,"text":1},"kinds":[[1,"color"],[2,"color"]],"next_id":3,"former_names":{},"themes":{
        "base":{"definitions":[[1,{"literal":"#000000"}],[2,{"literal":"#ffffff"}]]},
        "natal":{"parent":"base","definitions":[[1,{"literal":"#999999"}]]}}}',
      '[{"text":"text","ratio":2.84,"theme":"natal","minimum":4.50,"surface":null,"is_worse":true,"component":"Card","background":"page","ratio_before":21.00}]',
      'For a week')
      `,
    `insert into component (owner_id, name, usage) values (1, 'Card', '{"pairs":[{"text":1,"minimum":4.50,"background":2}],"sizes":[],"colors":[],"themes":["natal"]}')`,
  ]

  with_rows_of(before_rebuilt_themes_keep_minimums, rows, () => {
    expect not starts<Earlier<before_rebuilt_themes_keep_minimums>>()
    start([])
    expect admin().get("/releases/1/themes/natal").json_at("values")
      == `{"page":"#ffffff","text":"#999999"}`
    expect admin().get("/releases/1/exceptions").json_at("items") == "[{line}]"
    expect admin().get("/proposals/1").json_at("edits") == edits
    expect admin().get("/components/1").body
      == `{"id":1,"owner_id":1,"name":"Card","pairs":[{"text":"text","background":"page","minimum":4.50}],"colors":[],"sizes":[],"themes":["natal"]}`
  })
}

test "the database holds no key for the admin, even if an earlier build stored one" {
  earlier: Sql = "update account set key_hash = sha256('a key from an earlier build')"
  with_rows_of(before_admin_has_no_stored_key, [earlier], () => {
    expect with_key("caio", "a key from an earlier build").get("/accounts").status() == 401
    expect admin().get("/accounts").status() == 200
    with db.Pool = db.new_pool(), db.Db = test_db.of_scene() {
      expect db.execute("update account set key_hash = sha256('another')") fails _
    }
  })
}

test "a component that was stored without themes names base" {
  with_server(
    inserts: [
      `insert into component (owner_id, name, usage) values (1, 'Rule', '{"pairs":[],"colors":[1],"sizes":[]}')`,
    ],
    () => {
      publish(seasonal_red, over: 0)  // This gives white the id 1.
      expect admin().post("/components", in_themes(red_banner, `["natal"]`)).status() == 201
      expect admin().get("/components/1").body
        == `{"id":1,"owner_id":1,"name":"Rule","pairs":[],"colors":["white"],"sizes":[],"themes":["base"]}`

      shown = report_on(set_value("white", "#eee"))
      expect shown.json_at("components.0.changed_in") == `["base","dark","natal","noite"]`
      expect shown.json_at("components.1.changed_in") == `["natal","noite"]`
    },
  )
}

test "a pair that was stored before minimums has neither field" {
  with_server(
    inserts: [
      `insert into component (owner_id, name, usage) values (1, 'Hero', '{"pairs":[{"text":1,"background":3}],"colors":[],"sizes":[]}')`,
    ],
    () => {
      publish(brand, over: 0)  // This gives white the id 1, and blue 3.
      expect admin().get("/components/1").json_at("pairs")
        == `[{"text":"white","background":"blue"}]`
      expect admin().get("/report").int_at("low_contrast.total") == 2
      publish(set_value("blue", "#fff"), over: 1)
    },
  )
}

test "a release that was stored before exceptions has none" {
  with_rows_of(
    before_release_has_exceptions,
    [
      `insert into proposal (author_id, title, edits, status) values (1, 'Old', '[]', 'released')`,
      `insert into release (version, proposal_id, maintainer_id, catalog) values (1, 1, 1, '{"ids":{},"kinds":[],"themes":{"base":{"definitions":[]}},"next_id":1}')`,
    ],
    () => {
      publish(brand, over: 1)
      expect admin().get("/releases/1/exceptions").body
        == `{"version":1,"reason":null,"accepted_by":null,"items":[]}`
    },
  )
}

test "a release that was stored with two fields that only drafts used can be built on" {
  with_server(
    inserts: [
      `insert into proposal (author_id, title, edits, status) values (1, 'Old', '[]', 'released')`,
      `insert into release (version, proposal_id, maintainer_id, catalog) values (1, 1, 1, '{"ids":{},"kinds":[],"themes":{"base":{"definitions":[]},"natal":{"parent":"base","definitions":[]}},"next_id":1,"former_names":{},"displaced":{}}')`,
    ],
    () => {
      renaming = rename_theme("natal", "festas")
      expect outline(report_on(renaming), "theme_renames") == ["natal festas"]
      publish(renaming, over: 1)
    },
  )
}
