import keys
import server/access_test { Customer }
import server/request_search
import server/scenarios
import server/test_db
import ./edit_lines {
  add_theme, add_token, remove_theme, remove_token, rename_theme, rename_token, set_parent,
  unset_value,
}
import ./samples { card, marketplace, wider }
import ./scenes { accepting, add_person, propose, test_keys, try_releasing, with_release }

with scenarios
with Keys, KeyChecks = test_keys()

const other_edits: Text = rename_token("black", "ink")
  + unset_value("ink", theme: "natal")
  + remove_token("ink")
  + set_parent("natal", parent: "base")
  + remove_theme("dark")
  + add_theme("junina")
  + rename_theme("junina", "arraia")
  + add_token("corn", "color", "#fc0")

fn with_marketplace(scene: fn()) { with_release(marketplace, [], scene) }

fn set_up_team(name: Str) -> Customer {
  maintainer = add_person("{name} maintains", :maintainer)
  designer = add_person("{name} designs", :designer)
  owner = add_person("{name} owns", :component_owner)
  component = card
    .replace(`"Card"`, json.quote(name) + `,"colors":["white"]`)
    .replace(`"surface"}`, `"surface","surface":"white","minimum":3}`)
  expect owner.put("/components/{owner.post("/components", component).int_at("id")}", component)
      .status()
    == 204

  over = maintainer.get("/report").int_at("over")
  expect try_releasing(maintainer, propose(designer, wider), over).status() == 201
  review = accepting("[]", over + 1)
  expect maintainer.post("/proposals/{propose(designer, wider)}/release", review).status() == 201
  expect owner.get("/proposals/{propose(designer, other_edits)}/report").status() == 200
  expect owner.get("/releases/1/themes/dark").status() == 200
  expect owner.get("/releases/1/exceptions").status() == 200

  // These two have colleagues' work to leave alone.
  other_designer = add_person("{name} sketches", :designer)
  other_owner = add_person("{name} builds", :component_owner)

  Customer {
    people: [maintainer, designer, owner, other_designer, other_owner],
    never_changes: [
      ([designer, owner], "select account::text from account"),
      ([designer, owner], "select release::text from release"),
      ([designer], "select component::text from component"),
      ([owner], "select proposal::text from proposal"),
      (
        [other_designer],
        "select p::text from proposal p join account a on a.id = author_id where a.name not like '% sketches'",
      ),
      (
        [other_owner],
        "select c::text from component c join account a on a.id = owner_id where a.name not like '% builds'",
      ),
    ],
  }
}

// This finds each route by itself, including any that's added later. Everyone reads everything, so
// it's only the roles that are kept apart.
test "no route lets a role change what isn't its own" {
  set_time_limit(5m)
  access_test.run(with_marketplace, set_up_team, [:shared("/*")], read_rows: test_db.rows)
}

type Seed = u8 where it < 12  // Each takes a few seconds.

test "no request panics, gets a 500 or breaks a rule of the database" (seed: Seed) {
  set_time_limit(5m)
  request_search.run(with_marketplace, seed, set_up_team, requests: 300)
}
