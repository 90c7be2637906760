// Pairs of requests that touch the same data. Whichever comes first, the other has to see all of
// it.
import keys
import tasks
import server/scenarios { Call, Reply, TestClient, set_peer, wait }
import server/test_db
import ./edit_lines { remove_theme, remove_token, rename_theme, rename_token, set_value }
import ./samples { card, marketplace, wider }
import ./scenes {
  add_person, admin, is_refused, propose, publish, test_keys, with_key, with_server,
}

with scenarios
with Keys, KeyChecks = test_keys()

type Race =
  | two_proposals
  | one_proposal_twice
  | release_and_close
  | release_and_report
  | removal_and_new_component
  | removal_and_changed_component
  | theme_removal_and_seasonal_component
  | theme_rename_and_new_component
  | theme_rename_and_changed_component
  | theme_rename_and_removed_component
  | regression_and_new_minimum
  | one_component_name
  | one_name_for_old_and_new_component
  | shutting_out_and_new_key
  | shutting_each_other_out

// `simulate` gives even the shortest scene only 16 orders, so each race is begun in five ways.
test "each race, with its tasks in different orders" {
  lead = each(-6, -3, 0, 3, 6)
  run(each(Race.all), (first, second) => {
    if lead != 0 { slow_the_database() }
    simulate(only: [], () => send_both(first, second, lead))
  })
}

// What matters most is where one transaction falls among the other's statements, so this goes
// through those places one by one.
test "each race, with either request ahead by each number of round trips to the database" {
  lead = each(-longest_lead..=longest_lead)
  run(each(Race.all), (first, second) => {
    slow_the_database()
    send_both(first, second, lead)
  })
}

fn run(race: Race, send: Send) {
  with_server(() => {
    publish(marketplace, over: 0)
    match race {
      :two_proposals => only_one_releases(send, is_same: false)
      :one_proposal_twice => only_one_releases(send, is_same: true)
      :release_and_close => closed_or_released(send)
      :release_and_report => report_names_its_version(send)
      :removal_and_new_component => removed_or_registered(send, "POST", "/components", 201)
      :removal_and_changed_component => removed_or_registered(send, "PUT", "/components/1", 204)
      :theme_removal_and_seasonal_component => theme_removed_or_named(send)
      :theme_rename_and_new_component => followed_or_refused(send, "POST", "/components", 2)
      :theme_rename_and_changed_component => followed_or_refused(send, "PUT", "/components/1", 1)
      :theme_rename_and_removed_component => released_and_removed(send)
      :regression_and_new_minimum => harmed_or_protected(send)
      :one_component_name => only_one_gets_the_name(send, "POST", "/components", 201)
      :one_name_for_old_and_new_component =>
        only_one_gets_the_name(send, "PUT", "/components/1", 204)
      :shutting_out_and_new_key => stays_shut_out(send)
      :shutting_each_other_out => only_one_is_shut_out(send)
    }
  })
}

// ## Timing

const round_trip = 10ms
const longest_lead = 28

type Send = fn(Call, Call) -> List<Reply>

fn slow_the_database() {
  set_peer("sql", :slow(round_trip))

  // This opens two connections, so that neither request has to.
  _ = tasks.map_index(2, _ => admin().get("/releases/latest"))
}

// `first` starts that many round trips ahead, or behind if it's negative.
fn send_both(first: Call, second: Call, lead: Int) -> List<Reply> {
  began = Clock.now()
  tasks.map_index(2, i => {
    ahead = if i == 0 { lead } else { -lead }
    if ahead < 0 { wait(round_trip * -ahead) }
    reply = if i == 0 { first.send() } else { second.send() }

    // The database really is slow, and the leads span a whole request.
    if ahead == longest_lead {
      expect round_trip * 2 <= Clock.now() - began <= round_trip * ahead
    }

    reply
  })
}

// ## The races

fn release_call(maintainer: TestClient, id: Int) -> Call {
  maintainer.new_request("POST", "/proposals/{id}/release", `{"over":1}`)
}

fn expect_releases(count: Int) {
  released = test_db.rows("select proposal_id from release order by version")
  expect released.size == count
  expect released == test_db.rows("select id from proposal where status = 'released' order by id")
}

fn only_one_releases(send: Send, is_same: Bool) {
  caio = add_person("caio", :maintainer)
  id = propose(admin(), wider)
  rival = if is_same { id } else { propose(admin(), wider) }
  replies = send(release_call(admin(), id), release_call(caio, rival))
  expect replies.count(reply => reply.status() == 201) == 1
  expect replies.any(reply => is_refused(reply, if is_same { "not_open" } else { "stale_review" }))
  expect_releases(2)
}

fn closed_or_released(send: Send) {
  ana = add_person("ana", :designer)
  id = propose(ana, wider)
  close = ana.new_request("POST", "/proposals/{id}/close", "")
  replies = send(release_call(admin(), id), close)
  expect replies.any(reply => is_refused(reply, "not_open"))
  status = ana.get("/proposals/{id}").text_at("status")
  expect (replies[0].status(), replies[1].status(), status[..]) is (201, 409, "released")
    | (409, 204, "closed")
  expect_releases(if status == "released" { 2 } else { 1 })
}

fn report_names_its_version(send: Send) {
  (id, other) = (propose(admin(), wider), propose(admin(), wider.replace("20px", "24px")))
  ask = admin().new_request("GET", "/proposals/{other}/report", "")
  replies = send(release_call(admin(), id), ask)
  expect replies[0].status() == 201
  expect (replies[1].int_at("over"), replies[1].text_at("changes.items.0.before")) is (1, "16px")
    | (2, "20px")
}

fn removed_or_registered(send: Send, method: Str, path: Str, accepted: Int) {
  bia = add_person("bia", :component_owner)
  expect bia.post("/components", `{"name":"Tile"}`).int_at("id") == 1
  id = propose(admin(), remove_token("gap"))
  replies = send(release_call(admin(), id), bia.new_request(method, path, card))
  expect (replies[0].status() == 201 and is_refused(replies[1], "unusable_token"))
    or (is_refused(replies[0], "has_faults") and replies[1].status() == accepted)
  expect bia.get("/report").int_at("faults.total") == 0
}

fn theme_removed_or_named(send: Send) {
  id = propose(admin(), remove_theme("natal"))
  register = admin().new_request("POST", "/components", `{"name":"Bell","themes":["natal"]}`)
  replies = send(release_call(admin(), id), register)
  expect (replies[0].status() == 201 and is_refused(replies[1], "unknown_theme"))
    or (is_refused(replies[0], "has_faults") and replies[1].status() == 201)
  expect admin().get("/report").int_at("faults.total") == 0
}

// Nothing is left with the old name, and the release undoes no owner's change.
fn followed_or_refused(send: Send, method: Str, path: Str, id: Int) {
  expect admin().post("/components", `{"name":"Tile","themes":["natal"]}`).int_at("id") == 1
  renaming = propose(admin(), rename_theme("natal", "festas"))
  bell = `{"name":"Bell","sizes":["gap"],"themes":["natal"]}`
  replies = send(release_call(admin(), renaming), admin().new_request(method, path, bell))
  expect replies[0].status() == 201
  expect admin().get("/components/1").json_at("themes") == `["festas"]`
  if is_refused(replies[1], "unknown_theme") { return }
  shown = admin().get("/components/{id}")
  expect shown.json_at("themes") == `["festas"]` and shown.json_at("sizes") == `["gap"]`
}

fn released_and_removed(send: Send) {
  expect admin().post("/components", `{"name":"Tile","themes":["natal"]}`).int_at("id") == 1
  renaming = propose(admin(), rename_theme("natal", "festas"))
  replies =
    send(release_call(admin(), renaming), admin().new_request("DELETE", "/components/1", ""))
  expect replies[0].status() == 201 and replies[1].status() == 204
  expect admin().get("/components/1").status() == 404
}

// The rename shows which came first, since the component asks for the old name.
fn harmed_or_protected(send: Send) {
  id = propose(admin(), set_value("text", `{surface}`) + rename_token("gap", "space"))

  held = card.replace(`"surface"}`, `"surface","minimum":4.5}`)
  replies = send(release_call(admin(), id), admin().new_request("POST", "/components", held))
  expect (replies[0].status() == 201 and is_refused(replies[1], "unusable_token"))
    or (is_refused(replies[0], "has_regressions") and replies[1].status() == 201)
}

fn only_one_gets_the_name(send: Send, method: Str, path: Str, accepted: Int) {
  (bia, edu) = (add_person("bia", :component_owner), add_person("edu", :component_owner))
  expect edu.post("/components", `{"name":"Tile"}`).int_at("id") == 1
  replies = send(bia.new_request("POST", "/components", card), edu.new_request(method, path, card))
  expect (replies[0].status() == 201 and is_refused(replies[1], "name_taken"))
    or (is_refused(replies[0], "name_taken") and replies[1].status() == accepted)
}

fn stays_shut_out(send: Send) {
  caio = add_person("caio", :maintainer)
  calls = [admin(), caio].map(person => person.new_request("POST", "/accounts/2/key", ""))
  replies = send(calls[0], calls[1])
  expect with_key("heir", replies[0].text_at("key")).get("/accounts").status() == 200
  expect replies[1].status() == 401
    or with_key("caio", replies[1].text_at("key")).get("/accounts").status() == 401
}

fn only_one_is_shut_out(send: Send) {
  (caio, dani) = (add_person("caio", :maintainer), add_person("dani", :maintainer))
  replies = send(
    caio.new_request("POST", "/accounts/3/key", ""),
    dani.new_request("POST", "/accounts/2/key", ""),
  )
  expect (replies[0].status(), replies[1].status()) is (201, 401) | (401, 201)
}
