// What the tests of the routes share. They run the real server beside an empty database, on a
// simulated network and clock.
import json
import keys { FakeKeys }
import sql { Sql }
import server/db { Schema }
import server/scenarios { Reply, TestClient, as_user }
import server/test_db
import ./access { Role }
import ./database
import ./main
import ./samples

const admin_key: Str = "the admin's key for tests"

// The test database accepts any client, so its password is empty.
pub fn test_keys() -> FakeKeys {
  FakeKeys.with_keys([("DATABASE_URL", "".bytes), ("ADMIN_KEY", admin_key.bytes)])
}

pub fn with_server(inserts: [Sql] = [], scene: fn()) {
  test_db.run(main.main, database.Migrations.steps, inserts: inserts, scene)
}

pub fn with_key(name: Str, key: Str) -> TestClient {
  as_user(name).with_header("authorization", "Bearer {key}")
}

pub fn admin() -> TestClient { with_key("admin", admin_key) }

pub fn add_person(name: Str, role: Role) -> TestClient {
  id = admin()
    .post("/accounts", json.object().put("name", name).put("role", role).finish())
    .int_at("id")
  with_key(name, admin().post("/accounts/{id}/key", "").text_at("key"))
}

pub fn try_proposing(designer: TestClient, lines: Str) -> Reply {
  designer.post("/proposals", `{"title":"Some edits","edits":` + samples.as_list(lines) + "}")
}

pub fn propose(designer: TestClient, lines: Str) -> Int {
  try_proposing(designer, lines).int_at("id")
}

pub fn try_releasing(maintainer: TestClient, proposal: Int, over: Int) -> Reply {
  maintainer.post("/proposals/{proposal}/release", json.object().put("over", over).finish())
}

// The admin asks for the release, with a body such as `accepting` makes.
pub fn send_review(proposal: Int, body: Str) -> Reply {
  admin().post("/proposals/{proposal}/release", body)
}

// `lines` is a JSON list.
pub fn accepting(lines: Str, over: Int, reason: Str = "New brand blue") -> Text {
  "\{\"over\":{over},\"accept\":{lines},\"reason\":{json.quote(reason)}}"
}

// Proposes the edits, and releases them over that version.
pub fn publish(lines: Str, over: Int) {
  expect try_releasing(admin(), propose(admin(), lines), over).int_at("version") == over + 1
}

// Begins with a release of these edits, and these components, whose ids count from 1. The scene's
// first proposal has the id 2.
pub fn with_release(edits: Str, components: [Str] = [], scene: fn()) {
  with_server(() => {
    publish(edits, over: 0)
    for body in components { expect admin().post("/components", body).status() == 201 }
    scene()
  })
}

// Proposes the edits, and returns their report.
pub fn report_on(lines: Str, query: Str = "") -> Reply {
  admin().get("/proposals/{propose(admin(), lines)}/report?{query}")
}

// True of a 409 with that code, and with that field if one is given.
pub fn is_refused(reply: Reply, code: Str, field: Str? = none) -> Bool {
  if reply.status() != 409 or reply.text_at("code") != code { return false }
  wanted = field else return true
  reply.text_at("field") == wanted
}

// Each object in the list becomes a line of its values, or of just those in `only`.
pub fn outline(report: Reply, path: Str, only: [Str] = []) -> List<Text> {
  objects = json.decode<List<Map<Text, json.RawJson>>>(report.json_at(path))
  objects.map(object => {
    values = if only.is_empty() { object.values() } else { only.map(field => copy object[field]) }
    values.map(value => value.text().replace(`"`, "")).join(" ")
  })
}

// Outlines the whole of `low_contrast` or `regressions`, as in "dark Card 3.51 3.83 true".
pub fn ratios(report: Reply, list: Str) -> List<Text> {
  expect report.int_at("{list}.total") == report.int_at("{list}.items.size")
  outline(report, "{list}.items", ["theme", "component", "ratio", "ratio_before", "is_worse"])
}
