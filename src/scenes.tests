// What the tests of the routes share. They run the real server beside an empty database, on a
// simulated network and clock.
import json
import keys { FakeKeys }
import sql { Sql }
import server/db { Schema }
import server/scenarios { Reply, TestClient, as_user }
import server/test_db
import ./access { Role }
import ./database
import ./main
import ./samples

const admin_key: Str = "the admin's key for tests"

// The test database accepts any client, so its password is empty.
pub fn test_keys() -> FakeKeys {
  FakeKeys.with_keys([("DATABASE_URL", "".bytes), ("ADMIN_KEY", admin_key.bytes)])
}

pub fn with_server(inserts: [Sql] = [], scene: fn()) {
  test_db.run(main.main, database.Migrations.steps, inserts: inserts, scene)
}

pub fn with_key(name: Str, key: Str) -> TestClient {
  as_user(name).with_header("authorization", "Bearer {key}")
}

pub fn admin() -> TestClient { with_key("admin", admin_key) }

pub fn add_person(name: Str, role: Role) -> TestClient {
  id = admin()
    .post("/accounts", json.object().put("name", name).put("role", role).finish())
    .int_at("id")
  with_key(name, admin().post("/accounts/{id}/key", "").text_at("key"))
}

pub fn try_proposing(designer: TestClient, lines: Str) -> Reply {
  designer.post("/proposals", `{"title":"Some edits","edits":` + samples.as_list(lines) + "}")
}

pub fn propose(designer: TestClient, lines: Str) -> Int {
  try_proposing(designer, lines).int_at("id")
}

pub fn try_releasing(maintainer: TestClient, proposal: Int, over: Int) -> Reply {
  maintainer.post("/proposals/{proposal}/release", json.object().put("over", over).finish())
}

// `lines` is a JSON list.
pub fn accepting(lines: Str, over: Int, reason: Str = "New brand blue") -> Text {
  "\{\"over\":{over},\"accept\":{lines},\"reason\":{json.quote(reason)}}"
}

// Proposes the edits, and releases them over that version.
pub fn publish(lines: Str, over: Int) {
  expect try_releasing(admin(), propose(admin(), lines), over).int_at("version") == over + 1
}

// Begins with a release of these edits, and these components, whose ids count from 1. The scene's
// first proposal has the id 2.
pub fn with_release(edits: Str, components: [Str] = [], scene: fn()) {
  with_server(() => {
    publish(edits, over: 0)
    for body in components { expect admin().post("/components", body).status() == 201 }
    scene()
  })
}

// Each object in the list becomes a line of its values.
pub fn outline(report: Reply, path: Str) -> List<Text> {
  objects = json.decode<List<Map<Text, json.RawJson>>>(report.json_at(path))
  objects.map(object => object.map((_, value) => value.text().replace(`"`, "")).join(" "))
}
