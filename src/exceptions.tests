// A release keeps a record of the regressions that were accepted for it.
import keys
import server/scenarios { anonymous }
import ./edit_lines { rename_token }
import ./scenes { accepting, add_person, admin, propose, send_review, test_keys, with_server }
import ./storefront { paler, paler_chip, with_storefront }

with scenarios
with Keys, KeyChecks = test_keys()

fn exceptions_of(version: Str) -> Text { admin().get("/releases/{version}/exceptions").body }

fn no_exceptions(version: Int) -> Text {
  `{"version":` + "{version}" + `,"reason":null,"accepted_by":null,"items":[]}`
}

test "a release records who accepted what, and later changes leave that alone" {
  with_storefront(() => {
    caio = add_person("caio", :maintainer)
    lines = "[{paler_chip},{paler_chip.replace("Chip", "Tag")},{paler_chip}]"
    id = propose(admin(), paler)
    expect caio.post("/proposals/{id}/release", accepting(lines, over: 1)).status() == 201
    record = `{"version":2,"reason":"New brand blue","accepted_by":2,"items":[` + paler_chip + "]}"
    expect exceptions_of("latest") == record

    // With nothing to accept, the lines and the reason aren't kept.
    expect admin().delete("/components/3").status() == 204
    rename = propose(admin(), rename_token("blue", "azul"))
    expect send_review(rename, accepting(lines, over: 2)).status() == 201
    expect exceptions_of("2") == record and exceptions_of("latest") == no_exceptions(3)

    expect add_person("ana", :designer).get("/releases/2/exceptions").body == record
    expect add_person("bia", :component_owner).get("/releases/2/exceptions").body == record
    expect anonymous().get("/releases/2/exceptions").status() == 401
  })
}

test "version 0 has no exceptions, and an unknown version isn't found" {
  with_server(() => {
    expect exceptions_of("0") == no_exceptions(0) and exceptions_of("latest") == no_exceptions(0)
    for version in ["1", "-1", "newest"] {
      expect admin().get("/releases/{version}/exceptions").status() == 404
    }
  })
}
