import keys
import tasks
import server/scenarios { anonymous, served_routes, set_peer, wait }
import ./scenes { add_person, admin, test_keys, with_key, with_server }

with scenarios
with Keys, KeyChecks = test_keys()

test "the admin adds an account, and a stranger can't" {
  with_server(() => {
    ana = `{"name":"ana","role":"designer"}`
    expect anonymous().post("/accounts", ana).status() == 401
    expect with_key("eve", "a guess at the key").post("/accounts", ana).status() == 401
    expect admin().post("/accounts", `{"name":"ana","role":"boss"}`).status() == 400
    expect admin().post("/accounts", ana).int_at("id") == 2
  })
}

test "only maintainers manage accounts" {
  with_server(() => {
    for person in [add_person("ana", :designer), add_person("bia", :component_owner)] {
      expect person.get("/accounts").status() == 403
      expect person.post("/accounts", `{"name":"eve","role":"maintainer"}`).status() == 403
      expect person.post("/accounts/1/key", "").status() == 403
    }

    listed = add_person("caio", :maintainer).get("/accounts")
    expect listed.int_at("items.size") == 4
    expect listed.json_at("items.2") == `{"id":3,"name":"bia","role":"component_owner"}`
  })
}

test "a new key ends the last one" {
  with_server(() => {
    caio = add_person("caio", :maintainer)
    key = admin().post("/accounts/2/key", "").text_at("key")
    expect caio.get("/accounts").status() == 401
    expect with_key("caio", key).get("/accounts").status() == 200
    expect admin().post("/accounts/3/key", "").status() == 404
  })
}

// This finds each route by itself, including any that's added later.
test "no write is let in if its key was replaced while its body was on the way" {
  with_server(() => {
    _ = add_person("caio", :maintainer)
    writes = served_routes().filter(((method, _)) => method != "GET")
    expect not writes.is_empty()
    for (method, pattern) in writes {
      caio = with_key("caio", admin().post("/accounts/2/key", "").text_at("key"))
      replies = tasks.map_index(2, i => {
        if i == 0 {
          return caio.with_slow_body(1s).call(method, pattern.replace(":id", "2"), `{ }`)
        }

        wait(500ms)
        admin().post("/accounts/2/key", "")
      })

      expect replies[0].status() == 401 and replies[1].status() == 201
    }
  })
}

test "the admin's key is a setting, so no request makes another" {
  with_server(() => {
    refused = add_person("caio", :maintainer).post("/accounts/1/key", "")
    expect refused.status() == 409 and refused.text_at("code") == "key_is_a_setting"
  })
}

test "while the database is down, a key is neither accepted nor called wrong" {
  with_server(() => {
    caio = add_person("caio", :maintainer).with_timeout(1m)
    set_peer("sql", :down)
    expect caio.get("/accounts").status() == 503
    set_peer("sql", :ok)
    wait(10s)
    expect caio.get("/accounts").status() == 200
  })
}
