import keys
import server/scenarios { anonymous }
import ./scenes { admin, test_keys, with_key, with_server }

with scenarios
with Keys, KeyChecks = test_keys()

test "the admin adds an account, and a stranger can't" {
  with_server(() => {
    ana = `{"name":"ana","role":"designer"}`
    expect anonymous().post("/accounts", ana).status() == 401
    expect with_key("eve", "a guess at the key").post("/accounts", ana).status() == 401
    expect admin().post("/accounts", `{"name":"ana","role":"boss"}`).status() == 400
    expect admin().post("/accounts", ana).int_at("id") == 2
  })
}
