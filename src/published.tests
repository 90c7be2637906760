import keys
import server/scenarios { anonymous, kill, start }
import server/test_db
import ./edit_lines { remove_token, rename_token }
import ./samples { marketplace }
import ./scenes { add_person, admin, publish, test_keys, with_server }

with scenarios
with Keys, KeyChecks = test_keys()

fn values_in(version: Str, theme: Str) -> Text {
  admin().get("/releases/{version}/themes/{theme}").json_at("values")
}

test "each theme gets its own values" {
  with_server(() => {
    expect values_in("latest", "base") == `{}`
    publish(marketplace, over: 0)
    expect values_in("latest", "base")
      == `{"black":"#000000","gap":"16px","surface":"#ffffff","text":"#000000","white":"#ffffff"}`
    expect values_in("latest", "natal")
      == `{"black":"#003300","gap":"16px","surface":"#003300","text":"#ffffff","white":"#ffffff"}`

    ana = add_person("ana", :designer)
    expect ana.get("/releases/1/themes/dark").status() == 200
    expect anonymous().get("/releases/1/themes/dark").status() == 401
    for path in ["1/themes/junina", "0/themes/dark", "2/themes/base", "-1", "newest"] {
      expect ana.get("/releases/{path}").status() == 404
    }
  })
}

test "a rename shows in the aliases, and changes no value" {
  with_server(() => {
    publish(marketplace, over: 0)
    publish(rename_token("black", "dark-ink"), over: 1)
    expect values_in("2", "natal") == values_in("1", "natal").replace("black", "dark-ink")

    shown = admin().get("/releases/latest")
    expect shown.int_at("version") == 2 and shown.text_at("tokens.gap") == "size"
    expect shown.json_at("themes.dark")
      == `{"parent":"base","values":{"surface":"{dark-ink}","text":"{white}"}}`
  })
}

test "a release stays as it was, through later ones and a restart" {
  with_server(() => {
    publish(marketplace, over: 0)
    first = admin().get("/releases/1").body
    publish(remove_token("gap"), over: 1)
    kill()
    start([])
    expect admin().get("/releases/1").body == first
    listed = admin().get("/releases")
    expect listed.int_at("items.size") == 2 and listed.int_at("items.0.proposal_id") == 2
  })
}

test "the database refuses to change a release or reopen its proposal" {
  with_server(() => {
    publish(marketplace, over: 0)
    with db.Pool = db.new_pool(), db.Db = test_db.of_scene() {
      expect db.execute("update release set catalog = '[]'") fails _
      expect db.execute("update release set reason = 'Why', exceptions = '[1]'") fails _
      expect db.execute("delete from release") fails _
      expect db.execute("update proposal set status = 'open'") fails _
      expect db.execute("update account set name = 'root'") == 1
    }
  })
}
