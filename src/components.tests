import keys
import server/scenarios
import ./edit_lines { add_token, rename_token, set_value }
import ./samples { card, gray_text, marketplace, strict_card }
import ./scenes { add_person, admin, is_refused, publish, test_keys, with_release, with_server }

with scenarios
with Keys, KeyChecks = test_keys()

test "only its owner or a maintainer changes a component" {
  with_server(() => {
    publish(marketplace, over: 0)
    (bia, edu) = (add_person("bia", :component_owner), add_person("edu", :component_owner))
    ana = add_person("ana", :designer)
    expect ana.post("/components", card).status() == 403
    path = "/components/{bia.post("/components", card).int_at("id")}"

    expect ana.put(path, card).status() == 403 and ana.delete(path).status() == 403
    expect edu.put(path, card).status() == 404 and edu.delete(path).status() == 404
    expect admin().put(path, `{"name":"Tile","colors":["black","black"]}`).status() == 204
    expect ana.get(path).body
      == `{"id":1,"owner_id":2,"name":"Tile","pairs":[],"colors":["black"],"sizes":[],"themes":["base"]}`
    expect bia.put(path, card).status() == 204 and bia.put(path, card).status() == 204
    expect ana.get("/components").text_at("items.0.name") == "Card"
    expect bia.delete(path).status() == 204 and ana.get(path).status() == 404
  })
}

test "a component that names no themes needs tokens that work in every theme" {
  with_server(() => {
    publish(marketplace, over: 0)
    publish(add_token("holly", "color") + set_value("holly", "#080", theme: "natal"), over: 1)

    for (body, field) in [
      (`{"name":"A","pairs":[{"text":"ink","background":"white"}]}`, "pairs[0].text"),
      (`{"name":"A","pairs":[{"text":"text","background":"gap"}]}`, "pairs[0].background"),
      (`{"name":"A","colors":["white","holly"]}`, "colors[1]"),
      (`{"name":"A","sizes":["white"]}`, "sizes[0]"),
    ] {
      refused = admin().post("/components", body)
      expect refused.text_at("code") == "unusable_token" and refused.text_at("field") == field
    }
  })
}

test "a component follows a rename, even when the old name is used again" {
  with_server(() => {
    publish(marketplace, over: 0)
    id = admin().post("/components", card).int_at("id")
    publish(rename_token("text", "ink") + add_token("text", "size", "1rem"), over: 1)
    expect admin().get("/components/{id}").json_at("pairs")
      == `[{"text":"ink","background":"surface"}]`
  })
}

test "two components can't have one name" {
  with_server(() => {
    publish(marketplace, over: 0)
    expect admin().post("/components", card).status() == 201
    expect admin().post("/components", card).text_at("code") == "name_taken"
    id = admin().post("/components", `{"name":"Tile"}`).int_at("id")
    expect admin().put("/components/{id}", card).text_at("code") == "name_taken"
  })
}

fn named(name: Str) -> Text { json.object().put("name", name).finish() }

test "a taken name is refused ahead of a bad token, and uses up no id" {
  with_release(gray_text, [strict_card], () => {
    unusable = `{"name":"Card","colors":["ink"]}`
    expect is_refused(admin().post("/components", unusable), "name_taken")
    expect is_refused(admin().post("/components", named("Card")), "name_taken")
    expect admin().post("/components", named("Tile")).int_at("id") == 2
    expect is_refused(admin().put("/components/2", unusable), "name_taken")
  })
}

test "names are compared byte for byte" {
  with_release(gray_text, [strict_card], () => {
    for name in ["card", "Card ", "Bot\u{e3}o", "Bota\u{303}o"] {
      added = admin().post("/components", named(name))
      expect added.status() == 201
      expect admin().get("/components/{added.int_at("id")}").text_at("name") == name
    }

    expect is_refused(admin().post("/components", named("Card")), "name_taken")
  })
}

test "a retry under one idempotency key adds one component" {
  with_release(gray_text, [strict_card], () => {
    retrying = admin().with_header("idempotency-key", "k")
    for _ in 0..2 {
      added = retrying.post("/components", named("Tile"))
      expect added.status() == 201 and added.int_at("id") == 2
    }

    expect admin().get("/components").int_at("items.size") == 2
    expect is_refused(admin().post("/components", named("Tile")), "name_taken")
  })
}

data Listed is Json { items: List<Summary>, next: json.RawJson? = none }

test "components are listed 100 at a time, oldest first" {
  names = List.filled_by(100, i => "k{i}")
  with_release(gray_text, [strict_card], () => {
    for name in names {
      expect admin().post("/components", named(name)).status() == 201
    }

    first = admin().get("/components")
    expect json.decode<Listed>(first.body).items.map(item => copy item.name)
      == ["Card"] + names[..99]

    last = json.decode<Listed>(admin().get("/components?after={first.text_at("next")}").body)
    expect last.items.map(item => copy item.name) == ["k99"] and last.next is none
  })
}

test "a registration may be 65,536 bytes" {
  with_release(gray_text, [strict_card], () => {
    expect admin().post("/components", named("a").pad_end(65_536)).status() == 201
    expect admin().post("/components", named("b").pad_end(65_537)).status() == 413
    expect admin().get("/components").int_at("items.size") == 2
  })
}
