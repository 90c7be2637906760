import keys
import server/scenarios
import ./samples { marketplace }
import ./scenes { add_person, admin, propose, test_keys, try_proposing, with_server }

with scenarios
with Keys, KeyChecks = test_keys()

test "a designer proposes edits, and anyone with an account reads them" {
  with_server(() => {
    (ana, bia) = (add_person("ana", :designer), add_person("bia", :component_owner))
    expect try_proposing(bia, marketplace).status() == 403

    shown = bia.get("/proposals/{propose(ana, marketplace)}")
    expect shown.text_at("status") == "open" and shown.int_at("author_id") == 2
    expect shown.int_at("edits.size") == 10
    expect shown.json_at("edits.4")
      == `{"op":"add_token","token":"black","kind":"color","value":"#000000"}`
    expect bia.get("/proposals/99").status() == 404
  })
}

test "a malformed edit is refused, with its place" {
  with_server(() => {
    expect try_proposing(admin(), "").status() == 400
    expect try_proposing(admin(), `{"op":"paint"}`).status() == 400
    expect try_proposing(admin(), `{"op":"add_theme","theme":"a","parnet":"b"}`).status() == 400
    refused = try_proposing(admin(), `{"op":"add_token","token":"a","kind":"color","value":"red"}`)
    expect refused.status() == 400 and refused.text_at("field") == "edits[0].value"
  })
}

test "only its author or a maintainer closes a proposal, and only once" {
  with_server(() => {
    (ana, davi) = (add_person("ana", :designer), add_person("davi", :designer))
    ids = [propose(ana, marketplace), propose(ana, marketplace), propose(ana, marketplace)]
    expect davi.post("/proposals/{ids[0]}/close", "").status() == 404
    expect ana.post("/proposals/{ids[0]}/close", "").status() == 204
    expect ana.post("/proposals/{ids[0]}/close", "").text_at("code") == "not_open"
    expect admin().post("/proposals/{ids[1]}/close", "").status() == 204

    open = davi.get("/proposals?status=open")
    expect open.int_at("items.size") == 1 and open.int_at("items.0.id") == ids[2]
    expect davi.get("/proposals").int_at("items.size") == 3
  })
}
