import keys
import server/scenarios
import server/test_db
import ./edit_lines {
  add_token, remove_theme, remove_token, rename_token, set_parent, set_value, unset_value,
}
import ./samples { card, gray_text, marketplace, strict_card, wider }
import ./scenes {
  add_person, admin, outline, propose, publish, test_keys, try_proposing, try_releasing,
  with_release, with_server,
}

with scenarios
with Keys, KeyChecks = test_keys()

fn release_count() -> Int { test_db.rows("select version from release").size }

test "only a maintainer releases, and only an open proposal" {
  with_server(() => {
    (ana, bia) = (add_person("ana", :designer), add_person("bia", :component_owner))
    id = propose(ana, marketplace)
    expect try_releasing(ana, id, over: 0).status() == 403
    expect try_releasing(bia, id, over: 0).status() == 403
    expect try_releasing(admin(), id, over: 0).int_at("version") == 1
    expect ana.get("/proposals/{id}").text_at("status") == "released"
    expect try_releasing(admin(), id, over: 1).text_at("code") == "not_open"

    closed = propose(ana, wider)
    expect ana.post("/proposals/{closed}/close", "").status() == 204
    expect try_releasing(admin(), closed, over: 1).text_at("code") == "not_open"
    expect try_releasing(admin(), 99, over: 1).status() == 404
  })
}

test "a fault in any theme refuses the release" {
  with_server(() => {
    publish(marketplace, over: 0)
    for faulty in [
      set_value("white", `{text}`, theme: "natal"),
      set_value("white", `{snow}`, theme: "natal"),
      set_value("gap", `{text}`, theme: "natal"),
      set_value("text", "2px", theme: "natal"),
      set_parent("dark", parent: "natal"),
      remove_theme("dark"),
    ] {
      refused = try_releasing(admin(), propose(admin(), faulty), over: 1)
      expect refused.status() == 409 and refused.text_at("code") == "has_faults"
    }

    expect release_count() == 1
  })
}

test "two proposals that are each sound can't be released into a loop" {
  with_server(() => {
    publish(marketplace, over: 0)
    first = propose(admin(), set_value("black", `{white}`))
    second = propose(admin(), set_value("white", `{black}`))
    expect try_releasing(admin(), first, over: 1).status() == 201
    expect try_releasing(admin(), second, over: 1).text_at("code") == "stale_review"
    expect try_releasing(admin(), second, over: 2).text_at("code") == "has_faults"
  })
}

test "of two proposals that set one value, the later release wins, and its report shows that" {
  with_release(gray_text, [strict_card], () => {
    (first, second) = (propose(admin(), wider), propose(admin(), wider.replace("20px", "1rem")))
    expect try_releasing(admin(), first, over: 1).status() == 201
    expect outline(admin().get("/proposals/{second}/report"), "changes.items")
      == ["base gap 20px 1rem"]
    expect try_releasing(admin(), second, over: 2).status() == 201
    expect admin().get("/releases/latest/themes/base").text_at("values.gap") == "1rem"
  })
}

test "an edit has to fit the latest release, when it's proposed and when it's released" {
  with_server(() => {
    refused = try_proposing(admin(), wider)
    expect refused.status() == 409 and refused.text_at("field") == "edits[0]"

    publish(marketplace, over: 0)
    id = propose(admin(), wider)
    publish(rename_token("gap", "space"), over: 1)
    expect try_releasing(admin(), id, over: 2).text_at("code") == "edit_refused"
  })
}

test "a removed token's name is free once that's released" {
  with_server(() => {
    publish(marketplace, over: 0)
    remove = remove_token("gap")
    rename = rename_token("black", "gap")
    expect try_proposing(admin(), remove + rename).text_at("field") == "edits[1]"
    publish(remove, over: 1)
    publish(rename, over: 2)
  })
}

test "a retry doesn't release twice, even if a reply is lost" {
  with_server(() => {
    (retrying, id) = (admin().with_header("idempotency-key", "k"), propose(admin(), marketplace))
    _ = simulate(only: [:lost_reply], () => try_releasing(retrying, id, over: 0))
    expect try_releasing(retrying, id, over: 0).int_at("version") == 1
    expect release_count() == 1
  })
}

test "a release can't take a token away from a component, or change its kind" {
  with_server(() => {
    publish(marketplace, over: 0)
    component = admin().post("/components", card).int_at("id")
    ids = [
      remove_token("gap"),
      unset_value("surface"),
      remove_token("gap") + add_token("gap", "color", "#fff"),
    ].map(lines => propose(admin(), lines))

    for id in ids {
      expect try_releasing(admin(), id, over: 1).text_at("code") == "has_faults"
    }

    expect admin().delete("/components/{component}").status() == 204
    expect try_releasing(admin(), ids[0], over: 1).status() == 201
  })
}

test "a pair without a minimum doesn't hold a release back, even if it's registered after the review" {
  with_server(() => {
    publish(marketplace, over: 0)
    id = propose(admin(), set_value("text", `{surface}`))
    expect admin().get("/proposals/{id}/report").int_at("low_contrast.total") == 0
    expect admin().post("/components", card).status() == 201
    expect try_releasing(admin(), id, over: 1).status() == 201
    expect admin().get("/report").int_at("low_contrast.total") == 1
  })
}
