import keys
import server/scenarios { Reply, anonymous }
import ./edit_lines {
  add_theme, add_token, remove_theme, remove_token, rename_token, set_parent, set_value,
}
import ./samples { card, gray_text, marketplace, pale_text, strict_card }
import ./scenes {
  add_person, admin, outline, publish, report_on, test_keys, with_release, with_server,
}

with scenarios
with Keys, KeyChecks = test_keys()

fn with_marketplace_card(scene: fn()) { with_release(marketplace, [card], scene) }

test "a report has each value that changes, in each theme" {
  with_marketplace_card(() => {
    softer = set_value("black", "#222")
    shown = report_on(softer)
    expect shown.int_at("over") == 1 and shown.json_at("is_releasable") == "true"
    expect shown.int_at("changes.total") == 4 and shown.int_at("changes.items.size") == 4
    expect shown.json_at("changes.items.3")
      == `{"theme":"dark","token":"surface","before":"#000000","after":"#222222"}`

    part = report_on(softer, "offset=3&limit=2")
    expect part.int_at("changes.total") == 4
    expect part.json_at("changes.items") == "[{shown.json_at("changes.items.3")}]"
  })
}

test "a rename is reported, and changes nothing" {
  with_marketplace_card(() => {
    shown = report_on(
      rename_token("black", "spare")
        + rename_token("white", "black")
        + rename_token("spare", "white")
    )

    expect shown.json_at("renames")
      == `[{"from":"black","to":"white"},{"from":"white","to":"black"}]`
    expect shown.int_at("changes.total") == 0 and shown.int_at("faults.total") == 0
  })
}

test "a theme that's added or removed has no values on one side" {
  with_marketplace_card(() => {
    added = report_on(add_theme("junina"))
    expect added.json_at("changes.items.1")
      == `{"theme":"junina","token":"gap","before":null,"after":"16px"}`
    removed = report_on(remove_theme("natal"))
    expect removed.json_at("changes.items.1")
      == `{"theme":"natal","token":"gap","before":"16px","after":null}`
    expect removed.json_at("is_releasable") == "true"
  })
}

test "a report names each fault" {
  with_marketplace_card(() => {
    for (lines, first) in [
      (
        set_value("gap", `{gap}`, theme: "natal"),
        `{"theme":"natal","problem":"alias_loop","token":"gap"}`,
      ),
      (
        set_value("gap", `{gpa}`),
        `{"theme":"base","problem":"missing_target","token":"gap","target":"gpa"}`,
      ),
      (
        remove_token("gap"),
        `{"theme":"base","problem":"missing_target","token":"gap","target":"gap"}`,
      ),
      (
        set_value("gap", `{text}`, theme: "dark"),
        `{"theme":"dark","problem":"wrong_kind","token":"gap","expected":"size"}`,
      ),
      (set_parent("natal", parent: "natal"), `{"theme":"natal","problem":"theme_loop"}`),
      (remove_theme("dark"), `{"theme":"natal","problem":"missing_parent","target":"dark"}`),
    ] {
      shown = report_on(lines)
      expect shown.json_at("is_releasable") == "false" and shown.json_at("faults.items.0") == first
    }
  })
}

test "anyone with an account sees what nothing uses" {
  with_marketplace_card(() => {
    ana = add_person("ana", :designer)
    expect ana.get("/report").json_at("unused") == "[]"
    expect report_on(add_token("spare", "size")).json_at("unused") == `["spare"]`
    expect admin().delete("/components/1").status() == 204
    expect ana.get("/report").json_at("unused") == `["black","gap","surface","text","white"]`
    expect anonymous().get("/report").status() == 401
    expect ana.get("/proposals/1/report").text_at("code") == "not_open"
  })
}

test "a report shows the components that an edit changes or makes unreadable" {
  with_marketplace_card(() => {
    expect admin().post("/components", `{"name":"Rule","colors":["white"]}`).status() == 201
    paler = set_value("black", "#777", theme: "natal")
    shown = report_on(paler)
    expect shown.json_at("low_contrast.items")
      == `[{"theme":"natal","component":"Card","text":"text","background":"surface","surface":null,"minimum":null,"ratio":4.47,"ratio_before":14.25,"is_worse":true}]`
    expect shown.json_at("components")
      == `[{"id":1,"name":"Card","changed_in":["natal"],"unreadable_in":["natal"],"broken_in":[]}]`

    lenient = report_on(paler, "threshold=4.47")
    expect lenient.int_at("low_contrast.total") == 0
    expect lenient.json_at("components.0.unreadable_in") == "[]"

    broken = report_on(set_value("gap", `{gap}`, theme: "dark"))
    expect broken.json_at("components.0.broken_in") == `["dark","natal"]`

    // Low contrast is for the maintainer to weigh.
    publish(paler, over: 1)
  })
}

test "a pair that was already low is listed, but isn't blamed on the proposal" {
  with_marketplace_card(() => {
    shown = report_on(add_token("spare", "size"), "threshold=15")
    expect shown.json_at("low_contrast.items.0.is_worse") == "false"
    expect shown.json_at("components") == "[]"
    expect admin().get("/report?threshold=15").json_at("low_contrast")
      == shown.json_at("low_contrast")
  })
}

test "a pair on a translucent background is listed at any threshold" {
  with_marketplace_card(() => {
    shown = report_on(set_value("surface", "#fff8"), "threshold=1")
    expect shown.int_at("low_contrast.total") == 1
    expect shown.json_at("low_contrast.items.0.ratio") == "null"
  })
}

test "a threshold is from 1 to 21" {
  with_server(() => {
    for text in ["0.99", "21.01", "4.555", "4,5", "high", ""] {
      expect admin().get("/report?threshold={text}").status() == 400
    }
  })
}

test "a limit is from 0 to 10,000, and with 0 a report still counts every line" {
  with_release(gray_text, [strict_card], () => {
    shown = report_on(set_value("text", "#777779"), "limit=0")
    for list in ["changes", "low_contrast", "regressions"] {
      expect shown.json_at(list) == `{"total":1,"items":[]}`
    }

    expect shown.json_at("is_releasable") == "false"
      and shown.text_at("components.0.name") == "Card"
    for (field, value) in [("limit", 10_001), ("limit", -1), ("offset", -1)] {
      refused = admin().get("/proposals/2/report?{field}={value}")
      expect refused.status() == 400 and refused.text_at("field") == field
    }
  })
}

// ## A token that's renamed and then removed

// `lines` are further edits. The token was released as accent, and removed as highlight.
fn with_report_on_removal(lines: Str, scene: fn(Reply)) {
  with_release(pale_text, [], () => {
    scene(report_on(rename_token("accent", "highlight") + remove_token("highlight") + lines))
  })
}

fn in_each_theme(changes: [Str]) -> List<Text> {
  ["base", "natal", "noite"].flat_map(theme => changes.map(change => "{theme} {change}"))
}

test "a removed token isn't in renames, and its changes have its released name" {
  with_report_on_removal("", report => {
    expect report.json_at("renames") == "[]"
    expect outline(report, "changes.items") == in_each_theme(["accent #cc0000 null"])
  })
}

test "a token that ends with a removed one's released name is another, and is listed second" {
  with_report_on_removal(add_token("accent", "color", "#080"), report => {
    expect report.json_at("renames") == "[]"
    expect outline(report, "changes.items")
      == in_each_theme(["accent #cc0000 null", "accent null #008800"])
  })
}

test "a released token that takes that name is listed second too" {
  taking = rename_token("page", "accent") + set_value("accent", "#080")

  with_report_on_removal(taking, report => {
    expect outline(report, "renames") == ["page accent"]
    expect outline(report, "changes.items")
      == in_each_theme(["accent #cc0000 null", "accent #ffffff #008800"])
  })
}

test "a token that's added again under its new name is still renamed" {
  with_report_on_removal(add_token("highlight", "color", "#080"), report => {
    expect outline(report, "renames") == ["accent highlight"]
    expect outline(report, "changes.items") == in_each_theme(["highlight #cc0000 #008800"])
  })
}

test "a fault has the name that a token was removed by" {
  with_report_on_removal(set_value("page", `{highlight}`), report => {
    expect outline(report, "faults.items") == in_each_theme(["missing_target page highlight"])
  })
}
