// A Christmas banner, whose red exists only in natal and in natal's child noite.
import keys
import server/scenarios
import ./edit_lines { add_theme, add_token, remove_theme, set_parent, set_value, unset_value }
import ./samples { in_themes, red_banner, seasonal_red }
import ./scenes { admin, is_refused, report_on, test_keys, try_releasing, with_release }

with scenarios
with Keys, KeyChecks = test_keys()

fn with_red_banner(scene: fn()) {
  with_release(seasonal_red, [in_themes(red_banner, `["natal"]`)], scene)
}

test "a seasonal component's contrast is checked where it appears, and its color is used" {
  with_red_banner(() => {
    shown = admin().get("/report")
    expect shown.json_at("low_contrast")
      == `{"total":1,"items":[{"theme":"noite","component":"Banner","text":"white","background":"red","surface":null,"minimum":null,"ratio":3.99,"ratio_before":3.99,"is_worse":false}]}`
    expect shown.json_at("unused") == "[]" and shown.json_at("components") == "[]"
    expect shown.json_at("is_releasable") == "true"
  })
}

test "a component's themes have to exist, and then each has to have its tokens" {
  with_red_banner(() => {
    for body in [in_themes(red_banner, `["natal","dark"]`), red_banner] {
      expect is_refused(admin().put("/components/1", body), "unusable_token", "pairs[0].background")
    }

    for (themes, field) in [
      (`["dark","pascoa"]`, "themes[1]"),
      (`["natal","natal","Natal","ano-novo"]`, "themes[2]"),
    ] {
      expect is_refused(
        admin().put("/components/1", in_themes(red_banner, themes)),
        "unknown_theme",
        field,
      )
    }

    expect admin().get("/components/1").json_at("themes") == `["natal"]`
  })
}

test "a component names 1 to 32 themes, which read back sorted and once each" {
  with_red_banner(() => {
    many = `["noite"` + `,"natal"`.repeat(31)
    for themes in [copy "[]", "null", `[""]`, many + `,"natal"]`] {
      expect admin().put("/components/1", in_themes(red_banner, themes)).status() == 400
    }

    for themes in [copy `["noite","natal","noite"]`, many + "]"] {
      expect admin().put("/components/1", in_themes(red_banner, themes)).status() == 204
      expect admin().get("/components/1").json_at("themes") == `["natal","noite"]`
    }
  })
}

test "a release can't take a token away where a component appears" {
  with_red_banner(() => {
    shown = report_on(unset_value("red", theme: "natal"))
    expect shown.json_at("faults.items")
      == `[{"theme":"natal","problem":"missing_target","token":"red","target":"red"}]`
    expect shown.json_at("components")
      == `[{"id":1,"name":"Banner","changed_in":["natal"],"unreadable_in":[],"broken_in":["natal"]}]`
    expect try_releasing(admin(), 2, over: 1).text_at("code") == "has_faults"
  })
}

test "a component changes where it starts or stops appearing" {
  with_red_banner(() => {
    moves = set_parent("dark", parent: "natal") + set_parent("noite", parent: "base")

    shown = report_on(moves, "threshold=7")
    expect shown.json_at("is_releasable") == "true" and shown.int_at("low_contrast.total") == 2
    expect shown.json_at("low_contrast.items.0")
      == `{"theme":"dark","component":"Banner","text":"white","background":"red","surface":null,"minimum":null,"ratio":5.88,"ratio_before":null,"is_worse":true}`
    expect shown.json_at("low_contrast.items.1")
      == `{"theme":"natal","component":"Banner","text":"white","background":"red","surface":null,"minimum":null,"ratio":5.88,"ratio_before":5.88,"is_worse":false}`
    expect shown.json_at("components")
      == `[{"id":1,"name":"Banner","changed_in":["dark","noite"],"unreadable_in":["dark"],"broken_in":[]}]`
    expect try_releasing(admin(), 2, over: 1).status() == 201
  })
}

test "a theme can't be removed while a component names it" {
  with_red_banner(() => {
    shown = report_on(remove_theme("noite") + remove_theme("natal"))

    expect shown.json_at("faults")
      == `{"total":1,"items":[{"theme":"natal","problem":"missing_theme"}]}`
    expect shown.json_at("components")
      == `[{"id":1,"name":"Banner","changed_in":["natal","noite"],"unreadable_in":[],"broken_in":["natal"]}]`
    expect try_releasing(admin(), 2, over: 1).text_at("code") == "has_faults"

    // It's still one fault for two components, and one that has no tokens is broken too.
    expect admin().post("/components", `{"name":"Bell","themes":["natal"]}`).status() == 201
    again = admin().get("/proposals/2/report")
    expect again.json_at("faults") == shown.json_at("faults")
    expect again.json_at("components.1")
      == `{"id":2,"name":"Bell","changed_in":[],"unreadable_in":[],"broken_in":["natal"]}`

    expect admin().delete("/components/1").status() == 204
    expect try_releasing(admin(), 2, over: 1).text_at("code") == "has_faults"
    expect admin().delete("/components/2").status() == 204
    expect try_releasing(admin(), 2, over: 1).status() == 201
  })
}

test "a theme that's removed and added again is the same theme" {
  with_red_banner(() => {
    shown = report_on(
      remove_theme("natal") + add_theme("natal") + set_value("red", "#cc0000", theme: "natal")
    )

    expect shown.json_at("is_releasable") == "true" and shown.json_at("components") == "[]"
    expect try_releasing(admin(), 2, over: 1).status() == 201
  })
}

test "in a theme that has lost its parent, a component appears only if it names that theme or base" {
  with_red_banner(() => {
    expect admin().post("/components", `{"name":"Rule","colors":["white"]}`).status() == 201
    star = `{"name":"Star","colors":["white"],"themes":["noite"]}`
    expect admin().post("/components", star).status() == 201
    shown = report_on(remove_theme("natal"))
    expect shown.json_at("components.0.changed_in") == `["natal","noite"]`
    expect shown.json_at("components.0.broken_in") == `["natal"]`
    expect shown.json_at("components.1.broken_in") == `["noite"]`
    expect shown.json_at("components.2.broken_in") == `["noite"]`
  })
}

test "dead tokens don't hide each other, and an alias counts even where no component appears" {
  with_red_banner(() => {
    shown = report_on(
      add_token("old.blue", "color", "#00f")
        + add_token("old.link", "color", `{old.blue}`)
        + add_token("a", "color", "#000")
        + add_token("b", "color", `{a}`)
        + add_token("snow", "color", "#eee")
        + set_value("a", `{b}`, theme: "dark")
        + set_value("b", "#fff", theme: "dark")
        + set_value("white", `{snow}`, theme: "dark")
    )

    expect shown.json_at("is_releasable") == "true" and shown.json_at("components") == "[]"
    expect shown.json_at("unused") == `["a","b","old.blue","old.link"]`
  })
}
