// Renaming a theme. In most of these natal becomes festas. Its parent is base, and its child is
// noite.
import keys
import server/scenarios
import ./edit_lines { add_theme, add_token, remove_theme, rename_theme, set_parent, set_value }
import ./scenes {
  accepting, add_person, admin, is_refused, outline, propose, publish, report_on, send_review,
  test_keys, try_proposing, try_releasing, with_release,
}

with scenarios
with Keys, KeyChecks = test_keys()

const nested_themes: Text = add_token("text", "color", "#1a1a1a")
  + add_token("page", "color", "#fff")
  + add_token("accent", "color", `{text}`)
  + add_theme("natal")
  + set_value("accent", "#c00", theme: "natal")
  + add_theme("noite", parent: "natal")
  + set_value("text", "#fff", theme: "noite")
  + set_value("page", "#000", theme: "noite")

fn with_nested_themes(scene: fn()) { with_release(nested_themes, [], scene) }

fn accent_in(theme: Str, version: Str = "latest") -> Text {
  admin().get("/releases/{version}/themes/{theme}").text_at("values.accent")
}

// ## The edit

test "a renamed theme is served under its new name, and earlier releases keep the old one" {
  with_nested_themes(() => {
    earlier = admin().get("/releases/1").json_at("themes")
    publish(rename_theme("natal", "festas"), over: 1)
    expect admin().get("/proposals/2").json_at("edits")
      == `[{"op":"rename_theme","theme":"natal","to":"festas"}]`

    latest = admin().get("/releases/latest")
    expect latest.json_at("themes") == earlier.replace("natal", "festas")
    expect latest.text_at("themes.noite.parent") == "festas"
    expect accent_in("festas") == "#cc0000" and accent_in("noite") == "#cc0000"
    expect admin().get("/releases/latest/themes/natal").status() == 404
    expect accent_in("natal", version: "1") == "#cc0000"
    expect admin().get("/releases/1/themes/festas").status() == 404
  })
}

test "later edits use the new name, and may give the old one to another theme" {
  with_nested_themes(() => {
    stale = rename_theme("natal", "festas") + set_value("accent", "#080", theme: "natal")
    expect is_refused(try_proposing(admin(), stale), "edit_refused", "edits[1]")

    publish(rename_theme("natal", "natal-2026") + add_theme("natal"), over: 1)
    expect accent_in("natal") == "#1a1a1a"
    expect accent_in("natal-2026") == "#cc0000" and accent_in("noite") == "#cc0000"
  })
}

test "base and unknown themes can't be renamed, and the new name has to be free and well formed" {
  with_nested_themes(() => {
    for (theme, to) in [
      ("base", "festas"),
      ("verao", "festas"),
      ("natal", "noite"),
      ("natal", "base"),
      ("natal", "natal"),
    ] {
      expect is_refused(try_proposing(admin(), rename_theme(theme, to)), "edit_refused", "edits[0]")
    }

    for line in [rename_theme("natal", "a b"), `{"op":"rename_theme","theme":"natal"}`] {
      reply = try_proposing(admin(), line)
      expect reply.status() == 400 and reply.text_at("field") == "edits[0].to"
    }
  })
}

test "a theme can't take the name of a missing parent, whose children would get its values" {
  with_nested_themes(() => {
    expect is_refused(
      try_proposing(admin(), add_theme("eve", parent: "festas") + rename_theme("natal", "festas")),
      "edit_refused",
      "edits[1]",
    )
    orphaning = remove_theme("natal") + add_theme("verao")
    expect is_refused(
      try_proposing(admin(), orphaning + rename_theme("verao", "natal")),
      "edit_refused",
      "edits[2]",
    )
    expect is_refused(
      try_proposing(admin(), orphaning + rename_theme("noite", "natal")),
      "edit_refused",
      "edits[2]",
    )

    moving = set_parent("noite", parent: "verao")
    publish(orphaning + moving + rename_theme("verao", "natal"), over: 1)
    expect admin().get("/releases/latest").text_at("themes.noite.parent") == "natal"
  })
}

test "an open proposal doesn't follow a renamed theme" {
  with_nested_themes(() => {
    waiting = propose(admin(), set_value("accent", "#080", theme: "natal"))
    publish(rename_theme("natal", "festas"), over: 1)
    expect is_refused(admin().get("/proposals/{waiting}/report"), "edit_refused", "edits[0]")
  })
}

// ## Reports

fn all_new_in(theme: Str) -> List<Text> {
  ["{theme} accent null #1a1a1a", "{theme} page null #ffffff", "{theme} text null #1a1a1a"]
}

fn natal_removed() -> List<Text> {
  ["natal accent #cc0000 null", "natal page #ffffff null", "natal text #1a1a1a null"]
}

test "a report lists a renamed theme, and none of its values" {
  with_nested_themes(() => {
    report = report_on(rename_theme("natal", "festas"))
    expect report.json_at("theme_renames") == `[{"from":"natal","to":"festas"}]`
    expect report.json_at("is_releasable") == "true"
    expect report.int_at("changes.total") == 0 and report.json_at("renames") == "[]"
    expect admin().get("/report").json_at("theme_renames") == "[]"

    publish(rename_theme("natal", "festas"), over: 1)
    expect admin().get("/report").json_at("theme_renames") == "[]"
    expect admin().get("/report").int_at("changes.total") == 0
  })
}

test "a renamed theme is compared with itself, under its new name" {
  with_nested_themes(() => {
    report =
      report_on(rename_theme("natal", "festas") + set_value("accent", "#080", theme: "festas"))
    expect outline(report, "changes.items")
      == ["festas accent #cc0000 #008800", "noite accent #cc0000 #008800"]
  })
}

test "only the name that a theme ends with counts" {
  with_nested_themes(() => {
    twice = report_on(rename_theme("natal", "a") + rename_theme("a", "b"))
    expect outline(twice, "theme_renames") == ["natal b"] and twice.int_at("changes.total") == 0
    back = report_on(rename_theme("natal", "a") + rename_theme("a", "natal"))
    expect back.json_at("theme_renames") == "[]" and back.int_at("changes.total") == 0
    swapped = report_on(
      rename_theme("noite", "a") + rename_theme("natal", "noite") + rename_theme("a", "natal")
    )
    expect outline(swapped, "theme_renames") == ["natal noite", "noite natal"]
    expect swapped.int_at("changes.total") == 0
  })
}

test "a new theme is new under any name, even one that a rename has freed" {
  with_nested_themes(() => {
    added = report_on(add_theme("a") + rename_theme("a", "verao"))
    expect added.json_at("theme_renames") == "[]"
    expect outline(added, "changes.items") == all_new_in("verao")

    reused = report_on(rename_theme("natal", "natal-2026") + add_theme("natal"))
    expect outline(reused, "theme_renames") == ["natal natal-2026"]
    expect outline(reused, "changes.items") == all_new_in("natal")
  })
}

test "a theme that's renamed and then removed goes by its released name, unless it's added again" {
  with_nested_themes(() => {
    publish(remove_theme("noite"), over: 1)
    removal = rename_theme("natal", "a") + remove_theme("a")
    expect report_on(removal).body == report_on(remove_theme("natal")).body

    again = report_on(removal + add_theme("a"))
    expect outline(again, "theme_renames") == ["natal a"]
    expect outline(again, "changes.items") == ["a accent #cc0000 #1a1a1a"]
  })
}

test "a theme that takes a removed one's name hides none of that one's changes" {
  with_nested_themes(() => {
    publish(remove_theme("noite") + add_theme("verao"), over: 1)
    report = report_on(
      remove_theme("natal")
        + rename_theme("verao", "natal")
        + set_value("accent", "#080", theme: "natal")
    )
    expect outline(report, "theme_renames") == ["verao natal"]
    expect outline(report, "changes.items") == natal_removed() + ["natal accent #1a1a1a #008800"]
    expect report.json_at("is_releasable") == "true"
  })
}

// ## Components

// Its ratio is 5.88 in natal, and 3.56 in noite.
const accent_banner: Str = `{"name":"Banner","pairs":[{"text":"accent","background":"page","minimum":4.5}],"themes":["natal"]}`

fn with_accent_banner(scene: fn()) {
  with_nested_themes(() => {
    expect add_person("bia", :component_owner).post("/components", accent_banner).status() == 201
    scene()
  })
}

test "a component follows its theme, and not the name, even if it has a low pair" {
  with_accent_banner(() => {
    expect admin().post("/components", `{"name":"Star","themes":["noite","base"]}`).status() == 201
    (was_banner, was_star) = (admin().get("/components/1"), admin().get("/components/2"))

    report = report_on(rename_theme("natal", "festas") + each("", add_theme("natal")))
    expect report.json_at("is_releasable") == "true" and report.json_at("components") == "[]"
    expect outline(report, "low_contrast.items")
      == ["noite Banner accent page null 4.50 3.56 3.56 false"]
    expect admin().get("/components/1").body == was_banner.body

    expect try_releasing(admin(), 2, over: 1).status() == 201
    expect admin().get("/components/1").body == was_banner.body.replace("natal", "festas")
    expect admin().get("/components/2").body == was_star.body
    expect admin().get("/report").json_at("low_contrast") == report.json_at("low_contrast")
    expect admin().get("/report").int_at("faults.total") == 0
  })
}

test "a rename hides no regression, and a release's exceptions keep the names that it had" {
  with_accent_banner(() => {
    report =
      report_on(rename_theme("natal", "festas") + set_value("accent", "#f00", theme: "festas"))
    expect outline(report, "regressions.items")
      == ["festas Banner accent page null 4.50 3.99 5.88 true"]
    expect outline(report, "components") == ["1 Banner [festas,noite] [festas] []"]
    expect try_releasing(admin(), 2, over: 1).text_at("code") == "has_regressions"
    expect admin().get("/components/1").json_at("themes") == `["natal"]`

    lines = report.json_at("regressions.items")
    expect send_review(2, accepting(lines, over: 1)).status() == 201
    publish(rename_theme("festas", "fim-de-ano"), over: 2)
    expect admin().get("/releases/2/exceptions").json_at("items") == lines
    expect admin().get("/components/1").json_at("themes") == `["fim-de-ano"]`
  })
}

test "a new theme's pairs are compared with its renamed ancestor, even under a freed name" {
  with_accent_banner(() => {
    report = report_on(
      rename_theme("natal", "festas")
        + rename_theme("noite", "ceia")
        + add_theme("natal", parent: "ceia")
    )
    expect report.json_at("is_releasable") == "true"
    expect outline(report, "low_contrast.items") == [
      "ceia Banner accent page null 4.50 3.56 3.56 false",
      "natal Banner accent page null 4.50 3.56 3.56 false",
    ]
  })
}

test "a component whose theme is removed doesn't get the one that takes its name" {
  with_accent_banner(() => {
    publish(remove_theme("noite") + add_theme("verao"), over: 1)
    report = report_on(remove_theme("natal") + rename_theme("verao", "natal"))
    expect outline(report, "faults.items") == ["natal missing_theme"]
    expect outline(report, "components") == ["1 Banner [natal] [] [natal]"]
    expect try_releasing(admin(), 3, over: 2).text_at("code") == "has_faults"
  })
}
