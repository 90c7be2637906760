// A hero, a caption and a tinted chip, in base and dark.
import keys
import server/db { Schema }
import server/scenarios { Reply, anonymous }
import server/test_db
import ./database
import ./edit_lines { add_theme, add_token, remove_token, rename_token, set_parent, set_value }
import ./main
import ./samples { gray_text, in_themes, strict_card }
import ./scenes {
  accepting, add_person, admin, is_refused, propose, publish, ratios, report_on, test_keys,
  try_releasing, with_release, with_server,
}

with scenarios
with Keys, KeyChecks = test_keys()

const brand: Text = add_token("white", "color", "#fff")
  + add_token("page", "color", "#fff")
  + add_token("blue", "color", "#3483fa")
  + add_token("gray", "color", "#767676")
  + add_token("tint", "color", "#3483fa1a")
  + add_theme("dark")
  + set_value("page", "#1a1a1a", theme: "dark")

const hero: Str = `{"name":"Hero","pairs":[{"text":"white","background":"blue","minimum":3}]}`

const caption: Str =
  `{"name":"Caption","pairs":[{"text":"gray","background":"page","minimum":4.5}]}`

const chip: Str =
  `{"name":"Chip","pairs":[{"text":"blue","background":"tint","surface":"page","minimum":3}]}`

const paler: Text = set_value("blue", "#4a90fa")

// They get the ids 1, 2 and 3.
fn with_storefront(scene: fn()) { with_release(brand, [hero, caption, chip], scene) }

// ## Surfaces

test "a tinted chip is measured on its surface" {
  with_storefront(() => {
    shown = admin().get("/report?threshold=4.5")
    expect ratios(shown, "low_contrast") == [
      "base Hero 3.63 3.63 false",
      "base Chip 3.22 3.22 false",
      "dark Hero 3.63 3.63 false",
      "dark Caption 3.83 3.83 false",
      "dark Chip 4.24 4.24 false",
    ]

    expect shown.json_at("low_contrast.items.0.surface") == "null"
    expect shown.text_at("low_contrast.items.1.surface") == "page"
    expect admin().get("/report?threshold=3").int_at("low_contrast.total") == 0
  })
}

test "a component lists its surface like any other color" {
  with_storefront(() => {
    refused = admin().post("/components", chip.replace("Chip", "Tag").replace("page", "paper"))
    expect refused.status() == 409 and refused.text_at("code") == "unusable_token"
    expect refused.text_at("field") == "pairs[0].surface"

    expect admin().delete("/components/2").status() == 204
    expect admin().get("/report").json_at("unused") == `["gray"]`
    shown = report_on(remove_token("page"))
    expect shown.json_at("faults.items")
      == `[{"theme":"base","problem":"missing_target","token":"page","target":"page"},{"theme":"dark","problem":"missing_target","token":"page","target":"page"}]`
    expect shown.json_at("components")
      == `[{"id":3,"name":"Chip","changed_in":["base","dark"],"unreadable_in":[],"broken_in":["base","dark"]}]`
    expect try_releasing(admin(), 2, over: 1).text_at("code") == "has_faults"

    publish(rename_token("page", "paper"), over: 1)
    expect admin().get("/components/3").text_at("pairs.0.surface") == "paper"
  })
}

// ## Minimums

test "a pair is low below its own minimum, unless the caller gives a threshold" {
  with_storefront(() => {
    shown = admin().get("/report")
    expect shown.json_at("is_releasable") == "true" and shown.json_at("threshold") == "4.50"
    expect shown.json_at("regressions") == `{"total":0,"items":[]}`
    expect shown.json_at("low_contrast")
      == `{"total":1,"items":[{"theme":"dark","component":"Caption","text":"gray","background":"page","surface":null,"minimum":4.50,"ratio":3.83,"ratio_before":3.83,"is_worse":false}]}`

    // Hero gets worse, but stays above 3.
    expect report_on(paler).json_at("components.0.unreadable_in") == "[]"
    expect report_on(paler, "threshold=4.5").json_at("components.0.unreadable_in")
      == `["base","dark"]`
  })
}

test "a minimum is from 1 to 21, with up to two places, and a pair may already be below it" {
  with_storefront(() => {
    for minimum in ["0.99", "21.01", "4.499"] {
      expect admin().put("/components/2", caption.replace("4.5", minimum)).status() == 400
    }

    for minimum in ["1", "4.49", "21"] {
      expect admin().put("/components/2", caption.replace("4.5", minimum)).status() == 204
    }
  })
}

test "pairs of the same three tokens count once, with the highest minimum" {
  with_storefront(() => {
    pairs = samples.as_list(`
      {"text":"white","background":"blue","minimum":3}
      {"text":"white","background":"blue","surface":"page"}
      {"text":"white","background":"blue","minimum":4.5}
      {"text":"white","background":"blue"}
      `)

    expect admin().put("/components/1", `{"name":"Hero","pairs":` + pairs + "}").status() == 204
    expect admin().get("/components/1").json_at("pairs")
      == `[{"text":"white","background":"blue","minimum":4.50},{"text":"white","background":"blue","surface":"page"}]`
  })
}

test "a pair that was stored before minimums has neither field" {
  with_server(
    inserts: [
      `insert into component (owner_id, name, usage) values (1, 'Hero', '{"pairs":[{"text":1,"background":3}],"colors":[],"sizes":[]}')`,
    ],
    () => {
      publish(brand, over: 0)  // This gives white the id 1, and blue 3.
      expect admin().get("/components/1").json_at("pairs")
        == `[{"text":"white","background":"blue"}]`
      expect admin().get("/report").int_at("low_contrast.total") == 2
      publish(set_value("blue", "#fff"), over: 1)
    },
  )
}

// ## New themes

const natal: Text = add_theme("natal", parent: "dark")

test "a new theme isn't blamed for its parent's low pairs" {
  with_storefront(() => {
    shown = report_on(natal)
    expect shown.json_at("is_releasable") == "true" and shown.int_at("components.size") == 3
    expect ratios(shown, "low_contrast")
      == ["dark Caption 3.83 3.83 false", "natal Caption 3.83 3.83 false"]
    for i in 0..3 {
      expect shown.json_at("components.{i}.changed_in") == `["natal"]`
      expect shown.json_at("components.{i}.unreadable_in") == "[]"
    }

    expect shown.json_at("changes.items.0.before") == "null"
  })
}

test "a new theme's pairs are compared with its nearest released ancestor, as that was released" {
  with_storefront(() => {
    shown = report_on(
      add_theme("natal", parent: "dark")
        + add_theme("noite", parent: "natal")
        + set_value("page", "#333", theme: "dark")
    )

    expect ratios(shown, "low_contrast")
      == ["dark", "natal", "noite"].map(theme => "{theme} Caption 2.78 3.83 true")
  })
}

test "a new theme's pair has no before if its component didn't appear in the ancestor" {
  with_storefront(() => {
    publish(add_theme("night"), over: 1)
    seasonal = in_themes(caption, `["night"]`)
    expect admin().put("/components/2", seasonal).status() == 204
    shown = report_on(natal + set_parent("dark", parent: "night"))
    expect ratios(shown, "low_contrast")
      == ["dark Caption 3.83 null true", "natal Caption 3.83 null true"]
  })
}

// ## Regressions

const paler_chip: Str = `{"theme":"base","component":"Chip","text":"blue","background":"tint","surface":"page","minimum":3.00,"ratio":2.79,"ratio_before":3.22,"is_worse":true}`

test "a pair that falls below its minimum is a regression, at any threshold" {
  with_storefront(() => {
    for query in ["", "threshold=1", "threshold=21"] {
      shown = report_on(paler, query)
      expect shown.json_at("is_releasable") == "false"
      expect shown.int_at("regressions.total") == 1
      expect shown.json_at("regressions.items") == "[{paler_chip}]"
    }

    past_it = report_on(paler, "offset=1")
    expect past_it.json_at("regressions") == `{"total":1,"items":[]}`
    expect past_it.json_at("is_releasable") == "false"
  })
}

test "a pair that's already low is a regression only if it gets worse" {
  with_storefront(() => {
    darker = report_on(set_value("gray", "#707070", theme: "dark"))
    expect ratios(darker, "regressions") == ["dark Caption 3.51 3.83 true"]

    lighter = report_on(set_value("gray", "#7a7a7a", theme: "dark"))
    expect ratios(lighter, "low_contrast") == ["dark Caption 4.05 3.83 false"]
    expect lighter.json_at("is_releasable") == "true"
    expect try_releasing(admin(), 3, over: 1).status() == 201
  })
}

test "a pair that ends just at its minimum is no regression" {
  with_storefront(() => {
    for (minimum, count) in [("3.51", 0), ("3.52", 1)] {
      expect admin().put("/components/2", caption.replace("4.5", minimum)).status() == 204
      expect report_on(set_value("gray", "#707070", theme: "dark")).int_at("regressions.total")
        == count
    }
  })
}

test "a new theme's own colors can be a regression" {
  with_storefront(() => {
    shown = report_on(natal + set_value("page", "#333", theme: "natal"))
    expect ratios(shown, "regressions") == ["natal Caption 2.78 3.83 true"]
  })
}

test "a pair that can no longer be measured is a regression" {
  with_storefront(() => {
    expect admin().delete("/components/2").status() == 204
    shown = report_on(set_value("page", "#ffffff80"))
    expect ratios(shown, "regressions") == ["base Chip null 3.22 true"]
  })
}

test "ratios are compared after they're rounded down" {
  with_release(gray_text, [strict_card], () => {
    unseen = report_on(set_value("text", "#777778"))  // The ratio falls from 4.478 to 4.473.
    expect unseen.json_at("is_releasable") == "true"
    expect ratios(unseen, "low_contrast") == ["base Card 4.47 4.47 false"]
    expect unseen.json_at("components")
      == `[{"id":1,"name":"Card","changed_in":["base"],"unreadable_in":[],"broken_in":[]}]`

    seen = report_on(set_value("text", "#777779"))
    expect ratios(seen, "regressions") == ["base Card 4.46 4.47 true"]
  })
}

test "a pair that couldn't be measured is a regression if it changes and doesn't reach its minimum" {
  with_release(gray_text.replace("#fff", "#ffffff80"), [strict_card], () => {
    opaque = set_value("page", "#fff")
    expect ratios(report_on(opaque), "regressions") == ["base Card 4.47 null true"]
    expect report_on(opaque + set_value("text", "#767676")).json_at("is_releasable") == "true"
    expect ratios(report_on(set_value("text", "#000")), "regressions")
      == ["base Card null null true"]
  })
}

// ## Releases

fn release(id: Int, body: Str) -> Reply { admin().post("/proposals/{id}/release", body) }

test "a regression stops a release, until that very line is accepted with a reason" {
  with_storefront(() => {
    id = propose(admin(), paler)
    expect is_refused(try_releasing(admin(), id, over: 1), "has_regressions")
    expect is_refused(release(id, accepting("[]", over: 1)), "has_regressions")
    expect is_refused(
      release(id, accepting("[{paler_chip.replace("2.79", "2.8")}]", over: 1)),
      "has_regressions",
    )

    unexplained = release(id, `{"over":1,"accept":[` + paler_chip + "]}")
    expect unexplained.status() == 400 and unexplained.text_at("field") == "reason"
    for reason in [copy "", "é".repeat(501), copy "a\0"] {
      expect release(id, accepting("[{paler_chip}]", over: 1, reason)).status() == 400
    }

    plain_number = paler_chip.replace("3.00", "3")
    expect release(id, accepting("[{plain_number}]", over: 1, "é".repeat(500))).status() == 201
  })
}

test "a line that differs in any field accepts nothing, and is ignored" {
  with_storefront(() => {
    shown = report_on(set_value("gray", "#707070", theme: "dark"))
    line = shown.json_at("regressions.items.0")
    others = [
      (`"dark"`, `"base"`),
      (`"dark"`, `"not a name"`),
      ("Caption", "Hero"),
      ("gray", "blue"),
      ("page", "white"),
      ("null", `"page"`),
      (`"surface":null,`, ""),
      (`"surface"`, `"beneath"`),
      ("4.50", "null"),
      ("3.51", "3.511"),
      ("3.83", "3.84"),
      ("true", "false"),
      ("true", `true,"note":1`),
    ]
      .map(((from, to)) => line.replace(from, to))
      .join(",")

    expect is_refused(release(2, accepting("[{others}]", over: 1)), "has_regressions")
    expect release(2, accepting("[{others},{line},{paler_chip}]", over: 1)).status() == 201
  })
}

test "a stale review and faults come first, and can't be accepted" {
  with_storefront(() => {
    shown = report_on(paler + remove_token("gray"))
    expect shown.json_at("regressions.items") == "[{paler_chip}]"
    expect is_refused(try_releasing(admin(), 2, over: 0), "stale_review")
    expect is_refused(try_releasing(admin(), 2, over: 1), "has_faults")
    everything =
      "[{paler_chip},{shown.json_at("faults.items.0")},{shown.json_at("faults.items.1")}]"
    expect is_refused(release(2, accepting(everything, over: 1)), "has_faults")
  })
}

test "a release is judged by the components as they are at that moment" {
  with_storefront(() => {
    expect admin().delete("/components/2").status() == 204
    expect report_on(set_value("gray", "#999")).json_at("is_releasable") == "true"
    id = admin().post("/components", caption).int_at("id")
    expect is_refused(try_releasing(admin(), 2, over: 1), "has_regressions")
    expect ratios(admin().get("/proposals/2/report"), "regressions")
      == ["base Caption 2.84 4.54 true"]

    expect admin().put("/components/{id}", caption.replace(`,"minimum":4.5`, "")).status() == 204
    expect try_releasing(admin(), 2, over: 1).status() == 201
  })
}

test "accepting doesn't carry over" {
  with_storefront(() => {
    expect release(propose(admin(), paler), accepting("[{paler_chip}]", over: 1)).status() == 201
    publish(natal, over: 2)
    again = report_on(set_value("blue", "#4b91fa"))
    expect ratios(again, "regressions") == ["base Chip 2.76 2.79 true"]
    expect is_refused(release(4, accepting("[{paler_chip}]", over: 3)), "has_regressions")
  })
}

// ## Exceptions

fn exceptions_of(version: Str) -> Text { admin().get("/releases/{version}/exceptions").body }

fn no_exceptions(version: Int) -> Text {
  `{"version":` + "{version}" + `,"reason":null,"accepted_by":null,"items":[]}`
}

test "a release records who accepted what, and later changes leave that alone" {
  with_storefront(() => {
    caio = add_person("caio", :maintainer)
    lines = "[{paler_chip},{paler_chip.replace("Chip", "Tag")},{paler_chip}]"
    id = propose(admin(), paler)
    expect caio.post("/proposals/{id}/release", accepting(lines, over: 1)).status() == 201
    record = `{"version":2,"reason":"New brand blue","accepted_by":2,"items":[` + paler_chip + "]}"
    expect exceptions_of("latest") == record

    // With nothing to accept, the lines and the reason aren't kept.
    expect admin().delete("/components/3").status() == 204
    rename = propose(admin(), rename_token("blue", "azul"))
    expect release(rename, accepting(lines, over: 2)).status() == 201
    expect exceptions_of("2") == record and exceptions_of("latest") == no_exceptions(3)

    expect add_person("ana", :designer).get("/releases/2/exceptions").body == record
    expect add_person("bia", :component_owner).get("/releases/2/exceptions").body == record
    expect anonymous().get("/releases/2/exceptions").status() == 401
  })
}

test "version 0 has no exceptions, and an unknown version isn't found" {
  with_server(() => {
    expect exceptions_of("0") == no_exceptions(0) and exceptions_of("latest") == no_exceptions(0)
    for version in ["1", "-1", "newest"] {
      expect admin().get("/releases/{version}/exceptions").status() == 404
    }
  })
}

test "a release that was stored before exceptions has none" {
  test_db.run(
    main.main,
    database.Migrations.steps[..10],
    inserts: [
      `insert into proposal (author_id, title, edits, status) values (1, 'Old', '[]', 'released')`,
      `insert into release (version, proposal_id, maintainer_id, catalog) values (1, 1, 1, '{"ids":{},"kinds":[],"themes":{"base":{"definitions":[]}},"next_id":1}')`,
    ],
    () => {
      publish(brand, over: 1)
      expect exceptions_of("1") == no_exceptions(1)
    },
  )
}
