// A hero, a caption and a tinted chip, in base and dark.
import keys
import server/scenarios { Reply }
import ./scenes { admin, propose, publish, test_keys, try_releasing, with_server }

with scenarios
with Keys, KeyChecks = test_keys()

const brand: Str = `
  {"op":"add_token","token":"white","kind":"color","value":"#fff"}
  {"op":"add_token","token":"page","kind":"color","value":"#fff"}
  {"op":"add_token","token":"blue","kind":"color","value":"#3483fa"}
  {"op":"add_token","token":"gray","kind":"color","value":"#767676"}
  {"op":"add_token","token":"tint","kind":"color","value":"#3483fa1a"}
  {"op":"add_theme","theme":"dark"}
  {"op":"set_value","token":"page","theme":"dark","value":"#1a1a1a"}
  `

const hero: Str = `{"name":"Hero","pairs":[{"text":"white","background":"blue"}]}`
const caption: Str = `{"name":"Caption","pairs":[{"text":"gray","background":"page"}]}`
const chip: Str = `{"name":"Chip","pairs":[{"text":"blue","background":"tint","surface":"page"}]}`

// They get the ids 1, 2 and 3.
fn with_three(scene: fn()) {
  with_server(() => {
    publish(brand, over: 0)
    for body in [hero, caption, chip] { expect admin().post("/components", body).status() == 201 }
    scene()
  })
}

// A test's first proposal has the id 2.
fn report_on(lines: Str, query: Str = "") -> Reply {
  admin().get("/proposals/{propose(admin(), lines)}/report?{query}")
}

// Each line's theme, component, ratio, ratio before, and whether it's worse.
fn outline(report: Reply, list: Str) -> List<Text> {
  List.filled_by(report.int_at("{list}.total"), i => {
    fields = ["theme", "component", "ratio", "ratio_before", "is_worse"]
    fields.map(field => report.json_at("{list}.items.{i}.{field}")).join(" ").replace(`"`, "")
  })
}

// ## Surfaces

test "a tinted chip is measured on its surface" {
  with_three(() => {
    shown = admin().get("/report?threshold=4.5")
    expect outline(shown, "low_contrast") == [
      "base Hero 3.63 3.63 false",
      "base Chip 3.22 3.22 false",
      "dark Hero 3.63 3.63 false",
      "dark Caption 3.83 3.83 false",
      "dark Chip 4.24 4.24 false",
    ]

    expect shown.json_at("low_contrast.items.0.surface") == "null"
    expect shown.text_at("low_contrast.items.1.surface") == "page"
    expect admin().get("/report?threshold=3").int_at("low_contrast.total") == 0
  })
}

test "a component lists its surface like any other color" {
  with_three(() => {
    refused = admin().post("/components", chip.replace("Chip", "Tag").replace("page", "paper"))
    expect refused.status() == 409 and refused.text_at("code") == "unusable_token"
    expect refused.text_at("field") == "pairs[0].surface"

    expect admin().delete("/components/2").status() == 204
    expect admin().get("/report").json_at("unused") == `["gray"]`
    shown = report_on(`{"op":"remove_token","token":"page"}`)
    expect shown.json_at("faults.items")
      == `[{"theme":"base","problem":"missing_target","token":"page","target":"page"},{"theme":"dark","problem":"missing_target","token":"page","target":"page"}]`
    expect shown.json_at("components")
      == `[{"id":3,"name":"Chip","changed_in":["base","dark"],"unreadable_in":[],"broken_in":["base","dark"]}]`
    expect try_releasing(admin(), 2, over: 1).text_at("code") == "has_faults"

    publish(`{"op":"rename_token","token":"page","to":"paper"}`, over: 1)
    expect admin().get("/components/3").text_at("pairs.0.surface") == "paper"
  })
}
