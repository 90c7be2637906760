// A pair's surface, which is the color behind its background.
import keys
import server/scenarios
import ./edit_lines { remove_token, rename_token }
import ./scenes { admin, publish, ratios, report_on, test_keys, try_releasing }
import ./storefront { chip, with_storefront }

with scenarios
with Keys, KeyChecks = test_keys()

test "a tinted chip is measured on its surface" {
  with_storefront(() => {
    shown = admin().get("/report?threshold=4.5")
    expect ratios(shown, "low_contrast") == [
      "base Hero 3.63 3.63 false",
      "base Chip 3.22 3.22 false",
      "dark Hero 3.63 3.63 false",
      "dark Caption 3.83 3.83 false",
      "dark Chip 4.24 4.24 false",
    ]

    expect shown.json_at("low_contrast.items.0.surface") == "null"
    expect shown.text_at("low_contrast.items.1.surface") == "page"
    expect admin().get("/report?threshold=3").int_at("low_contrast.total") == 0
  })
}

test "a component lists its surface like any other color" {
  with_storefront(() => {
    refused = admin().post("/components", chip.replace("Chip", "Tag").replace("page", "paper"))
    expect refused.status() == 409 and refused.text_at("code") == "unusable_token"
    expect refused.text_at("field") == "pairs[0].surface"

    expect admin().delete("/components/2").status() == 204
    expect admin().get("/report").json_at("unused") == `["gray"]`
    shown = report_on(remove_token("page"))
    expect shown.json_at("faults.items")
      == `[{"theme":"base","problem":"missing_target","token":"page","target":"page"},{"theme":"dark","problem":"missing_target","token":"page","target":"page"}]`
    expect shown.json_at("components")
      == `[{"id":3,"name":"Chip","changed_in":["base","dark"],"unreadable_in":[],"broken_in":["base","dark"]}]`
    expect try_releasing(admin(), 2, over: 1).text_at("code") == "has_faults"

    publish(rename_token("page", "paper"), over: 1)
    expect admin().get("/components/3").text_at("pairs.0.surface") == "paper"
  })
}
