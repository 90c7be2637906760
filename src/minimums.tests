// Registering a pair's minimum, and which pairs it makes low.
import keys
import server/scenarios
import ./samples { as_list }
import ./scenes { admin, report_on, test_keys }
import ./storefront { caption, paler, with_storefront }

with scenarios
with Keys, KeyChecks = test_keys()

test "a pair is low below its own minimum, unless the caller gives a threshold" {
  with_storefront(() => {
    shown = admin().get("/report")
    expect shown.json_at("is_releasable") == "true" and shown.json_at("threshold") == "4.50"
    expect shown.json_at("regressions") == `{"total":0,"items":[]}`
    expect shown.json_at("low_contrast")
      == `{"total":1,"items":[{"theme":"dark","component":"Caption","text":"gray","background":"page","surface":null,"minimum":4.50,"ratio":3.83,"ratio_before":3.83,"is_worse":false}]}`

    // Hero gets worse, but stays above 3.
    expect report_on(paler).json_at("components.0.unreadable_in") == "[]"
    expect report_on(paler, "threshold=4.5").json_at("components.0.unreadable_in")
      == `["base","dark"]`
  })
}

test "a minimum is from 1 to 21, with up to two places, and a pair may already be below it" {
  with_storefront(() => {
    for minimum in ["0.99", "21.01", "4.499"] {
      expect admin().put("/components/2", caption.replace("4.5", minimum)).status() == 400
    }

    for minimum in ["1", "4.49", "21"] {
      expect admin().put("/components/2", caption.replace("4.5", minimum)).status() == 204
    }
  })
}

test "pairs of the same three tokens count once, with the highest minimum" {
  with_storefront(() => {
    pairs = as_list(`
      {"text":"white","background":"blue","minimum":3}
      {"text":"white","background":"blue","surface":"page"}
      {"text":"white","background":"blue","minimum":4.5}
      {"text":"white","background":"blue"}
      `)

    expect admin().put("/components/1", `{"name":"Hero","pairs":` + pairs + "}").status() == 204
    expect admin().get("/components/1").json_at("pairs")
      == `[{"text":"white","background":"blue","minimum":4.50},{"text":"white","background":"blue","surface":"page"}]`
  })
}
