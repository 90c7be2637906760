// Which pairs a report calls regressions.
import keys
import server/scenarios
import ./edit_lines { set_value }
import ./samples { gray_text, strict_card }
import ./scenes { admin, ratios, report_on, test_keys, try_releasing, with_release }
import ./storefront { caption, paler, paler_chip, with_storefront }

with scenarios
with Keys, KeyChecks = test_keys()

test "a pair that falls below its minimum is a regression, at any threshold" {
  with_storefront(() => {
    for query in ["", "threshold=1", "threshold=21"] {
      shown = report_on(paler, query)
      expect shown.json_at("is_releasable") == "false"
      expect shown.int_at("regressions.total") == 1
      expect shown.json_at("regressions.items") == "[{paler_chip}]"
    }

    past_it = report_on(paler, "offset=1")
    expect past_it.json_at("regressions") == `{"total":1,"items":[]}`
    expect past_it.json_at("is_releasable") == "false"
  })
}

test "a pair that's already low is a regression only if it gets worse" {
  with_storefront(() => {
    darker = report_on(set_value("gray", "#707070", theme: "dark"))
    expect ratios(darker, "regressions") == ["dark Caption 3.51 3.83 true"]

    lighter = report_on(set_value("gray", "#7a7a7a", theme: "dark"))
    expect ratios(lighter, "low_contrast") == ["dark Caption 4.05 3.83 false"]
    expect lighter.json_at("is_releasable") == "true"
    expect try_releasing(admin(), 3, over: 1).status() == 201
  })
}

test "a pair that ends just at its minimum is no regression" {
  with_storefront(() => {
    for (minimum, count) in [("3.51", 0), ("3.52", 1)] {
      expect admin().put("/components/2", caption.replace("4.5", minimum)).status() == 204
      expect report_on(set_value("gray", "#707070", theme: "dark")).int_at("regressions.total")
        == count
    }
  })
}

test "a pair that can no longer be measured is a regression" {
  with_storefront(() => {
    expect admin().delete("/components/2").status() == 204
    shown = report_on(set_value("page", "#ffffff80"))
    expect ratios(shown, "regressions") == ["base Chip null 3.22 true"]
  })
}

test "ratios are compared after they're rounded down" {
  with_release(gray_text, [strict_card], () => {
    unseen = report_on(set_value("text", "#777778"))  // The ratio falls from 4.478 to 4.473.
    expect unseen.json_at("is_releasable") == "true"
    expect ratios(unseen, "low_contrast") == ["base Card 4.47 4.47 false"]
    expect unseen.json_at("components")
      == `[{"id":1,"name":"Card","changed_in":["base"],"unreadable_in":[],"broken_in":[]}]`

    seen = report_on(set_value("text", "#777779"))
    expect ratios(seen, "regressions") == ["base Card 4.46 4.47 true"]
  })
}

test "a pair that couldn't be measured is a regression if it changes and doesn't reach its minimum" {
  with_release(gray_text.replace("#fff", "#ffffff80"), [strict_card], () => {
    opaque = set_value("page", "#fff")
    expect ratios(report_on(opaque), "regressions") == ["base Card 4.47 null true"]
    expect report_on(opaque + set_value("text", "#767676")).json_at("is_releasable") == "true"
    expect ratios(report_on(set_value("text", "#000")), "regressions")
      == ["base Card null null true"]
  })
}
