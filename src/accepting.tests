// A regression stops a release, unless the maintainer accepts it.
import keys
import server/scenarios
import ./edit_lines { remove_token, set_value }
import ./scenes {
  accepting, admin, is_refused, propose, publish, ratios, report_on, send_review, test_keys,
  try_releasing,
}
import ./storefront { add_natal, caption, paler, paler_chip, with_storefront }

with scenarios
with Keys, KeyChecks = test_keys()

test "a regression stops a release, until that very line is accepted with a reason" {
  with_storefront(() => {
    id = propose(admin(), paler)
    expect is_refused(try_releasing(admin(), id, over: 1), "has_regressions")
    expect is_refused(send_review(id, accepting("[]", over: 1)), "has_regressions")
    expect is_refused(
      send_review(id, accepting("[{paler_chip.replace("2.79", "2.8")}]", over: 1)),
      "has_regressions",
    )

    unexplained = send_review(id, `{"over":1,"accept":[` + paler_chip + "]}")
    expect unexplained.status() == 400 and unexplained.text_at("field") == "reason"
    for reason in [copy "", "é".repeat(501), copy "a\0"] {
      expect send_review(id, accepting("[{paler_chip}]", over: 1, reason)).status() == 400
    }

    plain_number = paler_chip.replace("3.00", "3")
    expect send_review(id, accepting("[{plain_number}]", over: 1, "é".repeat(500))).status() == 201
  })
}

test "a line that differs in any field accepts nothing, and is ignored" {
  with_storefront(() => {
    shown = report_on(set_value("gray", "#707070", theme: "dark"))
    line = shown.json_at("regressions.items.0")
    others = [
      (`"dark"`, `"base"`),
      (`"dark"`, `"not a name"`),
      ("Caption", "Hero"),
      ("gray", "blue"),
      ("page", "white"),
      ("null", `"page"`),
      (`"surface":null,`, ""),
      (`"surface"`, `"beneath"`),
      ("4.50", "null"),
      ("3.51", "3.511"),
      ("3.83", "3.84"),
      ("true", "false"),
      ("true", `true,"note":1`),
    ]
      .map(((from, to)) => line.replace(from, to))
      .join(",")

    expect is_refused(send_review(2, accepting("[{others}]", over: 1)), "has_regressions")
    expect send_review(2, accepting("[{others},{line},{paler_chip}]", over: 1)).status() == 201
  })
}

test "a stale review and faults come first, and can't be accepted" {
  with_storefront(() => {
    shown = report_on(paler + remove_token("gray"))
    expect shown.json_at("regressions.items") == "[{paler_chip}]"
    expect is_refused(try_releasing(admin(), 2, over: 0), "stale_review")
    expect is_refused(try_releasing(admin(), 2, over: 1), "has_faults")
    everything =
      "[{paler_chip},{shown.json_at("faults.items.0")},{shown.json_at("faults.items.1")}]"
    expect is_refused(send_review(2, accepting(everything, over: 1)), "has_faults")
  })
}

test "a release is judged by the components as they are at that moment" {
  with_storefront(() => {
    expect admin().delete("/components/2").status() == 204
    expect report_on(set_value("gray", "#999")).json_at("is_releasable") == "true"
    id = admin().post("/components", caption).int_at("id")
    expect is_refused(try_releasing(admin(), 2, over: 1), "has_regressions")
    expect ratios(admin().get("/proposals/2/report"), "regressions")
      == ["base Caption 2.84 4.54 true"]

    expect admin().put("/components/{id}", caption.replace(`,"minimum":4.5`, "")).status() == 204
    expect try_releasing(admin(), 2, over: 1).status() == 201
  })
}

test "accepting doesn't carry over" {
  with_storefront(() => {
    expect send_review(propose(admin(), paler), accepting("[{paler_chip}]", over: 1)).status()
      == 201
    publish(add_natal, over: 2)
    again = report_on(set_value("blue", "#4b91fa"))
    expect ratios(again, "regressions") == ["base Chip 2.76 2.79 true"]
    expect is_refused(send_review(4, accepting("[{paler_chip}]", over: 3)), "has_regressions")
  })
}
