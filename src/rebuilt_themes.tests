// When a theme that's added is a released one again, and when it isn't. natal and noite are
// children of base. The card's text is black in natal and pale elsewhere, so it falls below its
// minimum if natal comes back without its own values.
import json
import keys
import server/scenarios { Reply }
import ./edit_lines { add_theme, remove_theme, rename_theme, set_value }
import ./samples { in_themes, pale_text, strict_card }
import ./scenes {
  accepting, admin, outline, report_on, send_review, test_keys, try_releasing, with_release,
}

with scenarios
with Keys, KeyChecks = test_keys()

// The card names that one theme.
fn with_pale_card(named: Str, scene: fn()) {
  with_release(pale_text, [in_themes(strict_card, json.encode([named]))], scene)
}

fn lend_natal() -> Text {
  remove_theme("natal") + rename_theme("noite", "natal") + rename_theme("natal", "noite")
}

fn expect_fall_in(theme: Str, report: Reply) {
  expect report.int_at("faults.total") == 0
  expect outline(report, "changes.items") == ["{theme} text #000000 #999999"]
  expect outline(report, "regressions.items")
    == ["{theme} Card text page null 4.50 2.84 21.00 true"]
}

test "a new theme under a removed one's released name is that theme, whatever edits led there" {
  named = each("base", "natal")
  rebuilding = each(
    add_theme("novo") + remove_theme("natal") + rename_theme("novo", "natal"),
    rename_theme("natal", "velho") + add_theme("natal") + remove_theme("velho"),
    lend_natal() + add_theme("natal"),
  )

  with_pale_card(named, () => {
    report = report_on(rebuilding)
    expect_fall_in("natal", report)
    expect report.json_at("theme_renames") == "[]"
    expect report.body == report_on(remove_theme("natal") + add_theme("natal")).body
    expect try_releasing(admin(), 2, over: 1).text_at("code") == "has_regressions"

    lines = report.json_at("regressions.items")
    expect send_review(2, accepting(lines, over: 1)).status() == 201
    expect admin().get("/releases/2/exceptions").json_at("items") == lines
    expect admin().get("/components/1").json_at("themes") == json.encode([named])
  })
}

test "a theme that's added again is the same one, even if another had its name in between" {
  with_pale_card(each("base", "natal"), () => {
    report = report_on(lend_natal() + add_theme("natal") + rename_theme("natal", "festas"))
    expect outline(report, "theme_renames") == ["natal festas"]
    expect_fall_in("festas", report)
  })
}

test "of two themes that were removed by one name, the later is added again first" {
  with_pale_card("base", () => {
    both_removed = remove_theme("natal") + rename_theme("noite", "natal") + remove_theme("natal")
    one_back = both_removed + add_theme("natal") + rename_theme("natal", "a")
    expect outline(report_on(one_back), "theme_renames") == ["noite a"]

    both_back = report_on(one_back + add_theme("natal") + rename_theme("natal", "b"))
    expect outline(both_back, "theme_renames") == ["natal b", "noite a"]
    expect_fall_in("b", both_back)
  })
}

test "a theme that's rebuilt with the same values changes nothing" {
  with_pale_card(each("base", "natal"), () => {
    black = set_value("text", "#000", theme: "novo")
    report =
      report_on(add_theme("novo") + black + remove_theme("natal") + rename_theme("novo", "natal"))
    expect report.json_at("is_releasable") == "true" and report.int_at("changes.total") == 0
    expect report.json_at("theme_renames") == "[]" and report.json_at("components") == "[]"
  })
}

test "a minimum follows a theme that the report shows as renamed, and not its name" {
  named = each("base", "natal")
  with_pale_card(named, () => {
    kept = report_on(rename_theme("natal", "natal-2026") + add_theme("natal"))
    expect kept.json_at("is_releasable") == "true"
    expect outline(kept, "theme_renames") == ["natal natal-2026"]
    expect outline(kept, "changes.items")
      == ["natal accent null #cc0000", "natal page null #ffffff", "natal text null #999999"]

    taken = report_on(remove_theme("natal") + rename_theme("noite", "natal"))
    expect outline(taken, "theme_renames") == ["noite natal"]
    expect outline(taken, "changes.items")
      == ["natal accent #cc0000 null", "natal page #ffffff null", "natal text #000000 null"]
    expect taken.json_at("is_releasable") == "{named == "base"}"
    expect outline(taken, "faults.items")
      == if named == "base" { [] } else { ["natal missing_theme"] }
  })
}
