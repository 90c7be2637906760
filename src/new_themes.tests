// What a pair is compared with in a theme that the release doesn't have.
import keys
import server/scenarios
import ./edit_lines { add_theme, set_parent, set_value }
import ./samples { in_themes }
import ./scenes { admin, publish, ratios, report_on, test_keys }
import ./storefront { add_natal, caption, with_storefront }

with scenarios
with Keys, KeyChecks = test_keys()

test "a new theme isn't blamed for its parent's low pairs" {
  with_storefront(() => {
    shown = report_on(add_natal)
    expect shown.json_at("is_releasable") == "true" and shown.int_at("components.size") == 3
    expect ratios(shown, "low_contrast")
      == ["dark Caption 3.83 3.83 false", "natal Caption 3.83 3.83 false"]
    for i in 0..3 {
      expect shown.json_at("components.{i}.changed_in") == `["natal"]`
      expect shown.json_at("components.{i}.unreadable_in") == "[]"
    }

    expect shown.json_at("changes.items.0.before") == "null"
  })
}

test "a new theme's pairs are compared with its nearest released ancestor, as that was released" {
  with_storefront(() => {
    shown = report_on(
      add_theme("natal", parent: "dark")
        + add_theme("noite", parent: "natal")
        + set_value("page", "#333", theme: "dark")
    )

    expect ratios(shown, "low_contrast")
      == ["dark", "natal", "noite"].map(theme => "{theme} Caption 2.78 3.83 true")
  })
}

test "a new theme's pair has no before if its component didn't appear in the ancestor" {
  with_storefront(() => {
    publish(add_theme("night"), over: 1)
    seasonal = in_themes(caption, `["night"]`)
    expect admin().put("/components/2", seasonal).status() == 204
    shown = report_on(add_natal + set_parent("dark", parent: "night"))
    expect ratios(shown, "low_contrast")
      == ["dark Caption 3.83 null true", "natal Caption 3.83 null true"]
  })
}

test "a new theme's own colors can be a regression" {
  with_storefront(() => {
    shown = report_on(add_natal + set_value("page", "#333", theme: "natal"))
    expect ratios(shown, "regressions") == ["natal Caption 2.78 3.83 true"]
  })
}
