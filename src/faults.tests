import ./catalog { base }
import ./edit_lines { add_token, remove_theme, remove_token, set_parent, set_value }
import ./samples { drafted, edited, sample }

fn Catalog.id(self, name: Name) -> TokenId { @ids.get(name) else panic("the test named it") }

fn faults_of(draft: Catalog, theme: Name, needs: [Need] = []) -> Set<Fault> {
  in_theme(draft, theme, aliases.resolve(draft, theme), Set.of(needs))
}

test "a sound catalog is approved" {
  expect approve(Draft(sample()), Needs {}) is not none
    and approve(Draft(Catalog.new()), Needs {}) is not none
}

test "a loop that only two layers make together is found" {
  draft = edited(sample(), set_value("white", `{text}`, theme: "natal"))
  expect faults_of(draft, "dark").is_empty()
  expect faults_of(draft, "natal")
    == Set.of([Fault.alias_loop(draft.id("text")), :alias_loop(draft.id("white"))])
  expect approve(Draft(draft), Needs {}) is none
}

test "removing a target breaks each alias to it" {
  draft = edited(sample(), remove_token("white"))
  white = draft.id("white")
  expect faults_of(draft, base) == Set.of([Fault.missing_target(draft.id("surface"), white)])
  expect faults_of(draft, "natal") == Set.of([Fault.missing_target(draft.id("text"), white)])
}

test "a color can't be used as a size, directly or through an alias" {
  value = each("#fff", `{text}`)
  draft = edited(sample(), set_value("gap", value, theme: "natal"))
  expect faults_of(draft, "natal")
    == Set.of([Fault.wrong_kind(Need { token: draft.id("gap"), kind: :size })])
}

test "themes can't inherit in a circle, or from one that's gone" {
  circle = edited(sample(), set_parent("dark", parent: "natal"))
  expect faults_of(circle, "natal").has(:theme_loop)
  orphaned = edited(sample(), remove_theme("dark"))
  expect faults_of(orphaned, "natal") == Set.of([Fault.missing_parent("dark")])
}

test "a token may be in one theme alone, unless something needs it" {
  draft = edited(sample(), add_token("holly", "color") + set_value("holly", "#080", theme: "natal"))

  holly = draft.id("holly")
  expect approve(Draft(draft), Needs {}) is not none
  expect faults_of(draft, "dark", [Need { token: holly, kind: :color }])
    == Set.of([Fault.missing_target(holly, holly)])
}

test "a need holds in the theme that's named and below it, and that theme has to stay" {
  released = edited(sample(), add_token("glow", "color") + set_value("glow", "#0ff", theme: "dark"))

  var needs = Needs {}
  needs.add(Set.of<Name>(["dark"]), Set.of([Need { token: released.id("glow"), kind: :color }]))
  expect needs.in_theme(Draft(released), base).is_empty()
    and needs.in_theme(Draft(released), "natal").size == 1
  expect approve(Draft(released), needs) is not none
  expect approve(drafted(released, remove_token("glow")), needs) is none

  moved = edited(released, set_parent("natal"))
  expect approve(Draft(moved), needs) is not none
  expect approve(drafted(moved, remove_theme("dark")), needs) is none
}
