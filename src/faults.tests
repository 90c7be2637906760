import ./catalog { base }
import ./samples { drafted, edited, sample }

fn Catalog.id(self, name: Name) -> TokenId { @ids.get(name) else panic("the test named it") }

fn faults_of(draft: Catalog, theme: Name, needs: [Need] = []) -> Set<Fault> {
  in_theme(draft, theme, aliases.resolve(draft, theme), Set.of(needs))
}

test "a sound catalog is approved" {
  expect approve(Draft(sample()), Needs {}) is not none
    and approve(Draft(Catalog.new()), Needs {}) is not none
}

test "a loop that only two layers make together is found" {
  draft = edited(sample(), `{"op":"set_value","token":"white","theme":"natal","value":"{text}"}`)
  expect faults_of(draft, "dark").is_empty()
  expect faults_of(draft, "natal")
    == Set.of([Fault.alias_loop(draft.id("text")), :alias_loop(draft.id("white"))])
  expect approve(Draft(draft), Needs {}) is none
}

test "removing a target breaks each alias to it" {
  draft = edited(sample(), `{"op":"remove_token","token":"white"}`)
  white = draft.id("white")
  expect faults_of(draft, base) == Set.of([Fault.missing_target(draft.id("surface"), white)])
  expect faults_of(draft, "natal") == Set.of([Fault.missing_target(draft.id("text"), white)])
}

test "a color can't be used as a size, directly or through an alias" {
  value = each("#fff", `{text}`)
  draft =
    edited(sample(), `{"op":"set_value","token":"gap","theme":"natal","value":"` + value + `"}`)
  expect faults_of(draft, "natal")
    == Set.of([Fault.wrong_kind(Need { token: draft.id("gap"), kind: :size })])
}

test "themes can't inherit in a circle, or from one that's gone" {
  circle = edited(sample(), `{"op":"set_parent","theme":"dark","parent":"natal"}`)
  expect faults_of(circle, "natal").has(:theme_loop)
  orphaned = edited(sample(), `{"op":"remove_theme","theme":"dark"}`)
  expect faults_of(orphaned, "natal") == Set.of([Fault.missing_parent("dark")])
}

test "a token may be in one theme alone, unless something needs it" {
  draft = edited(sample(), `
    {"op":"add_token","token":"holly","kind":"color"}
    {"op":"set_value","token":"holly","theme":"natal","value":"#080"}
    `)

  holly = draft.id("holly")
  expect approve(Draft(draft), Needs {}) is not none
  expect faults_of(draft, "dark", [Need { token: holly, kind: :color }])
    == Set.of([Fault.missing_target(holly, holly)])
}

test "a need holds in the theme that's named and below it, and that theme has to stay" {
  released = edited(sample(), `
    {"op":"add_token","token":"glow","kind":"color"}
    {"op":"set_value","token":"glow","theme":"dark","value":"#0ff"}
    `)

  var needs = Needs {}
  needs.add(Set.of<Name>(["dark"]), Set.of([Need { token: released.id("glow"), kind: :color }]))
  expect needs.in_theme(Draft(released), base).is_empty()
    and needs.in_theme(Draft(released), "natal").size == 1
  expect approve(Draft(released), needs) is not none
  expect approve(drafted(released, `{"op":"remove_token","token":"glow"}`), needs) is none

  moved = edited(released, `{"op":"set_parent","theme":"natal"}`)
  expect approve(Draft(moved), needs) is not none
  expect approve(drafted(moved, `{"op":"remove_theme","theme":"dark"}`), needs) is none
}
