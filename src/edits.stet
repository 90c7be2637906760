// The edits that a proposal is made of, as designers write them, and the draft that they make.
part edit_rules, proofs/theme_renames

import json { Json }
import ./catalog { Catalog, Definition, Name, Names, Refusal, base, keeps_names, reuses_no_id }
import ./drafts { Draft, Origins }
import ./values { Kind, Value }

// A definition that names its target. An alias is written in braces, as in the Design Tokens
// format.
pub type Written = literal(Value) | alias(Name)

pub Written is Shown {
  fn text(self) -> Text {
    match self {
      :literal(value) => "{value}"
      :alias(target) => "\{{target}}"
    }
  }
}

pub Written is FromText {
  misfit = `must be a color such as #ffe600, a size such as 16px, or an alias such as {brand}`

  fn read(text: Str) -> Written? {
    rest = text.strip_prefix("\{") else return :literal(try Value.read(text))
    :alias(try Name.of(copy try rest.strip_suffix("}")))
  }
}

pub fn written(definition: Definition, names: Names) -> Written {
  match definition {
    :literal(value) => :literal(value)
    :alias(target) => :alias(names[target])
  }
}

pub data AddToken { token: Name, kind: Kind, value: Written? = none }  // The value is for base.
pub data RenameToken { token: Name, to: Name }
pub data RemoveToken { token: Name }
pub data SetValue { token: Name, theme: Name = base, value: Written }
pub data UnsetValue { token: Name, theme: Name = base }
pub data PlaceTheme { theme: Name, parent: Name = base }
pub data RenameTheme { theme: Name, to: Name }
pub data RemoveTheme { theme: Name }

// The access test tries each case after one of the first. If that were `add_token`, it would make
// up a new `token` for both, and so have every edit of an existing token refused.
pub type Edit =
  | set_value(SetValue)
  | add_token(AddToken)
  | rename_token(RenameToken)
  | remove_token(RemoveToken)
  | unset_value(UnsetValue)
  | add_theme(PlaceTheme)
  | set_parent(PlaceTheme)
  | remove_theme(RemoveTheme)
  | rename_theme(RenameTheme)

pub Edit is Json { tag = :member("op") }

pub data RefusedEdit { index: Int, refusal: Refusal }

// Returns the draft that the edits make from a release, when they're made in order.
pub fn apply(take released: Catalog, edits: [Edit]) -> Draft {
  spec start = old released

  // Each edit is made once and in order, and only a refused edit refuses the list.
  claim before apply_one(_, next) { edits.get(apply_one.calls.size) == next }
  claim if succeeds {
    apply_one.calls.size == edits.size and apply_one never failed
  } else {
    apply_one failed _
  }

  claim if succeeds and start.is_consistent() { result.catalog.is_consistent() }
  claim if succeeds {
    keeps_names(start, result.catalog) and reuses_no_id(start, result.catalog)
  }

  claim if succeeds and start.is_consistent() { leaves_the_rest(edits, start, result.catalog) }
  claim if succeeds and start.is_consistent() {
    any made: Draft {
      are_made(edits, Draft(start), made) and drafts.matches_rebuilt_themes(made, result)
    }
  }

  claim if succeeds {
    every theme: Name {
      if result.origin(theme) is some(origin) { start.themes.has(origin) }
    }
  }

  claim if succeeds { drafts.swaps_no_theme_unseen(start, result) }

  // With no rename of a theme, each one is the released theme of its name, if there is one.
  claim if succeeds and every one in edits { one is not :rename_theme(_) } {
    every theme, _ in result.catalog.themes {
      result.origin(theme) == if start.themes.has(theme) { some(theme) } else { none }
    }
  }

  var draft = Draft(released)
  for index, one in edits {
    invariant if start.is_consistent() { draft.catalog.is_consistent() }
    invariant if start.is_consistent() { leaves_the_rest(edits[..index], start, draft.catalog) }
    invariant if start.is_consistent() { are_made(edits[..index], Draft(start), draft) }
    invariant every theme: Name { draft.origins.released.has(theme) == start.themes.has(theme) }
    invariant if every done in edits[..index] { done is not :rename_theme(_) } {
      draft.origins.go_by_name()
    }

    apply_one(edit draft.catalog, one) catch refusal { fail RefusedEdit { index, refusal } }
    follow(edit draft.origins, one)
  }

  draft.match_rebuilt_themes()
  draft
}

fn follow(edit origins: Origins, one: Edit) {
  claim one.is_followed(old origins, origins)
  claim if (old origins).go_by_name() and one is not :rename_theme(_) { origins.go_by_name() }

  match one {
    :add_theme(place) => origins.add(place.theme)
    :remove_theme(remove) => origins.remove(remove.theme)
    :rename_theme(rename) => origins.rename(rename.theme, rename.to)
    :set_value(_)
      | :add_token(_)
      | :rename_token(_)
      | :remove_token(_)
      | :unset_value(_)
      | :set_parent(_) => {}
  }
}

fn apply_one(edit catalog: Catalog, one: Edit) {
  claim if (old catalog).is_consistent() { catalog.is_consistent() }
  claim keeps_names(old catalog, catalog) and reuses_no_id(old catalog, catalog)

  // A valid edit is never refused, and does what it says.
  claim if (old catalog).is_consistent() {
    if one.refusal(old catalog) is some(reason) {
      fails given and given == reason
    } else {
      succeeds
    }
  }

  claim if succeeds and (old catalog).is_consistent() { one.is_made(old catalog, catalog) }
  claim if succeeds and (old catalog).is_consistent() {
    leaves_the_rest([one], old catalog, catalog)
  }

  match one {
    :add_token(add) => {
      catalog.add_token(add.token, add.kind)
      if add.value is some(value) { set_value(edit catalog, add.token, base, value) }
    }
    :rename_token(rename) => catalog.rename_token(rename.token, rename.to)
    :remove_token(remove) => catalog.remove_token(remove.token)
    :set_value(set) => set_value(edit catalog, set.token, set.theme, set.value)
    :unset_value(unset) => catalog.define(unset.token, unset.theme, none)
    :add_theme(place) => catalog.add_theme(place.theme, place.parent)
    :set_parent(place) => catalog.set_parent(place.theme, place.parent)
    :remove_theme(remove) => catalog.remove_theme(remove.theme)
    :rename_theme(rename) => catalog.rename_theme(rename.theme, rename.to)
  }
}

fn set_value(edit catalog: Catalog, token: Name, theme: Name, value: Written) {
  definition: Definition = match value {
    :literal(literal) => :literal(literal)
    :alias(target) => :alias(catalog.reserve(target))
  }

  catalog.define(token, theme, definition)
}
