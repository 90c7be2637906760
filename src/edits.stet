// The edits that a proposal is made of, as designers write them.
part edit_rules

import json { Json }
import ./catalog {
  Catalog, Definition, Name, Names, Refusal, TokenId, base, keeps_names, reuses_no_id,
}
import ./values { Kind, Value }

// A definition that names its target. An alias is written in braces, as in the Design Tokens
// format.
pub type Written = literal(Value) | alias(Name)

pub Written is Shown {
  fn text(self) -> Text {
    match self {
      :literal(value) => "{value}"
      :alias(target) => "\{{target}}"
    }
  }
}

pub Written is FromText {
  misfit = `must be a color such as #ffe600, a size such as 16px, or an alias such as {brand}`

  fn read(text: Str) -> Written? {
    rest = text.strip_prefix("\{") else return :literal(try Value.read(text))
    :alias(try Name.of(copy try rest.strip_suffix("}")))
  }
}

pub fn written(definition: Definition, names: Names) -> Written {
  match definition {
    :literal(value) => :literal(value)
    :alias(target) => :alias(names[target])
  }
}

pub data AddToken { token: Name, kind: Kind, value: Written? = none }  // The value is for base.
pub data RenameToken { token: Name, to: Name }
pub data RemoveToken { token: Name }
pub data SetValue { token: Name, theme: Name = base, value: Written }
pub data UnsetValue { token: Name, theme: Name = base }
pub data PlaceTheme { theme: Name, parent: Name = base }
pub data RenameTheme { theme: Name, to: Name }
pub data RemoveTheme { theme: Name }

// The access test tries each case after one of the first. If that were `add_token`, it would make
// up a new `token` for both, and so have every edit of an existing token refused.
pub type Edit =
  | set_value(SetValue)
  | add_token(AddToken)
  | rename_token(RenameToken)
  | remove_token(RemoveToken)
  | unset_value(UnsetValue)
  | add_theme(PlaceTheme)
  | set_parent(PlaceTheme)
  | remove_theme(RemoveTheme)
  | rename_theme(RenameTheme)

pub Edit is Json { tag = :member("op") }

pub data RefusedEdit { index: Int, refusal: Refusal }

// Returns the catalog as the edits leave it, when they're made in order.
pub fn apply(take before: Catalog, edits: [Edit]) -> Catalog {
  // Each edit is made once and in order, and only a refused edit refuses the list.
  claim before apply_one(_, next) { edits.get(apply_one.calls.size) == next }
  claim if succeeds {
    apply_one.calls.size == edits.size and apply_one never failed
  } else {
    apply_one failed _
  }

  claim if succeeds and (old before).is_consistent() { result.is_consistent() }
  claim if succeeds {
    keeps_names(old before, result) and reuses_no_id(old before, result)
  }

  claim if succeeds and (old before).is_consistent() { leaves_the_rest(edits, old before, result) }
  claim if succeeds and (old before).is_consistent() {
    any made: Catalog {
      are_made(edits, old before, made)
        and catalog.matches_rebuilt_themes(made, result, Set.of((old before).themes.keys()))
    }
  }

  claim if succeeds { catalog.swaps_no_theme_unseen(old before, result) }

  // With no rename of a theme, each one is compared with the released theme of its name.
  claim if succeeds
      and (old before).former_names.is_empty()
      and every one in edits { one is not :rename_theme(_) } {
    every theme: Name { result.former_name(theme) == theme }
  }

  released_themes = Set.of(before.themes.keys())
  var draft = before
  for index, one in edits {
    invariant if (old before).is_consistent() { draft.is_consistent() }
    invariant if (old before).is_consistent() { leaves_the_rest(edits[..index], old before, draft) }
    invariant if (old before).is_consistent() { are_made(edits[..index], old before, draft) }

    apply_one(edit draft, one) catch refusal { fail RefusedEdit { index, refusal } }
  }

  draft.match_rebuilt_themes(released_themes)
  draft
}

fn apply_one(edit draft: Catalog, one: Edit) {
  claim if (old draft).is_consistent() { draft.is_consistent() }
  claim keeps_names(old draft, draft) and reuses_no_id(old draft, draft)

  // A valid edit is never refused, and does what it says.
  claim if (old draft).is_consistent() {
    if one.refusal(old draft) is some(reason) { fails given and given == reason } else { succeeds }
  }

  claim if succeeds and (old draft).is_consistent() { one.is_made(old draft, draft) }
  claim if succeeds and (old draft).is_consistent() { leaves_the_rest([one], old draft, draft) }
  claim one is :rename_theme(_) or identical(draft.former_names, old draft.former_names)

  match one {
    :add_token(add) => {
      draft.add_token(add.token, add.kind)
      if add.value is some(value) { set_value(edit draft, add.token, base, value) }
    }
    :rename_token(rename) => draft.rename_token(rename.token, rename.to)
    :remove_token(remove) => draft.remove_token(remove.token)
    :set_value(set) => set_value(edit draft, set.token, set.theme, set.value)
    :unset_value(unset) => draft.define(unset.token, unset.theme, none)
    :add_theme(place) => draft.add_theme(place.theme, place.parent)
    :set_parent(place) => draft.set_parent(place.theme, place.parent)
    :remove_theme(remove) => draft.remove_theme(remove.theme)
    :rename_theme(rename) => draft.rename_theme(rename.theme, rename.to)
  }
}

fn set_value(edit draft: Catalog, token: Name, theme: Name, value: Written) {
  definition: Definition = match value {
    :literal(literal) => :literal(literal)
    :alias(target) => :alias(draft.reserve(target))
  }

  draft.define(token, theme, definition)
}
