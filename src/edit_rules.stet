// What each edit means, for the claims in edits.stet: when it's refused, what it changes, and what
// it leaves alone.
part of edits

spec fn Edit.refusal(self, catalog: Catalog) -> Refusal? {
  match self {
    :add_token(add) if catalog.token(add.token) is not none => :name_taken
    :add_token(_) if catalog.kinds.size >= 5_000 => :too_many_tokens
    :rename_token(rename) if catalog.token(rename.token) is none => :unknown_token
    :rename_token(rename) if catalog.ids.has(rename.to) => :name_taken
    :remove_token(remove) if catalog.token(remove.token) is none => :unknown_token
    :set_value(set) if catalog.token(set.token) is none => :unknown_token
    :set_value(set) if not catalog.themes.has(set.theme) => :unknown_theme
    :unset_value(unset) if catalog.token(unset.token) is none => :unknown_token
    :unset_value(unset) if not catalog.themes.has(unset.theme) => :unknown_theme
    :add_theme(place) if catalog.themes.has(place.theme) => :name_taken
    :add_theme(_) if catalog.themes.size >= 32 => :too_many_themes
    :set_parent(place) if place.theme == base => :base_is_fixed
    :set_parent(place) if not catalog.themes.has(place.theme) => :unknown_theme
    :remove_theme(remove) if remove.theme == base => :base_is_fixed
    :remove_theme(remove) if not catalog.themes.has(remove.theme) => :unknown_theme
    :rename_theme(rename) if rename.theme == base => :base_keeps_name
    :rename_theme(rename) if not catalog.themes.has(rename.theme) => :unknown_theme
    :rename_theme(rename) if catalog.themes.has(rename.to) => :name_taken
    :rename_theme(rename) if any child: Name { catalog.parent(child) == rename.to } =>
      :name_is_awaited
    else => none
  }
}

spec fn Edit.is_made(self, before: Catalog, after: Catalog) -> Bool {
  match self {
    :add_token(add) => after.ids.get(add.token) is some(id)
      and after.kinds.get(id) == add.kind
      and (before.ids.get(add.token) else id) == id
      and every theme: Name {
        says(after, add.token, theme, if theme == base { add.value } else { none })
      }
    :rename_token(rename) => after.token(rename.to) == before.token(rename.token)
      and not after.ids.has(rename.token)
      and identical(after.kinds, before.kinds)
      and identical(after.themes, before.themes)
    :remove_token(remove) => after.token(remove.token) is none
      and after.ids.get(remove.token) == before.ids.get(remove.token)
    :set_value(set) => says(after, set.token, set.theme, set.value)
    :unset_value(unset) => says(after, unset.token, unset.theme, none)
    :add_theme(place) | :set_parent(place) => after.parent(place.theme) == place.parent
    :remove_theme(remove) => not after.themes.has(remove.theme)
    :rename_theme(rename) => catalog.renames_theme(before, after, rename.theme, rename.to)
  }
}

spec fn Edit.is_followed(self, before: Origins, after: Origins) -> Bool {
  match self {
    :add_theme(place) => drafts.follows_addition(before, after, place.theme)
    :remove_theme(remove) => drafts.follows_removal(before, after, remove.theme)
    :rename_theme(rename) => drafts.follows_rename(before, after, rename.theme, rename.to)
    else => identical(after, before)
  }
}

// True if each edit is made on what the one before it left, and the last one leaves `after`.
pub spec fn are_made(edits: [Edit], before: Draft, after: Draft) -> Bool {
  last = edits.last() else return identical(after, before)
  any earlier: Draft {
    last.leads(earlier, after) and are_made(edits[..edits.size - 1], before, earlier)
  }
}

spec fn Edit.leads(self, from: Draft, to: Draft) -> Bool {
  opaque

  @is_made(from.catalog, to.catalog)
    and leaves_the_rest([self], from.catalog, to.catalog)
    and @is_followed(from.origins, to.origins)
}

// True if that's how the theme itself defines the token.
spec fn says(catalog: Catalog, token: Name, theme: Name, value: Written?) -> Bool {
  id = catalog.ids.get(token) else return false
  found = catalog.definition(theme, id)
  match value {
    some(:literal(literal)) => found is some(:literal(stored)) and stored == literal
    some(:alias(name)) => found is some(:alias(target)) and catalog.ids.get(name) == target
    none => found is none
  }
}

// True if nothing has changed, apart from what one of the edits is about.
pub spec fn leaves_the_rest(edits: [Edit], before: Catalog, after: Catalog) -> Bool {
  leaves_other_tokens(edits, before, after) and leaves_other_themes(edits, before, after)
}

pub spec fn leaves_other_tokens(edits: [Edit], before: Catalog, after: Catalog) -> Bool {
  every name: Name {
    if every one in edits { not one.is_about_token(name) } {
      if before.ids.get(name) is some(id) {
        after.ids.get(name) == id
          and after.kinds.get(id) == before.kinds.get(id)
          and every theme: Name {
            if every one in edits { not one.is_about_value(name, theme) } {
              after.definition(theme, id) == before.definition(theme, id)
            }
          }
      } else {
        after.token(name) is none
      }
    }
  }
}

pub spec fn leaves_other_themes(edits: [Edit], before: Catalog, after: Catalog) -> Bool {
  every theme: Name {
    if every one in edits { not one.is_about_theme(theme) } {
      after.themes.has(theme) == before.themes.has(theme)
        and (after.parent(theme) == before.parent(theme)
          or (before.parent(theme) is some(parent) and any one in edits { one.renames(parent) }))
    }
  }
}

pub spec fn Edit.renames(self, theme: Name) -> Bool {
  self is :rename_theme(rename) and rename.theme == theme
}

pub spec fn Edit.is_about_token(self, name: Name) -> Bool {
  match self {
    :add_token(add) => add.token == name
    :rename_token(rename) => rename.token == name or rename.to == name
    :remove_token(remove) => remove.token == name
    else => false
  }
}

pub spec fn Edit.is_about_value(self, token: Name, theme: Name) -> Bool {
  match self {
    :set_value(set) => set.token == token and set.theme == theme
    :unset_value(unset) => unset.token == token and unset.theme == theme
    :remove_theme(remove) => remove.theme == theme
    :rename_theme(rename) => rename.theme == theme or rename.to == theme
    else => false
  }
}

pub spec fn Edit.is_about_theme(self, name: Name) -> Bool {
  match self {
    :add_theme(place) | :set_parent(place) => place.theme == name
    :remove_theme(remove) => remove.theme == name
    :rename_theme(rename) => rename.theme == name or rename.to == name
    else => false
  }
}
