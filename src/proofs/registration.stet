part of registration

proof fn has_definitions(new: Registration, released: Catalog, used: Usage) {
  require every theme in used.themes { new.themes.has(theme) }
  require every need: Need {
    if usage.relies_on(used, need) {
      released.kinds.get(need.token) == need.kind and new.has_everywhere(released, need.token)
    }
  }

  claim if released.is_consistent() {
    every theme: Name {
      every need: Need {
        if usage.appears(used, released, theme)
            and layers.is_rooted(released.themes, theme, released.themes.size)
            and usage.relies_on(used, need) {
          layers.nearest(released.themes, theme, need.token, released.themes.size) is not none
        }
      }
    }
  }

  // Only the named themes were looked at, and the others inherit from them.
  layers.inherits_definitions(released)
}
