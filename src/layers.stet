// What a theme inherits from its parents.
import ./catalog { Catalog, Definition, Name, Theme, TokenId, base }

pub type Themes = Map<Name, Theme>

// A token's definition comes from the theme itself, or else from its nearest parent that has one.
// This looks at up to `levels` themes, since a draft's parents may form a loop.
pub spec fn nearest(themes: Themes, theme: Name, token: TokenId, levels: Int) -> Definition? {
  if levels <= 0 { return none }
  layer = try themes.get(theme)
  if layer.definitions.has(token) { return layer.definitions.get(token) }
  nearest(themes, try layer.parent, token, levels - 1)
}

// Returns every definition that applies in the theme.
pub fn definitions_in(themes: Themes, theme: Name) -> Map<TokenId, Definition> {
  claim every token: TokenId {
    result.get(token) == nearest(themes, theme, token, themes.size)
  }

  stacked(themes, theme, themes.size)
}

fn stacked(themes: Themes, theme: Name, levels: Int) -> Map<TokenId, Definition> {
  claim every token: TokenId { result.get(token) == nearest(themes, theme, token, levels) }

  if levels <= 0 { return Map() }
  layer = themes.get(theme) else return Map()
  parent = layer.parent else return layer.definitions

  // allow(may-not-terminate): `levels` counts down from the number of themes, which is at most 32.
  var definitions = stacked(themes, parent, levels - 1)
  for token, definition in layer.definitions { definitions[token] = definition }
  definitions
}

// True if the theme's parents all exist, and within `levels` themes come to one that has no parent.
pub spec fn is_rooted(themes: Themes, theme: Name, levels: Int) -> Bool {
  if levels <= 0 { return false }
  layer = themes.get(theme) else return false
  parent = layer.parent else return true
  is_rooted(themes, parent, levels - 1)
}

// True if `above` is among the first `levels` themes of the line that starts with the theme itself.
pub spec fn inherits(themes: Themes, theme: Name, above: Name, levels: Int) -> Bool {
  if levels <= 0 { return false }
  layer = themes.get(theme) else return false
  theme == above or (layer.parent is some(parent) and inherits(themes, parent, above, levels - 1))
}

// True if a component that names `named` appears in the theme.
pub spec fn covers(themes: Themes, named: Name, theme: Name) -> Bool {
  themes.has(theme) and (named == base or inherits(themes, theme, named, themes.size))
}

// Returns the theme and those that it inherits from, or nothing if there's no such theme. Base
// counts even where a draft's parents don't lead to it.
pub fn lineage(themes: Themes, theme: Name) -> Set<Name> {
  claim every named: Name { result.has(named) == covers(themes, named, theme) }

  if not themes.has(theme) { return Set() }
  var found = Set.of([copy base]), at = theme
  for passed in 0..themes.size {
    invariant every named: Name {
      covers(themes, named, theme)
        == (found.has(named) or inherits(themes, at, named, themes.size - passed))
    }

    layer = themes.get(at) else break
    found.add(at)
    at = layer.parent else break
  }

  found
}

// What has a definition in a named theme has one in each theme that it covers, if that theme's
// parents are sound.
pub proof fn inherits_definitions(catalog: Catalog) {
  claim if catalog.is_consistent() {
    every named: Name {
      every theme: Name {
        every token: TokenId {
          if nearest(catalog.themes, named, token, catalog.themes.size) is not none
              and covers(catalog.themes, named, theme)
              and is_rooted(catalog.themes, theme, catalog.themes.size) {
            nearest(catalog.themes, theme, token, catalog.themes.size) is not none
          }
        }
      }
    }
  }
}

proof fn reaches_base(themes: Themes, theme: Name, levels: Int) {
  about is_rooted(themes, theme, levels)

  require every name, layer in themes { layer.parent is not none or name == base }
  require is_rooted(themes, theme, levels)

  claim inherits(themes, theme, base, levels)
}

proof fn reaches_definition(
  themes: Themes,
  theme: Name,
  above: Name,
  token: TokenId,
  levels: Int,
  more: Int,
) {
  about inherits(themes, theme, above, levels), nearest(themes, above, token, more)

  require is_rooted(themes, theme, levels), inherits(themes, theme, above, levels)
  require nearest(themes, above, token, more) is not none

  claim nearest(themes, theme, token, levels) is not none

  decreases max(levels, 0)

  if themes.get(theme) is some(layer)
      and not layer.definitions.has(token)
      and layer.parent is some(parent) {
    if theme == above {
      reaches_definition(themes, parent, parent, token, levels - 1, more - 1)
    } else {
      reaches_definition(themes, parent, above, token, levels - 1, more)
    }
  }
}

pub type Ancestry = rooted | looped | missing(Name)

// The theme that's so many parents above this one.
pub spec fn ancestor(themes: Themes, theme: Name, levels: Int) -> Name? {
  if levels <= 0 { return theme }
  (try themes.get(try ancestor(themes, theme, levels - 1))).parent
}

// Says where the theme's line of parents ends.
pub fn ancestry(themes: Themes, theme: Name) -> Ancestry {
  claim (result is :rooted) == is_rooted(themes, theme, themes.size)
  claim if result is :missing(name) {
    not themes.has(name)
      and any levels in 0..=themes.size { ancestor(themes, theme, levels) == name }
  }

  // A line that's longer than the number of themes has one of them twice.
  claim if result is :looped {
    ancestor(themes, theme, themes.size) is some(name) and themes.has(name)
  }

  var at = theme
  for passed in 0..themes.size {
    invariant is_rooted(themes, theme, themes.size) == is_rooted(themes, at, themes.size - passed)
    invariant ancestor(themes, theme, passed) == at

    layer = themes.get(at) else break
    at = layer.parent else return :rooted
  }

  if themes.has(at) { :looped } else { :missing(at) }
}
