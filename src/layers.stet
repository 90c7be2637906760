// What a theme inherits from its parents.
import ./catalog { Definition, Name, Theme, TokenId }

pub type Themes = Map<Name, Theme>

// A token's definition comes from the theme itself, or else from its nearest parent that has one.
// This looks at up to `levels` themes, since a draft's parents may form a loop.
pub spec fn nearest(themes: Themes, theme: Name, token: TokenId, levels: Int) -> Definition? {
  if levels <= 0 { return none }
  layer = try themes.get(theme)
  if layer.definitions.has(token) { return layer.definitions.get(token) }
  nearest(themes, try layer.parent, token, levels - 1)
}

// Returns every definition that applies in the theme.
pub fn definitions_in(themes: Themes, theme: Name) -> Map<TokenId, Definition> {
  claim every token: TokenId {
    result.get(token) == nearest(themes, theme, token, themes.size)
  }

  stacked(themes, theme, themes.size)
}

fn stacked(themes: Themes, theme: Name, levels: Int) -> Map<TokenId, Definition> {
  claim every token: TokenId { result.get(token) == nearest(themes, theme, token, levels) }

  if levels <= 0 { return Map() }
  layer = themes.get(theme) else return Map()
  parent = layer.parent else return layer.definitions

  // allow(may-not-terminate): `levels` counts down from the number of themes, which is at most 32.
  var definitions = stacked(themes, parent, levels - 1)
  for token, definition in layer.definitions { definitions[token] = definition }
  definitions
}

// True if the theme's parents all exist, and within `levels` themes come to one that has no parent.
pub spec fn is_rooted(themes: Themes, theme: Name, levels: Int) -> Bool {
  if levels <= 0 { return false }
  layer = themes.get(theme) else return false
  parent = layer.parent else return true
  is_rooted(themes, parent, levels - 1)
}

pub type Ancestry = rooted | looped | missing(Name)

// Says where the theme's line of parents ends.
pub fn ancestry(themes: Themes, theme: Name) -> Ancestry {
  claim (result is :rooted) == is_rooted(themes, theme, themes.size)

  var at = theme
  for passed in 0..themes.size {
    invariant is_rooted(themes, theme, themes.size) == is_rooted(themes, at, themes.size - passed)

    layer = themes.get(at) else break
    at = layer.parent else return :rooted
  }

  if themes.has(at) { :looped } else { :missing(at) }
}
