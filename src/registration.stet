// A component as its owner writes it, by the names of tokens and themes. It's checked against the
// latest release, and is then kept as a Usage.
part proofs/registration

import error
import json { Json }
import ./aliases
import ./catalog { Catalog, Name, Names, TokenId, base, max_themes }
import ./contrast { Ratio }
import ./faults { Need }
import ./layers
import ./usage { Pair, Usage }
import ./values { Kind }

pub type ComponentName = Text where 1 <= it.char_count() <= 100
pub data NamedPair { text: Name, background: Name, surface: Name? = none, minimum: Ratio? = none }
pub type Pairs = List<NamedPair> where it.size <= 100
pub type Tokens = List<Name> where it.size <= 100
pub type Themes = List<Name> where 1 <= it.size <= max_themes

pub data Registration is Json {
  name: ComponentName,
  pairs: Pairs = [],
  colors: Tokens = [],
  sizes: Tokens = [],
  themes: Themes = [base],
}

// How a stored component reads back, given the latest release's names.
pub fn Registration.of_stored(take name: ComponentName, used: Usage, names: Names) -> Registration {
  Registration {
    name,
    pairs: used.pairs.map(pair => NamedPair {
      text: names[pair.text],
      background: names[pair.background],
      surface: pair.surface.map(token => copy names[token]),
      minimum: pair.minimum,
    }),
    colors: used.colors.map(token => copy names[token]),
    sizes: used.sizes.map(token => copy names[token]),
    themes: used.themes.keys().sorted(),
  }
}

// ## Checking it against a release

// Fails with a 409 that names the first theme or token that the component can't have.
pub fn Registration.usage(self, released: Catalog) -> Usage {
  claim succeeds
    == (every theme in @themes { released.themes.has(theme) }
      and every pair in @pairs {
        @can_use(released, pair.text, :color)
          and @can_use(released, pair.background, :color)
          and if pair.surface is some(name) { @can_use(released, name, :color) }
      }
      and every name in @colors { @can_use(released, name, :color) }
      and every name in @sizes { @can_use(released, name, :size) })

  // It holds just the themes and tokens that were named.
  claim if succeeds {
    every theme: Name { result.themes.has(theme) == @themes.has(theme) }
  }

  claim if succeeds {
    every pair: Pair {
      result.pairs.has(pair) == any named in @pairs {
        named.stands_for(pair, released) and pair.minimum == @highest_minimum(named)
      }
    }
  }

  claim if succeeds {
    every token: TokenId {
      result.colors.has(token) == any name in @colors { released.ids.get(name) == token }
        and result.sizes.has(token) == any name in @sizes { released.ids.get(name) == token }
    }
  }

  // Each has a value of the right kind wherever the component appears in a release.
  claim if succeeds and released.is_consistent() {
    every theme: Name {
      if usage.appears(result, released, theme)
          and faults.is_sound_by_itself(released, theme, aliases.resolve(released, theme)) {
        every need: Need {
          if usage.relies_on(result, need) {
            faults.gives(aliases.resolve(released, theme), need.token, need.kind)
          }
        }
      }
    }
  }

  defined = @defined_tokens(released)
  var used = Usage { pairs: Set(), colors: Set(), sizes: Set(), themes: Set.of(@themes) }
  for i, pair in @pairs {
    used.pairs.add(Pair {
      text: @usable(released, defined, pair.text, :color, "pairs[{i}].text"),
      background: @usable(released, defined, pair.background, :color, "pairs[{i}].background"),
      surface: if pair.surface is some(name) {
        @usable(released, defined, name, :color, "pairs[{i}].surface")
      } else {
        none
      },
      minimum: @highest_minimum(pair),
    })
  }

  for i, name in @colors {
    used.colors.add(@usable(released, defined, name, :color, "colors[{i}]"))
  }

  for i, name in @sizes {
    used.sizes.add(@usable(released, defined, name, :size, "sizes[{i}]"))
  }

  proof has_definitions(self, released, used)
  used
}

// Each listing of the same colors gets the same answer, so they become one pair.
pub fn Registration.highest_minimum(self, pair: NamedPair) -> Ratio? {
  claim every other in @pairs {
    if other.has_colors_of(pair) and other.minimum is some(given) {
      result is some(highest) and highest >= given
    }
  }

  claim result is none
    or any other in @pairs { other.has_colors_of(pair) and other.minimum == result }

  @pairs.filter_map(other => if other.has_colors_of(pair) { other.minimum } else { none }).max()
}

fn NamedPair.has_colors_of(self, other: NamedPair) -> Bool {
  @text == other.text and @background == other.background and @surface == other.surface
}

// Returns the tokens that each named theme defines or inherits, and fails if one isn't a theme.
fn Registration.defined_tokens(self, released: Catalog) -> Set<TokenId> {
  claim succeeds == every theme in @themes { released.themes.has(theme) }
  claim if succeeds {
    every token: TokenId { result.has(token) == @has_everywhere(released, token) }
  }

  var tokens = Set.of(released.kinds.keys())
  for i, theme in @themes {
    invariant every token: TokenId {
      tokens.has(token)
        == (released.kinds.has(token) and every done in @themes[..i] {
          layers.nearest(released.themes, done, token, released.themes.size) is not none
        })
    }

    if not released.themes.has(theme) {
      unknown = error.conflict("there's no theme of that name", code: "unknown_theme")
      fail error.with_field(unknown, "themes[{i}]")
    }

    definitions = layers.definitions_in(released.themes, theme)
    tokens.retain(token => definitions.has(token))
  }

  tokens
}

// In a release, whatever has a definition in a theme has a value there, and in the themes below it.
fn Registration.usable(
  self,
  released: Catalog,
  defined: Set<TokenId>,
  name: Name,
  kind: Kind,
  field: Str,
) -> TokenId {
  proved require every token: TokenId { defined.has(token) == @has_everywhere(released, token) }
  claim succeeds == @can_use(released, name, kind)
  claim if succeeds { released.ids.get(name) == result }

  token = released.token(name) else fail unusable(field, "there's no token of that name")
  if released.kinds[token] != kind { fail unusable(field, "that token is of the wrong kind") }
  if not defined.has(token) {
    fail unusable(field, "that token has no value in one of the component's themes")
  }

  token
}

fn unusable(field: Str, take reason: error.Sentence) -> error.Error {
  error.with_field(error.conflict(reason, code: "unusable_token"), field)
}

// ## What the claims mean

pub spec fn Registration.can_use(self, released: Catalog, name: Name, kind: Kind) -> Bool {
  released.ids.get(name) is some(token)
    and released.kinds.get(token) == kind
    and @has_everywhere(released, token)
}

pub spec fn Registration.has_everywhere(self, released: Catalog, token: TokenId) -> Bool {
  opaque

  released.kinds.has(token) and every theme in @themes {
    layers.nearest(released.themes, theme, token, released.themes.size) is not none
  }
}

pub spec fn NamedPair.stands_for(self, pair: Pair, released: Catalog) -> Bool {
  released.ids.get(@text) == pair.text
    and released.ids.get(@background) == pair.background
    and if @surface is some(name) {
      pair.surface is some(token) and released.ids.get(name) == token
    } else {
      pair.surface is none
    }
}
