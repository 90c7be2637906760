// The edits and components that the model tests generate. With so few names, they often meet.
import json { Json }
import ./contrast { Ratio }
import ./edit_lines {
  add_theme, add_token, remove_theme, remove_token, rename_theme, rename_token, set_parent,
  set_value, unset_value,
}

pub type Token = a | b | c | d | e | f
pub type Layer = base | dark | natal | junina
pub type TokenKind = color | size

// On white, gray is just below 4.5 and slate just above. Veil and smoke are translucent.
pub table Literal | spelling: Str {
  black           | "#000000"
  white           | "#ffffff"
  gray            | "#777777"
  slate           | "#767676"
  navy            | "#2d3277"
  veil            | "#ffe60080"
  smoke           | "#102030cc"
  pixels          | "16px"
  rems            | "1rem"
}

pub type Cell = literal(Literal) | alias(Token)

pub fn Cell.spelled(self) -> Text {
  match self {
    :literal(literal) => literal.spelling
    :alias(token) => "\{{token}}"
  }
}

pub type Step =
  | add_token(Token, TokenKind, Cell?)
  | rename(Token, Token)
  | remove_token(Token)
  | set(Token, Layer, Cell)
  | unset(Token, Layer)
  | add_theme(Layer, Layer)
  | set_parent(Layer, Layer)
  | remove_theme(Layer)
  | rename_theme(Layer, Layer)

pub fn Step.as_json(self) -> Text {
  match self {
    :add_token(token, kind, none) => add_token(token.name, kind.name)
    :add_token(token, kind, some(cell)) => add_token(token.name, kind.name, cell.spelled())
    :rename(token, to) => rename_token(token.name, to.name)
    :remove_token(token) => remove_token(token.name)
    :set(token, theme, cell) => set_value(token.name, cell.spelled(), theme.name)
    :unset(token, theme) => unset_value(token.name, theme.name)
    :add_theme(theme, parent) => add_theme(theme.name, parent.name)
    :set_parent(theme, parent) => set_parent(theme.name, parent.name)
    :remove_theme(theme) => remove_theme(theme.name)
    :rename_theme(theme, to) => rename_theme(theme.name, to.name)
  }
}

pub data TokenPair {
  text: Token,
  background: Token,
  surface: Token? = none,
  minimum: Ratio? = none,
}

pub type Few<T> = List<T> where it.size <= 3

pub data Uses is Json {
  pairs: Few<TokenPair> = [],
  colors: Few<Token> = [],
  sizes: Few<Token> = [],
  themes: Few<Layer> = [],  // If it's empty, the registration leaves it out.
}

pub fn Uses.named_themes(self) -> List<Layer> {
  if @themes.is_empty() { [:base] } else { @themes }
}

pub const first_steps: List<Step> = [
  :add_theme(:dark, :base),
  :add_theme(:natal, :dark),
  :add_token(:a, :color, Cell.alias(:c)),
  :add_token(:b, :color, Cell.alias(:d)),
  :add_token(:c, :color, Cell.literal(:black)),
  :add_token(:d, :color, Cell.literal(:white)),
  :add_token(:e, :size, Cell.literal(:pixels)),
  :set(:a, :dark, :alias(:d)),
  :set(:b, :dark, :alias(:c)),
  :set(:c, :natal, :literal(:gray)),
]

pub const first_uses: List<Uses> = [
  Uses { pairs: [TokenPair { text: :a, background: :b }], sizes: [:e] },
  Uses {
    pairs: [
      TokenPair { text: :b, background: :a, minimum: 7 },
      TokenPair { text: :a, background: :b },
    ],
    colors: [:b],
  },
  Uses { pairs: [TokenPair { text: :c, background: :d, minimum: 4.47 }], themes: [:dark] },
]
