// The tokens and themes of a design system, and the ways to change them.
//
// Aliases and components refer to a token by an id that it keeps for life, so a rename has nothing
// to rewrite. A catalog may have loops and missing targets, as long as it isn't released.
import error
import json { Json }
import ./aliases
import ./values { Kind, Value }

pub const max_tokens = 5_000
pub const max_themes = 32

// The one theme that has no parent. It's always there.
pub const base: Name = "base"

// The name of a token or a theme. It's ASCII, so that two names that look alike are alike.
pub type Name = Text
  where is_name(it),
    "must be 1 to 100 letters, digits, dots, dashes or underscores, starting with a letter or digit"

fn is_name(text: Str) -> Bool {
  first = text.bytes.first() else return false
  text.size <= 100
    and (first.is_letter() or first.is_digit())
    and text.bytes.all(c => c.is_letter() or c.is_digit() or c is '.' | '-' | '_')
}

pub type TokenId = distinct Int
pub type Definition = literal(Value) | alias(TokenId)

// A theme holds only what it overrides.
pub data Theme { parent: Name?, definitions: Map<TokenId, Definition> = Map() }

pub type Catalog {
  // A name also has an id while it's only an alias's target, or after its token has been removed.
  // That lets edits come in any order, and lets a report name what's missing.
  pub readonly ids: Map<Name, TokenId>,
  pub readonly kinds: Map<TokenId, Kind>,  // The tokens that exist.
  pub readonly themes: Map<Name, Theme>,
  next_id: Int,
}
  // As a claim on the type itself, this would be tested at each load, in quadratic time.
  claim every method except [forget_reserved] {
    if (old self).is_consistent() { @is_consistent() }
  }

  // Whatever holds an id, such as a component, can still name it.
  claim every method except [forget_reserved] { keeps_names(old self, self) }
  claim every method { reuses_no_id(old self, self) }

// Earlier builds saved two more fields, which were always empty.
pub Catalog is Json {
  is_saved = true
  removed = ["former_names", "displaced"]
}

// ## Rules about ids

pub spec fn Catalog.has_name_for(self, id: TokenId) -> Bool {
  any name: Name { @ids.get(name) == id }
}

pub spec fn Catalog.has_issued(self, id: TokenId) -> Bool { Int(id) < @next_id }

pub spec fn Catalog.has_distinct_ids(self) -> Bool {
  every one: Name {
    every other: Name {
      if @ids.has(one) and @ids.get(one) == @ids.get(other) { one == other }
    }
  }
}

// What the theme itself says of the token, apart from its parents.
pub spec fn Catalog.definition(self, theme: Name, token: TokenId) -> Definition? {
  (try @themes.get(theme)).definitions.get(token)
}

pub spec fn Catalog.parent(self, theme: Name) -> Name? { (try @themes.get(theme)).parent }

pub spec fn Catalog.is_consistent(self) -> Bool {
  @has_distinct_ids()
    and every id: TokenId {
      if @has_name_for(id) { @has_issued(id) }
    }
    and every id: TokenId {
      if @kinds.has(id) { @has_name_for(id) }
    }
    and every theme: Name {
      every token: TokenId {
        if @definition(theme, token) is some(definition) {
          @kinds.has(token) and if definition is :alias(target) { @has_name_for(target) }
        }
      }
    }
    and @themes.has(base)
    and every name: Name {
      if @themes.get(name) is some(theme) { (theme.parent is none) == (name == base) }
    }
}

pub spec fn Catalog.has_every_target(self) -> Bool {
  every theme: Name {
    every token: TokenId {
      if @definition(theme, token) is some(:alias(target)) { @kinds.has(target) }
    }
  }
}

pub spec fn keeps_names(before: Catalog, after: Catalog) -> Bool {
  every id: TokenId {
    if before.has_name_for(id) { after.has_name_for(id) }
  }
}

// An id that has lost its name never gets another.
pub spec fn reuses_no_id(before: Catalog, after: Catalog) -> Bool {
  every id: TokenId {
    if before.has_issued(id) {
      after.has_issued(id) and if after.has_name_for(id) { before.has_name_for(id) }
    }
  }
}

// ## Rules about renaming a theme

pub spec fn renamed(name: Name, from: Name, to: Name) -> Name {
  if name == from { to } else { name }
}

// Each theme keeps its own values and its parent, and `from` is called `to` wherever it's named.
// Nothing was called `to` before.
pub spec fn renames_theme(before: Catalog, after: Catalog, from: Name, to: Name) -> Bool {
  from != base
    and before.themes.has(from)
    and not before.themes.has(to)
    and every child: Name { before.parent(child) != to }
    and not after.themes.has(from)
    and after.themes.size == before.themes.size
    and every name: Name { name == to or is_carried_over(before, after, from, to, name) }
}

pub spec fn is_carried_over(
  before: Catalog,
  after: Catalog,
  from: Name,
  to: Name,
  name: Name,
) -> Bool {
  now = renamed(name, from, to)
  after.themes.has(now) == before.themes.has(name)
    and after.parent(now)
      == (if before.parent(name) == from { some(to) } else { before.parent(name) })
    and every token: TokenId {
      after.definition(now, token) == before.definition(name, token)
    }
}

pub table Refusal | reason: error.Sentence {
  unknown_token   | "there's no token of that name"
  unknown_theme   | "there's no theme of that name"
  name_taken      | "that name is taken"
  base_is_fixed   | "the base theme can't be removed or given a parent"
  base_keeps_name | "the base theme can't be renamed"
  name_is_awaited | "a theme's missing parent has that name"
  too_many_tokens | "there can't be more than 5,000 tokens"
  too_many_themes | "there can't be more than 32 themes"
}

pub fn Catalog.new() -> Catalog {
  claim result.is_consistent()

  themes = Map.of_pairs([(copy base, Theme { parent: none })])
  Catalog { ids: Map(), kinds: Map(), themes, next_id: 1 }
}

// ## Tokens

// Returns the token of that name, if it exists.
pub fn Catalog.token(self, name: Name) -> TokenId? {
  claim every id: TokenId { (result == id) == (@ids.get(name) == id and @kinds.has(id)) }

  id = try @ids.get(name)
  if @kinds.has(id) { id } else { none }
}

pub type Names = Map<TokenId, Name>

// Includes the reserved names, so it has each id that's in a definition.
pub fn Catalog.names(self) -> Names {
  claim every id: TokenId { result.has(id) == @has_name_for(id) }
  claim every id: TokenId {
    if result.get(id) is some(name) { @ids.get(name) == id }
  }

  Map.of_pairs(@ids.map((name, id) => (id, name)))
}

// Returns the name's id, whether or not such a token exists yet.
pub fn Catalog.reserve(edit self, name: Name) -> TokenId {
  claim @ids.get(name) == result
  claim if (old @ids).get(name) is some(had) {
    result == had
  } else {
    not (old self).has_issued(result)
  }

  claim every other: Name { other == name or @ids.get(other) == (old @ids).get(other) }
  claim identical(@themes, old @themes) and identical(@kinds, old @kinds)

  if @ids.get(name) is some(id) { return id }
  id = TokenId(@next_id)
  prove if @is_consistent() { not @has_name_for(id) }
  @next_id += 1
  @ids[name] = id
  id
}

// Frees the names that no token has. Ids aren't used again.
pub fn Catalog.forget_reserved(edit self) {
  claim every name: Name { @ids.get(name) == (old self).token(name) }
  claim identical(@themes, old @themes) and identical(@kinds, old @kinds)
  claim if (old self).is_consistent() and (old self).has_every_target() { @is_consistent() }

  @ids.retain((_, id) => @kinds.has(id))
}

pub fn Catalog.add_token(edit self, name: Name, kind: Kind) {
  if @token(name) is not none { fail Refusal.name_taken }
  if @kinds.size >= max_tokens { fail Refusal.too_many_tokens }
  id = @reserve(name)
  @kinds[id] = kind
}

pub fn Catalog.remove_token(edit self, name: Name) {
  id = @token(name) else fail Refusal.unknown_token
  @kinds.swap_remove(id)
  for _, edit theme in @themes { theme.definitions.swap_remove(id) }
}

// A reserved name is refused too, since whatever waits for that name would capture this token.
pub fn Catalog.rename_token(edit self, from: Name, to: Name) {
  claim succeeds == ((old self).token(from) is not none and not (old @ids).has(to))
  claim if succeeds {
    @token(to) == (old self).token(from) and @token(from) is none
  }

  claim every other: Name {
    if other != from and other != to { @token(other) == (old self).token(other) }
  }

  claim identical(@themes, old @themes) and identical(@kinds, old @kinds)
  claim every theme: Name {
    aliases.resolve(self, theme) == aliases.resolve(old self, theme)
  }

  id = @token(from) else fail Refusal.unknown_token
  if @ids.has(to) { fail Refusal.name_taken }
  @ids.swap_remove(from)
  @ids[to] = id
}

// With none, the theme goes back to what it inherits.
pub fn Catalog.define(edit self, token: Name, theme: Name, definition: Definition?) {
  proved require if definition is some(:alias(target)) { @has_name_for(target) }

  id = @token(token) else fail Refusal.unknown_token
  edit layer = @themes.get(theme) else fail Refusal.unknown_theme
  if definition is some(given) {
    layer.definitions[id] = given
  } else {
    layer.definitions.swap_remove(id)
  }
}

// ## Themes

pub fn Catalog.add_theme(edit self, name: Name, parent: Name) {
  if @themes.has(name) { fail Refusal.name_taken }
  if @themes.size >= max_themes { fail Refusal.too_many_themes }
  @themes[name] = Theme { parent }
}

pub fn Catalog.set_parent(edit self, name: Name, parent: Name) {
  if name == base { fail Refusal.base_is_fixed }
  edit theme = @themes.get(name) else fail Refusal.unknown_theme
  theme.parent = parent
}

// A missing parent's name is refused too, since its children would start to inherit from this
// theme.
pub fn Catalog.rename_theme(edit self, from: Name, to: Name) {
  claim if succeeds { renames_theme(old self, self, from, to) } else { identical(self, old self) }
  claim identical(@ids, old @ids) and identical(@kinds, old @kinds)

  if from == base { fail Refusal.base_keeps_name }
  if not @themes.has(from) { fail Refusal.unknown_theme }
  if @themes.has(to) { fail Refusal.name_taken }
  if @themes.any((_, theme) => theme.parent == to) { fail Refusal.name_is_awaited }

  @themes[to] = @themes.swap_remove(from) else panic("it was just found")
  for _, edit theme in @themes {
    if theme.parent == from { theme.parent = to }
  }
}

pub fn Catalog.remove_theme(edit self, name: Name) {
  if name == base { fail Refusal.base_is_fixed }
  if @themes.swap_remove(name) is none { fail Refusal.unknown_theme }
}
