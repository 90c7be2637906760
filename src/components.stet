// Component owners register the tokens that their components use.
part proofs/components

import error
import format
import json { Json }
import sql { Row }
import server/db { Page, Tx }
import server/http { Created }
import server/owned
import server/row
import server/verbs { Verbs }
import ./access { Login, Maintainer, Owner, Reader }
import ./aliases
import ./catalog { Catalog, Name, TokenId, base, max_themes }
import ./contrast { Ratio }
import ./drafts { Draft }
import ./faults { Need }
import ./history
import ./layers
import ./turns { InTurn }
import ./usage { Component, Pair, Usage }
import ./values { Kind }

const max_components = 1_000

pub fn add_routes(edit router: http.Router<Login>) {
  router.read("GET /components", list_components)
  router.query("GET /components/:id", show_component)
  turns.change(edit router, :addition, "POST /components", add_component)
  turns.change(edit router, :change, "PUT /components/:id", replace_component)
  turns.change(edit router, :change, "DELETE /components/:id", remove_component)
}

type ComponentName = Text where 1 <= it.char_count() <= 100
data NamedPair { text: Name, background: Name, surface: Name? = none, minimum: Ratio? = none }
type Pairs = List<NamedPair> where it.size <= 100
type Tokens = List<Name> where it.size <= 100
type Themes = List<Name> where 1 <= it.size <= max_themes

// A component as its owner writes it.
data Registration is Json {
  name: ComponentName,
  pairs: Pairs = [],
  colors: Tokens = [],
  sizes: Tokens = [],
  themes: Themes = [base],
}

data Summary is Json, Row { id: Int, owner_id: Int, name: Text }

fn list_components(_: Reader, paging: owned.Wanted<100>) -> Page<Summary> {
  db.page<Summary>(access.components(), "id", paging.page())
}

data Stored is Row { id: Int, owner_id: Int, name: ComponentName, usage: json.AsText<Usage> }

pub fn all(edit tx: Tx) -> List<Component> {
  var found = List<Component>()
  for stored in take tx.all<Stored>("select * from {access.components()} order by id") {
    found.push(Component { id: stored.id, name: take stored.name, usage: take stored.usage.value })
  }

  found
}

// Gives each component's themes the names that they have in the draft, which is being released.
pub fn rename_themes(edit tx: Tx, by: InTurn<Maintainer>, registered: [Component], draft: Draft) {
  for component in registered {
    themes = component.usage.themes_in(draft)
    if themes == component.usage.themes { continue }
    used = Usage { ..component.usage, themes }
    tx.must_change("""
      update {access.components_to_release(by)} set usage = {json.AsText(used)}
      where id = {component.id}
      """)
  }
}

data Details is Json { id: Int, owner_id: Int, registration: format.Flat<Registration> }

fn show_component(_: Reader, edit tx: Tx, id: Int) -> Details {
  stored = error.found(tx.find<Stored>(access.components(), id))
  (used, names) = (stored.usage.value, history.latest(edit tx).catalog.names())
  registration = Registration {
    name: stored.name,
    pairs: used.pairs.map(pair => NamedPair {
      text: names[pair.text],
      background: names[pair.background],
      surface: pair.surface.map(token => copy names[token]),
      minimum: pair.minimum,
    }),
    colors: used.colors.map(token => copy names[token]),
    sizes: used.sizes.map(token => copy names[token]),
    themes: used.themes.keys().sorted(),
  }

  Details { id, owner_id: stored.owner_id, registration: format.Flat(registration) }
}

data Added is Json, Row { id: Int }

fn add_component(owner: InTurn<Owner>, edit tx: Tx, new: Registration) -> Created<Added> {
  if row.required(tx.one<Int>("select count(*) from {access.components()}")) >= max_components {
    fail error.conflict(
      "there can't be more than {max_components} components",
      code: "too_many_components",
    )
  }

  if id_of(edit tx, new.name) is not none { fail name_taken() }
  used = new.usage(history.latest(edit tx).catalog)

  // Another write may have taken the name since, here and in `replace_component`.
  Created(
    tx.execute_one<Added>("""
      insert into {access.components_to_change(owner)} (owner_id, name, usage)
      values ({owner.caller.person.id}, {new.name}, {json.AsText(used)})
      on conflict (name) do nothing returning id
      """)
      else fail name_taken()
  )
}

// Someone else's component gets 404, here and in `remove_component`.
fn replace_component(owner: InTurn<Owner>, edit tx: Tx, id: Int, new: Registration) {
  rows = access.components_to_change(owner)
  _ = error.found(tx.find<Summary>(rows, id))
  if id_of(edit tx, new.name) is some(other) and other != id { fail name_taken() }
  used = new.usage(history.latest(edit tx).catalog)
  changed = tx.execute_and_count(
    "update {rows} set name = {new.name}, usage = {json.AsText(used)} where id = {id}"
  ) catch error.Error { cause: :duplicate(_), .. } {
    fail name_taken()
  }

  if changed == 0 { fail error.not_found() }
}

fn remove_component(owner: InTurn<Owner>, edit tx: Tx, id: Int) {
  tx.must_change("delete from {access.components_to_change(owner)} where id = {id}")
}

fn id_of(edit tx: Tx, name: Str) -> Int? {
  tx.one<Int>("select id from {access.components()} where name = {name}")
}

fn name_taken() -> error.Error {
  error.conflict("another component has that name", code: "name_taken")
}

spec fn Registration.can_use(self, released: Catalog, name: Name, kind: Kind) -> Bool {
  released.ids.get(name) is some(token)
    and released.kinds.get(token) == kind
    and @has_everywhere(released, token)
}

spec fn Registration.has_everywhere(self, released: Catalog, token: TokenId) -> Bool {
  opaque

  released.kinds.has(token) and every theme in @themes {
    layers.nearest(released.themes, theme, token, released.themes.size) is not none
  }
}

spec fn NamedPair.stands_for(self, pair: Pair, released: Catalog) -> Bool {
  released.ids.get(@text) == pair.text
    and released.ids.get(@background) == pair.background
    and if @surface is some(name) {
      pair.surface is some(token) and released.ids.get(name) == token
    } else {
      pair.surface is none
    }
}

fn NamedPair.has_colors_of(self, other: NamedPair) -> Bool {
  @text == other.text and @background == other.background and @surface == other.surface
}

// Each listing of the same colors gets the same answer, so they become one pair.
fn Registration.highest_minimum(self, pair: NamedPair) -> Ratio? {
  claim every other in @pairs {
    if other.has_colors_of(pair) and other.minimum is some(given) {
      result is some(highest) and highest >= given
    }
  }

  claim result is none
    or any other in @pairs { other.has_colors_of(pair) and other.minimum == result }

  @pairs.filter_map(other => if other.has_colors_of(pair) { other.minimum } else { none }).max()
}

fn Registration.usage(self, released: Catalog) -> Usage {
  claim succeeds
    == (every theme in @themes { released.themes.has(theme) }
      and every pair in @pairs {
        @can_use(released, pair.text, :color)
          and @can_use(released, pair.background, :color)
          and if pair.surface is some(name) { @can_use(released, name, :color) }
      }
      and every name in @colors { @can_use(released, name, :color) }
      and every name in @sizes { @can_use(released, name, :size) })

  // It holds just the themes and tokens that were named.
  claim if succeeds {
    every theme: Name { result.themes.has(theme) == @themes.has(theme) }
  }

  claim if succeeds {
    every pair: Pair {
      result.pairs.has(pair) == any named in @pairs {
        named.stands_for(pair, released) and pair.minimum == @highest_minimum(named)
      }
    }
  }

  claim if succeeds {
    every token: TokenId {
      result.colors.has(token) == any name in @colors { released.ids.get(name) == token }
        and result.sizes.has(token) == any name in @sizes { released.ids.get(name) == token }
    }
  }

  // Each has a value of the right kind wherever the component appears in a release.
  claim if succeeds and released.is_consistent() {
    every theme: Name {
      if usage.appears(result, released, theme)
          and faults.is_sound_by_itself(released, theme, aliases.resolve(released, theme)) {
        every need: Need {
          if usage.relies_on(result, need) {
            faults.gives(aliases.resolve(released, theme), need.token, need.kind)
          }
        }
      }
    }
  }

  defined = @defined_tokens(released)
  var used = Usage { pairs: Set(), colors: Set(), sizes: Set(), themes: Set.of(@themes) }
  for i, pair in @pairs {
    used.pairs.add(Pair {
      text: @usable(released, defined, pair.text, :color, "pairs[{i}].text"),
      background: @usable(released, defined, pair.background, :color, "pairs[{i}].background"),
      surface: if pair.surface is some(name) {
        @usable(released, defined, name, :color, "pairs[{i}].surface")
      } else {
        none
      },
      minimum: @highest_minimum(pair),
    })
  }

  for i, name in @colors {
    used.colors.add(@usable(released, defined, name, :color, "colors[{i}]"))
  }

  for i, name in @sizes {
    used.sizes.add(@usable(released, defined, name, :size, "sizes[{i}]"))
  }

  proof has_definitions(self, released, used)
  used
}

// Returns the tokens that each named theme defines or inherits, and fails if one isn't a theme.
fn Registration.defined_tokens(self, released: Catalog) -> Set<TokenId> {
  claim succeeds == every theme in @themes { released.themes.has(theme) }
  claim if succeeds {
    every token: TokenId { result.has(token) == @has_everywhere(released, token) }
  }

  var tokens = Set.of(released.kinds.keys())
  for i, theme in @themes {
    invariant every token: TokenId {
      tokens.has(token)
        == (released.kinds.has(token) and every done in @themes[..i] {
          layers.nearest(released.themes, done, token, released.themes.size) is not none
        })
    }

    if not released.themes.has(theme) {
      unknown = error.conflict("there's no theme of that name", code: "unknown_theme")
      fail error.with_field(unknown, "themes[{i}]")
    }

    definitions = layers.definitions_in(released.themes, theme)
    tokens.retain(token => definitions.has(token))
  }

  tokens
}

// In a release, whatever has a definition in a theme has a value there, and in the themes below it.
fn Registration.usable(
  self,
  released: Catalog,
  defined: Set<TokenId>,
  name: Name,
  kind: Kind,
  field: Str,
) -> TokenId {
  proved require every token: TokenId { defined.has(token) == @has_everywhere(released, token) }
  claim succeeds == @can_use(released, name, kind)
  claim if succeeds { released.ids.get(name) == result }

  token = released.token(name) else fail unusable(field, "there's no token of that name")
  if released.kinds[token] != kind { fail unusable(field, "that token is of the wrong kind") }
  if not defined.has(token) {
    fail unusable(field, "that token has no value in one of the component's themes")
  }

  token
}

fn unusable(field: Str, take reason: error.Sentence) -> error.Error {
  error.with_field(error.conflict(reason, code: "unusable_token"), field)
}
