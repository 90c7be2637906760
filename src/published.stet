// Shows what has been released: each version's definitions, its values in a theme, and the
// regressions that were accepted for it.
import error
import json { Json }
import sql { Row }
import server/db { Page, Tx }
import server/http
import server/owned
import server/verbs { Verbs }
import ./access { Login, Reader }
import ./aliases
import ./catalog { Catalog, Name, Names, TokenId }
import ./edits { Written }
import ./history { Exceptions, Release }
import ./values { Kind, Value }

pub fn add_routes(edit router: http.Router<Login>) {
  router.read("GET /releases", list_releases)
  router.query("GET /releases/:version", show_definitions)
  router.query("GET /releases/:version/themes/:theme", show_values)
  router.query("GET /releases/:version/exceptions", show_exceptions)
}

data Summary is Json, Row {
  version: Int,
  proposal_id: Int,
  maintainer_id: Int,
  released_at: Moment,
}

fn list_releases(_: Reader, paging: owned.Wanted<100>) -> Page<Summary> {
  db.page<Summary>(access.releases(), "version desc", paging.page())
}

type Version = latest | numbered(Int)

// Anything that isn't a number or "latest" gets 404.
fn read_version(text: Str) -> Version {
  if text == "latest" { :latest } else { :numbered(error.found(text.to_int())) }
}

fn find_release(edit tx: Tx, version: Str) -> Release {
  match read_version(version) {
    :latest => history.latest(edit tx)
    :numbered(number) => error.found(history.numbered(edit tx, number))
  }
}

fn show_exceptions(_: Reader, edit tx: Tx, version: Str) -> Exceptions {
  wanted = match read_version(version) {
    :latest => history.latest_version(edit tx)
    :numbered(number) => number
  }

  error.found(history.exceptions_of(edit tx, wanted))
}

data ThemeView { parent: Name?, values: Map<Name, Written> }
ThemeView is Json { writes_null = true }

data Definitions is Json { version: Int, tokens: Map<Name, Kind>, themes: Map<Name, ThemeView> }

fn show_definitions(_: Reader, edit tx: Tx, version: Str) -> Definitions {
  release = find_release(edit tx, version)
  names = release.catalog.names()
  var themes = Map<Name, ThemeView>()
  for name in release.catalog.themes.keys().sorted() {
    theme = release.catalog.themes[name]
    written =
      keyed_by_name(theme.definitions, names, definition => edits.written(definition, names))
    themes[name] = ThemeView { parent: theme.parent, values: written }
  }

  Definitions {
    version: release.version,
    tokens: keyed_by_name(release.catalog.kinds, names, kind => kind),
    themes,
  }
}

data Values is Json { version: Int, theme: Name, values: Map<Name, Value> }

fn show_values(_: Reader, edit tx: Tx, version: Str, theme: Name) -> Values {
  claim if succeeds {
    result.theme == theme and any find_release(_, asked) returned found {
      asked == version
        and result.version == found.version
        and result.values == named_values(found.catalog, theme)
    }
  }

  release = find_release(edit tx, version)
  if not release.catalog.themes.has(theme) { fail error.not_found() }
  Values { version: release.version, theme, values: named_values(release.catalog, theme) }
}

fn named_values(released: Catalog, theme: Name) -> Map<Name, Value> {
  // A name has its own token's value, and no value is left out.
  spec resolved = aliases.resolve(released, theme)
  claim if released.is_consistent() {
    every name: Name {
      if released.ids.get(name) is some(token) and resolved.get(token) is some(:value(value)) {
        result.get(name) == value
      } else {
        not result.has(name)
      }
    }
  }

  keyed_by_name(aliases.resolve(released, theme), released.names(), outcome => {
    :value(value) = outcome else panic("a release has no faults")
    value
  })
}

// The result is in order of name.
fn keyed_by_name<T, U>(by_id: Map<TokenId, T>, names: Names, show: fn(T) -> U) -> Map<Name, U> {
  var entries = by_id.map((id, item) => (copy names[id], show(item)))
  entries.sort_by(entry => entry.0[..])
  Map.of_pairs(entries)
}
