# Design Token Aliases

An HTTP service on Postgres that resolves named colors and sizes through aliases and layered themes, and shows which components an edit would change or make unreadable.

Designers propose edits, component owners register the tokens that they use, and maintainers read a proposal's report and release it.

## Running it
It needs Postgres 14 or later. `stet build` writes tmp/main, and `stet release` writes a build for shipping to out/.

    export ADMIN_KEY=$(openssl rand -hex 16)
    kit/bin/with-database tmp/main &

That serves http://127.0.0.1:8080 on a development database. To use your own, set `DATABASE_URL` and run the program itself, which creates its tables. `HOST` and `PORT` say where it listens, and `HOSTS` lists the names that it answers to.

    api() { path=$1; shift; curl -s "127.0.0.1:8080$path" -H "Authorization: Bearer $ADMIN_KEY" "$@"; echo; }

    api /proposals --json '{"title": "First tokens", "edits": [
      {"op": "add_token", "token": "brand", "kind": "color", "value": "#2d3277"},
      {"op": "add_token", "token": "button.text", "kind": "color", "value": "#fff"},
      {"op": "add_token", "token": "button.fill", "kind": "color", "value": "{brand}"},
      {"op": "add_theme", "theme": "carnaval"}]}'
    api /proposals/1/release --json '{"over": 0}'
    api /components --json '{"name": "Button", "pairs": [{"text": "button.text", "background": "button.fill"}]}'

    api /proposals --json '{"title": "Yellow for Carnaval", "edits": [
      {"op": "set_value", "token": "brand", "theme": "carnaval", "value": "#ffe600"}]}'
    api '/proposals/2/report?threshold=4.5'

The report shows that `button.fill` changes along with `brand`, and that the Button becomes unreadable:

    {"over": 1, "threshold": 4.50, "is_releasable": true,
     "faults": {"total": 0, "items": []},
     "renames": [],
     "changes": {"total": 2, "items": [
       {"theme": "carnaval", "token": "brand", "before": "#2d3277", "after": "#ffe600"},
       {"theme": "carnaval", "token": "button.fill", "before": "#2d3277", "after": "#ffe600"}]},
     "low_contrast": {"total": 1, "items": [
       {"theme": "carnaval", "component": "Button", "text": "button.text", "background": "button.fill",
        "ratio": 1.26, "ratio_before": 11.44, "is_worse": true}]},
     "components": [
       {"id": 1, "name": "Button", "changed_in": ["carnaval"], "unreadable_in": ["carnaval"], "broken_in": []}],
     "unused": []}

## Routes
Each takes a bearer key. `ADMIN_KEY` is a maintainer's, and a maintainer may do whatever another role may.

| Route | Who | What |
|-|-|-|
| `GET`, `POST /accounts` | maintainer | `{name, role}`, where the role is `designer`, `component_owner` or `maintainer` |
| `POST /accounts/:id/key` | maintainer | Makes a key, and ends the last one. For the admin, change `ADMIN_KEY` instead |
| `POST /proposals` | designer | `{title, edits}`. A proposal can't be changed afterward |
| `GET /proposals`, `/proposals/:id` | any role | The list takes `?status=open`, `closed` or `released` |
| `POST /proposals/:id/close` | its author | Withdraws it. Another designer gets 404 |
| `GET /proposals/:id/report` | any role | Compares an open proposal with the latest release |
| `GET /report` | any role | The low pairs and unused tokens of the latest release |
| `POST /proposals/:id/release` | maintainer | `{over}`, from the report. It's refused if another release has come since |
| `GET /releases`, `/releases/:version` | any role | The tokens and themes as they were written. The version may be `latest`, and 0 is empty |
| `GET /releases/:version/themes/:theme` | any role | Each token's resolved value |
| `POST /components` | component owner | `{name, pairs: [{text, background}], colors, sizes, themes}`, naming released tokens and themes |
| `PUT`, `DELETE /components/:id` | its owner | Replaces or removes it. Another owner gets 404 |
| `GET /components`, `/components/:id` | any role | Shows its tokens under their latest names, and its themes sorted |

`GET /healthz` needs no key. A list comes 100 at a time, so pass its `next` as `?after=`. A write may have an `idempotency-key` header, which makes it safe to retry, though a repeated request for a key makes a new one. An error is `{error, code, field}`, and a 409's code is `edit_refused`, `has_faults`, `stale_review`, `not_open`, `unknown_theme`, `unusable_token`, `name_taken`, `too_many_components` or `key_is_a_setting`.

### Edits
They're made in order, but an alias or a theme may come before what it points to. The theme `base` is always there, and is the default for a `theme` or a `parent` in brackets.

| `op` | Fields |
|-|-|
| `add_token` | `token`, `kind` (`color` or `size`), and optionally its `value` in base |
| `rename_token` | `token`, `to` |
| `remove_token` | `token` |
| `set_value` | `token`, [`theme`], `value` |
| `unset_value` | `token`, [`theme`], which then inherits it |
| `add_theme`, `set_parent` | `theme`, [`parent`] |
| `remove_theme` | `theme` |

A value is a hex color (`#fff`, `#2d3277`, `#00000080`), a size (`16px`, `1.5rem`, `-0.02em`, with up to four places) or an alias (`{brand}`). A name is up to 100 ASCII letters, digits, dots, dashes and underscores, and starts with a letter or a digit.

### Seasonal components
A component's `themes` are 1 to 32 names, and `["base"]` by default, even in a `PUT`. It *appears* in those themes and in all that inherit from them, and is checked only there.

    {"name": "Banner", "pairs": [{"text": "white", "background": "red"}], "themes": ["natal"]}

Each theme has to be in the latest release (`unknown_theme`), and each token needs a value of the right kind in each of them, the theme's own or inherited (`unusable_token`). A theme can't be removed while a component names it.

### Reports
- `faults` are what would refuse the release: `alias_loop`, `missing_target`, `wrong_kind`, `theme_loop`, `missing_parent`, or `missing_theme` for a removed theme that a component names.
- `changes` are the resolved values that differ, with null for no value. A renamed token is compared with itself, under its new name.
- `low_contrast` has, for each theme where a component appears, every pair whose WCAG 2 ratio is below `?threshold=`, which is from 1 to 21 and is 4.5 by default. Ratios are rounded down. Translucent text is painted over its background. A translucent background can't be measured, so its pair is always listed, with a null ratio.
- `components` are those that the proposal affects. `unreadable_in` lists the themes where a pair gets worse and ends below the threshold. A component has no values where it doesn't appear. So it's changed where it starts or stops appearing, and where it starts, its low pairs are worse, with a null `ratio_before`. It's broken in a theme that it names and the proposal removes.
- `unused` are the tokens that no component reaches. A token is used if a component lists it, or a used token has an alias to it in any theme. The latest release's can all be removed in one proposal, though not always one by one.

`faults`, `changes` and `low_contrast` each give their `total` and the first 1,000 items. For others, pass `?offset=` and `?limit=`, which is at most 10,000.

### Limits
There may be 5,000 tokens, 32 themes and 1,000 components, each with 100 pairs, 100 other colors, 100 sizes and 32 themes. A proposal may be 2 MB. With all of those reached, a report or a release took about 1.3 seconds, and under one if the components named one theme each.

Accounts have no quotas, so one account can store any number of proposals, ask for any number of reports, or take all 1,000 components. At the largest size, 300 reports at once took 7.7 GB. To cap the service's memory, set `STET_MEMORY`, as in `STET_MEMORY=1G`, and requests that don't fit get 503. Otherwise the cap is the container's limit, or all of the machine's memory.

## What's proved, and what's tested
Proved, for every catalog, of calls that don't panic:
- **Aliases.** A token resolves to just what you'd get by following its aliases one at a time, looking up each step in the requested theme and then through its parents. It's called a loop only if that never ends. A theme's values are listed under their own tokens' names, with none left out.
- **Names.** No two names stand for one token, each token and each alias's target has a name, and a token's id never goes to another once its name is freed. That's true of the empty catalog, and each edit and each approval keeps it true.
- **Edits.** An edit is refused only for an unknown token or theme, a taken name, moving or removing `base`, or a limit. For a rename, a name that the proposal has removed or pointed an alias at is taken too. Otherwise it does what it says. A draft is what a proposal's edits make, one after another, and they leave alone every token, definition and theme that they aren't about.
- **Renames.** Renaming a token changes no resolved value in any theme. The new name stands for the same token, and other names for what they did.
- **Releases.** A draft is approved exactly when no theme has a loop, a missing target or parent, or a value of the wrong kind, each theme that a component names exists, and each of a component's tokens has a value of the right kind wherever it appears. What's passed on to be saved has the draft's tokens, names and values, and still names each component's tokens. The route saves only that, made from the proposal that was asked for, on top of the version in `over`.
- **Components.** A registration's themes and tokens are accepted exactly when each theme exists, and each token is of the right kind and is defined or inherited in each of those themes. It then holds just the themes and tokens that were named, and in a release with no faults, each token has a value of that kind wherever the component appears.
- **Reports.** `is_releasable` is true exactly when the draft would be approved. `renames`, `unused` and `components` have all that they should and nothing else. Each line of `changes`, `low_contrast` and `faults` is true, down to a fault's problem, and each `total` counts all that there are. If one of those three has as many items as its `total`, none is missing, and only `offset` and `limit` make it shorter. A component has values and low pairs just where it appears, by the release's parents before and the proposal's after. The route returns that report, on what it loaded and at the caller's threshold.
- **Unused tokens.** A token is called unused exactly when no chain of aliases, in any mix of themes, leads to it from one that a component lists. Without all of those, a theme that had no faults still has none, and each token that a component lists has the value that it had.
- **Contrast.** Any text on an opaque background gets a ratio from 1 to 21, and 1 if it's fully transparent or the background's own color. A pair that drops below the threshold always counts as worse, and one whose colors stay the same never does. If both ratios are known, it's worse exactly when the new one is lower.
- **Roles.** Only a designer or a maintainer is let in as a designer, and likewise for a component owner.

Where those proofs stop, and tests take over:
- **The database.** The proofs about names, edits, components and values by name take for granted that a loaded catalog is one that was approved and saved. Saving and loading the right rows, checking a registration against the latest release, and reading and writing JSON, are tested by running generated histories through the whole server and a plain model.
- **The rest of a report:** the order of the lines, that none is repeated, which lines are on each page, and whether a pair is worse if it was already low and one of its ratios can't be measured. Whole reports are compared with the model, and pages with whole reports.
- **Removing the unused tokens by a proposal,** from its edits to its report, is tested on generated releases. Which code and field a refused registration gets is tested too.
- **The ratio itself,** which is compared with WCAG's formula for generated colors at every opacity, and reading colors and sizes.
- **Signing in, which role each route asks for, and whose rows it may change.** Each route is tried as each role, and as a colleague in the same role, and each write with a key that's replaced partway through it.
- **Races.** Nine pairs of requests are each tried at every head start, one database round trip at a time, and in a sample of task orders. Retries and restarts have examples.
- **Panics and the largest sizes,** by generated requests, and on the built program (test/largest.py).

Checked by the database on every write: a release is never changed or deleted, no version or proposal is released twice, a proposal that's closed or released stays so, and no key is stored for the admin.
