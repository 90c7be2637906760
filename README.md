# Design Token Aliases

An HTTP service on Postgres that resolves named colors and sizes through aliases and layered themes, and shows which components an edit would change or make unreadable.

Designers propose edits, component owners register the tokens that they use, and maintainers read a proposal's report and release it.

## Running it
It needs Postgres 14 or later. `stet build` writes tmp/main, and `stet release` writes a build for shipping to out/.

    export ADMIN_KEY=$(openssl rand -hex 16)
    kit/bin/with-database tmp/main &

That serves http://127.0.0.1:8080 on a development database. To use your own, set `DATABASE_URL` and run the program itself, which creates its tables. `HOST` and `PORT` say where it listens, and `HOSTS` lists the names that it answers to.

    api() { path=$1; shift; curl -s "127.0.0.1:8080$path" -H "Authorization: Bearer $ADMIN_KEY" "$@"; echo; }

    api /proposals --json '{"title": "First tokens", "edits": [
      {"op": "add_token", "token": "brand", "kind": "color", "value": "#2d3277"},
      {"op": "add_token", "token": "button.text", "kind": "color", "value": "#fff"},
      {"op": "add_token", "token": "button.fill", "kind": "color", "value": "{brand}"},
      {"op": "add_theme", "theme": "carnaval"}]}'
    api /proposals/1/release --json '{"over": 0}'
    api /components --json '{"name": "Button", "pairs": [
      {"text": "button.text", "background": "button.fill", "minimum": 4.5}]}'

    api /proposals --json '{"title": "Yellow for Carnaval", "edits": [
      {"op": "set_value", "token": "brand", "theme": "carnaval", "value": "#ffe600"}]}'
    api /proposals/2/report

The report shows that `button.fill` changes along with `brand`, and that the Button becomes unreadable, which stops the release:

    {"over": 1, "threshold": 4.50, "is_releasable": false,
     "faults": {"total": 0, "items": []},
     "renames": [],
     "theme_renames": [],
     "changes": {"total": 2, "items": [
       {"theme": "carnaval", "token": "brand", "before": "#2d3277", "after": "#ffe600"},
       {"theme": "carnaval", "token": "button.fill", "before": "#2d3277", "after": "#ffe600"}]},
     "low_contrast": {"total": 1, "items": [
       {"theme": "carnaval", "component": "Button", "text": "button.text", "background": "button.fill",
        "surface": null, "minimum": 4.50, "ratio": 1.26, "ratio_before": 11.44, "is_worse": true}]},
     "regressions": {"total": 1, "items": [
       {"theme": "carnaval", "component": "Button", "text": "button.text", "background": "button.fill",
        "surface": null, "minimum": 4.50, "ratio": 1.26, "ratio_before": 11.44, "is_worse": true}]},
     "components": [
       {"id": 1, "name": "Button", "changed_in": ["carnaval"], "unreadable_in": ["carnaval"], "broken_in": []}],
     "unused": []}

### Upgrading
**There's no going back.** Once this build has opened a database, every earlier build refuses to start on it. But a copy that's already running goes on. It releases by its own older rules, which may ignore minimums, and it doesn't take turns with this build's releases and writes. So don't run the two side by side:

1. Stop every copy of the earlier build.
2. Back up the database. Restoring that is the only way back, and loses whatever was written since.
3. Start this build, which updates the database by itself.

## Routes
Each takes a bearer key. `ADMIN_KEY` is a maintainer's, and a maintainer may do whatever another role may.

| Route | Who | What |
|-|-|-|
| `GET`, `POST /accounts` | maintainer | `{name, role}`, where the role is `designer`, `component_owner` or `maintainer` |
| `POST /accounts/:id/key` | maintainer | Makes a key, and ends the last one. For the admin, change `ADMIN_KEY` instead |
| `POST /proposals` | designer | `{title, edits}`. A proposal can't be changed afterward |
| `GET /proposals`, `/proposals/:id` | any role | The list takes `?status=open`, `closed` or `released` |
| `POST /proposals/:id/close` | its author | Withdraws it. Another designer gets 404 |
| `GET /proposals/:id/report` | any role | Compares an open proposal with the latest release |
| `GET /report` | any role | The low pairs and unused tokens of the latest release |
| `POST /proposals/:id/release` | maintainer | `{over}`, from the report, and optionally `accept` and `reason`. It's refused if another release has come since |
| `GET /releases`, `/releases/:version` | any role | The tokens and themes as they were written. The version may be `latest`, and 0 is empty |
| `GET /releases/:version/themes/:theme` | any role | Each token's resolved value |
| `GET /releases/:version/exceptions` | any role | `{version, reason, accepted_by, items}`: the regressions that were accepted for it |
| `POST /components` | component owner | `{name, pairs: [{text, background, surface, minimum}], colors, sizes, themes}`, naming released tokens and themes |
| `PUT`, `DELETE /components/:id` | its owner | Replaces or removes it. Another owner gets 404 |
| `GET /components`, `/components/:id` | any role | Shows its tokens and themes under their latest names, with the themes sorted |

`GET /healthz` needs no key. A list comes 100 at a time, so pass its `next` as `?after=`. A write may have an `idempotency-key` header, which makes it safe to retry, though a repeated request for a key makes a new one. An error is `{error, code, field}`, and a 409's code is `edit_refused`, `has_faults`, `has_regressions`, `stale_review`, `not_open`, `unknown_theme`, `unusable_token`, `name_taken`, `too_many_components` or `key_is_a_setting`.

### Edits
They're made in order, but an alias or a theme may come before what it points to. The theme `base` is always there, and is the default for a `theme` or a `parent` in brackets.

| `op` | Fields |
|-|-|
| `add_token` | `token`, `kind` (`color` or `size`), and optionally its `value` in base |
| `rename_token` | `token`, `to` |
| `remove_token` | `token` |
| `set_value` | `token`, [`theme`], `value` |
| `unset_value` | `token`, [`theme`], which then inherits it |
| `add_theme`, `set_parent` | `theme`, [`parent`] |
| `rename_theme` | `theme`, `to` |
| `remove_theme` | `theme` |

A renamed theme keeps its own values, its parent, its children and the components that name it. Later edits use the new name, and may give the old one to another theme. Earlier releases keep the old name. `base` can't be renamed, and `to` can't be the name of a theme, or of a theme's missing parent.

A theme that's added under the name that one was removed by is that theme again, without its own values. And if a proposal ends with a released theme gone and a new one under its released name, they're the same theme, whatever edits led there. Either way it's compared with itself, and a component that names it stays in it.

A value is a hex color (`#fff`, `#2d3277`, `#00000080`), a size (`16px`, `1.5rem`, `-0.02em`, with up to four places) or an alias (`{brand}`). A name is up to 100 ASCII letters, digits, dots, dashes and underscores, and starts with a letter or a digit.

### Pairs
A pair may have a `minimum`, from 1 to 21 with up to two places, and may be registered while it's below that. It may have a `surface`, the color token behind its background. Pairs with the same three tokens count once, with the highest minimum given, and read back without the fields that they lack.

Its ratio is WCAG 2's, rounded down. The background is painted over the surface, and then the text over that. A translucent background can't be measured unless it has an opaque surface, and its ratio is then null.

### Seasonal components
A component's `themes` are 1 to 32 names, and `["base"]` by default, even in a `PUT`. It *appears* in those themes and in all that inherit from them, and is checked only there.

    {"name": "Banner", "pairs": [{"text": "white", "background": "red"}], "themes": ["natal"]}

Each theme has to be in the latest release (`unknown_theme`), and each token needs a value of the right kind in each of them, the theme's own or inherited (`unusable_token`). A theme can't be removed while a component names it. If it's renamed, the component follows it.

### Reports
- `is_releasable` is true if there are no faults and no regressions.
- `faults` always refuse the release: `alias_loop`, `missing_target`, `wrong_kind`, `theme_loop`, `missing_parent`, or `missing_theme` for a removed theme that a component names.
- `renames` has a `{from, to}` for each released token that's still there under another name, and `theme_renames` has one for each such theme. Both are sorted by `from`.
- `changes` are the resolved values that differ, with null for no value. Here and in the other lists, a renamed token or theme is compared with itself, under its new name. One that ends up removed is listed under its released name. If another has taken that name, each has its own lines, even identical ones, and the removed one's come first.
- `low_contrast` has, for each theme where a component appears, every pair that's below its minimum, or below 4.5 if it has none. With `?threshold=`, which is from 1 to 21, every pair goes by that instead. A pair that can't be measured is always listed. In a new theme, `ratio_before` and `is_worse` go by the nearest ancestor that the release has.
- `regressions` has the pairs with a minimum that are worse, and end below it or can't be measured. Its lines are like those of `low_contrast`, and `?threshold=` has no effect on it.
- `components` are those that the proposal affects. `unreadable_in` lists the themes where a pair gets worse and ends low. A component has no values where it doesn't appear. So it's changed where it starts or stops appearing, and where it starts, its low pairs are worse, with a null `ratio_before`, unless the theme is new and it appeared in that ancestor. It's broken in a theme that it names and the proposal removes.
- `unused` are the tokens that no component reaches. A token is used if a component lists it, or a used token has an alias to it in any theme. The latest release's can all be removed in one proposal, though not always one by one.

`faults`, `changes`, `low_contrast` and `regressions` each give their `total` and the first 1,000 items. For others, pass `?offset=` and `?limit=`, which is at most 10,000.

### Accepting regressions
A release with regressions gets `has_regressions`, after the checks for `stale_review` and `has_faults`. They're judged by the components as they are at that moment. To release it anyway, copy each line of `regressions` whole into `accept`, in any order, and give a `reason` of 1 to 500 characters.

    {"over": 1, "accept": [{"theme": "carnaval", "component": "Button", …}], "reason": "Only for one week"}

Other lines are ignored. The release keeps its regressions, the reason and the maintainer's id as its exceptions, which never change. If it had none, `items` is empty and the other two are null. A pair that gets worse again is a regression again.

The request has to fit in 2 MB, which is about 12,000 lines with short names, and 3,000 with names of 100 ASCII characters. A proposal with more regressions than that can't be accepted, so split it or lower the minimums.

### Writing during a release
A release waits for the writes to components that are under way. One that comes later waits for the release, and is then checked against it. Reads don't wait for either. Each copy of the service gives six of its 16 connections at most to releases and those writes, so keep `SQL_POOL` well above that. The rest of them queue, and get 503 after 25 seconds.

### Limits
There may be 5,000 tokens, 32 themes and 1,000 components, each with 100 pairs, 100 other colors, 100 sizes and 32 themes. A proposal may be 2 MB, and so may a request to release one. With all of those reached, and a surface and a minimum on every pair, a report or a release took up to 2 seconds, or 2.5 for a release that renamed every theme. It took about one if most components named one theme and had no minimums.

Accounts have no quotas, so one account can store any number of proposals, ask for any number of reports, or take all 1,000 components. At the largest size, with no surfaces or minimums, 300 reports at once took 7.7 GB. To cap the service's memory, set `STET_MEMORY`, as in `STET_MEMORY=1G`, and requests that don't fit get 503. Otherwise the cap is the container's limit, or all of the machine's memory.

## What's proved, and what's tested
Here a *catalog* is a set of tokens and themes, and a *draft* is the catalog that a proposal's edits make from the latest release. A draft is *approved* if it has no faults, though its regressions can still stop it.

Proved, for every catalog, of calls that don't panic:
- **Aliases.** A token resolves to just what you'd get by following its aliases one at a time, looking up each step in the requested theme and then through its parents. It's called a loop only if that never ends. A theme's values are listed under their own tokens' names, with none left out.
- **Names.** No two names stand for one token, and each token and each alias's target has a name. Aliases and components hold a token by its id, which never goes to another token. That's true of the empty catalog, and each edit and each approval keeps it true.
- **Edits.** An edit is refused only for an unknown token or theme, a taken name, moving, renaming or removing `base`, or a limit. For a token's rename, a name that the proposal has removed or pointed an alias at is taken too, and for a theme's, so is that of a missing parent. Otherwise it does what it says. A proposal's edits are made in order, and leave alone every token, value and theme that they aren't about, except that a renamed theme's children follow it.
- **Renames.** Renaming a token changes no resolved value in any theme. The new name stands for the same token, and other names for what they did.
- **Renamed themes.** Renaming a theme changes no resolved value in it or in any other, and each component appears in the same themes as it did. A report compares a released theme with itself under the name that it ends with, or else as removed. If a proposal renames no theme, each is compared with the released one of its name. So is any theme whose name is there before and after, and isn't in `theme_renames`. Once a component is given its themes' new names, it appears in just the themes where the release checked it.
- **Releases.** A draft is approved exactly when no theme has a loop, a missing target or parent, or a value of the wrong kind, each theme that a component names exists, and each of a component's tokens has a value of the right kind wherever it appears. What's sent to the database has that draft's tokens, names and values, including every token that a component uses. It's made from the proposal that was asked for, on top of the version in `over`.
- **Regressions.** An approved draft goes ahead exactly when each of its regressions is in `accept`. Just those regressions are sent to the database, with the maintainer and the reason. They're the same lines as a report's, on the same release, proposal and components. A pair with a minimum is always a regression if its ratio in a theme falls and ends below that minimum, or can no longer be measured. It's never one without a minimum. Where its component already appeared, it's never one if it keeps its colors or its ratio doesn't fall.
- **Components.** A registration's themes and tokens are accepted exactly when each theme exists, and each token is of the right kind and is defined or inherited in each of those themes. It then holds just the themes and tokens that were named, each pair with the highest minimum given for its three names, and in a release with no faults, each token has a value of that kind wherever the component appears.
- **Reports.** `is_releasable` is true exactly when the draft would be approved and no regressions are counted. `renames`, `theme_renames`, `unused` and `components` have all that they should and nothing else, and every `to` in `renames` is a token of the draft. `changes` gives a removed token its released name. Each line of `changes`, `low_contrast`, `regressions` and `faults` is true, down to a fault's problem, and each `total` counts all that there are. If one of those four has as many items as its `total`, none is missing, and only `offset` and `limit` make it shorter. A component has values and low pairs just where it appears, by the release's parents before and the proposal's after. In a new theme, a pair's "before" is that of the nearest released ancestor. The route returns that report, on what it loaded and at the caller's threshold.
- **Unused tokens.** A token is called unused exactly when no chain of aliases, in any mix of themes, leads to it from one that a component lists. Without all of those, a theme that had no faults still has none, and each token that a component lists has the value that it had.
- **Contrast.** Any text on an opaque background gets a ratio from 1 to 21, and 1 if it's fully transparent or the background's own color. A pair can be measured exactly when its background or its surface is opaque, and an opaque background hides its surface. Where its component appears both before and after, a pair is worse if its ratio falls or can no longer be measured, and isn't if it keeps its colors or its ratio doesn't fall. Where the component starts to appear, a low pair is worse even if no color changes.
- **Roles.** Only a designer or a maintainer is let in as a designer, and likewise for a component owner.

Where `renames` or `theme_renames` shows that a name has moved, those rules follow the token or theme, and not the name. If such a rename lets another theme take the name `natal`, an app that asks for `natal` can get lower contrast with no regression.

Where those proofs stop, and tests take over:
- **The database.** The proofs about names, edits, components and values by name take for granted that a loaded catalog is one that was approved and saved. Saving and loading the right rows, checking a registration against the latest release, and reading and writing JSON, are tested by running generated histories through the whole server and a plain model.
- **The rest of a report:** the order of the lines, that none is repeated, and which lines are on each page. Whole reports are compared with the model, and pages with whole reports.
- **Which removed theme comes back** when its name is added again after renames. Long runs of theme edits are compared with the model.
- **A pair that couldn't be measured before.** Whether it's worse once its colors change, and so whether it stops a release, is only tested.
- **Writing a renamed theme's name into each component** that names it, which the generated histories and two of the races cover.
- **Accepting and recording:** reading the lines of `accept`, asking for a reason, the order of a release's exceptions, and saving and showing them. In the generated histories, each line of a report's regressions is needed, and together they're enough.
- **Removing the unused tokens by a proposal,** from its edits to its report, is tested on generated releases. Which code and field a refused registration gets is tested too.
- **The ratio itself,** which is compared with WCAG's formula for generated colors at every opacity, painting a background over its surface, which is compared with the model, and reading colors and sizes.
- **Signing in, which role each route asks for, and whose rows it may change.** Each route is tried as each role, and as a colleague in the same role, and each write with a key that's replaced partway through it.
- **Races.** That a release is judged by the components as they are when it's saved rests on locks, and is only tested. Fifteen pairs of requests are each tried at every head start, one database round trip at a time, and in a sample of task orders. Releases are run among endless writes to components, and reads among a crowd of waiting ones. Retries, restarts and upgrading have examples.
- **Panics and the largest sizes,** by generated requests, and on the built program (test/largest.py).

Checked by the database on every write: a release and its exceptions are never changed or deleted, it has a reason exactly when it has exceptions, no version or proposal is released twice, a proposal that's closed or released stays so, and no key is stored for the admin.
