# Design Token Aliases

This is an HTTP service that keeps the colors and sizes of a design system. Before a change is released, it shows which components the change would alter, break or make hard to read.

## The ideas
- A **token** is a name for a color or a size, such as `brand` for `#2d3277`.
- An **alias** is a token's value that points to another token. If `button.fill` is `{brand}`, it changes whenever `brand` does. To *resolve* a token is to follow its aliases to a color or a size.
- A **theme**, such as `dark` or `carnaval`, gives some tokens other values, and inherits the rest from its parent theme. The theme `base` is always there, and has no parent. Every step of an alias is looked up in the theme that you asked for first, and then in its parents.
- A **component**, such as a button, lists the tokens that it uses.
- A **pair** is a text color and the background that a component shows it on. Its contrast **ratio** runs from 1, which is invisible, to 21, which is black on white. A pair may have a **minimum** ratio.

Component owners register their components. Designers write **proposals**, which are lists of edits to tokens and themes. A maintainer reads a proposal's **report**, and makes it the next numbered **release**, from which apps read their values.

Two things stop a release. A **fault**, such as a loop of aliases, always does. A **regression** is a pair that gets worse and ends below its minimum, and it stops the release unless the maintainer accepts it.

## Trying it
You need Stet, Postgres, openssl and curl 7.82 or later. From the project's top, this builds the service and starts it at http://127.0.0.1:8080, on a development database that it keeps for next time. The example expects that database to be empty.

    stet build
    export ADMIN_KEY=$(openssl rand -hex 16)
    kit/bin/with-database tmp/main &
    until curl -s -o /dev/null 127.0.0.1:8080/healthz; do sleep 1; done

    api() { route=$1; shift; curl -s "127.0.0.1:8080$route" -H "Authorization: Bearer $ADMIN_KEY" "$@"; echo; }

Release three tokens and a theme, on top of the empty release 0. Then register a button that needs a ratio of 4.5.

    api /proposals --json '{"title": "First tokens", "edits": [
      {"op": "add_token", "token": "brand", "kind": "color", "value": "#2d3277"},
      {"op": "add_token", "token": "button.text", "kind": "color", "value": "#fff"},
      {"op": "add_token", "token": "button.fill", "kind": "color", "value": "{brand}"},
      {"op": "add_theme", "theme": "carnaval"}]}'
    api /proposals/1/release --json '{"over": 0}'
    api /components --json '{"name": "Button", "pairs": [
      {"text": "button.text", "background": "button.fill", "minimum": 4.5}]}'

Now propose a yellow brand for Carnaval, and ask what that would do.

    api /proposals --json '{"title": "Yellow for Carnaval", "edits": [
      {"op": "set_value", "token": "brand", "theme": "carnaval", "value": "#ffe600"}]}'
    api /proposals/2/report

The report comes on one line, and is spread out here. It shows that `button.fill` changes along with `brand`, and that the button's white text becomes unreadable, which would stop the release.

    {"over": 1, "threshold": 4.50, "is_releasable": false,
     "faults": {"total": 0, "items": []},
     "renames": [],
     "theme_renames": [],
     "changes": {"total": 2, "items": [
       {"theme": "carnaval", "token": "brand", "before": "#2d3277", "after": "#ffe600"},
       {"theme": "carnaval", "token": "button.fill", "before": "#2d3277", "after": "#ffe600"}]},
     "low_contrast": {"total": 1, "items": [
       {"theme": "carnaval", "component": "Button", "text": "button.text", "background": "button.fill",
        "surface": null, "minimum": 4.50, "ratio": 1.26, "ratio_before": 11.44, "is_worse": true}]},
     "regressions": {"total": 1, "items": [
       {"theme": "carnaval", "component": "Button", "text": "button.text", "background": "button.fill",
        "surface": null, "minimum": 4.50, "ratio": 1.26, "ratio_before": 11.44, "is_worse": true}]},
     "components": [
       {"id": 1, "name": "Button", "changed_in": ["carnaval"], "unreadable_in": ["carnaval"], "broken_in": []}],
     "unused": []}

When you're done, `kill $!` stops the service.

## Routes
Every route but `GET /healthz` takes an account's key as a bearer token. `ADMIN_KEY` is the key of the first account, the admin, who is a maintainer. A maintainer may do whatever another role may.

| Route | Who | What |
|-|-|-|
| `GET`, `POST /accounts` | maintainer | `{name, role}`, where the role is `designer`, `component_owner` or `maintainer` |
| `POST /accounts/:id/key` | maintainer | Makes a key, and ends the last one. For the admin, change `ADMIN_KEY` instead |
| `POST /proposals` | designer | `{title, edits}`. A proposal can't be changed afterward |
| `GET /proposals`, `/proposals/:id` | any role | The list takes `?status=open`, `closed` or `released` |
| `POST /proposals/:id/close` | its author | Withdraws it. Another designer gets 404 |
| `GET /proposals/:id/report` | any role | Compares an open proposal with the latest release |
| `GET /report` | any role | The low pairs and unused tokens of the latest release |
| `POST /proposals/:id/release` | maintainer | `{over}`, from the report, and optionally `accept` and `reason`. It's refused if another release has come since |
| `GET /releases`, `/releases/:version` | any role | The tokens and themes as they were written. The version may be `latest`, and 0 is empty |
| `GET /releases/:version/themes/:theme` | any role | Each token's resolved value |
| `GET /releases/:version/exceptions` | any role | `{version, reason, accepted_by, items}`: the regressions that were accepted for it |
| `POST /components` | component owner | `{name, pairs: [{text, background, surface, minimum}], colors, sizes, themes}`, naming released tokens and themes |
| `PUT`, `DELETE /components/:id` | its owner | Replaces or removes it. Another owner gets 404 |
| `GET /components`, `/components/:id` | any role | Shows its tokens and themes under their latest names, with the themes sorted |

A list comes 100 at a time, so pass its `next` as `?after=`. A write may have an `idempotency-key` header, which makes it safe to retry, though a repeated request for a key makes a new one. An error is `{error, code, field}`, and a 409's code is `edit_refused`, `has_faults`, `has_regressions`, `stale_review`, `not_open`, `unknown_theme`, `unusable_token`, `name_taken`, `too_many_components` or `key_is_a_setting`.

### Edits
A proposal's edits are made in order, but an alias or a theme may come before what it points to. A `theme` or a `parent` in brackets may be left out, and is then `base`.

| `op` | Fields |
|-|-|
| `add_token` | `token`, `kind` (`color` or `size`), and optionally its `value` in base |
| `rename_token` | `token`, `to` |
| `remove_token` | `token` |
| `set_value` | `token`, [`theme`], `value` |
| `unset_value` | `token`, [`theme`], which then inherits it |
| `add_theme`, `set_parent` | `theme`, [`parent`] |
| `rename_theme` | `theme`, `to` |
| `remove_theme` | `theme` |

A value is a hex color (`#fff`, `#2d3277`, `#00000080`), a size (`16px`, `1.5rem`, `-0.02em`, with up to four places) or an alias (`{brand}`). A name is up to 100 ASCII letters, digits, dots, dashes and underscores, and starts with a letter or a digit.

A renamed theme keeps its own values, its parent, its children and the components that name it. Later edits use the new name, and may give the old one to another theme. Earlier releases keep the old name. `base` can't be renamed, and `to` can't be the name of a theme, or of a theme's missing parent.

A theme that's added under the name that one was removed by is that theme again, without its own values. And if a proposal ends with a released theme gone and a new one under its released name, they're the same theme, whatever edits led there. Either way it's compared with itself, and a component that names it stays in it.

### Pairs
A pair may have a `minimum`, from 1 to 21 with up to two places, and may be registered while it's below that. It may have a `surface`, the color token behind its background. Pairs with the same three tokens count once, with the highest minimum given, and read back without the fields that they lack.

Its ratio is WCAG 2's, rounded down to two places. The background is painted over the surface, and then the text over that. A translucent background can't be measured unless it has an opaque surface, and its ratio is then null.

A pair is *worse* after a proposal if its ratio falls. Ratios are compared after they're rounded, so a fall from 4.478 to 4.473 doesn't count. A pair that can't be measured, before or after, is worse whenever one of its colors changes, even if the change looks like an improvement.

A minimum follows a renamed token or theme, and not its name. So if `natal` is renamed and another theme takes that name, an app that asks for `natal` can get lower contrast with no regression. The report's `renames` and `theme_renames` are the warning.

### Seasonal components
A component's `themes` are 1 to 32 names, and `["base"]` by default, even in a `PUT`. It *appears* in those themes and in all that inherit from them, and is checked only there.

    {"name": "Banner", "pairs": [{"text": "white", "background": "red"}], "themes": ["natal"]}

Each theme has to be in the latest release (`unknown_theme`), and each token needs a value of the right kind in each of them, the theme's own or inherited (`unusable_token`). A theme can't be removed while a component names it. If it's renamed, the component follows it.

### Reports
A report compares a proposal with the latest release, whose version is its `over`.

- `is_releasable` is true if there are no faults and no regressions.
- `faults` always refuse the release: `alias_loop`, `missing_target`, `wrong_kind`, `theme_loop`, `missing_parent`, or `missing_theme` for a removed theme that a component names. A component's tokens count too, since each needs a value of the right kind wherever the component appears.
- `renames` has a `{from, to}` for each released token that's still there under another name, and `theme_renames` has one for each such theme. Both are sorted by `from`.
- `changes` are the resolved values that differ, with null for no value. Here and in the other lists, a renamed token or theme is compared with itself, under its new name. One that ends up removed is listed under its released name. If another has taken that name, each has its own lines, even identical ones, and the removed one's come first.
- `low_contrast` has, for each theme where a component appears, every pair that's below its minimum, or below 4.5 if it has none. With `?threshold=`, which is from 1 to 21, every pair goes by that instead. The report's `threshold` repeats it, and is 4.5 if none was given. A pair that can't be measured is always listed. In a new theme, `ratio_before` and `is_worse` go by the nearest ancestor that the release has.
- `regressions` has the pairs with a minimum that are worse, and end below it or can't be measured. Its lines are like those of `low_contrast`, and `?threshold=` has no effect on it.
- `components` are those that the proposal affects. `unreadable_in` lists the themes where a pair gets worse and ends low. A component has no values where it doesn't appear. So it's changed where it starts or stops appearing, and where it starts, its low pairs are worse, with a null `ratio_before`, unless the theme is new and it appeared in that ancestor. It's broken in a theme that it names and the proposal removes.
- `unused` are the tokens that no component reaches. A token is used if a component lists it, or a used token has an alias to it in any theme, even one where the component doesn't appear. The latest release's can all be removed in one proposal, though not always one by one.

`faults`, `changes`, `low_contrast` and `regressions` each give their `total` and the first 1,000 items. For others, pass `?offset=` and `?limit=`, which is from 0 to 10,000.

### Accepting regressions
A release with regressions gets `has_regressions`, after the checks for `stale_review` and `has_faults`. They're judged by the components as they are at that moment. To release it anyway, copy each line of `regressions` whole into `accept`, in any order, and give a `reason` of 1 to 500 characters.

    {"over": 1, "accept": [{"theme": "carnaval", "component": "Button", …}], "reason": "Only for one week"}

Other lines are ignored. The release keeps its regressions, the reason and the maintainer's id as its exceptions, which never change. If it had none, `items` is empty and the other two are null. A pair that gets worse again is a regression again.

The request has to fit in 2 MB, which is about 12,000 lines with short names, and 3,000 with names of 100 ASCII characters. A proposal with more regressions than that can't be accepted, so split it or lower the minimums.

## Running it for a team
The service keeps its data in Postgres 14 or later. Set `DATABASE_URL` and `ADMIN_KEY`, which has to be at least 16 bytes, and run the program that `stet release` writes to out/. It creates its own tables. `HOST` and `PORT` say where it listens, and `HOSTS` lists the names that it answers to. Any number of copies can share one database.

### Writing during a release
A release waits for the writes to components that are under way. One that comes later waits for the release, and is then checked against it. Reads don't wait for either. Each copy of the service gives six of its 16 connections at most to releases and those writes, so keep `SQL_POOL` well above that. The rest of them queue, and get 503 after 25 seconds.

### Limits
There may be 5,000 tokens, 32 themes and 1,000 components, each with 100 pairs, 100 other colors, 100 sizes and 32 themes. A proposal may be 2 MB, and so may a request to release one. A component's registration may be 65,536 bytes, which is enough for the largest one as compact JSON. A larger request gets 413.

With all of those limits reached, and a surface and a minimum on every pair, a report or a release took up to 2 seconds, or 2.5 for a release that renamed every theme. It took about one if most components named one theme and had no minimums. A release gets 503, and saves nothing, if checking it takes over about 3 seconds. That can happen at the largest size on a busy machine, even though the report calls the proposal releasable.

Accounts have no quotas, so one account can store any number of proposals, ask for any number of reports, or take all 1,000 components. At the largest size, with no surfaces or minimums, 300 reports at once took 7.7 GB. To cap the service's memory, set `STET_MEMORY`, as in `STET_MEMORY=1G`, and requests that don't fit then get 503, or sometimes 500 or 507. Many large reports at once can crowd out other requests in that way, including a release. Without that setting, the cap is the container's limit, or all of the machine's memory.

### Upgrading
**There's no going back.** Once this build has opened a database, an earlier build that lacks any of its rules refuses to start on it. But a copy that's already running goes on. It releases by its own older rules, which may ignore minimums, and it doesn't take turns with this build's releases and writes. So don't run the two side by side:

1. Stop every copy of the earlier build.
2. Back up the database. Restoring that is the only way back, and loses whatever was written since.
3. Start this build, which updates the database by itself.

## What's proved, and what's tested
A proof covers every input, where a test tries some. `stet prove` checks the proofs, and `stet test --scripts` runs the tests.

### Proved
These promises are about what the service works out from the data that it has loaded. They take for granted that the database gives back what was saved, and they don't rule out a request that panics and gets an error.

**You get the value that your theme asks for.**
- A token's value is just what you'd get by following its aliases one at a time, looking up each step in your theme and then in its parents. It's called a loop only if that never ends.
- When you read a theme's values, each is under its own token's name, and none is left out.
- No two names stand for one token. An alias or a component never silently gets a different token, because it holds an id that never goes to another.

**Your edits do what they say, and nothing else.**
- They're made in order, and leave alone every token, value and theme that they aren't about, except that a renamed theme's children follow it.
- An edit is refused only if it names an unknown token or theme, asks for a name that isn't free, passes a limit, or would move, rename or remove `base`.
- Renaming a token changes no value in any theme.
- Renaming a theme changes no value in any theme either, and each component appears in the same themes as it did.

**Nothing broken is released.**
- A release is refused for faults exactly when a theme has a loop, a missing target or parent, or a value of the wrong kind, or when a component would lose a theme that it names, or lack a value of the right kind where it appears.
- What's sent to the database is the result of the proposal that you asked for, on top of the release that you gave as `over`.

**Your pair doesn't get worse and end below its minimum unless a maintainer accepts that.**
- Where your component appears both before and after, a pair with a minimum is always a regression if its ratio falls and ends below that minimum, or if it can no longer be measured.
- There, a pair that keeps its colors or whose ratio doesn't fall is never a regression, however low it is. A pair with no minimum is never one anywhere.
- Where your component starts to appear in a released theme, a low pair counts as worse even if no color changes.
- A proposal with no faults gets past its regressions exactly when each of them is in `accept`. Just those are sent to the database, with the maintainer and the reason.
- They're the same regressions as the report's, if the release and the components haven't changed in between.

**A report is true, and hides nothing.**
- `is_releasable` is true exactly when there are no faults and no regressions.
- Every line of `faults`, `changes`, `low_contrast` and `regressions` is true, and each `total` counts all that there are. Only `offset` and `limit` shorten those lists, and one that has as many items as its `total` lacks none.
- `renames`, `theme_renames`, `components` and `unused` have all that they should, and nothing else. Every `to` in `renames` is a token that the release will have.
- A renamed theme is compared with itself. A theme whose name is there before and after, and that `theme_renames` doesn't mention, is compared with the released theme of that name. A new theme's pairs are compared with those of its nearest released ancestor.
- A token is called unused exactly when no chain of aliases, in any mix of themes, leads to it from a token that a component lists. Without all of the unused tokens, a theme that had no faults still has none, and every component has the values that it had.

**A component is registered as you wrote it.**
- Its themes and tokens are accepted exactly when each theme exists, and each token is of the right kind and is defined or inherited in each of those themes.
- It then holds just what you named, with the highest minimum that you gave for each pair, and its tokens have values wherever it appears in that release.

**Invisible text gets the lowest ratio.** On an opaque background, any text gets a ratio from 1 to 21, and it gets 1 if it's fully transparent or the background's own color. A pair can be measured exactly when its background or its surface is opaque, and an opaque background hides its surface.

**A role can't act as another.** A route for designers lets in only a designer or a maintainer, and likewise for component owners.

### Only tested
Many of these tests run generated histories through both the service and a slow, plain model of it, and compare the answers.

- **Saving and loading.** Generated histories check that the right rows are saved and loaded, that a registration is checked against the latest release, that JSON is read and written rightly, and that a renamed theme's new name is saved in its components.
- **The order of a report's lines,** that none is repeated, and which are on each page.
- **Which removed theme comes back** when its name is added again after renames. Long runs of theme edits are compared with the model.
- **A pair that couldn't be measured before.** Whether it's worse once its colors change, and so whether it stops a release, is only tested.
- **Accepting regressions.** Tests cover reading the lines of `accept`, asking for a reason, and saving and showing a release's exceptions in order.
- **Removing the unused tokens by a proposal,** from its edits to its report.
- **Which code and field a refused registration gets.**
- **The ratio itself,** which is compared with WCAG's formula for generated colors at every opacity. Painting a background over its surface, and reading colors and sizes, are only tested too.
- **Signing in, which role each route asks for, and whose rows it may change.** Each route is tried as each role and as a colleague in the same role, and each write is tried with a key that's replaced partway through it.
- **Requests that come at once.** Locks make sure that a release is judged by the components as they are when it's saved. Fifteen pairs of requests are each tried at every head start, and releases are run among endless writes to components.
- **Retries, restarts and upgrading,** by examples.
- **Panics and the largest sizes,** by generated requests and by test/largest.py, which runs the built program.

### Checked by the database
On every write, the database checks that a release and its exceptions are never changed or deleted, that a release has a reason exactly when it has exceptions, and that no version or proposal is released twice. It also checks that a proposal that's closed or released stays so, and that no key is stored for the admin.
