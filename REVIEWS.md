# Reviews

## 2027-01-08, at 1f5279e
One bug, which takes an unlikely proposal.

### What was tried
All of it was over HTTP, on `stet run`. Nothing got a 500.
- 16,751 reports and 6,286 releases from random histories, against a model written for this review. 742 of the releases renamed a theme, and 996 had regressions. There was no difference.
- Odd sizes, colors, names, versions and query values, and null, unknown and repeated fields.
- Strangers, other roles and colleagues, a replaced key, and one release sent eight times at once under one `idempotency-key`.
- 64 callers racing for the last of the 1,000 components, and 150 theme renames that each raced five registrations.
- Killing the server just after a release, and repeating that request after the restart.
- 5,000 tokens, 32 themes and 1,000 components of 100 pairs, with and without other writes.

### Bug: a theme that's removed and added again can slip past a minimum
It happens if another theme borrows its name in between.

**Input.** In `base`, `text` is `#999` and `page` is `#fff`. `natal` and `noite` are children of `base`, and `natal` sets `text` to `#000`. `Card` has the pair `text` on `page`, with a minimum of 4.5. Propose these edits, and release them with no `accept`:

    [{"op": "remove_theme", "theme": "natal"},
     {"op": "rename_theme", "theme": "noite", "to": "natal"},
     {"op": "rename_theme", "theme": "natal", "to": "noite"},
     {"op": "add_theme", "theme": "natal"}]

**Right answer.** One regression, for `Card` in `natal`, from 21.00 to 2.84, and 409 `has_regressions`. That's what the first and last edits get by themselves, and the two renames cancel out. NOTES.md says that a theme that's removed and added again, under the name that it was removed by, is the same theme to components. So rule 12 applies.

**What it did.** The report is releasable, with no regressions and no `theme_renames`. It gives the pair in `natal` a `ratio_before` of 2.84, and `is_worse` false. The release gets 201, and records no exception. If a component names `natal`, the release is refused instead, with a `missing_theme` that the two edits alone don't get.

### For the owner to decide
Each was seen, and each may be what you want.
1. **A minimum protects a theme, and not its name.** From the release above, rename `natal` to `natal-2026` and add a new `natal`, as in the ticket's case 7. An app that still asks for `natal` sees `Card` fall from 21.00 to 2.84, with no regression. If `natal` and `noite` swap names instead, the report has no affected component either, and only `theme_renames` warns of it.
2. **An old name can silently mean another theme.** After case 7, an open proposal that sets a value in `natal` edits the new theme, as its report shows. An owner who sends the same `PUT` as before gets 204, and their component leaves `natal-2026`. A release that made its pair unreadable there then went through.
3. **At the largest size, one owner can hold off every release.** With a minimum on every pair, a release took 2.6 s. While one component was `PUT` about once a second, it ran for 28 s and got 503. Nothing was lost, and it worked once the writes stopped. With 2,000 tokens, 10 themes and 500 components of 20 pairs, it got through nonstop writes in about a second.
4. **A token that's renamed and then removed is still in `renames`,** though such a theme isn't in `theme_renames`. Rename `accent` to `highlight` and remove that, and the report says that `accent` became `highlight`, which the release won't have.
5. **A child can't come before its parent's rename.** Adding a theme whose parent is `festas`, and then renaming `natal` to `festas`, gets `edit_refused`. The ticket lists no such refusal, and it's an open question in NOTES.md.
6. **A pair that can't be measured stops even an improvement.** With a minimum, a background of `#00000010` and no surface, darkening the text from `#1a1a1a` to `#000` is a regression.
7. **A review doesn't go stale when a component is registered.** A pair with no minimum, registered after the report was read, was released as white on white with no warning.
8. **Replacing a maintainer's key doesn't shut them out** if they've made a key for another account. `GET /accounts` doesn't show who made a key.

## 2027-01-08, at 227e9a1
No new bug. The code hasn't changed since the review above, so its bug is still open. This one looked where that one didn't.

### What was tried
All of it was over HTTP, on built servers and the Postgres that `stet run` starts.
- **A crash in the middle of a release** that renames a theme and accepts regressions. The server was killed at each message to or from the database, and then the connection was cut at each, with and without an `idempotency-key`. In all 84 runs, the version, the exceptions, the components' themes and the proposal's status were saved together or not at all. A retry on another copy never released it twice.
- **Two copies on one database,** started together. For a minute, ten callers renamed and removed tokens and themes, and registered and read components. Of about 180,000 requests none got a 5xx, each of 6,351 releases was stored as it was answered, and the latest release never showed a fault.
- **Upgrading.** Rows written by the builds at 0b8a963, 161e8d7 and a3139f5 read back rightly, and those components followed a renamed theme. The admin's old stored key stopped working.
- **Odd text through the database and back:** control characters, emoji, quotes and NUL in components' names, titles and reasons, and in the lines of `accept`. NUL and half a surrogate pair get 400. Also the largest sizes that a token can have, and themes named `latest` or `a.json`.
- **Paging** each list past 250 rows, and accepting 12,000 regressions that were read in two pages. Those fit in 2 MB only as compact JSON.
- **The largest size with random colors,** each text and background translucent, and each pair with a surface and a minimum. Reports and releases took 0.8 to 1.6 s. Reports on theme loops, and on proposals of up to 48,000 edits, took about a second. Then the same size with many readers, little memory or a busy core.
- README.md's example, which prints what it shows.

### For the owner to decide
Each was seen, and each may be what you want. The numbers go on from the list above.

9. **Rebuilding a theme under another name gets around a minimum.** Start from the release in the bug above. Add `novo`, remove `natal`, and rename `novo` to `natal`. `Card` falls from 21.00 to 2.84 in `natal`, and it's released with no regression or exception. Renaming `natal` to `velho`, adding `natal` and removing `velho` does the same. NOTES.md calls these different themes, as in item 1, but here `theme_renames` is empty, and the old theme is gone. The pair's line has a `ratio_before` of 2.84, so only `changes` and `changed_in` show it. Just removing and adding `natal` gets `has_regressions`.
10. **A minimum doesn't protect a token's name either.** `Card` has `text` `#000` on `page` `#fff`, with a minimum of 4.5. Rename `text` to `text-old`, and add `text` as `#eee`. It's released with no low pair and no affected component, and the report calls `text` unused. An app that still asks for `text` gets 1.16. If the owner sends the same `PUT` as before, it gets 204 and moves `Card` to the new token.
11. **A release gets 503 if checking it takes over about 3 s,** since its transaction then counts as idle. At the largest size it took 0.9 s alone. With 32 or 64 callers asking for reports nonstop, 2 of 11 releases failed. On one core that was shared with five or six busy processes, all four failed, though a report still called the proposal releasable. Nothing was lost. README.md doesn't mention this limit, and its own 2 to 2.5 s is near it.
12. **With `STET_MEMORY`, reports can crowd out everything else, and not always with the 503 that README.md gives.** At the largest size, with `1G` and 64 callers asking for reports, reading a theme's values got 503. A release got 500, "it may have been done", and wasn't done. With `256M`, some reports got 507. The server recovered when they stopped.
13. **An older build still starts on today's database, and ignores the newer rules.** A copy from before minimums (161e8d7), left running beside today's, released a regression with no exception. The build from before theme renames (a3139f5) gives 500 for a proposal that has one. README.md says nothing about upgrading or going back.
14. **A registration may be only 65,536 bytes,** which README.md's limits don't say. The largest one fits as compact JSON or indented by two spaces, and gets 413 when indented by four.

## Since then
The first review's bug and items 3, 4, 9 and 13 have been fixed. The owner chose to keep items 1, 5 and 10 as they are.
