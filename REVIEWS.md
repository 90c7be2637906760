# Reviews

## 2027-01-08, at 1f5279e
One bug, which takes an unlikely proposal.

### What was tried
All of it was over HTTP, on `stet run`. Nothing got a 500.
- 16,751 reports and 6,286 releases from random histories, against a model written for this review. 742 of the releases renamed a theme, and 996 had regressions. There was no difference.
- Odd sizes, colors, names, versions and query values, and null, unknown and repeated fields.
- Strangers, other roles and colleagues, a replaced key, and one release sent eight times at once under one `idempotency-key`.
- 64 callers racing for the last of the 1,000 components, and 150 theme renames that each raced five registrations.
- Killing the server just after a release, and repeating that request after the restart.
- 5,000 tokens, 32 themes and 1,000 components of 100 pairs, with and without other writes.

### Bug: a theme that's removed and added again can slip past a minimum
It happens if another theme borrows its name in between.

**Input.** In `base`, `text` is `#999` and `page` is `#fff`. `natal` and `noite` are children of `base`, and `natal` sets `text` to `#000`. `Card` has the pair `text` on `page`, with a minimum of 4.5. Propose these edits, and release them with no `accept`:

    [{"op": "remove_theme", "theme": "natal"},
     {"op": "rename_theme", "theme": "noite", "to": "natal"},
     {"op": "rename_theme", "theme": "natal", "to": "noite"},
     {"op": "add_theme", "theme": "natal"}]

**Right answer.** One regression, for `Card` in `natal`, from 21.00 to 2.84, and 409 `has_regressions`. That's what the first and last edits get by themselves, and the two renames cancel out. NOTES.md says that a theme that's removed and added again, under the name that it was removed by, is the same theme to components. So rule 12 applies.

**What it did.** The report is releasable, with no regressions and no `theme_renames`. It gives the pair in `natal` a `ratio_before` of 2.84, and `is_worse` false. The release gets 201, and records no exception. If a component names `natal`, the release is refused instead, with a `missing_theme` that the two edits alone don't get.

### For the owner to decide
Each was seen, and each may be what you want.
1. **A minimum protects a theme, and not its name.** From the release above, rename `natal` to `natal-2026` and add a new `natal`, as in the ticket's case 7. An app that still asks for `natal` sees `Card` fall from 21.00 to 2.84, with no regression. If `natal` and `noite` swap names instead, the report has no affected component either, and only `theme_renames` warns of it.
2. **An old name can silently mean another theme.** After case 7, an open proposal that sets a value in `natal` edits the new theme, as its report shows. An owner who sends the same `PUT` as before gets 204, and their component leaves `natal-2026`. A release that made its pair unreadable there then went through.
3. **At the largest size, one owner can hold off every release.** With a minimum on every pair, a release took 2.6 s. While one component was `PUT` about once a second, it ran for 28 s and got 503. Nothing was lost, and it worked once the writes stopped. With 2,000 tokens, 10 themes and 500 components of 20 pairs, it got through nonstop writes in about a second.
4. **A token that's renamed and then removed is still in `renames`,** though such a theme isn't in `theme_renames`. Rename `accent` to `highlight` and remove that, and the report says that `accent` became `highlight`, which the release won't have.
5. **A child can't come before its parent's rename.** Adding a theme whose parent is `festas`, and then renaming `natal` to `festas`, gets `edit_refused`. The ticket lists no such refusal, and it's an open question in NOTES.md.
6. **A pair that can't be measured stops even an improvement.** With a minimum, a background of `#00000010` and no surface, darkening the text from `#1a1a1a` to `#000` is a regression.
7. **A review doesn't go stale when a component is registered.** A pair with no minimum, registered after the report was read, was released as white on white with no warning.
8. **Replacing a maintainer's key doesn't shut them out** if they've made a key for another account. `GET /accounts` doesn't show who made a key.
