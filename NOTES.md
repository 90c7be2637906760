# Notes

## Open questions about the spec
None.

## Rules that must always hold
1. I get the value that my theme asks for: every step of an alias is looked up in my theme first, and then through its parents.
2. Nothing is released while any theme has a loop, a missing target, or a color used as a size (or a size as a color).
3. In the latest release, every theme that my component names exists, and each of its tokens has a value of the right kind wherever it appears.
4. My edit changes only what it names, and isn't refused if it's valid.
5. Renaming a token or a theme changes no resolved value in any theme. My component keeps the token, and appears in the same themes as it did.
6. A name stands for one token, and a token's id never goes to another, so no alias or component silently gets a different token.
7. A report hides nothing: it has every value that changes, and every low pair of my component where it appears, and none elsewhere. Every `to` in `renames` is a token that the release will have.
8. `theme_renames` is empty unless the proposal renames a theme. A theme whose name is there both before and after, and that it doesn't mention, is compared with the released theme of that name.
9. A token is never called unused while a component reaches it. Removing all of the latest release's unused tokens in one proposal is releasable, and changes no component.
10. No release makes my pair worse and leaves it below its minimum, unless a maintainer accepted that very line, and the release records it. A pair that's already low never stops a release that doesn't make it worse.
11. A report's `regressions` are exactly what its release would need accepted, if nothing changes in between.
12. What I release is what I reviewed: a proposal is released once, on top of the release that I compared it with, and a release never changes afterward.
13. A release is judged by the components as they are when it's saved, and writes to them can't hold it off. One that comes during a release waits for it and is then checked against it, and reads don't wait for either. No write that was answered as saved is lost.
14. Only a maintainer releases, and only its owner or a maintainer changes a component or closes a proposal.
15. An account has one key, and a key that's been replaced can't begin a change, even in a request that had already signed in. A change whose transaction has begun may still finish, but can't undo the replacement.
16. Once this build has opened a database, no earlier build that lacks one of its rules starts on it.

## Other rules
These are the ones that neither SPEC.md nor README.md gives.

### Names and values
- Names of tokens, themes and components are case-sensitive, and are compared byte for byte. So a trailing space, or the `ã` of `Botão` typed as two characters, makes another component's name. Whatever a component lists twice counts once.
- Sizes in different units are different values, so 16px to 1rem is a change.
- A token may have a value in some themes only, such as a seasonal color. It's then left out of the others, and no alias or component may need it there.

### Proposals
- An open proposal's edits go by names, and apply to the latest release. So it doesn't follow a rename, and if a name has since gone to another token or theme, it edits that one. If two proposals set the same value, the later release wins. Its report shows either.
- A token that's removed and added again in one proposal is the same token to aliases and components, which is how to change its kind. No other token can be renamed to a name that the proposal has removed, or has pointed an alias at while no token had it, since whatever referred to that name would silently get the renamed token.
- A removed theme comes back by the name that it was removed by, even if another theme had that name in between. If two were removed by one name, the later comes back first, and the earlier if the name is freed and added once more. A released theme that's renamed to that name is still a different theme, so a component that names the removed one gets `missing_theme`.

### Reports
- A theme that's added or removed has no values on the other side, so all of its tokens count as changed.
- A fault names a removed token by the name that it was removed by.
- A theme doesn't inherit from a parent that the proposal removes. If `natal` is removed and its child `noite` is left, a component that names only `natal` stops appearing in `noite`, so it's changed there and not broken. One that names `base` appears in every theme, even where a proposal breaks a theme's parents.
- A component isn't changed where it starts appearing, if none of its tokens has a value there. It's broken there, unless it lists no tokens.
- A new theme's nearest released ancestor goes by the proposal's parents, and a parent that the proposal removes isn't one. With no such ancestor, or if the component didn't appear there, a pair has no "before" and counts as worse.
- A pair's surface is one of its colors even where an opaque background hides it, so it has to be a color there. A pair with a broken token is a fault, and isn't listed under low contrast.

### Releases and accounts
- Only another release makes a review stale. A component that's registered or changed after the report was read is protected from faults and regressions, but the release can make a pair unreadable if it has no minimum.
- An object in `accept` accepts nothing if it lacks one of a line's fields, even a null one, or has any other field or value.
- Accounts are never deleted, and keep their role. To shut someone out, replace their key and don't pass it on. A maintainer can make a key for any account but the admin's, so to shut one out, also replace the keys that they made.
