# Notes

## Open questions about the spec
None.

## Rules that must always hold
1. I get the value that my theme asks for: every step of an alias is looked up in my theme first, and then through its parents.
2. Nothing is released while any theme has a loop, a missing target, or a color used as a size (or a size as a color).
3. Renaming a token changes no resolved value, and no component loses it.
4. A report hides nothing: it has every value that changes, and every low pair of my component where it appears, and none elsewhere. It never calls a token unused while a component reaches it.
5. What I release is what I reviewed: a proposal is released once, on top of the release that I compared it with, and a release never changes afterward.
6. Only a maintainer releases, and only its owner or a maintainer changes a component or closes a proposal.
7. My edit changes only what it names, and isn't refused if it's valid.
8. A name stands for one token, and a token's id never goes to another, so no alias or component silently gets a different token.
9. An account has one key, and a key that's been replaced can't begin a change, even in a request that had already signed in. A change whose transaction has begun may still finish, but can't undo the replacement.
10. In the latest release, every theme that my component names exists, and each of its tokens has a value of the right kind wherever it appears.
11. Removing all of the latest release's unused tokens in one proposal is releasable, and changes no component.
12. No release makes my pair worse and leaves it below its minimum, unless a maintainer accepted that very line, and the release records it.
13. A report's `regressions` are exactly what its release would need accepted, if nothing changes in between.
14. A pair that's already low never stops a release that doesn't make it worse.
15. Renaming a theme changes no resolved value, in it or in any other theme, and my component appears in the same themes as it did.
16. A proposal that renames no theme has an empty `theme_renames`, and each theme is compared with the released one of its name.
17. If a theme's name is there both before and after a proposal, and `theme_renames` doesn't mention it, it's compared with the released theme of that name. So my pair can't get worse there and end below its minimum, unless a maintainer accepts that.
18. A release is judged by the components as they are when it's saved, and no write that was answered as saved is lost.
19. Writes to components can't hold off a release. One that comes during a release waits for it and is then checked against it, and reads don't wait for either.
20. Once this build has opened a database, no earlier build starts on it.
21. Every `to` in `renames` is a token that the release will have.

## Other rules
- A component appears in each theme that it names, and in every theme that inherits from one. One that names `base` appears in every theme, even where a proposal breaks a theme's parents.
- A theme doesn't inherit from a parent that the proposal removes. If `natal` is removed and its child `noite` is left, a component that names only `natal` stops appearing in `noite`, so it's changed there and not broken.
- A component isn't changed where it starts appearing, if none of its tokens has a value there. It's broken there, unless it lists no tokens.
- A token is used exactly when a component lists it, or a used token has an alias to it in any theme, whether or not the component appears there.
- A release is refused if it removes a theme that a component names, or if, where a component appears, it leaves it without one of its tokens or gives it the wrong kind.
- A pair is low below the `?threshold=` of whoever asks for a report, or else below its own minimum, or else below 4.5. The report's `threshold` is 4.5 if none was given.
- A pair's surface is one of its colors even where an opaque background hides it. So it has to be a color there, and a pair that can't be measured is worse if its surface changes.
- A regression is a pair with a minimum that's worse, and ends below that minimum or can't be measured. It stops a release unless the maintainer accepts its line. Other low contrast is only reported.
- A pair that couldn't be measured, and now can be but is below its minimum, is a regression, with a null `ratio_before`.
- Regressions that don't fit in a request of 2 MB can't be accepted. The proposal has to be split, or the minimums lowered.
- Ratios are compared after they're rounded down, so a fall from 3.839 to 3.831 isn't worse.
- An object in `accept` that lacks one of a line's fields, even a null one, or has any other field or value, accepts nothing and is ignored. A `reason` is kept only if the release has regressions.
- Only another release makes a review stale. A component that's registered or changed after the report was read is protected from faults and regressions, but the release can make a pair unreadable if it has no minimum.
- An open proposal doesn't follow a rename. Its edits go by names, and apply to the latest release. If a name has since gone to another token or theme, they edit that one, and the report shows it.
- Components' names are compared byte for byte, so a trailing space, or the `ã` of `Botão` typed as two characters, makes another name.
- Accounts have no quotas. Nothing limits how many proposals one stores or reports one asks for, and one owner can take all 1,000 components.
- A token may have a value in some themes only, such as a seasonal color. It's then left out of the others, and no alias or component may need it there.
- A token can't be renamed to a name that the same proposal has removed, or has pointed an alias at while no token had it. Whatever referred to that name would silently get the renamed token.
- A token that's removed and added again in one proposal is the same token to aliases and components. That's how to change its kind.
- A theme that's removed and added again in one proposal is the same theme to components, though it has lost its own values. That goes by the name that it was removed by, even if another theme had that name in between. If two were removed by one name, the later comes back first, and the earlier if the name is freed and added once more.
- When a proposal ends with a released theme gone, and a new theme under its released name, they're the same theme, whatever edits led there. It's compared with itself, and a component that names it stays in it.
- A released theme may be renamed to a name that the same proposal has removed, and is still a different theme from the removed one. A component that names the removed one gets `missing_theme`.
- A theme that ends up removed isn't in `theme_renames`, and is listed under its released name.
- A token that ends up removed isn't in `renames`, and `changes` lists it under its released name. Another token that ends with that name is still a different token. A fault has the name that it was removed by.
- A theme can't be renamed to a name that no theme has, but that one still gives as its parent, since the child would start to inherit other values. Move the child first.
- Where `renames` or `theme_renames` shows that a name has moved, a minimum follows the token or theme, and not the name.
- A component follows a renamed theme: the release renames it in every component too. Earlier releases' exceptions keep the old name.
- If two proposals set the same value, the later release wins, and its report shows that.
- A theme that's added or removed has no values on the other side, so all of its tokens count as changed.
- In a new theme, a pair's "before" comes from the nearest ancestor, by the proposal's parents, that the release has. A parent that the proposal removes isn't one. With no such ancestor, or if the component didn't appear there, it has no "before" and counts as worse.
- A pair with a broken token is a fault, and isn't listed under low contrast.
- Sizes in different units are different values, so 16px to 1rem is a change.
- Names of tokens, themes and components are case-sensitive. Whatever a component lists twice counts once, and a pair then has the highest minimum given.
- Accounts are never deleted, and keep their role. To shut someone out, replace their key and don't pass it on. A maintainer can make a key for any account but the admin's, so to shut one out, also replace the keys that they made.
