# Notes

## Open questions about the spec
- **Whose contrast threshold is it?** "Their chosen contrast threshold" is read as the maintainer's, who gives it when asking for a report. A pair has none of its own.
- **Does low contrast stop a release?** No. The spec lists what refuses a release, and low contrast is only reported.
- **Does a token use the one that it points to, if nothing uses the first?** Yes. Only the head of such a chain is called unused, so that any token on the list can be removed by itself. But two tokens that point to each other in different themes are never listed. The alternative is to list every token that no component reaches.
- **Is a token that a component needs a "target"?** Yes. A release is also refused if, in any theme, it would leave a registered component without one of its tokens, or give it the wrong kind.
- **May a component belong to some themes only?** No. A Christmas banner can't register a color that only `natal` defines, so that color is called unused and its contrast isn't checked, until it's given a value in `base`. The alternative is for a component to name its themes.
- **Does a component that's registered or changed after a report was read make the review stale?** No, since `over` covers releases alone. It's protected from faults, but the release can make it unreadable without the maintainer having seen that. The alternative is to ask for a new review after any change to the components.
- **Does an open proposal follow a rename?** No. Its edits go by names, and apply to the latest release. If a name has since gone to another token, they edit that one, and the report shows it. The alternative is to refuse such a proposal.
- **May two components have names that look alike?** Yes. Names are compared byte for byte, so a trailing space, or the `ã` of `Botão` typed as two characters, makes another name. The alternative is to refuse those as taken.
- **Are people with accounts trusted not to flood the service?** Yes. Nothing limits how many proposals one stores or reports one asks for, and one owner can take all 1,000 components. The alternative is a quota for each account.

## Rules that must always hold
1. I get the value that my theme asks for: every step of an alias is looked up in my theme first, and then through its parents.
2. Nothing is released while any theme has a loop, a missing target, or a color used as a size (or a size as a color).
3. Renaming a token changes no resolved value, and no component loses it.
4. A report hides nothing: it has every value that changes and every pair below my threshold, and it never calls a token unused while something uses it.
5. What I release is what I reviewed: a proposal is released once, on top of the release that I compared it with, and a release never changes afterward.
6. Only a maintainer releases, and only its owner or a maintainer changes a component or closes a proposal.
7. My edit changes only what it names, and isn't refused if it's valid.
8. A name stands for one token, and a token's id never goes to another, so no alias or component silently gets a different token.
9. An account has one key, and a key that's been replaced can't begin a change, even in a request that had already signed in. A change whose transaction has begun may still finish, but can't undo the replacement.

## Other rules
- A token may have a value in some themes only, such as a seasonal color. It's then left out of the others, and no alias or component may need it there.
- A token can't be renamed to a name that the same proposal has removed, or has pointed an alias at while no token had it. Whatever referred to that name would silently get the renamed token.
- A token that's removed and added again in one proposal is the same token to aliases and components. That's how to change its kind.
- If two proposals set the same value, the later release wins, and its report shows that.
- A theme that's added or removed has no values on the other side, so all of its tokens count as changed, and all of a new theme's low pairs count as worse.
- A pair with a broken token is a fault, and isn't listed under low contrast.
- Sizes in different units are different values, so 16px to 1rem is a change.
- Names of tokens, themes and components are case-sensitive. Whatever a component lists twice counts once.
- Accounts are never deleted, and keep their role. To shut someone out, replace their key and don't pass it on. A maintainer can make a key for any account but the admin's, so to shut one out, also replace the keys that they made.
