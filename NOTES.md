# Notes

## Open questions about the spec
- **Whose contrast threshold is it?** "Their chosen contrast threshold" is read as the maintainer's, who gives it when asking for a report. A pair has none of its own.
- **Does low contrast stop a release?** No. The spec lists what refuses a release, and low contrast is only reported.
- **Does a token use the one that it points to, if nothing uses the first?** Yes. Only the head of such a chain is called unused, so that any token on the list can be removed by itself.
- **Is a token that a component needs a "target"?** Yes. A release is also refused if, in any theme, it would leave a registered component without one of its tokens, or give it the wrong kind.

## Rules that must always hold
1. I get the value that my theme asks for: every step of an alias is looked up in my theme first, and then through its parents.
2. Nothing is released while any theme has a loop, a missing target, or a color used as a size (or a size as a color).
3. Renaming a token changes no resolved value, and no component loses it.
4. A report hides nothing: it has every value that changes and every pair below my threshold, and it never calls a token unused while something uses it.
5. What I release is what I reviewed: a proposal is released once, on top of the release that I compared it with, and a release never changes afterward.
6. Only a maintainer releases, and only its owner or a maintainer changes a component or closes a proposal.
