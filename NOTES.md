# Notes

## Open questions about the spec
- **Which sizes does a resize start from?** The spec doesn't say. No run leaves the range of sizes that the plan gives, since a program may rightly refuse a smaller window. So nothing grows to the smallest size, and nothing shrinks to the largest.
- **What if one size has several kinds of trouble?** The report lists them all, and the map shows the first of: never settled, the program ended, failed, fresh starts vary.
- **Is the cursor part of the screen?** The spec speaks of cells, so it isn't compared.

## Rules that must always hold
1. A size that wasn't tried to the end is never shown as passing.
2. A size passes only if every way of arriving there shows what a fresh start shows, and all my claims hold.
3. A screen is judged only after it has settled, and one that never settles gets its own verdict.
4. Every difference names its exact rows and columns: no differing cell is left out, and no other is named.
5. What happens in a region that I marked as changeable is never a difference, and never keeps a screen from settling.
6. Every planned sequence ends at the size that it's reported for.
7. My program can't hang the tester, write to my terminal through it, or stay running after it.
