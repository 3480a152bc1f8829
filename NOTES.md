# Notes

## Open questions about the spec
- **Should contents decide which duplicates are paired?** Today only identity and position do. If the user selects the first of two neighboring copies and deletes it, the steps remove the second and refresh the first, so a row that they never selected is selected, and a second Delete would take it. Preferring copies with equal contents would mend that case, but would ask `same_contents` about more pairs.

## Rules that must always hold
1. Applying the steps in order turns my old list into exactly the new one, even with duplicate identities. No step reaches outside the list.
2. A row that's in both lists is never removed and reinserted.
3. No more rows move than have to.
4. My selection and my top row stay on the rows that they were on. A row that I didn't select never becomes selected, though one duplicate may be taken for another (see the first question).
5. A row is only refreshed if its contents changed, and neighboring edits come as one step.
6. My callbacks are never asked about a row that doesn't exist.
7. Removals come first, then moves, insertions and refreshes, so I can use a step's `at` as an index into my own two lists.
8. When my top row is removed, the view starts where that row used to be, and skips none of the rows that took its place.

## Other rules
- The new selection keeps the order of the one that was given, so a caller can put its focused row first.
- If several choices move equally few rows, as when two neighbors swap, either may be made.
- Duplicates are paired by identity and position alone. So two copies that trade contents are refreshed, and not moved.
- With duplicates, as many copies are kept as both lists have. Those that move are paired from top to bottom, even if that splits a block's move into more steps.
- `same_contents` is only asked about rows with the same identity, once for each row that's kept.
