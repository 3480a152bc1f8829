# Notes

## Rules that must always hold
1. Applying the steps in order turns my old list into exactly the new one, even with duplicate identities. No step reaches outside the list.
2. A row that's in both lists is never removed and reinserted.
3. No more rows move than have to, with duplicates too.
4. My selection and my focus stay on the rows that they were on, and without a height, so does my top row. A row that I didn't select never becomes selected, though one duplicate may be taken for another where rule 9 allows it.
5. A row is only refreshed if its contents changed, and neighboring edits come as one step.
6. My callbacks are never asked about a row that doesn't exist.
7. Removals come first, then moves, insertions and refreshes, so I can use a step's `at` as an index into my own two lists.
8. Without a height, when my top row is removed, the view starts where that row used to be, and skips none of the rows that took its place.
9. When I only delete rows, or only add rows, nothing is refreshed or moved, and my selection never passes to a row that looks different.
10. With a height and nothing to follow, if more than half of the rows that I could see still fit in one window, I still see my top row or more than half of them.
11. With a height, my window is never partly empty while rows are hidden above it.
12. If I follow the focus and could see it, I still can, unless the list is now empty.
13. When my focused row is removed and its two neighbors are still together, the focus is between them or on one of them. Otherwise it passes to that row's old place. It selects nothing, and I only lose the focus if the list is now empty.
14. A focus, a height and something to follow never change the steps, the selection or what my callbacks are asked.
15. With a height, if I could see my focus, I still can whenever some window shows it and keeps rule 10, unless something that I follow decides the top. The window scrolls just far enough for that. Where no window keeps both, my rows outrank the focus, and it doesn't scroll.
16. If the new window shows my focus without that scroll, I get that same window.
17. If I had scrolled away from my focus, the window is never pulled back to it.
18. If I follow something and its condition isn't met, I get the same top as if I followed nothing.
19. If, going by identity, all but at most ten rows of the shorter list can stay in order, the time grows roughly in proportion to the lists' length, however many duplicates there are.

## Other rules
- The new selection keeps the order of the one that was given.
- If several choices move equally few rows, as when two neighbors swap, either may be made. The rows that the steps don't move are the ones that "stayed in order", so that choice can decide an old place, and the top of a window with a height.
- Unless rows are only deleted or only added, duplicates are paired by identity and position alone. So two copies that trade contents are refreshed, and not moved.
- With duplicates, as many copies are kept as both lists have. Those that move are paired from top to bottom, even if that splits a block's move into more steps.
- `same_contents` is asked just once for each row that's kept, unless the change, going by identity alone, only takes rows out or only adds them.
