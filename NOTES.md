# Notes

README.md defines the terms, such as twins, neighbors and a row's old place.

## Rules that must always hold
- **The steps.** Applying them in order turns my old list into exactly the new one, even with duplicate identities, and none reaches outside the list. Removals come first, then moves, insertions and refreshes, so I can use a step's `at` as an index into my own two lists.
- **No needless work.** A row that's in both lists is never removed and reinserted. No more rows move than have to, with duplicates too. A row is only refreshed if its contents changed, and neighboring edits come as one step.
- **Twins.** When I only delete rows, or only add rows, nothing is refreshed or moved, and my selection never passes to a row that looks different.
- **My place.** My selection and my focus stay on the rows that they were on, and without a height, so does my top row. A row that I didn't select never becomes selected, though one twin may be taken for another where the rule on twins allows it. When my focused row is removed, the focus is between its two neighbors or on one of them if they're still together, and otherwise in that row's old place. I only lose it if the list is now empty. Without a height, when my top row is removed, the view starts in its old place, and skips none of the rows that took that place.
- **My window.** With a height, it's never partly empty while rows are hidden above it. If I follow the focus and could see it, I still can, unless the list is now empty. If I follow nothing, or something whose condition isn't met, I get the same top either way, and these hold:
  - My rows stay in sight. If more than half of those that I could see still fit in one window, I still see my top row or more than half of them.
  - If I could see my focus, I still can whenever some window shows it and keeps my rows in sight. The window scrolls just far enough for that, so not at all if it shows the focus anyway. Where no window does both, my rows outrank the focus, and it doesn't scroll.
  - If I had scrolled away from my focus, the window is never pulled back to it.
- **My callbacks.** They're never asked about a row that doesn't exist. A focus, a height and something to follow never change what they're asked, and nor do they change the steps or the selection.
- **Speed.** If, going by identity, all but at most ten rows of the shorter list can stay in order, the time grows roughly in proportion to the lists' length, however many duplicates there are.

## Other rules
- The new selection keeps the order of the one that was given.
- Unless rows are only deleted or only added, duplicates are paired by identity and position alone. So two copies that trade contents are refreshed, and not moved.
- With duplicates, as many copies are kept as both lists have. Those that move are paired from top to bottom, even if that splits a block's move into more steps.
- `same_contents` is asked just once for each row that's kept, unless the change, going by identity alone, only takes rows out or only adds them.
