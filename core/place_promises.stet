// What `compare` and `compare_hashed` claim of the user's place: the selection, the focus, and a
// top without a height. `kept` and `stayed` are what `kept_rows` and `stayed_rows` give.

import ./screen { Cell, is_removed, kept_rows, moved_rows, replayed, stayed_rows }
import ./steps { Step }
import ./view { View }

// README.md's rules under "The user's place", by their names there.
pub spec fn keeps_place_rules(
  old_size: Size,
  new_size: Size,
  steps: [Step],
  before: View,
  after: View,
) -> Bool {
  screen = replayed(old_size, steps) else return false
  (kept, stayed) = (kept_rows(screen), stayed_rows(screen, moved_rows(old_size, steps)))

  // The new view.
  is_view_of(after, new_size)
    and after.height == before.height
    and after.follow == before.follow
    // Selection.
    and keeps_selection(screen, before, after)
    // Focus. A removed focus.
    and keeps_focus(kept, stayed, before, after)
    and keeps_focus_by_neighbors(kept, before, after)
    // A top without a height.
    and (before.height > 0 or keeps_top(screen, stayed, before.top, after.top))
}

// ---- Their terms ----

pub spec fn is_view_of(view: View, size: Size) -> Bool {
  (every row in view.selection { 0 <= row < size })
    and 0 <= view.top < max(size, 1)
    and (if view.focus is :row(focus) { 0 <= focus < size } else { true })
    and view.height >= 0
    and (view.follow is :nothing or view.height > 0)
}

// A row on the screen is selected exactly if it was before.
pub spec fn keeps_selection(cells: [Cell], before: View, after: View) -> Bool {
  every j, cell in cells {
    after.selection.has(j) == (any i in before.selection { cell.was(i) })
  }
}

// The top row is still on top. If it was removed, the new top is its old place, and skips no row.
pub spec fn keeps_top(cells: [Cell], stayed: [Int], old_top: Int, top: Int) -> Bool {
  if is_removed(cells, old_top) {
    is_old_place(stayed, old_top, top) and skips_no_row(stayed, old_top, top)
  } else {
    every j, cell in cells {
      if cell.was(old_top) { top == j }
    }
  }
}

// This place follows the nearest row that stayed, of those that were above an old row. It's the
// first row if there's no such row, and the last if none follows it.
pub spec fn is_old_place(stayed: [Int], row: Int, place: Int) -> Bool {
  (place == 0 or any above in stayed { 0 <= above < row }) and every j, above in stayed {
    if 0 <= above < row and not (any other in stayed { above < other < row }) {
      place == min(j + 1, stayed.size - 1)
    }
  }
}

// Whatever the rule is, a row is only hidden above the new top if it's at or above one that stayed
// and was hidden before. So none of the rows that took the old top's place is.
pub spec fn skips_no_row(stayed: [Int], old_top: Int, top: Int) -> Bool {
  every hidden in 0..top {
    any j in hidden..stayed.size { 0 <= stayed[j] < old_top }
  }
}

// The focus is on its row. If that was removed, it's between that row's neighbors if they're still
// together, and otherwise in its old place. Only an empty list loses it.
pub spec fn keeps_focus(kept: [Int], stayed: [Int], before: View, after: View) -> Bool {
  :row(old_focus) = before.focus else return after.focus is :nowhere
  :row(focus) = after.focus else return kept.size == 0
  0 <= focus < kept.size
    and if kept.has(old_focus) {
      kept[focus] == old_focus
    } else if has_neighbors_together(kept, old_focus) {
      is_between_neighbors(kept, old_focus, focus)
    } else {
      is_old_place(stayed, old_focus, focus)
    }
}

pub spec fn has_neighbors_together(kept: [Int], row: Int) -> Bool {
  any first in 0..kept.size {
    any second in 0..kept.size { neighbors_are_together(kept, row, first, second) }
  }
}

// This place is one row from the first of a removed row's neighbors toward the second.
pub spec fn is_between_neighbors(kept: [Int], row: Int, place: Int) -> Bool {
  every first in 0..kept.size {
    every second in 0..kept.size {
      if neighbors_are_together(kept, row, first, second) {
        place == if first < second { first + 1 } else { first - 1 }
      }
    }
  }
}

// An old row was removed. The nearest kept row above it is now at `first`, the nearest below it is
// at `second`, and no other kept row lies between the two.
pub spec fn neighbors_are_together(kept: [Int], row: Int, first: Int, second: Int) -> Bool {
  0 <= first < kept.size
    and 0 <= second < kept.size
    and 0 <= kept[first] < row < kept[second]
    and (every other in kept { not kept[first] < other < kept[second] })
    and every j in min(first, second) + 1..max(first, second) { kept[j] < 0 }
}

// Whatever the rule is, if the focused row is removed and its neighbors are still together, the
// focus is between them or on one of them.
pub spec fn keeps_focus_by_neighbors(kept: [Int], before: View, after: View) -> Bool {
  :row(old_focus) = before.focus else return true
  every first in 0..kept.size {
    every second in 0..kept.size {
      if neighbors_are_together(kept, old_focus, first, second) {
        after.focus is :row(focus) and min(first, second) <= focus <= max(first, second)
      }
    }
  }
}
