// The terms of the claims about the focus, and about a window with a height.
//
// `kept` has each new row's old index, or -1 if it was inserted. `stayed` is the same, but has -1
// for a row that moved too.

import ./promises { is_next_top }
import ./screen { Cell }
import ./view { Focus, View }

pub spec fn kept_rows(cells: [Cell]) -> List<Int> {
  cells.map(cell => if cell is :kept(i) | :refreshed(i, _) { i } else { -1 })
}

pub spec fn is_visible(view: View, row: Int) -> Bool { view.top <= row < view.top + view.height }

// The focus is on its row. If that was removed, it's between that row's neighbors if they're still
// together, and otherwise in its old place. Only an empty list loses it.
pub spec fn keeps_focus(kept: [Int], stayed: [Int], before: View, after: View) -> Bool {
  :row(old_focus) = before.focus else return after.focus is :nowhere
  :row(focus) = after.focus else return kept.size == 0
  0 <= focus < kept.size
    and if kept.has(old_focus) {
      kept[focus] == old_focus
    } else if has_neighbors_together(kept, old_focus) {
      is_between_neighbors(kept, old_focus, focus)
    } else {
      is_next_top(stayed, old_focus, focus)
    }
}

pub spec fn has_neighbors_together(kept: [Int], row: Int) -> Bool {
  any first in 0..kept.size {
    any second in 0..kept.size { neighbors_are_together(kept, row, first, second) }
  }
}

// This place is one row from the first of a removed row's neighbors toward the second.
pub spec fn is_between_neighbors(kept: [Int], row: Int, place: Int) -> Bool {
  every first in 0..kept.size {
    every second in 0..kept.size {
      if neighbors_are_together(kept, row, first, second) {
        place == if first < second { first + 1 } else { first - 1 }
      }
    }
  }
}

// An old row was removed. The nearest kept row above it is now at `first`, the nearest below it is
// at `second`, and no other kept row lies between the two.
pub spec fn neighbors_are_together(kept: [Int], row: Int, first: Int, second: Int) -> Bool {
  0 <= first < kept.size
    and 0 <= second < kept.size
    and 0 <= kept[first] < row < kept[second]
    and (every other in kept { not kept[first] < other < kept[second] })
    and every j in min(first, second) + 1..max(first, second) { kept[j] < 0 }
}

// Whatever the rule is, if the focused row is removed and its neighbors are still together, the
// focus is between them or on one of them.
pub spec fn keeps_focus_by_neighbors(kept: [Int], before: View, after: View) -> Bool {
  :row(old_focus) = before.focus else return true
  every first in 0..kept.size {
    every second in 0..kept.size {
      if neighbors_are_together(kept, old_focus, first, second) {
        after.focus is :row(focus) and min(first, second) <= focus <= max(first, second)
      }
    }
  }
}

// The window has no empty line while rows are hidden above it.
pub spec fn fills_window(view: View, size: Int) -> Bool {
  view.top == 0 or view.top + view.height <= size
}

// A focus that's followed, and was visible, still is.
pub spec fn keeps_focus_in_sight(before: View, after: View, new_size: Int) -> Bool {
  if before.follow is :focus and before.focus is :row(row) and is_visible(before, row) {
    new_size == 0 or (after.focus is :row(focus) and is_visible(after, focus))
  } else {
    true
  }
}

// How many of the rows that were visible show with this new row on top.
pub spec fn shown_from(kept: [Int], before: View, top: Int) -> Int {
  end = min(top + before.height, kept.size)
  if 0 <= top <= end { kept[top..end].count(row => is_visible(before, row)) } else { 0 }
}

// That's more than half of them, counting those that were removed.
pub spec fn shows_most(kept: [Int], old_size: Int, before: View, top: Int) -> Bool {
  2 * shown_from(kept, before, top) > min(before.top + before.height, old_size) - before.top
}

// The nearest top from 0 to the last top.
pub spec fn in_range(top: Int, size: Int, height: Int) -> Int { max(min(top, size - height), 0) }

// A row that was visible gives this top. No other shows more, and none before it shows as many.
pub spec fn is_best_top(kept: [Int], before: View, top: Int) -> Bool {
  (any j, row in kept {
    is_visible(before, row) and in_range(j, kept.size, before.height) == top
  })
    and every j, row in kept {
      other = in_range(j, kept.size, before.height)
      if is_visible(before, row) {
        shown_from(kept, before, other) + Int(other < top) <= shown_from(kept, before, top)
      }
    }
}

// The new top is the one that README.md's five rules give, after any scroll to the focus.
pub spec fn is_window_top(
  kept: [Int],
  stayed: [Int],
  old_size: Int,
  before: View,
  new_focus: Focus,
  top: Int,
) -> Bool {
  any unscrolled in 0..=kept.size {
    is_unscrolled_top(kept, stayed, old_size, before, new_focus, unscrolled)
      and is_scrolled_top(kept, old_size, before, new_focus, unscrolled, top)
  }
}

// If a focus was visible and would be hidden, this is the nearest top that keeps both it and the
// user's rows. Otherwise, or if there's no such top, the window doesn't scroll.
pub spec fn is_scrolled_top(
  kept: [Int],
  old_size: Int,
  before: View,
  new_focus: Focus,
  unscrolled: Int,
  top: Int,
) -> Bool {
  :row(focus) = new_focus else return top == unscrolled
  if is_following(before, old_size)
      or not shows_focus(before)
      or unscrolled <= focus < unscrolled + before.height {
    return top == unscrolled
  }

  (top == unscrolled or keeps_both(kept, old_size, before, focus, top))
    and every other in 0..=kept.size {
      if keeps_both(kept, old_size, before, focus, other) {
        top != unscrolled and (top - unscrolled).abs() <= (other - unscrolled).abs()
      }
    }
}

// This top is in range, shows the focus and keeps the user's rows in sight.
pub spec fn keeps_both(kept: [Int], old_size: Int, before: View, focus: Int, top: Int) -> Bool {
  top == in_range(top, kept.size, before.height)
    and top <= focus < top + before.height
    and keeps_most_in_sight(kept, old_size, before, top)
}

// The view follows something, and its condition is met.
pub spec fn is_following(view: View, size: Int) -> Bool {
  match view.follow {
    :nothing => false
    :start => view.top == 0
    :end => size == 0 or is_visible(view, size - 1)
    :focus => shows_focus(view)
  }
}

pub spec fn shows_focus(view: View) -> Bool { view.focus is :row(row) and is_visible(view, row) }

// This top is the one that README.md's five rules give.
pub spec fn is_unscrolled_top(
  kept: [Int],
  stayed: [Int],
  old_size: Int,
  before: View,
  new_focus: Focus,
  top: Int,
) -> Bool {
  (size, height) = (kept.size, before.height)
  if before.follow is :start and before.top == 0 { return top == 0 }
  if before.follow is :end and (old_size == 0 or is_visible(before, old_size - 1)) {
    return top == max(size - height, 0)
  }

  if before.follow is :focus
      and before.focus is :row(row)
      and is_visible(before, row)
      and new_focus is :row(focus) {
    return top == in_range(focus - (row - before.top), size, height)
  }

  if stayed.find(before.top) is some(j) { return top == in_range(j, size, height) }

  any place in 0..=size {
    is_next_top(stayed, before.top, place)
      and chooses_top(kept, old_size, before, in_range(place, size, height), top)
  }
}

// Rules 3 to 5: it's the old place, unless that doesn't show most of the rows and one of them
// would.
pub spec fn chooses_top(kept: [Int], old_size: Int, before: View, place: Int, top: Int) -> Bool {
  has_better = not shows_most(kept, old_size, before, place) and any j, row in kept {
    is_visible(before, row)
      and shows_most(kept, old_size, before, in_range(j, kept.size, before.height))
  }

  if has_better { is_best_top(kept, before, top) } else { top == place }
}

// Whatever the rules are, if any window would show most of the rows that were visible, the new one
// shows most of them, or else the old top row.
pub spec fn keeps_most_in_sight(kept: [Int], old_size: Int, before: View, top: Int) -> Bool {
  (every other in 0..kept.size { not shows_most(kept, old_size, before, other) })
    or shows_rows(kept, old_size, before, top)
}

// This top shows most of the rows that were visible, or the old top row.
pub spec fn shows_rows(kept: [Int], old_size: Int, before: View, top: Int) -> Bool {
  shows_most(kept, old_size, before, top)
    or any j, row in kept { row == before.top and top <= j < top + before.height }
}

// A focus that was visible still is, unless what's followed decided the top, or every window that
// shows the focus would lose the user's rows.
pub spec fn never_hides_focus_needlessly(
  kept: [Int],
  old_size: Int,
  before: View,
  after: View,
) -> Bool {
  :row(focus) = after.focus else return true
  if is_following(before, old_size) or not shows_focus(before) or shows_focus(after) { return true }
  every top in 0..=max(kept.size - before.height, 0) {
    if top <= focus < top + before.height { not keeps_most_in_sight(kept, old_size, before, top) }
  }
}

// The five rules' top stands if it shows the focus, or if the user had scrolled away from that.
pub spec fn never_scrolls_needlessly(
  kept: [Int],
  stayed: [Int],
  old_size: Int,
  before: View,
  new_focus: Focus,
  top: Int,
) -> Bool {
  every unscrolled in 0..=kept.size {
    has_focus = new_focus is :row(focus) and unscrolled <= focus < unscrolled + before.height
    if is_unscrolled_top(kept, stayed, old_size, before, new_focus, unscrolled)
        and (has_focus or not shows_focus(before)) {
      top == unscrolled
    }
  }
}
