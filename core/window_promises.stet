// The terms of the claims about the focus, and about a window with a height.
//
// `kept` has each new row's old index, or -1 if it was inserted. `stayed` is the same, but has -1
// for a row that moved too.

import ./promises { is_next_top }
import ./screen { Cell }
import ./view { View }

pub spec fn kept_rows(cells: [Cell]) -> List<Int> {
  cells.map(cell => if cell is :kept(i) | :refreshed(i, _) { i } else { -1 })
}

pub spec fn is_visible(view: View, row: Int) -> Bool { view.top <= row < view.top + view.height }

// The focus is on its row, or in its old place if that was removed. Only an empty list loses it.
pub spec fn keeps_focus(kept: [Int], stayed: [Int], before: View, after: View) -> Bool {
  old_focus = before.focus else return after.focus is none
  focus = after.focus else return kept.size == 0
  0 <= focus < kept.size
    and if kept.has(old_focus) {
      kept[focus] == old_focus
    } else {
      is_next_top(stayed, old_focus, focus)
    }
}

// The window has no empty line while rows are hidden above it.
pub spec fn fills_window(view: View, size: Int) -> Bool {
  view.top == 0 or view.top + view.height <= size
}

// A focus that's followed, and was visible, still is.
pub spec fn keeps_focus_in_sight(before: View, after: View, new_size: Int) -> Bool {
  if before.follow is :focus and before.focus is some(row) and is_visible(before, row) {
    new_size == 0 or (after.focus is some(focus) and is_visible(after, focus))
  } else {
    true
  }
}
