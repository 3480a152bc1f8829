// What `compare` and `compare_hashed` claim of a window with a height. `kept` and `stayed` are what
// `kept_rows` and `stayed_rows` give.

import ./place_promises { is_old_place }
import ./screen { kept_rows, moved_rows, replayed, stayed_rows }
import ./steps { Step }
import ./view { Focus, View }

// README.md's rules under "A window with a height", by their names there.
pub spec fn keeps_window_rules(
  old_size: Size,
  new_size: Size,
  steps: [Step],
  before: View,
  after: View,
) -> Bool {
  screen = replayed(old_size, steps) else return false
  (kept, stayed) = (kept_rows(screen), stayed_rows(screen, moved_rows(old_size, steps)))

  // The first choice of top. The scroll to the focus.
  is_window_top(kept, stayed, old_size, before, after.focus, after.top)
    and never_scrolls_needlessly(kept, stayed, old_size, before, after.focus, after.top)
    // No empty lines.
    and fills_window(after, new_size)
    // Rows in sight.
    and (before.follow is not :nothing or keeps_rows_in_sight(kept, old_size, before, after.top))
    // Focus in sight.
    and shows_followed_focus(before, after, new_size)
    and never_hides_focus_needlessly(kept, old_size, before, after)
}

// ---- What a window shows ----

pub spec fn is_visible(view: View, row: Int) -> Bool { view.top <= row < view.top + view.height }

pub spec fn shows_focus(view: View) -> Bool { view.focus is :row(row) and is_visible(view, row) }

// The view follows something, and its condition is met.
pub spec fn is_following(view: View, size: Int) -> Bool {
  match view.follow {
    :nothing => false
    :start => view.top == 0
    :end => size == 0 or is_visible(view, size - 1)
    :focus => shows_focus(view)
  }
}

// The nearest top from 0 to the last top.
pub spec fn in_range(top: Int, size: Int, height: Int) -> Int { max(min(top, size - height), 0) }

// How many of the rows that were visible show with this new row on top.
pub spec fn shown_from(kept: [Int], before: View, top: Int) -> Int {
  end = min(top + before.height, kept.size)
  if 0 <= top <= end { kept[top..end].count(row => is_visible(before, row)) } else { 0 }
}

// That's more than half of the visible rows, counting those that were removed.
pub spec fn shows_over_half(kept: [Int], old_size: Int, before: View, top: Int) -> Bool {
  2 * shown_from(kept, before, top) > min(before.top + before.height, old_size) - before.top
}

pub spec fn shows_top_row_or_over_half(kept: [Int], old_size: Int, before: View, top: Int) -> Bool {
  shows_over_half(kept, old_size, before, top)
    or any j, row in kept { row == before.top and top <= j < top + before.height }
}

// This top shows the old top row or over half of the visible rows, unless no top shows over half.
pub spec fn keeps_rows_in_sight(kept: [Int], old_size: Int, before: View, top: Int) -> Bool {
  (every other in 0..kept.size { not shows_over_half(kept, old_size, before, other) })
    or shows_top_row_or_over_half(kept, old_size, before, top)
}

// ---- The exact top ----

// The new top is README.md's first choice of top, after any scroll to the focus.
pub spec fn is_window_top(
  kept: [Int],
  stayed: [Int],
  old_size: Int,
  before: View,
  new_focus: Focus,
  top: Int,
) -> Bool {
  any unscrolled in 0..=kept.size {
    is_unscrolled_top(kept, stayed, old_size, before, new_focus, unscrolled)
      and is_scrolled_top(kept, old_size, before, new_focus, unscrolled, top)
  }
}

// This is README.md's first choice of top.
pub spec fn is_unscrolled_top(
  kept: [Int],
  stayed: [Int],
  old_size: Int,
  before: View,
  new_focus: Focus,
  top: Int,
) -> Bool {
  (size, height) = (kept.size, before.height)
  if before.follow is :start and before.top == 0 { return top == 0 }
  if before.follow is :end and (old_size == 0 or is_visible(before, old_size - 1)) {
    return top == max(size - height, 0)
  }

  if before.follow is :focus
      and before.focus is :row(row)
      and is_visible(before, row)
      and new_focus is :row(focus) {
    return top == in_range(focus - (row - before.top), size, height)
  }

  if stayed.find(before.top) is some(j) { return top == in_range(j, size, height) }

  any place in 0..=size {
    is_old_place(stayed, before.top, place)
      and chooses_top(kept, old_size, before, in_range(place, size, height), top)
  }
}

// If the top row didn't stay, the top is its old place, unless that doesn't show over half of the
// visible rows and one of them would.
pub spec fn chooses_top(kept: [Int], old_size: Int, before: View, place: Int, top: Int) -> Bool {
  has_better = not shows_over_half(kept, old_size, before, place) and any j, row in kept {
    is_visible(before, row)
      and shows_over_half(kept, old_size, before, in_range(j, kept.size, before.height))
  }

  if has_better { is_best_top(kept, before, top) } else { top == place }
}

// A row that was visible gives this top. No other shows more, and none before it shows as many.
pub spec fn is_best_top(kept: [Int], before: View, top: Int) -> Bool {
  (any j, row in kept {
    is_visible(before, row) and in_range(j, kept.size, before.height) == top
  })
    and every j, row in kept {
      other = in_range(j, kept.size, before.height)
      if is_visible(before, row) {
        shown_from(kept, before, other) + Int(other < top) <= shown_from(kept, before, top)
      }
    }
}

// If a focus was visible and would be hidden, this is the nearest top that keeps both it and the
// user's rows. Otherwise, or if there's no such top, the window doesn't scroll.
pub spec fn is_scrolled_top(
  kept: [Int],
  old_size: Int,
  before: View,
  new_focus: Focus,
  unscrolled: Int,
  top: Int,
) -> Bool {
  :row(focus) = new_focus else return top == unscrolled
  if is_following(before, old_size)
      or not shows_focus(before)
      or unscrolled <= focus < unscrolled + before.height {
    return top == unscrolled
  }

  (top == unscrolled or can_scroll_to(kept, old_size, before, focus, top))
    and every other in 0..=kept.size {
      if can_scroll_to(kept, old_size, before, focus, other) {
        top != unscrolled and (top - unscrolled).abs() <= (other - unscrolled).abs()
      }
    }
}

// This top is in range, shows the focus and keeps the user's rows in sight.
pub spec fn can_scroll_to(kept: [Int], old_size: Int, before: View, focus: Int, top: Int) -> Bool {
  top == in_range(top, kept.size, before.height)
    and top <= focus < top + before.height
    and keeps_rows_in_sight(kept, old_size, before, top)
}

// ---- What must never happen, whatever the exact top is ----

// The window has no empty line while rows are hidden above it.
pub spec fn fills_window(view: View, size: Int) -> Bool {
  view.top == 0 or view.top + view.height <= size
}

// A focus that's followed, and was visible, still is.
pub spec fn shows_followed_focus(before: View, after: View, new_size: Int) -> Bool {
  if before.follow is :focus and before.focus is :row(row) and is_visible(before, row) {
    new_size == 0 or (after.focus is :row(focus) and is_visible(after, focus))
  } else {
    true
  }
}

// A focus that was visible still is, unless what's followed decided the top, or every window that
// shows the focus would lose the user's rows.
pub spec fn never_hides_focus_needlessly(
  kept: [Int],
  old_size: Int,
  before: View,
  after: View,
) -> Bool {
  :row(focus) = after.focus else return true
  if is_following(before, old_size) or not shows_focus(before) or shows_focus(after) { return true }
  every top in 0..=max(kept.size - before.height, 0) {
    if top <= focus < top + before.height { not keeps_rows_in_sight(kept, old_size, before, top) }
  }
}

// The first choice of top stands if it shows the focus, or if the user had scrolled away from that.
pub spec fn never_scrolls_needlessly(
  kept: [Int],
  stayed: [Int],
  old_size: Int,
  before: View,
  new_focus: Focus,
  top: Int,
) -> Bool {
  every unscrolled in 0..=kept.size {
    has_focus = new_focus is :row(focus) and unscrolled <= focus < unscrolled + before.height
    if is_unscrolled_top(kept, stayed, old_size, before, new_focus, unscrolled)
        and (has_focus or not shows_focus(before)) {
      top == unscrolled
    }
  }
}
