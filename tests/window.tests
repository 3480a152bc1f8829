// The top of a window whose height is known.

import random
import ../core/view { Focus, Follow, View }
import ../rowdiff { Changes }
import ./support/caller { Hashing, changes_between, expect_changes, view_after }
import ./support/generators { all_windows, drawn_lists, drawn_window }
import ./support/rows { Row, all_orders, rows_from, rows_of }
import ./support/screen_model {
  apply, count_in_window, focus_on, index_on, visible_rows, window_top_on,
}

// ---- Keeping the visible rows ----

fn window_top_after(before: Str, after: Str, top: Int, height: Int) -> Int {
  view_after(before, after, View { top, height }).top
}

test window_top_after {
  // With a height, the window doesn't go with one row that's bumped to the front.
  "abcdefghij", "fabcdeghij", 5, 3    => 6
  "abcdefghij", "fabcdeghij", 5, 0    => 0
  // It goes with two rows of three, but not with two of four.
  "abcdefghij", "adefgbchij", 1, 3    => 5
  "abcdefghij", "adefgbchij", 1, 4    => 1
  // A window of one row goes wherever that row does.
  "abcdefgh", "acdefghb", 1, 1        => 7
  // A removed top's old place has to show most of the rows, and a top that stayed doesn't.
  "abcdef", "axcdef", 1, 3            => 1
  "abcdef", "awxyzcdef", 1, 3         => 5
  "abcdef", "abwxyzcdef", 1, 3        => 1
  // Removed rows count in the total, and empty lines don't.
  "abcf", "uvwxyzf", 0, 4             => 0
  "abc", "stuvwxyzbc", 0, 6           => 4
  // The top that shows the most wins, and then the first.
  "abcde", "uvwbxycdezmnop", 0, 5     => 3
  "abcdefg", "stubvwxcdefgmnop", 0, 7 => 7
  // One list is empty.
  "abc", "", 2, 2                     => 0
  "", "abc", 0, 2                     => 0
}

test "a window that loses its last rows fills up from above" {
  for (height, top) in [(3, 3), (9_223_372_036_854_775_807, 0), (0, 5)] {
    view = View { selection: [7], top: 5, focus: :row(7), height }
    expect view_after("abcdefgh", "abcdef", view) == View { top, focus: :row(5), height }
  }
}

test "a window that's partly empty fills up from above, even if the list is unchanged" {
  for (height, top) in [(4, 4), (0, 6)] {
    view = View { top: 6, focus: :row(7), height }
    expect_changes("abcdefgh", "abcdefgh", view, [], View { ..view, top })
  }
}

// ---- Following something ----

fn top_following(follow: Follow, before: Str, top: Int) -> Int {
  view_after(before, "xabcdeyz", View { top, height: 3, follow }).top
}

test top_following {
  :start, "abcde", 0 => 0
  :end, "abcde", 2   => 5
  :end, "", 0        => 5
  // The user has scrolled away, or has no focus.
  :start, "abcde", 1 => 2
  :end, "abcde", 1   => 2
  :focus, "abcde", 0 => 1
}

test "following the focus keeps it on its line, if it was visible" {
  for (focus, new_focus, top) in [(5, 0, 0), (7, 7, 5), (1, 2, 6)] {
    view = View { top: 5, focus: :row(focus), height: 3, follow: :focus }
    expect view_after("abcdefghij", "fabcdeghij", view)
      == View { ..view, top, focus: :row(new_focus) }
  }
}

test "following a focus that passed to another row keeps it as near its line as it can" {
  view = View { selection: [2, 3], top: 1, focus: :row(3), height: 4, follow: :focus }
  expect view_after("abcdefgh", "abxyefgh", view)
    == View { ..view, selection: [], top: 0, focus: :row(2) }
}

test "following the end leaves a removed focus in its old place, out of sight" {
  view = View { top: 3, focus: :row(0), height: 3, follow: :end }
  expect view_after("abcdef", "cdefxyz", view) == View { ..view, top: 4, focus: :row(0) }
}

test "what's followed decides the top if its condition is met, wherever the focus is" {
  inbox = View { top: 0, focus: :row(2), height: 3, follow: :start }
  expect view_after("abcde", "xabcde", inbox) == View { ..inbox, top: 0, focus: :row(3) }

  log = View { top: 2, focus: :row(2), height: 3, follow: :end }
  expect view_after("abcde", "abcdex", log) == View { ..log, top: 3, focus: :row(2) }

  sorting = View { top: 1, focus: :row(4), height: 4, follow: :focus }
  expect view_after("abcdefgh", "aebcdfgh", sorting) == View { ..sorting, top: 0, focus: :row(1) }
}

test "a window that follows an end that isn't in sight scrolls to the focus" {
  view = View { top: 1, focus: :row(3), height: 3, follow: each(Follow.start, :end) }
  expect view_after("abcdefgh", "abcxdefgh", view) == View { ..view, top: 2, focus: :row(4) }
}

test "following an end that isn't in sight gives the same top as following nothing" (seed: u64) {
  var rng = random.new(seed)
  (before, after) = drawn_lists(edit rng)
  if before.size < 3 { return }

  // The window shows the focus, but neither end of the list.
  top = 1 + rng.below(before.size - 2)
  height = 1 + rng.below(before.size - 1 - top)
  view = View { top, focus: :row(top + rng.below(height)), height }
  hashing = Hashing.all[rng.below(3)]
  expect_window(view, before, after, hashing)
  for follow in [Follow.start, :end] {
    expect changes_between(before, after, View { ..view, follow }, hashing).view.top
      == changes_between(before, after, view, hashing).view.top
  }
}

// ---- Scrolling to the focus ----

fn focus_and_top_after(before: Str, after: Str, top: Int, height: Int, focus: Int) -> (Focus, Int) {
  view = view_after(before, after, View { top, focus: :row(focus), height })
  (view.focus, view.top)
}

test focus_and_top_after {
  // A row arrives just above the bottom line, which only matters to a focus on that line.
  "abcdefgh", "abcxdefgh", 1, 3, 3          => (:row(4), 2)
  "abcdefgh", "abcxdefgh", 1, 3, 2          => (:row(2), 1)
  // The focused row is dragged up to the first line, or down past the last.
  "abcdefgh", "aebcdfgh", 1, 4, 4           => (:row(1), 1)
  "abcdefgh", "abdecfgh", 0, 4, 2           => (:row(4), 1)
  // No window shows most of the rows, or one shows the whole list.
  "abcd", "awxbyzcd", 0, 3, 2               => (:row(6), 4)
  "abcd", "awxbyzcd", 0, Int.max_value(), 2 => (:row(6), 0)
  // The focus wasn't visible, or there's no height.
  "abcdefgh", "abcxdefgh", 1, 3, 4          => (:row(5), 1)
  "abcdefgh", "abcxdefgh", 1, 3, 0          => (:row(0), 1)
  "abcdefgh", "abcxdefgh", 1, 0, 3          => (:row(4), 1)
  // The nearest window with the focus would lose the rows, but one further down or up keeps them.
  "abcdefgh", "awxyzbcdefgh", 0, 3, 1       => (:row(5), 4)
  "abcdefgh", "deabcfgh", 2, 3, 4           => (:row(1), 0)
  // Each one with the focus would lose the top row and most of the rows, which still fit in one.
  "abcdefgh", "acdefghb", 0, 3, 1           => (:row(7), 0)
  "abcdefgh", "eabcdfgh", 3, 3, 4           => (:row(0), 4)
  "abcdefgh", "gabcdefh", 5, 3, 6           => (:row(0), 5)
  // Half of them isn't most.
  "abcdefgh", "abcxydefgh", 0, 4, 3         => (:row(5), 0)
  "abcdefgh", "axbcdefgh", 0, 2, 1          => (:row(2), 1)
  // The focus goes with a removed row's neighbors, and so does a window that showed both.
  "abcdefgh", "aefghbd", 1, 3, 2            => (:row(6), 4)
  // The window goes any distance with a focus on its top row.
  "abcdefgh", "bcdefgha", 0, 3, 0           => (:row(7), 5)
  "abcdefgh", "fabcdegh", 5, 3, 5           => (:row(0), 0)
}

test "a window of new rows above the focus scrolls until most of the old ones show too" {
  after = rows_from(0, 103) + rows_from(300, 330) + rows_from(103, 300)
  view = View { top: 100, focus: :row(105), height: 30 }
  expect changes_between(rows_from(0, 300), after, view, each(Hashing.all)).view
    == View { ..view, top: 119, focus: :row(135) }
}

test "the window looks further for the focus unless what it follows decides" {
  for (follow, top) in [(Follow.end, 4), (:start, 0)] {
    view = View { top: 0, focus: :row(1), height: 3, follow }
    expect view_after("abcdefgh", "awxyzbcdefgh", view) == View { ..view, top, focus: :row(5) }
  }
}

test "the window scrolls to a focus that passed to another row" {
  view = View { selection: [4], top: 0, focus: :row(4), height: 5 }
  expect view_after("abcdefgh", "axbcdfgh", view) == View { top: 1, focus: :row(5), height: 5 }
}

// ---- Against the model ----

// Checks a view with a height against the model, and then against the rules in NOTES.md.
fn expect_window(view: View, before: [Row], after: [Row], hashing: Hashing) {
  Changes { steps, view: new_view } = changes_between(before, after, view, hashing)
  screen = apply(steps, before, after)
  plain = changes_between(before, after, View { selection: view.selection }, hashing)
  expect steps == plain.steps
  expect new_view == View {
    ..view,
    selection: plain.view.selection,
    top: window_top_on(screen, before.size, view),
    focus: focus_on(screen, view.focus),
  }

  (top, height) = (new_view.top, view.height)
  expect top == 0 or after.size - top >= height

  visible = visible_rows(view, before.size)
  if view.follow is :focus and view.focus is :row(focus) and visible.has(focus) {
    expect after.is_empty() or (new_view.focus is :row(row) and 0 <= row - top < height)
  }

  if view.follow is not :nothing { return }
  left = visible.filter_map(i => index_on(screen, i))
  if any other in 0..after.size { 2 * count_in_window(left, other, height) > visible.size } {
    expect 2 * count_in_window(left, top, height) > visible.size
      or (index_on(screen, view.top) is some(row) and 0 <= row - top < height)
  }
}

test "every window keeps the rules, however five rows are picked and ordered" {
  set_time_limit(120s)
  for after in all_orders("abcdex", 6) {
    for top in 0..5 {
      for height in 1..=6 {
        expect_window(View { top, height }, rows_of("abcde"), after, :no_hash)
      }
    }
  }
}

test "every window on four rows keeps the rules, whatever it follows and wherever the focus is" {
  for after in all_orders("abcdx", 5) {
    for view in all_windows(4) { expect_window(view, rows_of("abcd"), after, :no_hash) }
  }
}

test "windows on longer lists keep the rules, from all duplicates to all unique" (seed: u64) {
  var rng = random.new(seed)
  (before, after) = drawn_lists(edit rng)
  for _ in 0..20 {
    view = drawn_window(edit rng, before.size)
    expect_window(view, before, after, Hashing.all[rng.below(3)])
  }
}
