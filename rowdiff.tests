import random
import ./core/steps { insert, move, remove }
import ./core/view { Focus, Follow }
import ./tests/support/caller { Hashing, changes_between, expect_changes, view_after }
import ./tests/support/generators { all_windows, drawn_lists, drawn_window }
import ./tests/support/rows { Row, all_orders, rows_from, rows_of }
import ./tests/support/screen_model {
  apply, count_in_window, focus_on, index_on, top_on, visible_rows, window_top_on,
}

fn expect_place(view: View, before: [Row], after: [Row], hashing: Hashing) {
  changes = changes_between(before, after, view, hashing)
  screen = apply(changes.steps, before, after)
  expect changes.view.selection == view.selection.filter_map(i => index_on(screen, i))
  expect changes.view.top == top_on(screen, view.top)
  expect changes.view.focus == focus_on(screen, view.focus)
}

test "any top or focus is followed or replaced, however five rows are picked and ordered" {
  for after in all_orders("abcdex", 5) {
    for top in 0..5 {
      expect_place(View { top, focus: :row(4 - top) }, rows_of("abcde"), after, :no_hash)
    }
  }
}

test "each removed top is replaced, and any focus and selection are followed" (seed: u64) {
  var rng = random.new(seed)
  (before, after) = drawn_lists(edit rng)
  hashing = Hashing.all[rng.below(3)]
  screen = apply(changes_between(before, after, View {}, hashing).steps, before, after)
  for top in 0..before.size {
    if index_on(screen, top) is not none { continue }
    selection = List.filled_by(rng.below(8), _ => rng.below(before.size))
    expect_place(
      View { selection, top, focus: :row(rng.below(before.size)) },
      before,
      after,
      hashing,
    )
  }
}

test "a removed focus stays by its neighbors, wherever they go and whatever comes between" (
  seed: u64,
) {
  var rng = random.new(seed)
  size = 3 + rng.below(60)
  focus = 1 + rng.below(size - 2)
  (above, below) = (rng.below(focus), focus + 1 + rng.below(size - 1 - focus))

  var together = rows_from(above, above + 1) + rows_from(size, size + rng.below(4))
  together += rows_from(below, below + 1)
  if rng.below(2) == 0 { together.reverse() }

  var others = rows_from(0, above) + rows_from(below + 1, size)
  if rng.below(2) == 0 { rng.shuffle(edit others) }
  at = rng.below(others.size + 1)
  after = others[..at] + together + others[at..]
  for hashing in Hashing.all {
    view = changes_between(rows_from(0, size), after, View { focus: :row(focus) }, hashing).view
    expect view.focus is :row(row) and at <= row < at + together.size
  }
}

test "a view that's outside the old list is refused" {
  (before, after) = (rows_of("ab"), rows_of("abc"))
  expect changes_between(before, after, View { selection: [2] }, :no_hash) fails :selection_outside(
    2
  )
  expect changes_between(before, after, View { top: 2 }, :no_hash) fails :top_outside(2)
}

test "replacing every row but the footer leaves the view at the first row" {
  steps = [remove(0, 3), insert(0, 3)]
  expect_changes("a b c f", "x y z f", View { top: each(0, 2) }, steps, View { top: 0 })
}

test "replacing the rows under a header starts the view at the first new one" {
  view = View { selection: [2, 4], top: 2 }
  steps = [remove(1, 3), insert(1, 2)]
  expect_changes("h a b c f", "h x y f", view, steps, View { selection: [3], top: 1 })
}

test "a row that moves into a removed top's place is the new top" {
  steps = [remove(1, 1), move(3, 1, 1)]
  expect_changes("a b c d e", "a e c d", View { top: 1 }, steps, View { top: 1 })
}

test "if no row is left in or below a removed top's place, the last row is the new top" {
  expect_changes("a b c d e", "a b", View { top: 3 }, [remove(2, 3)], View { top: 1 })
}

test "a row that's selected twice is still selected twice, in the order given" {
  expect view_after("abcde", "xabcde", View { selection: [3, 1, 3], top: 0 })
    == View { selection: [4, 2, 4], top: 1 }
}

test "a removed row passes on its focus, but not its selection" {
  view = View { selection: [2, 4], focus: :row(2) }
  expect view_after("abcde", "abde", view) == View { selection: [3], focus: :row(2) }
  expect view_after("abcde", "", view) == View {}
}

fn focus_after(before: Str, after: Str, focus: Int) -> Focus {
  view_after(before, after, View { focus: :row(focus) }).focus
}

test focus_after {
  // A removed row's neighbors are still together, so the focus goes with them.
  "abcdefgh", "aefghbd", 2   => :row(6)
  "abcdefgh", "aefghdxyb", 2 => :row(7)
  "abcdefgh", "abxydefgh", 2 => :row(2)
  "abcdefgh", "afghbe", 2    => :row(5)
  // They're parted, or one is missing, so it passes to the row's old place.
  "abcdefgh", "adefghb", 2   => :row(1)
  "abcdefgh", "defghb", 0    => :row(0)
  "abcdefgh", "gabcde", 7    => :row(5)
}

test "a removed top row keeps its old place, though the focus goes with its neighbors" {
  view = View { top: 2, focus: :row(2) }
  expect view_after("abcdefgh", "aefghbd", view) == View { top: 1, focus: :row(6) }
}

test "a row that's removed from a reversed list leaves the focus by its neighbors" {
  after = (rows_from(0, 500) + rows_from(501, 1000)).reversed()
  (follow, top) = each((Follow.nothing, 490), (Follow.focus, 488))
  view = View { top: 490, focus: :row(500), height: 20, follow }
  expect changes_between(rows_from(0, 1000), after, view, each(Hashing.all)).view
    == View { ..view, top, focus: :row(498) }
}

fn top_after(before: Str, after: Str, top: Int, height: Int) -> Int {
  view_after(before, after, View { top, height }).top
}

test top_after {
  // With a height, the window doesn't go with one row that's bumped to the front.
  "abcdefghij", "fabcdeghij", 5, 3    => 6
  "abcdefghij", "fabcdeghij", 5, 0    => 0
  // It goes with two rows of three, but not with two of four.
  "abcdefghij", "adefgbchij", 1, 3    => 5
  "abcdefghij", "adefgbchij", 1, 4    => 1
  // A window of one row goes wherever that row does.
  "abcdefgh", "acdefghb", 1, 1        => 7
  // A removed top's old place has to show most of the rows, and a top that stayed doesn't.
  "abcdef", "axcdef", 1, 3            => 1
  "abcdef", "awxyzcdef", 1, 3         => 5
  "abcdef", "abwxyzcdef", 1, 3        => 1
  // Removed rows count in the total, and empty lines don't.
  "abcf", "uvwxyzf", 0, 4             => 0
  "abc", "stuvwxyzbc", 0, 6           => 4
  // The top that shows the most wins, and then the first.
  "abcde", "uvwbxycdezmnop", 0, 5     => 3
  "abcdefg", "stubvwxcdefgmnop", 0, 7 => 7
  // One list is empty.
  "abc", "", 2, 2                     => 0
  "", "abc", 0, 2                     => 0
}

test "a window that loses its last rows fills up from above" {
  for (height, top) in [(3, 3), (9_223_372_036_854_775_807, 0), (0, 5)] {
    view = View { selection: [7], top: 5, focus: :row(7), height }
    expect view_after("abcdefgh", "abcdef", view) == View { top, focus: :row(5), height }
  }
}

test "a window that's partly empty fills up from above, even if the list is unchanged" {
  for (height, top) in [(4, 4), (0, 6)] {
    view = View { top: 6, focus: :row(7), height }
    expect_changes("abcdefgh", "abcdefgh", view, [], View { ..view, top })
  }
}

// Checks a view with a height against the model, and then against the rules in NOTES.md.
fn expect_window(view: View, before: [Row], after: [Row], hashing: Hashing) {
  Changes { steps, view: new_view } = changes_between(before, after, view, hashing)
  screen = apply(steps, before, after)
  plain = changes_between(before, after, View { selection: view.selection }, hashing)
  expect steps == plain.steps
  expect new_view == View {
    ..view,
    selection: plain.view.selection,
    top: window_top_on(screen, before.size, view),
    focus: focus_on(screen, view.focus),
  }

  (top, height) = (new_view.top, view.height)
  expect top == 0 or after.size - top >= height

  visible = visible_rows(view, before.size)
  if view.follow is :focus and view.focus is :row(focus) and visible.has(focus) {
    expect after.is_empty() or (new_view.focus is :row(row) and 0 <= row - top < height)
  }

  if view.follow is not :nothing { return }
  left = visible.filter_map(i => index_on(screen, i))
  if any other in 0..after.size { 2 * count_in_window(left, other, height) > visible.size } {
    expect 2 * count_in_window(left, top, height) > visible.size
      or (index_on(screen, view.top) is some(row) and 0 <= row - top < height)
  }
}

test "every window keeps the rules, however five rows are picked and ordered" {
  set_time_limit(120s)
  for after in all_orders("abcdex", 6) {
    for top in 0..5 {
      for height in 1..=6 {
        expect_window(View { top, height }, rows_of("abcde"), after, :no_hash)
      }
    }
  }
}

test "every window on four rows keeps the rules, whatever it follows and wherever the focus is" {
  for after in all_orders("abcdx", 5) {
    for view in all_windows(4) { expect_window(view, rows_of("abcd"), after, :no_hash) }
  }
}

test "windows on longer lists keep the rules, from all duplicates to all unique" (seed: u64) {
  var rng = random.new(seed)
  (before, after) = drawn_lists(edit rng)
  for _ in 0..20 {
    view = drawn_window(edit rng, before.size)
    expect_window(view, before, after, Hashing.all[rng.below(3)])
  }
}

test "following the focus keeps it on its line, if it was visible" {
  for (focus, new_focus, top) in [(5, 0, 0), (7, 7, 5), (1, 2, 6)] {
    view = View { top: 5, focus: :row(focus), height: 3, follow: :focus }
    expect view_after("abcdefghij", "fabcdeghij", view)
      == View { ..view, top, focus: :row(new_focus) }
  }
}

test "following a focus that passed to another row keeps it as near its line as it can" {
  view = View { selection: [2, 3], top: 1, focus: :row(3), height: 4, follow: :focus }
  expect view_after("abcdefgh", "abxyefgh", view)
    == View { ..view, selection: [], top: 0, focus: :row(2) }
}

test "following the end leaves a removed focus in its old place, out of sight" {
  view = View { top: 3, focus: :row(0), height: 3, follow: :end }
  expect view_after("abcdef", "cdefxyz", view) == View { ..view, top: 4, focus: :row(0) }
}

fn top_following(follow: Follow, before: Str, top: Int) -> Int {
  view_after(before, "xabcdeyz", View { top, height: 3, follow }).top
}

test top_following {
  :start, "abcde", 0 => 0
  :end, "abcde", 2   => 5
  :end, "", 0        => 5
  // The user has scrolled away, or has no focus.
  :start, "abcde", 1 => 2
  :end, "abcde", 1   => 2
  :focus, "abcde", 0 => 1
}

fn focus_and_top_after(before: Str, after: Str, top: Int, height: Int, focus: Int) -> (Focus, Int) {
  view = view_after(before, after, View { top, focus: :row(focus), height })
  (view.focus, view.top)
}

test focus_and_top_after {
  // A row arrives just above the bottom line, which only matters to a focus on that line.
  "abcdefgh", "abcxdefgh", 1, 3, 3          => (:row(4), 2)
  "abcdefgh", "abcxdefgh", 1, 3, 2          => (:row(2), 1)
  // The focused row is dragged up to the first line, or down past the last.
  "abcdefgh", "aebcdfgh", 1, 4, 4           => (:row(1), 1)
  "abcdefgh", "abdecfgh", 0, 4, 2           => (:row(4), 1)
  // No window shows most of the rows, or one shows the whole list.
  "abcd", "awxbyzcd", 0, 3, 2               => (:row(6), 4)
  "abcd", "awxbyzcd", 0, Int.max_value(), 2 => (:row(6), 0)
  // The focus wasn't visible, or there's no height.
  "abcdefgh", "abcxdefgh", 1, 3, 4          => (:row(5), 1)
  "abcdefgh", "abcxdefgh", 1, 3, 0          => (:row(0), 1)
  "abcdefgh", "abcxdefgh", 1, 0, 3          => (:row(4), 1)
  // The nearest window with the focus would lose the rows, but one further down or up keeps them.
  "abcdefgh", "awxyzbcdefgh", 0, 3, 1       => (:row(5), 4)
  "abcdefgh", "deabcfgh", 2, 3, 4           => (:row(1), 0)
  // Each one with the focus would lose the top row and most of the rows, which still fit in one.
  "abcdefgh", "acdefghb", 0, 3, 1           => (:row(7), 0)
  "abcdefgh", "eabcdfgh", 3, 3, 4           => (:row(0), 4)
  "abcdefgh", "gabcdefh", 5, 3, 6           => (:row(0), 5)
  // Half of them isn't most.
  "abcdefgh", "abcxydefgh", 0, 4, 3         => (:row(5), 0)
  "abcdefgh", "axbcdefgh", 0, 2, 1          => (:row(2), 1)
  // The focus goes with a removed row's neighbors, and so does a window that showed both.
  "abcdefgh", "aefghbd", 1, 3, 2            => (:row(6), 4)
  // The window goes any distance with a focus on its top row.
  "abcdefgh", "bcdefgha", 0, 3, 0           => (:row(7), 5)
  "abcdefgh", "fabcdegh", 5, 3, 5           => (:row(0), 0)
}

test "a window of new rows above the focus scrolls until most of the old ones show too" {
  after = rows_from(0, 103) + rows_from(300, 330) + rows_from(103, 300)
  view = View { top: 100, focus: :row(105), height: 30 }
  expect changes_between(rows_from(0, 300), after, view, each(Hashing.all)).view
    == View { ..view, top: 119, focus: :row(135) }
}

test "the window looks further for the focus unless what it follows decides" {
  for (follow, top) in [(Follow.end, 4), (:start, 0)] {
    view = View { top: 0, focus: :row(1), height: 3, follow }
    expect view_after("abcdefgh", "awxyzbcdefgh", view) == View { ..view, top, focus: :row(5) }
  }
}

test "the window scrolls to a focus that passed to another row" {
  view = View { selection: [4], top: 0, focus: :row(4), height: 5 }
  expect view_after("abcdefgh", "axbcdfgh", view) == View { top: 1, focus: :row(5), height: 5 }
}

test "what's followed decides the top if its condition is met, wherever the focus is" {
  inbox = View { top: 0, focus: :row(2), height: 3, follow: :start }
  expect view_after("abcde", "xabcde", inbox) == View { ..inbox, top: 0, focus: :row(3) }

  log = View { top: 2, focus: :row(2), height: 3, follow: :end }
  expect view_after("abcde", "abcdex", log) == View { ..log, top: 3, focus: :row(2) }

  sorting = View { top: 1, focus: :row(4), height: 4, follow: :focus }
  expect view_after("abcdefgh", "aebcdfgh", sorting) == View { ..sorting, top: 0, focus: :row(1) }
}

test "a window that follows an end that isn't in sight scrolls to the focus" {
  view = View { top: 1, focus: :row(3), height: 3, follow: each(Follow.start, :end) }
  expect view_after("abcdefgh", "abcxdefgh", view) == View { ..view, top: 2, focus: :row(4) }
}

test "following an end that isn't in sight gives the same top as following nothing" (seed: u64) {
  var rng = random.new(seed)
  (before, after) = drawn_lists(edit rng)
  if before.size < 3 { return }

  // The window shows the focus, but neither end of the list.
  top = 1 + rng.below(before.size - 2)
  height = 1 + rng.below(before.size - 1 - top)
  view = View { top, focus: :row(top + rng.below(height)), height }
  hashing = Hashing.all[rng.below(3)]
  expect_window(view, before, after, hashing)
  for follow in [Follow.start, :end] {
    expect changes_between(before, after, View { ..view, follow }, hashing).view.top
      == changes_between(before, after, view, hashing).view.top
  }
}

test "a view is refused for the first thing that's wrong with it" {
  (rows, hashing) = (rows_of("abc"), each(Hashing.all))
  refusals: List<(View, BadView)> = [
    (View { selection: [3], top: 3, focus: :row(3) }, :selection_outside(3)),
    (View { top: 3, focus: :row(3) }, :top_outside(3)),
    (View { focus: :row(3), height: -1 }, :focus_outside(3)),
    (View { focus: :row(2), height: -1 }, :negative_height(-1)),
    (View { height: -1, follow: :end }, :negative_height(-1)),
    (View { follow: :start }, :follow_without_height),
    (View { follow: :end }, :follow_without_height),
    (View { follow: :focus }, :follow_without_height),
  ]

  for (view, reason) in refusals {
    var refusal: BadView? = none
    _ = changes_between(rows, rows, view, hashing) catch problem { refusal = problem }
    expect refusal == reason
  }
}
