// The selection, the focus, and the top of a window whose height isn't known.

import random
import ../core/steps { insert, move, remove }
import ../core/view { BadView, Focus, Follow, View }
import ./support/caller { Hashing, changes_between, expect_changes, view_after }
import ./support/generators { drawn_lists }
import ./support/rows { Row, all_orders, rows_from, rows_of }
import ./support/screen_model { apply, focus_on, index_on, top_on }

// ---- The selection ----

test "a row that's selected twice is still selected twice, in the order given" {
  expect view_after("abcde", "xabcde", View { selection: [3, 1, 3], top: 0 })
    == View { selection: [4, 2, 4], top: 1 }
}

test "a removed row passes on its focus, but not its selection" {
  view = View { selection: [2, 4], focus: :row(2) }
  expect view_after("abcde", "abde", view) == View { selection: [3], focus: :row(2) }
  expect view_after("abcde", "", view) == View {}
}

// ---- The focus ----

fn focus_after(before: Str, after: Str, focus: Int) -> Focus {
  view_after(before, after, View { focus: :row(focus) }).focus
}

test focus_after {
  // The focus stays on its row, even if that moves.
  "abc", "xyabc", 0          => :row(2)
  "abcd", "dabc", 3          => :row(0)
  // A removed row's neighbors are still together, so the focus goes with them.
  "abcdefgh", "aefghbd", 2   => :row(6)
  "abcdefgh", "aefghdxyb", 2 => :row(7)
  "abcdefgh", "abxydefgh", 2 => :row(2)
  "abcdefgh", "afghbe", 2    => :row(5)
  "abcd", "acd", 1           => :row(1)
  "abcd", "axyd", 1          => :row(1)
  // They're parted, or one is missing, so it passes to the row's old place.
  "abcdefgh", "adefghb", 2   => :row(1)
  "abcdefgh", "defghb", 0    => :row(0)
  "abcdefgh", "gabcde", 7    => :row(5)
  "abcde", "adeb", 2         => :row(1)
  "abcd", "ab", 3            => :row(1)
  "abc", "xyz", 2            => :row(0)
  // There's nothing to focus.
  "abc", "", 2               => :nowhere
}

test "a view without a focus doesn't gain one" {
  expect view_after(each("abc", ""), "abc", View {}).focus == :nowhere
}

test "a removed top row keeps its old place, though the focus goes with its neighbors" {
  view = View { top: 2, focus: :row(2) }
  expect view_after("abcdefgh", "aefghbd", view) == View { top: 1, focus: :row(6) }
}

test "a row that's removed from a reversed list leaves the focus by its neighbors" {
  after = (rows_from(0, 500) + rows_from(501, 1000)).reversed()
  (follow, top) = each((Follow.nothing, 490), (Follow.focus, 488))
  view = View { top: 490, focus: :row(500), height: 20, follow }
  expect changes_between(rows_from(0, 1000), after, view, each(Hashing.all)).view
    == View { ..view, top, focus: :row(498) }
}

test "a removed focus stays by its neighbors, wherever they go and whatever comes between" (
  seed: u64,
) {
  var rng = random.new(seed)
  size = 3 + rng.below(60)
  focus = 1 + rng.below(size - 2)
  (above, below) = (rng.below(focus), focus + 1 + rng.below(size - 1 - focus))

  var together = rows_from(above, above + 1) + rows_from(size, size + rng.below(4))
  together += rows_from(below, below + 1)
  if rng.below(2) == 0 { together.reverse() }

  var others = rows_from(0, above) + rows_from(below + 1, size)
  if rng.below(2) == 0 { rng.shuffle(edit others) }
  at = rng.below(others.size + 1)
  after = others[..at] + together + others[at..]
  for hashing in Hashing.all {
    view = changes_between(rows_from(0, size), after, View { focus: :row(focus) }, hashing).view
    expect view.focus is :row(row) and at <= row < at + together.size
  }
}

// ---- The top ----

fn top_after(before: Str, after: Str, top: Int) -> Int {
  view_after(before, after, View { top }).top
}

test top_after {
  // The top row is still there.
  "abc", "xyabc", 0  => 2
  "abcd", "dabc", 3  => 0
  // The row after the nearest one above that stayed takes over, however it came there.
  "abcd", "acd", 1   => 1
  "abcd", "axyd", 1  => 1
  "abcde", "dabe", 2 => 3
  "abcd", "abxy", 2  => 2
  // A row above it that moved doesn't count.
  "abcde", "adeb", 2 => 1
  // No row follows that one, or none above stayed.
  "abcd", "ab", 3    => 1
  "abc", "xyz", 2    => 0
  "abcd", "xcda", 1  => 0
  // One list is empty.
  "abc", "", 2       => 0
  "", "abc", 0       => 0
}

test "replacing every row but the footer leaves the view at the first row" {
  steps = [remove(0, 3), insert(0, 3)]
  expect_changes("a b c f", "x y z f", View { top: each(0, 2) }, steps, View { top: 0 })
}

test "replacing the rows under a header starts the view at the first new one" {
  view = View { selection: [2, 4], top: 2 }
  steps = [remove(1, 3), insert(1, 2)]
  expect_changes("h a b c f", "h x y f", view, steps, View { selection: [3], top: 1 })
}

test "a row that moves into a removed top's place is the new top" {
  steps = [remove(1, 1), move(3, 1, 1)]
  expect_changes("a b c d e", "a e c d", View { top: 1 }, steps, View { top: 1 })
}

test "if no row is left in or below a removed top's place, the last row is the new top" {
  expect_changes("a b c d e", "a b", View { top: 3 }, [remove(2, 3)], View { top: 1 })
}

// ---- Against the model ----

fn expect_place(view: View, before: [Row], after: [Row], hashing: Hashing) {
  changes = changes_between(before, after, view, hashing)
  screen = apply(changes.steps, before, after)
  expect changes.view.selection == view.selection.filter_map(i => index_on(screen, i))
  expect changes.view.top == top_on(screen, view.top)
  expect changes.view.focus == focus_on(screen, view.focus)
}

test "any top or focus is followed or replaced, however five rows are picked and ordered" {
  for after in all_orders("abcdex", 5) {
    for top in 0..5 {
      expect_place(View { top, focus: :row(4 - top) }, rows_of("abcde"), after, :no_hash)
    }
  }
}

test "each removed top is replaced, and any focus and selection are followed" (seed: u64) {
  var rng = random.new(seed)
  (before, after) = drawn_lists(edit rng)
  hashing = Hashing.all[rng.below(3)]
  screen = apply(changes_between(before, after, View {}, hashing).steps, before, after)
  for top in 0..before.size {
    if index_on(screen, top) is not none { continue }
    selection = List.filled_by(rng.below(8), _ => rng.below(before.size))
    expect_place(
      View { selection, top, focus: :row(rng.below(before.size)) },
      before,
      after,
      hashing,
    )
  }
}

// ---- Refusals ----

test "a view that's outside the old list is refused" {
  expect view_after("ab", "abc", View { selection: [2] }) fails :selection_outside(2)
  expect view_after("ab", "abc", View { top: 2 }) fails :top_outside(2)
}

test "a view is refused for the first thing that's wrong with it" {
  (rows, hashing) = (rows_of("abc"), each(Hashing.all))
  refusals: List<(View, BadView)> = [
    (View { selection: [3], top: 3, focus: :row(3) }, :selection_outside(3)),
    (View { top: 3, focus: :row(3) }, :top_outside(3)),
    (View { focus: :row(3), height: -1 }, :focus_outside(3)),
    (View { focus: :row(2), height: -1 }, :negative_height(-1)),
    (View { height: -1, follow: :end }, :negative_height(-1)),
    (View { follow: :start }, :follow_without_height),
    (View { follow: :end }, :follow_without_height),
    (View { follow: :focus }, :follow_without_height),
  ]

  for (view, reason) in refusals {
    var refusal: BadView? = none
    _ = changes_between(rows, rows, view, hashing) catch problem { refusal = problem }
    expect refusal == reason
  }
}
