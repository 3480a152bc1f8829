// Which copy is which, when rows share an identity.

import random
import ../core/model { is_filtered }
import ../core/steps { insert, move, refresh, remove }
import ../core/view { View }
import ../rowdiff { Changes }
import ./support/caller { Hashing, changes_between, expect_changes }
import ./support/generators { drawn_filtering, drawn_lists }
import ./support/rows { Row, all_lists }
import ./support/screen_model { apply }

// ---- Rows are only taken out, or only added ----

test "deleting a row doesn't pass its selection to its twin" {
  (before, after, steps) = ("a1 a2 b", "a2 b", [remove(0, 1)])
  expect_changes(before, after, View { selection: [0] }, steps, View {})
  expect_changes(before, after, View { selection: [1] }, steps, View { selection: [0] })
}

test "deleting rows in several places passes no selection to a twin" {
  view = View { selection: [4, 0, 2], top: 2 }
  steps = [remove(3, 1), remove(0, 2)]
  expect_changes("a1 b a2 c a3 d", "a2 a3 d", view, steps, View { selection: [1, 0], top: 0 })
}

test "a twin that's added above a row takes neither its selection nor the top" {
  view = View { selection: [0], top: 0 }
  expect_changes("a1 b", "a2 a1 b", view, [insert(0, 1)], View { selection: [1], top: 1 })
}

test "a block is removed in one step, even if it has a copy of the row after it" {
  expect_changes("x q s r s t", "x s t", View { selection: [1, 2, 3] }, [remove(1, 3)], View {})
}

// Going from `all` to `shown`, which is some of its rows, only removes, and going back only
// inserts.
fn expect_twins_told_apart(all: [Row], shown: [Row]) {
  is_one_block = any at in 0..=shown.size {
    all[..at] == shown[..at] and all[at + all.size - shown.size..] == shown[at..]
  }

  for hashing in Hashing.all {
    for (before, after) in [(all, shown), (shown, all)] {
      view = View { selection: List.filled_by(before.size, i => i) }
      Changes { steps, view: new_view } = changes_between(before, after, view, hashing)
      expect steps.all(step => if before == all { step is :remove(_) } else { step is :insert(_) })
      if is_one_block { expect steps.size == Int(all != shown) }

      // Each row that's still selected looks as it did.
      expect new_view.selection.map(j => after[j]) == shown
      screen = apply(steps, before, after)
      for j in new_view.selection { expect screen[j].old_row.map(i => before[i]) == after[j] }
    }
  }
}

test "twins are told apart, whichever rows a short list loses or gains" {
  for all in all_lists("a a1 b", 5) {
    for chosen in 0..1 << all.size {
      kept = List.filled_by(all.size, i => i).filter(i => ((chosen >> i) & 1) == 1)
      expect_twins_told_apart(all, kept.map(i => all[i]))
    }
  }
}

test "twins are told apart, whichever rows a longer list loses or gains, in one block or many" (
  seed: u64,
) {
  var rng = random.new(seed)
  (all, shown) = drawn_filtering(edit rng, 100)
  expect_twins_told_apart(all, shown)

  at = rng.below(all.size + 1)
  expect_twins_told_apart(all, all[..at] + all[at + rng.below(all.size - at + 1)..])
}

// ---- Any other change ----

test "a block with a copy of the row after it is removed in one step, even if contents change too" {
  steps = [remove(1, 3), refresh(2, 1)]
  expect_changes("x q s r s t", "x s t1", View { top: 4 }, steps, View { top: 1 })
}

test "a log's first line moves to its end if the same message arrives, but not if lines have ids" {
  view = View { selection: [0], top: 0 }
  moved = [move(0, 2, 1), refresh(2, 1)]
  expect_changes("a1 b c", "b c a2", view, moved, View { selection: [2], top: 2 })
  expect_changes("a1 b c", "b c d", view, [remove(0, 1), insert(2, 1)], View { top: 0 })
}

test "except in a filter, duplicates are paired whatever their contents, and from top to bottom" (
  seed: u64,
) {
  var rng = random.new(seed)
  (before, after) = drawn_lists(edit rng)
  hashing = Hashing.all[rng.below(3)]
  steps = changes_between(before, after, View {}, hashing).steps

  repainted = before.map(row => Row { ..row, contents: rng.below(3) })
  if not is_filtered(before, after) and not is_filtered(repainted, after) {
    other_steps = changes_between(repainted, after, View {}, hashing).steps
    expect other_steps.filter(s => s is not :refresh(_)) == steps.filter(s => s is not :refresh(_))
  }

  // Of an identity's copies that didn't stay, the first old one is the first new one, and so on.
  screen = apply(steps, before, after)
  var waiting = List.filled_by(before.size, i => i)
  waiting.retain(i => not screen.any(widget => widget.old_row == i and widget.stayed()))
  for widget in screen {
    if widget.stayed() { continue }
    at = waiting.find_where(i => before[i].id == widget.row.id)
    expect widget.old_row == at.map(k => waiting[k])
    if at is some(k) { waiting.remove(k) }
  }
}
