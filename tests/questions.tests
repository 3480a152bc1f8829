// What the callbacks are asked, and how often. Unlike a time, a count of questions is the same on
// every machine, so it's how these tests tell that a change is quick.

import random
import ../core/model { is_filtered }
import ../core/steps { Step, insert, refresh, remove }
import ../core/view { View }
import ./support/caller { Hashing, Questions, Transcript, recorded_changes }
import ./support/generators { drawn_filtering, drawn_lists, drawn_window, with_strays }
import ./support/rows { Row, all_lists, rows_from }
import ./support/screen_model { apply, rows_removed_moved_and_inserted }

// ---- Questions about contents ----

// `same_contents` may be costly, so it's asked about each kept row once, and about nothing else.
// Only a change that takes identities out, or adds them, may ask more.
fn expect_contents_seldom_asked(before: [Row], after: [Row], hashing: Hashing) {
  var questions = Questions {}
  changes = recorded_changes(before, after, View {}, hashing, edit questions)
  asked = questions.same_contents.asked

  var kept = List<(Size, Size)>()
  for j, widget in apply(changes.steps, before, after) {
    if widget.old_row is some(i) { kept.push((i, j)) }
  }

  if is_filtered(before.map(row => row.id), after.map(row => row.id)) {
    expect asked.size <= 2 * (before.size + after.size)
  } else {
    expect asked.sorted() == kept.sorted()
  }
}

test "contents are compared no more often than they may be, in short lists" {
  lists = all_lists("a a1 b", 4)
  for before in lists {
    for after in lists { expect_contents_seldom_asked(before, after, :no_hash) }
  }
}

test "contents are compared no more often than they may be, in longer lists" (seed: u64) {
  var rng = random.new(seed)
  (before, after) = drawn_lists(edit rng)
  for hashing in Hashing.all { expect_contents_seldom_asked(before, after, hashing) }
}

test "contents are compared no more often than they may be in a filter, even if a row is edited" (
  seed: u64,
) {
  var rng = random.new(seed)
  (all, kept) = drawn_filtering(edit rng, 100)
  changed = rng.below(2 * kept.size + 1)
  shown = List.filled_by(kept.size, j => if j == changed {
    Row { ..kept[j], contents: 9 }
  } else {
    kept[j]
  })

  for hashing in Hashing.all {
    expect_contents_seldom_asked(all, shown, hashing)
    expect_contents_seldom_asked(shown, all, hashing)
  }
}

// ---- Changes that have to be quick ----

// Fails as soon as `same_row` has had more than a few questions for each row.
fn quick_steps_between(
  before: [Row],
  after: [Row],
  hashing: Hashing,
  questions_per_row: Size = 4,
) -> List<Step> {
  limit = questions_per_row * (before.size + after.size)
  var questions = Questions { same_row: Transcript { limit } }
  recorded_changes(before, after, View {}, hashing, edit questions).steps
}

test "filtering 100,000 rows with separators is quick, and so is clearing the filter" {
  set_time_limit(120s)
  (hashing, highlight) = (each(Hashing.no_hash, :perfect), each(0, 1))
  all = List.filled_by(100_000, i => Row { id: if i % 10 == 0 { 0 } else { i }, contents: 0 })
  shown = List.filled_by(50_000, j => {
    Row { id: all[2 * j].id, contents: if j % 5 == 0 { 0 } else { highlight } }
  })

  // Four rows lie between two separators of the short list, and no two are neighbors in the long.
  removals = List.filled_by(50_000, k => remove(99_999 - 2 * k, 1))
  in_fours = List.filled_by(10_000 * highlight, k => refresh(5 * k + 1, 4))
  expect quick_steps_between(all, shown, hashing) == removals + in_fours

  insertions = List.filled_by(50_000, k => insert(2 * k + 1, 1))
  singly = List.filled_by(40_000 * highlight, k => refresh(10 * (k / 4) + 2 * (k % 4) + 2, 1))
  expect quick_steps_between(shown, all, hashing) == insertions + singly
}

test "only taking rows out, or only adding them, is quick, whatever their contents" (seed: u64) {
  var rng = random.new(seed)
  (all, kept) = drawn_filtering(edit rng, 2000)
  rarity = [1, 500, 1_000_000][rng.below(3)]
  shown = kept.map(row => if rng.below(rarity) == 0 { Row { ..row, contents: 9 } } else { row })
  for hashing in Hashing.all {
    for (before, after) in [(all, shown), (shown, all)] {
      steps = quick_steps_between(before, after, hashing)
      expect apply(steps, before, after).map(widget => widget.row) == after
    }
  }
}

// How many rows a quick change removes, moves and inserts, if a few rows can't stay in order.
fn quick_counts_between(before: [Row], after: [Row], hashing: Hashing) -> (Int, Int, Int) {
  rows_removed_moved_and_inserted(
    quick_steps_between(before, after, hashing, questions_per_row: 25)
  )
}

test "filtering 100,000 rows is quick even if a few arrive or one moves, and so is going back" {
  set_time_limit(120s)
  (hashing, has_separators) = (each(Hashing.no_hash, :perfect), each(true, false))
  all = List.filled_by(100_000, i => {
    Row { id: if has_separators and i % 10 == 0 { 0 } else { i }, contents: 0 }
  })

  kept = List.filled_by(50_000, j => all[2 * j])
  var with_ten = List<Row>()
  for k in 0..10 {
    with_ten += kept[5000 * k..5000 * (k + 1)] + rows_from(100_000 + k, 100_001 + k)
  }

  for (shown, moved, added) in [
    (kept + rows_from(100_000, 100_001), 0, 1),
    (with_ten, 0, 10),
    (kept[49_999..] + kept[..49_999], 1, 0),
  ] {
    expect quick_counts_between(all, shown, hashing) == (50_000, moved, added)
    expect quick_counts_between(shown, all, hashing) == (added, moved, 50_000)
  }
}

test "any change is quick if all but ten rows of the shorter list can stay in order" (seed: u64) {
  var rng = random.new(seed)
  (all, kept) = drawn_filtering(edit rng, 2000)
  shown = with_strays(edit rng, kept, all, 10)
  for hashing in Hashing.all {
    for (before, after) in [(all, shown), (shown, all)] {
      steps = quick_steps_between(before, after, hashing, questions_per_row: 50)
      screen = apply(steps, before, after)
      expect screen.map(widget => widget.row) == after
      expect screen.count(widget => widget.stayed()) >= shown.size - 10
    }
  }
}

test "with hashes, replacing a short list by a long one, or the reverse, tries no band" {
  (short, long) = (rows_from(0, 20), rows_from(20, 5000))
  expect quick_steps_between(short, long, :perfect) == [remove(0, 20), insert(0, 4980)]
  expect quick_steps_between(long, short, :perfect) == [remove(0, 4980), insert(0, 20)]
}

// ---- A window costs no questions ----

fn questions_for(view: View, before: [Row], after: [Row]) -> Questions {
  var questions = Questions {}
  _ = recorded_changes(before, after, view, :perfect, edit questions)
  questions
}

test "a window asks the callbacks nothing more" (seed: u64) {
  var rng = random.new(seed)
  (before, after) = drawn_lists(edit rng)
  view = drawn_window(edit rng, before.size)
  expect questions_for(view, before, after) == questions_for(View {}, before, after)
}
