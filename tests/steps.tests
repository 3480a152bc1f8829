// The steps lead to the new list, move the fewest rows and are grouped.

import random
import ../core/model { most_in_order, rows_in_both }
import ../core/steps { Step, insert, move, refresh, remove }
import ../core/view { View }
import ../rowdiff { compare_hashed }
import ./support/caller { Hashing, changes_between, expect_changes, has_same_contents }
import ./support/generators { drawn_filtering, drawn_lists, edited, with_strays }
import ./support/rows { Row, all_lists, all_orders, rows_from, rows_of }
import ./support/screen_model {
  Widget, apply, count_of, index_on, rows_removed_moved_and_inserted, top_on,
}

// Checks the steps against the rules in NOTES.md, and one view against the model.
fn expect_rules(before: [Row], after: [Row]) {
  for hashing in Hashing.all { expect_rules_with(hashing, before, after) }
}

fn expect_rules_with(hashing: Hashing, before: [Row], after: [Row]) {
  view = View {
    selection: List.filled_by(before.size, i => i).filter(i => i % 3 != 1),
    top: before.size / 2,
  }

  changes = changes_between(before, after, view, hashing)
  steps = changes.steps
  screen = apply(steps, before, after)
  expect screen.map(widget => widget.row) == after

  (old_ids, new_ids) = (before.map(row => row.id), after.map(row => row.id))
  shared = rows_in_both(old_ids, new_ids)
  expect screen.count(widget => widget.old_row is not none) == shared

  moved = steps.filter(step => step is :move(_)).sum(count_of)
  expect moved == shared - most_in_order(old_ids, new_ids)

  expect steps.all(step => count_of(step) > 0)
  for i in 1..steps.size { expect not could_be_one(steps[i - 1], steps[i]) }
  expect_neighbors_move_together(screen)

  expect changes.view.selection == view.selection.filter_map(i => index_on(screen, i))
  expect 0 <= changes.view.top < max(after.size, 1)
  expect changes.view.top == top_on(screen, view.top)
}

// Whether a single step could do the work of these two.
fn could_be_one(first: Step, second: Step) -> Bool {
  match (first, second) {
    (:remove(a), :remove(b)) => b.at <= a.at <= b.at + b.count
    (:insert(a), :insert(b)) | (:refresh(a), :refresh(b)) => a.at <= b.at <= a.at + a.count
    (:move(a), :move(b)) => {
      (b.from == a.from + a.count and b.to == a.to + a.count and a.to < a.from)
        or (b.from == a.from and b.to + b.count == a.to + a.count and a.to > a.from)
    }
    else => false
  }
}

// Two rows that both move, and have no kept row between them in either list, share a step.
fn expect_neighbors_move_together(screen: [Widget]) {
  new_order = screen.filter(widget => widget.old_row is not none)
  old_order = new_order.sorted_by(widget => widget.old_row else 0)
  for k in 1..old_order.size {
    (above, below) = (old_order[k - 1], old_order[k])
    if above.stayed() or below.stayed() { continue }
    if new_order.find(above) is some(at) and new_order.find(below) == at + 1 {
      expect above.moved_by == below.moved_by
    }
  }
}

test "one change can take all four kinds of step, and carry the whole view" {
  expect_changes(
    "a b c d e f",
    "f1 a b x c e1",
    View { selection: [3, 5, 4], top: 3, focus: :row(3), height: 2 },
    [remove(3, 1), move(4, 0, 1), insert(3, 1), refresh(0, 1), refresh(5, 1)],
    View { selection: [0, 5], top: 4, focus: :row(5), height: 2 },
  )
}

test "the rules hold for every pair of short lists, with duplicates and changed contents" {
  lists = all_lists("a a1 b c", 3) + all_lists("ab", 5)
  for before in lists {
    for after in lists { expect_rules(before, after) }
  }
}

test "the rules hold for every way to pick and order up to five unique rows" {
  for after in all_orders("abcdex", 5) { expect_rules(rows_of("abcde"), after) }
}

test "the rules hold for longer lists, from all duplicates to all unique" (seed: u64) {
  var rng = random.new(seed)
  (before, after) = drawn_lists(edit rng)
  expect_rules(before, after)
}

test "the rules hold for a list that's sorted another way, with some duplicates" {
  var rng = random.new(1)
  before = List.filled_by(600, i => Row { id: if i % 10 == 0 { 0 } else { i }, contents: 0 })
  var after = copy before
  rng.shuffle(edit after)
  expect_rules(before, after)
}

test "the rules hold for a filtered list, with up to twenty rows that arrive or move" (seed: u64) {
  var rng = random.new(seed)
  (all, kept) = drawn_filtering(edit rng, 100)
  shown = with_strays(edit rng, kept, all, 20)
  expect_rules(all, shown)
  expect_rules(shown, all)
}

test "a filter with eleven new rows, one more than is sure to be quick, still moves nothing" {
  var shown = List<Row>()
  for k in 0..44 {
    shown += rows_from(2 * k, 2 * k + 1)
    if k % 4 == 3 { shown += rows_from(100 + k, 101 + k) }
  }

  steps = changes_between(rows_from(0, 100), shown, View {}, each(Hashing.all)).steps
  expect rows_removed_moved_and_inserted(steps) == (56, 0, 11)
  expect_rules(rows_from(0, 100), shown)
}

test "hashes that don't agree cost rows their place, but still lead to the new list" (seed: u64) {
  var rng = random.new(seed)
  before = List.filled_by(rng.below(100), i => Row { id: i, contents: 0 })
  after = edited(edit rng, before, 200)
  changes = compare_hashed(
    before.size,
    after.size,
    View {},
    i => u64(i),
    j => u64(j),
    (i, j) => before[i].id == after[j].id,
    (i, j) => has_same_contents(before[i], after[j]),
  )
  expect apply(changes.steps, before, after).map(widget => widget.row) == after
}
