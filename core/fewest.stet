// Why leaving a longest common subsequence in place means that the fewest rows move: whatever the
// steps are, the rows that they never pick up are a common subsequence. None of it is built into
// the library.

import ./ask { SameRow }
import ./longest { is_pair, longest }
import ./screen { Cell, applied, moved_rows, picked_up, replayed }
import ./step_promises {
  could_replace, has_new_identities, kept_count, leaves_most_in_place, moves_fewest,
  new_rows_are_unique, reinserts_nothing,
}
import ./steps { Move, Step }

// What some steps have done with the row that's now at one place on the screen.
spec type History = stayed(Int) | moved | inserted

spec fn repeated(history: History, count: Int) -> List<History> {
  range_list(0, count).map(_ => history)
}

spec fn histories(old_size: Int, steps: [Step]) -> List<History> {
  last = steps.last() else return range_list(0, old_size).map(i => History.stayed(i))
  histories_after(histories(old_size, steps[..steps.size - 1]), last)
}

spec fn histories_after(rows: [History], step: Step) -> List<History> {
  match step {
    :remove(removed) => without(rows, removed.at, removed.count)
    :move(move) => {
      if move.from + move.count > rows.size { return rows }
      block = rows[move.from..move.from + move.count].map(row => if row is :inserted {
        row
      } else {
        History.moved
      })

      with_block(without(rows, move.from, move.count), move.to, block)
    }
    :insert(added) => with_block(rows, added.at, repeated(:inserted, added.count))
    :refresh(_) => rows
  }
}

spec fn without(rows: [History], at: Int, count: Int) -> List<History> {
  if 0 <= at <= at + count <= rows.size { rows[..at] + rows[at + count..] } else { rows }
}

spec fn with_block(rows: [History], at: Int, block: [History]) -> List<History> {
  if 0 <= at <= rows.size { rows[..at] + block + rows[at..] } else { rows }
}

spec fn describes(rows: [History], cells: [Cell]) -> Bool {
  rows.size == cells.size and every j, row in rows {
    match row {
      :stayed(i) => cells[j].was(i)
      :moved => cells[j] is not :inserted(_)
      :inserted => cells[j] is :inserted(_)
    }
  }
}

// The rows that stayed are in their old order, and were above `old_end`.
spec fn keep_order(rows: [History], old_end: Int) -> Bool {
  (every row in rows {
    if row is :stayed(i) { 0 <= i < old_end }
  })
    and every b in 0..rows.size {
      every a in 0..b {
        if rows[a] is :stayed(above) and rows[b] is :stayed(below) { above < below }
      }
    }
}

spec fn moved_count(rows: [History]) -> Int { rows.count(row => row is :moved) }

proof fn histories_hold(old_size: Size, steps: [Step]) {
  rows = histories(old_size, steps)

  require replayed(old_size, steps) is not none
  decreases steps.size

  claim describes(rows, replayed(old_size, steps) else []) and keep_order(rows, old_size)
  claim moved_count(rows) <= moved_rows(old_size, steps).size

  if steps.last() is some(last) {
    earlier = steps[..steps.size - 1]
    cells = replayed(old_size, earlier) else []
    histories_hold(old_size, earlier)
    step_is_described(histories(old_size, earlier), cells, last)
    step_keeps_order(histories(old_size, earlier), last, old_size)
    step_counts_moves(histories(old_size, earlier), cells, last)
  }
}

proof fn step_is_described(rows: [History], cells: [Cell], step: Step) {
  require describes(rows, cells), applied(cells, step) is not none
  claim describes(histories_after(rows, step), applied(cells, step) else [])
}

proof fn step_keeps_order(rows: [History], step: Step, old_size: Int) {
  require keep_order(rows, old_size)
  claim keep_order(histories_after(rows, step), old_size)
}

proof fn step_counts_moves(rows: [History], cells: [Cell], step: Step) {
  require rows.size == cells.size, applied(cells, step) is not none
  claim moved_count(histories_after(rows, step))
      <= moved_count(rows) + picked_up(cells, step).size by {
    cases step
  }
}

// The rows that stayed, among the first new rows, are a common subsequence.
proof fn stayed_rows_are_common(
  rows: [History],
  cells: [Cell],
  old_end: Int,
  new_end: Int,
  same_row: SameRow,
) {
  require old_end >= 0,
    0 <= new_end <= rows.size,
    describes(rows, cells),
    keep_order(rows[..new_end], old_end)
  require every j, row in rows {
    if row is :stayed(i) { is_pair(i, j, same_row) }
  }

  decreases old_end + new_end
  claim kept_count(cells[..new_end]) - moved_count(rows[..new_end])
    <= longest(0, 0, old_end, new_end, same_row)

  if new_end == 0 { return }
  if rows[new_end - 1] is :stayed(i) {
    stayed_rows_are_common(
      rows,
      cells,
      old_end - 1,
      if i == old_end - 1 { new_end - 1 } else { new_end },
      same_row,
    )
  } else {
    stayed_rows_are_common(rows, cells, old_end, new_end - 1, same_row)
  }
}

// No steps that lead to the new list leave more rows in place than a longest common subsequence
// has.
proof fn no_steps_leave_more(old_size: Size, new_size: Size, steps: [Step], same_row: SameRow) {
  cells = replayed(old_size, steps) else []

  require replayed(old_size, steps) is not none,
    has_new_identities(cells, old_size, new_size, same_row)

  claim kept_count(cells) - moved_rows(old_size, steps).size
    <= longest(0, 0, old_size, new_size, same_row)

  histories_hold(old_size, steps)
  stayed_rows_are_common(histories(old_size, steps), cells, old_size, new_size, same_row)
}

// With unique identities, a screen that reinserts nothing keeps every row that any screen does.
proof fn keeps_all_it_can(
  ours: [Cell],
  theirs: [Cell],
  old_size: Size,
  new_size: Size,
  end: Int,
  same_row: SameRow,
) {
  require has_new_identities(ours, old_size, new_size, same_row),
    has_new_identities(theirs, old_size, new_size, same_row)
  require new_rows_are_unique(old_size, new_size, same_row),
    reinserts_nothing(theirs, old_size, new_size, same_row)
  require 0 <= end <= new_size
  decreases end
  claim kept_count(ours[..end]) <= kept_count(theirs[..end])

  if end > 0 {
    keeps_all_it_can(ours, theirs, old_size, new_size, end - 1, same_row)
  }
}

pub proof fn no_steps_move_fewer(old_size: Size, new_size: Size, steps: [Step], same_row: SameRow) {
  ours = replayed(old_size, steps) else []

  require leaves_most_in_place(old_size, new_size, steps, same_row)
  require has_new_identities(ours, old_size, new_size, same_row)

  claim moves_fewest(old_size, new_size, steps, same_row)

  prove every other: List<Step> {
    if could_replace(other, steps, old_size, new_size, same_row) {
      moved_rows(old_size, steps).size <= moved_rows(old_size, other).size
    }
  } by {
    theirs = replayed(old_size, other) else []
    no_steps_leave_more(old_size, new_size, other, same_row)
    if kept_count(theirs) < kept_count(ours) {
      keeps_all_it_can(ours, theirs, old_size, new_size, new_size, same_row)
    }
  }
}

// The promise isn't an empty one. Steps that swap two rows and swap them back don't keep it.
pub proof fn needless_moves_are_ruled_out() {
  swap = Step.move(Move { from: 0, to: 1, count: 1 })
  claim not moves_fewest(2, 2, [swap, swap], (i, j) => i == j)

  prove replayed(2, [swap]) == [Cell.kept(1), Cell.kept(0)]      // The second swap undoes this one.
  prove could_replace([], [swap, swap], 2, 2, (i, j) => i == j)  // Taking no steps would do.
}
