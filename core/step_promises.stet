// What `compare` and `compare_hashed` claim of the steps. It only speaks of the steps, the screen
// that they lead to and the callbacks' answers, and not of how the library found the steps.

import ./ask { SameRow, is_index }
import ./longest { longest }
import ./screen { Cell, is_removed, moved_rows, replayed }
import ./steps { Move, Step }

// README.md's rules under "The steps", by their names there, apart from those marked †.
pub spec fn keeps_step_rules(
  old_size: Size,
  new_size: Size,
  steps: [Step],
  same_row: SameRow,
  same_contents: fn(Size, Size) -> Bool,
) -> Bool {
  screen = replayed(old_size, steps) else return false
  is_filter = only_loses_or_gains_rows(old_size, new_size, same_row, same_contents)

  // The new list. Refreshes.
  shows_new_list(screen, new_size, same_row, same_contents)
    // Order. Grouping.
    and are_ordered_and_grouped(steps)
    and removes_by_old_index(old_size, steps)
    // Filters. No row is taken for a twin that looks different, since it would be refreshed.
    and (not is_filter or only_removes_or_inserts(old_size, new_size, steps))
}

// The rules marked †. They're the only ones that need the hashes to agree.
pub spec fn wastes_no_rows(
  old_size: Size,
  new_size: Size,
  steps: [Step],
  same_row: SameRow,
) -> Bool {
  screen = replayed(old_size, steps) else return false

  // No reinsertion.
  reinserts_nothing(screen, old_size, new_size, same_row)
    // Fewest moves.
    and leaves_most_in_place(old_size, new_size, steps, same_row)
    and moves_fewest(old_size, new_size, steps, same_row)
}

// ---- Their terms ----

// The screen is the new list. An old row only stands for a new one with its identity, and it was
// refreshed, from that row, exactly if their contents differ.
pub spec fn shows_new_list(
  cells: [Cell],
  new_size: Size,
  same_row: SameRow,
  same_contents: fn(Size, Size) -> Bool,
) -> Bool {
  cells.size == new_size and every j in 0..new_size {
    match cells[j] {
      :kept(i) => is_index(i) and same_row(i, j) and same_contents(i, j)
      :refreshed(i, source) =>
        is_index(i) and same_row(i, j) and not same_contents(i, j) and source == j
      :inserted(source) => source == j
    }
  }
}

// No row that was removed has the identity of one that was inserted.
pub spec fn reinserts_nothing(
  cells: [Cell],
  old_size: Size,
  new_size: Size,
  same_row: SameRow,
) -> Bool {
  every i in 0..old_size {
    every j in 0..min(new_size, cells.size) {
      if is_removed(cells, i) and cells[j] is :inserted(_) { not same_row(i, j) }
    }
  }
}

// One list is just the other with rows taken out. All of its rows are there in the same order, with
// the same identity and contents.
pub spec fn only_loses_or_gains_rows(
  old_size: Size,
  new_size: Size,
  same_row: SameRow,
  same_contents: fn(Size, Size) -> Bool,
) -> Bool {
  old_size != new_size and any places: List<Size> {
    holds_shorter(places, old_size, new_size, same_row)
      and holds_shorter(places, old_size, new_size, same_contents)
  }
}

// These places go down the longer list, and have a match for each row of the shorter one in turn.
pub spec fn holds_shorter(
  places: [Size],
  old_size: Size,
  new_size: Size,
  is_match: fn(Size, Size) -> Bool,
) -> Bool {
  places.size == min(old_size, new_size) and every row, place in places {
    (row == 0 or places[row - 1] < place)
      and place < max(old_size, new_size)
      and if new_size < old_size { is_match(place, row) } else { is_match(row, place) }
  }
}

// The steps are only removals if the list got shorter, and otherwise only insertions.
pub spec fn only_removes_or_inserts(old_size: Size, new_size: Size, steps: [Step]) -> Bool {
  every step in steps {
    if new_size < old_size { step is :remove(_) } else { step is :insert(_) }
  }
}

pub spec fn kept_count(cells: [Cell]) -> Int { cells.count(cell => cell is not :inserted(_)) }

// The steps keep a longest common subsequence's worth of rows without moving them.
pub spec fn leaves_most_in_place(
  old_size: Size,
  new_size: Size,
  steps: [Step],
  same_row: SameRow,
) -> Bool {
  replayed(old_size, steps) is some(cells)
    and kept_count(cells) - moved_rows(old_size, steps).size
      >= longest(0, 0, old_size, new_size, same_row)
}

// No other steps that would do instead move fewer rows.
pub spec fn moves_fewest(old_size: Size, new_size: Size, steps: [Step], same_row: SameRow) -> Bool {
  every other: List<Step> {
    if could_replace(other, steps, old_size, new_size, same_row) {
      moved_rows(old_size, steps).size <= moved_rows(old_size, other).size
    }
  }
}

// The other steps, in any order, also lead to the new list, and don't save moves by reinserting
// rows: they keep at least as many, or identities are unique and they reinsert none.
pub spec fn could_replace(
  other: [Step],
  steps: [Step],
  old_size: Size,
  new_size: Size,
  same_row: SameRow,
) -> Bool {
  ours = replayed(old_size, steps) else return false
  theirs = replayed(old_size, other) else return false
  has_new_identities(theirs, old_size, new_size, same_row)
    and (kept_count(theirs) >= kept_count(ours)
      or (new_rows_are_unique(old_size, new_size, same_row)
        and reinserts_nothing(theirs, old_size, new_size, same_row)))
}

// The screen is as long as the new list, and each old row on it stands for a new one that it
// matches.
pub spec fn has_new_identities(
  cells: [Cell],
  old_size: Size,
  new_size: Size,
  same_row: SameRow,
) -> Bool {
  cells.size == new_size and every j in 0..new_size {
    if cells[j] is :kept(i) | :refreshed(i, _) { 0 <= i < old_size and same_row(i, j) }
  }
}

pub spec fn new_rows_are_unique(old_size: Size, new_size: Size, same_row: SameRow) -> Bool {
  every i in 0..old_size {
    every j in 0..new_size {
      every k in 0..j { not (same_row(i, j) and same_row(i, k)) }
    }
  }
}

// Rows with the same identity have the same hash.
pub spec fn hashes_agree(
  old_size: Size,
  new_size: Size,
  old_hash: fn(Size) -> u64,
  new_hash: fn(Size) -> u64,
  same_row: SameRow,
) -> Bool {
  every i in 0..old_size {
    every j in 0..new_size {
      if same_row(i, j) { old_hash(i) == new_hash(j) }
    }
  }
}

// Where a kind of step comes in the order.
pub spec fn stage(step: Step) -> Int {
  match step {
    :remove(_) => 1
    :move(_) => 2
    :insert(_) => 3
    :refresh(_) => 4
  }
}

// The four kinds of step come in their order, and no step just carries on the one before it.
pub spec fn are_ordered_and_grouped(steps: [Step]) -> Bool {
  every k in 1..steps.size { may_follow(steps[k - 1], steps[k]) }
}

// Removals go up the list, and insertions and refreshes go down it, with a row between any two.
pub spec fn may_follow(first: Step, second: Step) -> Bool {
  match (first, second) {
    (:remove(a), :remove(b)) => b.at + b.count < a.at
    (:move(a), :move(b)) => not moves_along(a, b)
    (:insert(a), :insert(b)) | (:refresh(a), :refresh(b)) => a.at + a.count < b.at
    else => stage(first) < stage(second)
  }
}

// The second move takes the rows that were just below the first one's, and puts them there again.
spec fn moves_along(a: Move, b: Move) -> Bool {
  both_rise = a.to < a.from and b.from == a.from + a.count and b.to == a.to + a.count
  both_sink = a.from + b.count <= a.to and b.from == a.from and b.to + b.count == a.to + a.count
  both_rise or both_sink
}

// Each removal finds the old list's rows still at their old indexes.
pub spec fn removes_by_old_index(old_size: Size, steps: [Step]) -> Bool {
  every k, step in steps {
    if step is :remove(rows) {
      replayed(old_size, steps[..k]) is some(cells)
        and every i in rows.at..rows.at + rows.count { i < cells.size and cells[i] == :kept(i) }
    }
  }
}
