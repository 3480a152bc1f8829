// Turns a matching into steps that a screen can apply one after another.

import ./ask
import ./matching { Matching, Origin }
import ./screen { Cell, applied, kept_rows, moved_rows, old_rows, replayed, stayed_rows }
import ./step_promises {
  are_ordered_and_grouped, kept_count, only_removes_or_inserts, removes_by_old_index, stage,
}
import ./totals { Totals }

part lemmas/moved, lemmas/order, lemmas/steps

// The `count` rows that begin at index `at`. There's always at least one.
pub data Rows { at: Size, count: Size }

// Takes out the `count` rows that begin at `from`, and puts them back in the same order, so that
// the first of them ends up at index `to`.
pub data Move { from: Size, to: Size, count: Size }

// One edit. Its indexes refer to the list as the steps before it left it.
pub type Step =
  // Removes rows. `at` is also their index in the old list.
  | remove(Rows)
  | move(Move)
  // Inserts rows. `at` is also their index in the new list.
  | insert(Rows)
  // Gives rows their new contents. `at` is also their index in the new list.
  | refresh(Rows)

spec fn Rows.end(self) -> Int { @at + @count }

// What the screen should show at a row of the new list.
pub spec fn final_cell(
  origin: Origin,
  new_row: Size,
  same_contents: fn(Size, Size) -> Bool,
) -> Cell {
  old_row = origin.old_row() else return :inserted(new_row)
  if same_contents(old_row, new_row) { :kept(old_row) } else { :refreshed(old_row, new_row) }
}

// The rows that move, among the first new rows.
pub spec fn movers(origins: [Origin], end: Int) -> List<Cell> {
  decreases end

  if not 0 < end <= origins.size { return [] }
  movers(origins, end - 1) + if origins[end - 1] is :moved(i) { [Cell.kept(i)] } else { [] }
}

// The order of the four kinds is what lets a caller use `at` as an index into its own two lists.
pub fn steps_for(matching: Matching, same_contents: fn(Size, Size) -> Bool) -> List<Step> {
  claim replayed(matching.destinations.size, result) is some(cells)
    and cells.size == matching.origins.size
    and every j, origin in matching.origins { cells[j] == final_cell(origin, j, same_contents) }
  claim replayed(matching.destinations.size, result) is some(cells)
    and kept_rows(cells) == matching.kept_rows()
  claim moved_rows(matching.destinations.size, result)
    == movers(matching.origins, matching.origins.size)
  claim replayed(matching.destinations.size, result) is some(cells)
      and stayed_rows(cells, moved_rows(matching.destinations.size, result))
        == matching.stayed_rows() by {
    only_movers_moved(matching, replayed(matching.destinations.size, result) else [])
  }

  claim replayed(matching.destinations.size, result) is some(cells)
      and kept_count(cells) - moved_rows(matching.destinations.size, result).size
        == matching.stayed_count() by {
    kept_rows_add_up(
      matching.origins,
      replayed(matching.destinations.size, result) else [],
      matching.origins.size,
    )
  }

  claim are_ordered_and_grouped(result)
  claim removes_by_old_index(matching.destinations.size, result) by {
    removals_keep_indexes(matching.destinations.size, result)
  }

  claim if matching.keeps_shorter() and matching.pairs_only(same_contents) {
    only_removes_or_inserts(matching.destinations.size, matching.origins.size, result)
  }

  var steps = removals(matching.destinations)
  add_moves(edit steps, matching)
  add_insertions(edit steps, matching)
  add_refreshes(edit steps, matching, changed_rows(matching.origins, same_contents))
  steps
}

fn removals(destinations: [Size?]) -> List<Step> {
  claim replayed(destinations.size, result) == survivors(destinations, 0, destinations.size)
  claim has_reached(result, 1) and moved_rows(destinations.size, result) == []
  claim every step in result { step is :remove(_) }
  claim if every destination in destinations { destination is not none } { result == [] }

  removed = stretches(destinations.size, row => destinations[row] is none)
  var steps = List<Step>()
  for k, rows in reverse removed {
    invariant replayed(destinations.size, steps)
      == removed_from(destinations, gap_end(removed, k, destinations.size))
    invariant if steps.last() is some(:remove(last)) { k < removed.size and last == removed[k] }

    proof removal_skips(destinations, rows.end(), gap_end(removed, k + 1, destinations.size))
    proof removal_applies(destinations, rows)
    steps.push(:remove(rows))
  }

  proof removal_skips(destinations, 0, gap_end(removed, 0, destinations.size))
  steps
}

fn add_insertions(edit steps: List<Step>, matching: Matching) {
  spec old_size = matching.destinations.size
  proved require replayed(old_size, steps) == sources(matching.origins, 0, matching.origins.size)
  proved require has_reached(steps, 2)
  claim replayed(old_size, steps) == placed(matching.origins, matching.origins.size)
  claim has_reached(steps, 3) and moved_rows(old_size, steps) == moved_rows(old_size, old steps)
  claim if old steps == [] {
    every step in steps { step is :insert(_) }
  }

  claim if every origin in matching.origins { origin is not :inserted } { steps == old steps }

  origins = matching.origins
  inserted = stretches(origins.size, row => origins[row] is :inserted)
  for k, rows in inserted {
    invariant replayed(old_size, steps) == inserted_to(origins, gap_start(inserted, k))
    invariant if steps.last() is some(:insert(last)) { k > 0 and last == inserted[k - 1] }

    proof insertion_skips(origins, gap_start(inserted, k), rows.at)
    proof insertion_applies(origins, rows)
    steps.push(:insert(rows))
  }
}

// For each new row, whether it comes from an old row that has other contents.
fn changed_rows(origins: [Origin], same_contents: fn(Size, Size) -> Bool) -> List<Bool> {
  claim result.size == origins.size
  claim every j, origin in origins {
    if origin is :inserted { not result[j] }
  }

  claim every j, origin in origins {
    if origin.old_row() is some(i) { result[j] != same_contents(i, j) }
  }

  List.filled_by(origins.size, row => {
    origins[row].old_row() is some(old_row) and not ask.same_contents(old_row, row, same_contents)
  })
}

fn add_refreshes(edit steps: List<Step>, matching: Matching, is_changed: [Bool]) {
  spec old_size = matching.destinations.size
  spec origins = matching.origins
  proved require replayed(old_size, steps) == placed(origins, origins.size)
  proved require is_changed.size == origins.size
  proved require every j, origin in origins {
    if origin is :inserted { not is_changed[j] }
  }

  proved require has_reached(steps, 3)
  claim replayed(old_size, steps) == refreshed_to(origins, is_changed, origins.size)
  claim has_reached(steps, 4) and moved_rows(old_size, steps) == moved_rows(old_size, old steps)
  claim if not is_changed.has(true) { steps == old steps }

  changed = stretches(is_changed.size, row => is_changed[row])
  for k, rows in changed {
    invariant replayed(old_size, steps) == refreshed_to(origins, is_changed, gap_start(changed, k))
    invariant if steps.last() is some(:refresh(last)) { k > 0 and last == changed[k - 1] }

    proof refresh_skips(origins, is_changed, gap_start(changed, k), rows.at)
    proof refresh_applies(origins, is_changed, rows)
    steps.push(:refresh(rows))
  }
}

// The rows between stretch `k` and the one above it, or an end of the list.
spec fn gap_start(found: [Rows], k: Int) -> Int {
  if 0 < k <= found.size { found[k - 1].end() } else { 0 }
}

spec fn gap_end(found: [Rows], k: Int, size: Int) -> Int {
  if 0 <= k < found.size { found[k].at } else { size }
}

// The stretches are in order, and have all of the chosen rows above `size`, and no others.
spec fn are_stretches(found: [Rows], size: Size, is_chosen: fn(Size) -> Bool) -> Bool {
  (every rows in found {
    rows.count > 0 and rows.end() <= size and every row in rows.at..rows.end() { is_chosen(row) }
  })
    and every k in 0..=found.size {
      gap_start(found, k) <= gap_end(found, k, size)
        and every row in gap_start(found, k)..gap_end(found, k, size) { not is_chosen(row) }
    }
}

// Groups the chosen rows of a list with their chosen neighbors, from top to bottom.
fn stretches(size: Size, is_chosen: fn(Size) -> Bool) -> List<Rows> {
  claim are_stretches(result, size, is_chosen)
  claim every k in 1..result.size { result[k - 1].end() < result[k].at }

  var found = List<Rows>(), start: Size = 0
  for row in 0..size {
    invariant start <= row and are_stretches(found, start, is_chosen)
    invariant every k in 1..=found.size { found[k - 1].end() < gap_end(found, k, start) }
    invariant every above in start..row { is_chosen(above) }

    if is_chosen(row) { continue }
    if start < row { found.push(Rows { at: start, count: row - start }) }
    start = row + 1
  }

  if start < size { found.push(Rows { at: start, count: size - start }) }
  found
}

// Reorders the rows that are in both lists, once the others are removed and before any are
// inserted.
//
// Think of the screen as a line of slots. Slot 0 is the top of the list, and slot i + 1 starts out
// holding old row i. Going down the new list, each row that moves leaves its own slot and joins the
// end of the slot of the last row that stayed. A row's index is then the number of rows ahead of
// it.
fn add_moves(edit steps: List<Step>, matching: Matching) {
  spec old_size = matching.destinations.size
  proved require replayed(old_size, steps) == survivors(matching.destinations, 0, old_size)
  proved require has_reached(steps, 1) and moved_rows(old_size, steps) == []
  claim replayed(old_size, steps) == sources(matching.origins, 0, matching.origins.size)
  claim has_reached(steps, 2)
  claim moved_rows(old_size, steps) == movers(matching.origins, matching.origins.size)
  claim if every origin in matching.origins { origin is not :moved(_) } { steps == old steps }

  (origins, destinations) = (matching.origins, matching.destinations)
  if not origins.any(origin => origin is :moved(_)) {
    proof same_order(matching)
    return
  }

  var slot_sizes = first_slot_sizes(destinations), anchor: Size = 0

  // What's in each slot, and which of those rows have had their turn.
  spec var slots = first_slots(destinations)
  spec var settled = range_list(0, old_size + 1).map(_ => List<Cell>())
  proof first_slots_survive(destinations, old_size)
  proof joined_empty(settled, 0, old_size + 1)

  for new_row, origin in origins {
    invariant slots.size == old_size + 1
      and settled.size == old_size + 1
      and counts_slots(slot_sizes, slots)
    invariant replayed(old_size, steps) == joined(slots, 0, slots.size)
    invariant has_reached(steps, 2) and moved_rows(old_size, steps) == movers(origins, new_row)
    invariant joined(settled, 0, settled.size) == sources(origins, 0, new_row)
    invariant every k in 0..slots.size {
      if is_waiting(destinations, k, new_row) {
        slots[k] == [Cell.kept(k - 1)] and settled[k].size == 0
      } else {
        slots[k] == settled[k]
      }
    }

    invariant anchor <= old_size and every k in anchor + 1..settled.size { settled[k].size == 0 }
    invariant anchor == 0
      or (destinations[anchor - 1] is some(j) and j < new_row and origins[j] is :stayed(_))

    match origin {
      :inserted => {}
      :stayed(old_row) => {
        prove anchor <= old_row
        anchor = old_row + 1
        proof settles_last(settled, anchor, :kept(old_row))
        spec settled = settled.with_item_at(anchor, settled[anchor] + [Cell.kept(old_row)])
      }
      :moved(old_row) => {
        from = slot_sizes.below(old_row + 1)
        slot_sizes.add(old_row + 1, -1)
        to = slot_sizes.below(anchor + 1)
        slot_sizes.add(anchor, 1)
        add_move(edit steps, Move { from, to, count: 1 }, proof_only(old_size))

        // The same move, in terms of the slots.
        spec cell = Cell.kept(old_row)
        spec rest = slots.with_item_at(old_row + 1, [])
        prove is_waiting(destinations, old_row + 1, new_row)
          and not is_waiting(destinations, anchor, new_row)
        proof sizes_change(slots, old_row + 1, [])
        proof sizes_change(rest, anchor, slots[anchor] + [cell])
        proof slot_move_applies(slots, old_row + 1, anchor, cell, Move { from, to, count: 1 })
        proof settles_last(settled, anchor, cell)
        spec slots = rest.with_item_at(anchor, slots[anchor] + [cell])
        spec settled = settled.with_item_at(anchor, settled[anchor] + [cell])
      }
    }
  }

  proof joined_same(slots, settled, 0, slots.size)
}

fn first_slot_sizes(destinations: [Size?]) -> Totals {
  claim counts_slots(result, first_slots(destinations))

  sizes = List.filled_by(
    destinations.size + 1,
    slot => Int(slot > 0 and destinations[slot - 1] is not none),
  )

  Totals(sizes)
}

// Adds the move of one row, as part of the last step if that can take it along.
fn add_move(edit steps: List<Step>, move: Move, old_size: ProofOnly<Size>) {
  proved require move.count == 1 and has_reached(steps, 2)
  claim has_reached(steps, 2)
  claim if replayed(old_size, old steps) is some(cells)
      and applied(cells, :move(move)) is some(after) {
    replayed(old_size, steps) == after
      and moved_rows(old_size, steps) == moved_rows(old_size, old steps) + [cells[move.from]]
  }

  if steps.last() is some(:move(last)) and last.extended(move.from, move.to) is some(longer) {
    steps[steps.size - 1] = :move(longer)
  } else {
    steps.push(:move(move))
  }
}

// Returns one move that does the work of this one and then of moving a row from `from` to `to`, if
// that row was just below this move's rows and ends up just below them again.
fn Move.extended(self, from: Size, to: Size) -> Move? {
  if @to < @from and from == @from + @count and to == @to + @count {
    Move { ..self, count: @count + 1 }
  } else if @to > @from and from == @from and to == @to + @count - 1 {
    Move { from, to: @to - 1, count: @count + 1 }
  } else {
    none
  }
}
