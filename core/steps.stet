// Turns a matching into steps that a screen can apply one after another.

import ./matching { Matching }
import ./totals { Totals }

// The `count` rows that begin at index `at`. There's always at least one.
pub data Rows { at: Size, count: Size }

// Takes out the `count` rows that begin at `from`, and puts them back in the same order, so that
// the first of them ends up at index `to`.
pub data Move { from: Size, to: Size, count: Size }

// One edit. Its indexes refer to the list as the steps before it left it.
pub type Step =
  // Removes rows. `at` is also their index in the old list.
  | remove(Rows)
  | move(Move)
  // Inserts rows. `at` is also their index in the new list.
  | insert(Rows)
  // Gives rows their new contents. `at` is also their index in the new list.
  | refresh(Rows)

// The order of the four kinds is what lets a caller use `at` as an index into its own two lists.
pub fn steps_for(matching: Matching, same_contents: fn(Size, Size) -> Bool) -> List<Step> {
  var steps = List<Step>()

  removed = stretches(matching.destinations.size, row => matching.destinations[row] is none)
  for rows in reverse removed { steps.push(:remove(rows)) }

  for move in moves(matching) { steps.push(:move(move)) }

  inserted = stretches(matching.origins.size, row => matching.origins[row] is :inserted)
  for rows in inserted { steps.push(:insert(rows)) }

  changed = stretches(matching.origins.size, row => {
    matching.origins[row] is :stayed(old_row) | :moved(old_row) and not same_contents(old_row, row)
  })

  for rows in changed { steps.push(:refresh(rows)) }
  steps
}

// Groups the chosen rows of a list with their chosen neighbors, from top to bottom.
fn stretches(size: Size, is_chosen: fn(Size) -> Bool) -> List<Rows> {
  var found = List<Rows>(), start: Size = 0
  for row in 0..size {
    if is_chosen(row) { continue }
    if start < row { found.push(Rows { at: start, count: row - start }) }
    start = row + 1
  }

  if start < size { found.push(Rows { at: start, count: size - start }) }
  found
}

// Reorders the rows that are in both lists, once the others are removed and before any are
// inserted.
//
// Think of the screen as a line of slots. Slot 0 is the top of the list, and slot i + 1 starts out
// holding old row i. Going down the new list, each row that moves leaves its own slot and joins the
// end of the slot of the last row that stayed. A row's index is then the number of rows ahead of
// it.
fn moves(matching: Matching) -> List<Move> {
  var found = List<Move>()
  if not matching.origins.any(origin => origin is :moved(_)) { return found }

  var slot_sizes = Totals(List.filled_by(matching.destinations.size + 1, slot => {
    Int(slot > 0 and matching.destinations[slot - 1] is not none)
  }))

  var anchor: Size = 0
  for origin in matching.origins {
    match origin {
      :inserted => {}
      :stayed(old_row) => anchor = old_row + 1
      :moved(old_row) => {
        from = slot_sizes.below(old_row + 1)
        slot_sizes.add(old_row + 1, -1)
        to = slot_sizes.below(anchor + 1)
        slot_sizes.add(anchor, 1)
        add_move(edit found, from, to)
      }
    }
  }

  found
}

// Adds the move of one row, as part of the last move if that can take it along.
fn add_move(edit found: List<Move>, from: Size, to: Size) {
  if found.last() is some(last) and last.extended(from, to) is some(longer) {
    found[found.size - 1] = longer
  } else {
    found.push(Move { from, to, count: 1 })
  }
}

// Returns one move that does the work of this one and then of moving a row from `from` to `to`, if
// that row was just below this move's rows and ends up just below them again.
fn Move.extended(self, from: Size, to: Size) -> Move? {
  if @to < @from and from == @from + @count and to == @to + @count {
    Move { ..self, count: @count + 1 }
  } else if @to > @from and from == @from and to == @to + @count - 1 {
    Move { from, to: @to - 1, count: @count + 1 }
  } else {
    none
  }
}
