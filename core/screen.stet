// What steps mean. This is a screen that applies them one after another, for the claims to speak
// of. None of it is built into the library.

import ./steps { Move, Step }

// A row on the screen. `old_row` is where it was in the old list, and `new_row` is the row of the
// new list whose contents it was given.
pub spec type Cell =
  | kept(old_row: Int)
  | refreshed(old_row: Int, new_row: Int)
  | inserted(new_row: Int)

pub spec fn old_rows(from: Int, to: Int) -> List<Cell> {
  range_list(from, to).map(i => Cell.kept(i))
}

pub spec fn new_rows(from: Int, to: Int) -> List<Cell> {
  range_list(from, to).map(j => Cell.inserted(j))
}

// The screen after these steps, or none if any of them is empty, reaches outside the list, or
// refreshes a row that already has its new contents.
pub spec fn replayed(old_size: Int, steps: [Step]) -> List<Cell>? {
  last = steps.last() else return old_rows(0, old_size)
  applied(try replayed(old_size, steps[..steps.size - 1]), last)
}

// The rows that these steps pick up and move. A row that's moved twice is here twice.
pub spec fn moved_rows(old_size: Int, steps: [Step]) -> List<Cell> {
  last = steps.last() else return []
  earlier = steps[..steps.size - 1]
  moved_rows(old_size, earlier) + picked_up(replayed(old_size, earlier) else [], last)
}

pub spec fn picked_up(cells: [Cell], step: Step) -> List<Cell> {
  if step is :move(move) and fits(cells, move.from, move.count) {
    cells[move.from..move.from + move.count]
  } else {
    []
  }
}

pub spec fn applied(cells: [Cell], step: Step) -> List<Cell>? {
  match step {
    :remove(rows) => {
      if not fits(cells, rows.at, rows.count) { return none }
      cells[..rows.at] + cells[rows.at + rows.count..]
    }
    :move(move) => {
      if not fits(cells, move.from, move.count) or not fits(cells, move.to, move.count) {
        return none
      }

      rest = cells[..move.from] + cells[move.from + move.count..]
      rest[..move.to] + cells[move.from..move.from + move.count] + rest[move.to..]
    }
    :insert(rows) => {
      if rows.count == 0 or rows.at > cells.size { return none }
      cells[..rows.at] + new_rows(rows.at, rows.at + rows.count) + cells[rows.at..]
    }
    :refresh(rows) => {
      if not fits(cells, rows.at, rows.count) { return none }
      if any j in rows.at..rows.at + rows.count { cells[j] is not :kept(_) } { return none }
      range_list(0, cells.size).map(j => {
        if rows.at <= j < rows.at + rows.count and cells[j] is :kept(i) {
          Cell.refreshed(i, j)
        } else {
          cells[j]
        }
      })
    }
  }
}

spec fn fits(cells: [Cell], at: Int, count: Int) -> Bool {
  count > 0 and 0 <= at <= cells.size - count
}

pub spec fn Cell.was(self, old_row: Int) -> Bool {
  self is :kept(row) | :refreshed(row, _) and row == old_row
}

// For each row on the screen, its old index, or -1 if it was inserted.
pub spec fn kept_rows(cells: [Cell]) -> List<Int> {
  cells.map(cell => if cell is :kept(i) | :refreshed(i, _) { i } else { -1 })
}

// The same, with -1 for a row that moved too.
pub spec fn stayed_rows(cells: [Cell], moved: [Cell]) -> List<Int> {
  cells.map(cell => {
    if cell is :kept(i) | :refreshed(i, _) and not (any other in moved { other.was(i) }) {
      i
    } else {
      -1
    }
  })
}

pub spec fn is_removed(cells: [Cell], old_row: Int) -> Bool {
  every cell in cells { not cell.was(old_row) }
}
