part of steps

proof fn movers_are_moved(origins: [Origin], end: Int) {
  require 0 <= end <= origins.size
  decreases end
  claim every cell in movers(origins, end) {
    any j in 0..end { origins[j] is :moved(i) and cell == :kept(i) }
  }

  claim every j in 0..end {
    if origins[j] is :moved(i) {
      any cell in movers(origins, end) { cell == :kept(i) }
    }
  }

  claim if every j in 0..end { origins[j] is not :moved(_) } { movers(origins, end) == [] }

  if end > 0 { movers_are_moved(origins, end - 1) }
}

// A screen's rows that no step picked up are those that the matching says stayed.
proof fn only_movers_moved(matching: Matching, cells: [Cell]) {
  origins = matching.origins

  require cells.size == origins.size
  require every j, origin in origins {
    if origin.old_row() is some(i) { cells[j].was(i) } else { cells[j] is :inserted(_) }
  }

  moved = movers(origins, origins.size)
  claim stayed_rows(cells, moved) == matching.stayed_rows()

  movers_are_moved(origins, origins.size)
}

// Each kept row either moved or stayed.
proof fn kept_rows_add_up(origins: [Origin], cells: [Cell], end: Int) {
  require 0 <= end <= origins.size, cells.size == origins.size
  require every j, origin in origins { (origin is :inserted) == (cells[j] is :inserted(_)) }
  decreases end
  claim kept_count(cells[..end])
    == movers(origins, end).size + origins[..end].count(origin => origin is :stayed(_))

  if end > 0 { kept_rows_add_up(origins, cells, end - 1) }
}
