part of steps

// The old rows in a range that aren't removed.
spec fn survivors(destinations: [Size?], from: Int, to: Int) -> List<Cell> {
  decreases to - from

  if not 0 <= from < to <= destinations.size { return [] }
  survivors(destinations, from, to - 1)
    + if destinations[to - 1] is none { [] } else { [Cell.kept(to - 1)] }
}

// The old rows that the new rows in a range come from, in their new order.
spec fn sources(origins: [Origin], from: Int, to: Int) -> List<Cell> {
  decreases to - from

  if not 0 <= from < to <= origins.size { return [] }
  sources(origins, from, to - 1)
    + if origins[to - 1].old_row() is some(i) { [Cell.kept(i)] } else { [] }
}

// The first new rows, as they are before any is refreshed.
spec fn placed(origins: [Origin], to: Int) -> List<Cell> {
  range_list(0, min(to, origins.size))
    .map(j => if origins[j].old_row() is some(i) { Cell.kept(i) } else { Cell.inserted(j) })
}

proof fn survivors_join(destinations: [Size?], a: Int, b: Int, c: Int) {
  require 0 <= a <= b <= c <= destinations.size
  decreases c - b
  claim survivors(destinations, a, c)
    == survivors(destinations, a, b) + survivors(destinations, b, c)

  if b < c { survivors_join(destinations, a, b, c - 1) }
}

proof fn all_survive(destinations: [Size?], a: Int, b: Int) {
  require 0 <= a <= b <= destinations.size, every i in a..b { destinations[i] is not none }
  decreases b - a
  claim survivors(destinations, a, b) == old_rows(a, b)

  if a < b { all_survive(destinations, a, b - 1) }
}

proof fn none_survive(destinations: [Size?], a: Int, b: Int) {
  require 0 <= a <= b <= destinations.size, every i in a..b { destinations[i] is none }
  decreases b - a
  claim survivors(destinations, a, b) == []

  if a < b { none_survive(destinations, a, b - 1) }
}

// The screen once the removed rows from `start` on are gone.
spec fn removed_from(destinations: [Size?], start: Int) -> List<Cell> {
  old_rows(0, start) + survivors(destinations, start, destinations.size)
}

proof fn removal_skips(destinations: [Size?], a: Int, b: Int) {
  require 0 <= a <= b <= destinations.size, every i in a..b { destinations[i] is not none }
  claim removed_from(destinations, a) == removed_from(destinations, b)

  survivors_join(destinations, a, b, destinations.size)
  all_survive(destinations, a, b)
}

proof fn removal_applies(destinations: [Size?], rows: Rows) {
  require rows.count > 0,
    rows.end() <= destinations.size,
    every i in rows.at..rows.end() { destinations[i] is none }
  claim applied(removed_from(destinations, rows.end()), :remove(rows))
    == removed_from(destinations, rows.at)

  survivors_join(destinations, rows.at, rows.end(), destinations.size)
  none_survive(destinations, rows.at, rows.end())
}

proof fn sources_join(origins: [Origin], a: Int, b: Int, c: Int) {
  require 0 <= a <= b <= c <= origins.size
  decreases c - b
  claim sources(origins, a, c) == sources(origins, a, b) + sources(origins, b, c)

  if b < c { sources_join(origins, a, b, c - 1) }
}

proof fn all_have_sources(origins: [Origin], a: Int, b: Int) {
  require 0 <= a <= b <= origins.size, every j in a..b { origins[j] is not :inserted }
  decreases b - a
  claim placed(origins, b) == placed(origins, a) + sources(origins, a, b)

  if a < b { all_have_sources(origins, a, b - 1) }
}

proof fn none_have_sources(origins: [Origin], a: Int, b: Int) {
  require 0 <= a <= b <= origins.size, every j in a..b { origins[j] is :inserted }
  decreases b - a
  claim sources(origins, a, b) == []

  if a < b { none_have_sources(origins, a, b - 1) }
}

// The screen once the inserted rows above `end` are there.
spec fn inserted_to(origins: [Origin], end: Int) -> List<Cell> {
  placed(origins, end) + sources(origins, end, origins.size)
}

proof fn insertion_skips(origins: [Origin], a: Int, b: Int) {
  require 0 <= a <= b <= origins.size, every j in a..b { origins[j] is not :inserted }
  claim inserted_to(origins, a) == inserted_to(origins, b)

  sources_join(origins, a, b, origins.size)
  all_have_sources(origins, a, b)
}

proof fn insertion_applies(origins: [Origin], rows: Rows) {
  require rows.count > 0,
    rows.end() <= origins.size,
    every j in rows.at..rows.end() { origins[j] is :inserted }
  claim applied(inserted_to(origins, rows.at), :insert(rows)) == inserted_to(origins, rows.end())

  sources_join(origins, rows.at, rows.end(), origins.size)
  none_have_sources(origins, rows.at, rows.end())
}

// The screen once the changed rows above `end` are refreshed.
spec fn refreshed_to(origins: [Origin], is_changed: [Bool], end: Int) -> List<Cell> {
  range_list(0, min(origins.size, is_changed.size)).map(j => {
    match origins[j].old_row() {
      none => Cell.inserted(j)
      some(i) => if j < end and is_changed[j] { Cell.refreshed(i, j) } else { Cell.kept(i) }
    }
  })
}

proof fn refresh_skips(origins: [Origin], is_changed: [Bool], a: Int, b: Int) {
  require 0 <= a <= b <= is_changed.size, every j in a..b { not is_changed[j] }
  claim refreshed_to(origins, is_changed, a) == refreshed_to(origins, is_changed, b)
}

proof fn refresh_applies(origins: [Origin], is_changed: [Bool], rows: Rows) {
  require rows.count > 0, rows.end() <= origins.size, is_changed.size == origins.size
  require every j in rows.at..rows.end() { is_changed[j] and origins[j] is not :inserted }
  claim applied(refreshed_to(origins, is_changed, rows.at), :refresh(rows))
    == refreshed_to(origins, is_changed, rows.end())
}

// The rows in a range of slots.
spec fn joined(slots: [List<Cell>], from: Int, to: Int) -> List<Cell> {
  decreases to - from

  if 0 <= from < to <= slots.size { joined(slots, from, to - 1) + slots[to - 1] } else { [] }
}

proof fn joined_same(slots: [List<Cell>], others: [List<Cell>], a: Int, b: Int) {
  require 0 <= a <= b <= slots.size,
    slots.size == others.size,
    every k in a..b { slots[k] == others[k] }
  decreases b - a
  claim joined(slots, a, b) == joined(others, a, b)

  if a < b { joined_same(slots, others, a, b - 1) }
}

proof fn joined_empty(slots: [List<Cell>], a: Int, b: Int) {
  require 0 <= a <= b <= slots.size, every k in a..b { slots[k].size == 0 }
  decreases b - a
  claim joined(slots, a, b) == []

  if a < b { joined_empty(slots, a, b - 1) }
}

// Changing one slot leaves the rows on each side of it alone.
proof fn joined_around(slots: [List<Cell>], at: Int, cells: List<Cell>, to: Int) {
  require 0 <= at < to <= slots.size
  claim joined(slots, 0, to) == joined(slots, 0, at) + slots[at] + joined(slots, at + 1, to)
  claim joined(slots.with_item_at(at, cells), 0, to)
    == joined(slots, 0, at) + cells + joined(slots, at + 1, to)
}

spec fn counts_slots(sizes: Totals, slots: [List<Cell>]) -> Bool {
  sizes.size() == slots.size
    and every k in 0..=slots.size { sizes.sum_below(k) == joined(slots, 0, k).size }
}

proof fn sizes_change(slots: [List<Cell>], at: Int, cells: List<Cell>) {
  require 0 <= at < slots.size
  claim every k in 0..=slots.size {
    joined(slots.with_item_at(at, cells), 0, k).size
      == joined(slots, 0, k).size + if at < k { cells.size - slots[at].size } else { 0 }
  }
}

spec fn first_slots(destinations: [Size?]) -> List<List<Cell>> {
  range_list(0, destinations.size + 1)
    .map(k => if k > 0 and destinations[k - 1] is not none { [Cell.kept(k - 1)] } else { [] })
}

proof fn first_slots_survive(destinations: [Size?], to: Int) {
  require 0 <= to <= destinations.size
  decreases to
  claim joined(first_slots(destinations), 0, to + 1) == survivors(destinations, 0, to)

  if to > 0 { first_slots_survive(destinations, to - 1) }
}

// Whether a slot still has its first row, and that row's turn is yet to come.
spec fn is_waiting(destinations: [Size?], slot: Int, new_row: Int) -> Bool {
  0 < slot <= destinations.size and destinations[slot - 1] is some(j) and j >= new_row
}

proof fn settles_last(settled: [List<Cell>], at: Int, cell: Cell) {
  require 0 <= at < settled.size, every k in at + 1..settled.size { settled[k].size == 0 }
  claim joined(settled.with_item_at(at, settled[at] + [cell]), 0, settled.size)
    == joined(settled, 0, settled.size) + [cell]

  joined_around(settled, at, settled[at] + [cell], settled.size)
  joined_empty(settled, at + 1, settled.size)  // So the end of that slot is the end of them all.
}

// Moving a row from its own slot to the end of another is a move on the screen.
proof fn slot_move_applies(slots: [List<Cell>], own: Int, anchor: Int, cell: Cell, move: Move) {
  require 0 <= own < slots.size, 0 <= anchor < slots.size, own != anchor, slots[own] == [cell]
  require move.count == 1, move.from == joined(slots, 0, own).size
  require move.to == joined(slots.with_item_at(own, []), 0, anchor + 1).size
  claim applied(joined(slots, 0, slots.size), :move(move)) == joined(
    slots.with_item_at(own, []).with_item_at(anchor, slots[anchor] + [cell]),
    0,
    slots.size,
  )

  claim move.from < joined(slots, 0, slots.size).size
    and joined(slots, 0, slots.size)[move.from] == cell

  rest = slots.with_item_at(own, [])
  joined_around(slots, own, [], slots.size)
  joined_around(rest, anchor, slots[anchor] + [cell], slots.size)
}

proof fn same_order(matching: Matching) {
  require every origin in matching.origins { origin is not :moved(_) }
  claim survivors(matching.destinations, 0, matching.destinations.size)
    == sources(matching.origins, 0, matching.origins.size)

  same_order_above(matching, matching.destinations.size, matching.origins.size)
}

proof fn same_order_above(matching: Matching, old_end: Int, new_end: Int) {
  require every origin in matching.origins { origin is not :moved(_) }
  require 0 <= old_end <= matching.destinations.size, 0 <= new_end <= matching.origins.size
  require every j, origin in matching.origins {
    if origin is :stayed(i) { (i < old_end) == (j < new_end) }
  }

  decreases old_end + new_end
  claim survivors(matching.destinations, 0, old_end) == sources(matching.origins, 0, new_end)

  if old_end > 0 and matching.destinations[old_end - 1] is none {
    same_order_above(matching, old_end - 1, new_end)
  } else if new_end > 0 and matching.origins[new_end - 1] is :inserted {
    same_order_above(matching, old_end, new_end - 1)
  } else if old_end > 0 and new_end > 0 {
    same_order_above(matching, old_end - 1, new_end - 1)
  }
}
