// How many rows can stay in order, by the textbook's recurrence, and the facts about it that the
// searches' proofs share. None of it is built into the library.

import ./ask { SameRow, is_index }
import ./region { End, Point, Region, Split }
import ./step_promises { holds_shorter }

pub spec fn is_pair(old_row: Int, new_row: Int, same_row: SameRow) -> Bool {
  is_index(old_row) and is_index(new_row) and same_row(old_row, new_row)
}

// The length of the longest common subsequence of the old rows in `a..c` and the new rows in
// `b..d`.
pub spec fn longest(a: Int, b: Int, c: Int, d: Int, same_row: SameRow) -> Int {
  opaque

  decreases c - a + d - b

  if c <= a or d <= b { return 0 }
  max(
    max(longest(a, b, c - 1, d, same_row), longest(a, b, c, d - 1, same_row)),
    longest(a, b, c - 1, d - 1, same_row) + Int(is_pair(c - 1, d - 1, same_row)),
  )
}

pub proof fn fits_both_lists(a: Int, b: Int, c: Int, d: Int, same_row: SameRow) {
  about longest(a, b, c, d, same_row)

  decreases c - a + d - b

  claim 0 <= longest(a, b, c, d, same_row) <= max(0, min(c - a, d - b))

  if a < c and b < d {
    fits_both_lists(a, b, c - 1, d, same_row)
    fits_both_lists(a, b, c, d - 1, same_row)
    fits_both_lists(a, b, c - 1, d - 1, same_row)
  }
}

pub spec fn between(from: Point, to: Point, same_row: SameRow) -> Int {
  longest(from.old_row, from.new_row, to.old_row, to.new_row, same_row)
}

// The same, for the `i` old rows and `j` new rows that are nearest to one end of a region.
pub spec fn near(region: Region, end: End, i: Int, j: Int, same_row: SameRow) -> Int {
  Region { from, to } = region
  match end {
    :top => longest(from.old_row, from.new_row, from.old_row + i, from.new_row + j, same_row)
    :bottom => longest(to.old_row - i, to.new_row - j, to.old_row, to.new_row, same_row)
  }
}

// Whether the next old row and the next new row after those are the same.
pub spec fn is_next_pair(region: Region, end: End, i: Int, j: Int, same_row: SameRow) -> Bool {
  match end {
    :top => is_pair(region.from.old_row + i, region.from.new_row + j, same_row)
    :bottom => is_pair(region.to.old_row - 1 - i, region.to.new_row - 1 - j, same_row)
  }
}

// Every row of a region's shorter stretch can stay.
pub spec fn can_keep_shorter(region: Region, same_row: SameRow) -> Bool {
  between(region.from, region.to, same_row) == region.shorter_size()
}

// Searching each side of this split by itself keeps as many rows as the whole region can.
pub spec fn loses_nothing(split: Split, region: Region, same_row: SameRow) -> Bool {
  between(region.from, region.to, same_row) <= match split {
    :through(point) => between(region.from, point, same_row) + between(point, region.to, same_row)
    :nothing_shared => 0
  }
}

// The recurrence works from the top too.
proof fn from_the_top(a: Int, b: Int, c: Int, d: Int, same_row: SameRow) {
  require a < c, b < d
  decreases c - a + d - b
  claim longest(a, b, c, d, same_row) == max(
    max(longest(a + 1, b, c, d, same_row), longest(a, b + 1, c, d, same_row)),
    longest(a + 1, b + 1, c, d, same_row) + Int(is_pair(a, b, same_row)),
  )

  if a + 1 < c { from_the_top(a, b, c - 1, d, same_row) }
  if b + 1 < d { from_the_top(a, b, c, d - 1, same_row) }
  if a + 1 < c and b + 1 < d { from_the_top(a, b, c - 1, d - 1, same_row) }
}

proof fn from_either_end(region: Region, end: End, i: Int, j: Int, same_row: SameRow) {
  require i >= 0, j >= 0
  claim near(region, end, i + 1, j + 1, same_row) == max(
    max(near(region, end, i, j + 1, same_row), near(region, end, i + 1, j, same_row)),
    near(region, end, i, j, same_row) + Int(is_next_pair(region, end, i, j, same_row)),
  )

  Region { from, to } = region
  from_the_top(to.old_row - i - 1, to.new_row - j - 1, to.old_row, to.new_row, same_row)
}

// One more row in either list keeps at most one more, and no fewer.
proof fn one_more_row(region: Region, end: End, i: Int, j: Int, same_row: SameRow) {
  require i >= 0, j >= 0
  decreases i + j
  claim 0 <= near(region, end, i + 1, j, same_row) - near(region, end, i, j, same_row) <= 1
  claim 0 <= near(region, end, i, j + 1, same_row) - near(region, end, i, j, same_row) <= 1

  if j > 0 {
    one_more_row(region, end, i, j - 1, same_row)
    from_either_end(region, end, i, j - 1, same_row)
  }

  if i > 0 {
    one_more_row(region, end, i - 1, j, same_row)
    from_either_end(region, end, i - 1, j, same_row)
  }
}

// If the next rows are the same, it never hurts to keep them.
pub proof fn grows(region: Region, end: End, i: Int, j: Int, same_row: SameRow) {
  require i >= 0, j >= 0
  claim 0 <= near(region, end, i + 1, j, same_row) - near(region, end, i, j, same_row) <= 1
  claim 0 <= near(region, end, i, j + 1, same_row) - near(region, end, i, j, same_row) <= 1
  claim near(region, end, i + 1, j + 1, same_row)
    == if is_next_pair(region, end, i, j, same_row) {
      near(region, end, i, j, same_row) + 1
    } else {
      max(near(region, end, i, j + 1, same_row), near(region, end, i + 1, j, same_row))
    }

  one_more_row(region, end, i, j, same_row)
  from_either_end(region, end, i, j, same_row)
}

// The most rows that can stay below the first `i` old rows and `j` new rows of a region.
pub spec fn beyond(region: Region, i: Int, j: Int, same_row: SameRow) -> Int {
  near(region, :bottom, region.old_size() - i, region.new_size() - j, same_row)
}

// A path through a region can be followed back by a removal, an insertion or a kept row, so that
// the two sides still keep as many rows between them.
pub proof fn steps_back(region: Region, i: Int, j: Int, same_row: SameRow) {
  require 0 <= i <= region.old_size(), 0 <= j <= region.new_size(), i + j > 0

  above = near(region, :top, i, j, same_row)
  below = beyond(region, i, j, same_row)
  claim if i > 0 { beyond(region, i - 1, j, same_row) >= below }
  claim if j > 0 { beyond(region, i, j - 1, same_row) >= below }
  claim above == 0
    or near(region, :top, i - 1, j, same_row) == above
    or near(region, :top, i, j - 1, same_row) == above
    or (near(region, :top, i - 1, j - 1, same_row) == above - 1
      and beyond(region, i - 1, j - 1, same_row) == below + 1)

  grows(region, :bottom, region.old_size() - i, region.new_size() - j, same_row)
}

// Each of a run of pairs adds one.
pub proof fn pairs_add_up(
  region: Region,
  end: End,
  i: Int,
  j: Int,
  from: Int,
  to: Int,
  same_row: SameRow,
) {
  require i >= 0, j >= 0, 0 <= from <= to
  require every k in from..to { is_next_pair(region, end, i + k, j + k, same_row) }
  decreases to - from
  claim near(region, end, i + to, j + to, same_row)
    == near(region, end, i + from, j + from, same_row) + to - from

  if from < to {
    pairs_add_up(region, end, i, j, from, to - 1, same_row)
    grows(region, end, i + to - 1, j + to - 1, same_row)
  }
}

// The first `rows` rows of the shorter list can stay at their places, above `end` in the longer.
pub proof fn places_can_stay(
  places: [Size],
  old_size: Size,
  new_size: Size,
  rows: Int,
  end: Int,
  same_row: SameRow,
) {
  require holds_shorter(places, old_size, new_size, same_row)
  require 0 <= rows <= places.size, rows == 0 or places[rows - 1] < end
  decreases end
  claim if new_size < old_size {
    longest(0, 0, end, rows, same_row) == rows
  } else {
    longest(0, 0, rows, end, same_row) == rows
  }

  if rows > 0 {
    rows_above = if places[rows - 1] == end - 1 { rows - 1 } else { rows }
    places_can_stay(places, old_size, new_size, rows_above, end - 1, same_row)
  }
}
