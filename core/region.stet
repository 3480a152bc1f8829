// Parts of the two lists, as the search for rows that stayed in order divides them.

import ./ask { SameRow }

// A place in both lists at once, just above the rows that it names.
pub data Point { old_row: Size, new_row: Size }

// A stretch of the old list, and the stretch of the new list that it's compared with.
pub data Region { from: Point, to: Point }
  where from.old_row <= to.old_row and from.new_row <= to.new_row

// Both searches work inward from each end of a region.
pub type End = top | bottom

// What a search learned about the longest sequence of rows that a region's two stretches share.
pub type Split =
  | through(Point)  // One such sequence lies wholly above and below this point.
  | nothing_shared

pub fn Region.whole(old_size: Size, new_size: Size) -> Region {
  Region {
    from: Point { old_row: 0, new_row: 0 },
    to: Point { old_row: old_size, new_row: new_size },
  }
}

pub fn Region.old_size(self) -> Size { @to.old_row - @from.old_row }
pub fn Region.new_size(self) -> Size { @to.new_row - @from.new_row }
pub fn Region.shorter_size(self) -> Size { min(@old_size(), @new_size()) }
pub fn Region.is_old_shorter(self) -> Bool { @old_size() < @new_size() }

// How many more rows the longer stretch has.
pub fn Region.spare_rows(self) -> Size { (@old_size() - @new_size()).abs() }

pub spec fn Region.has(self, old_row: Int, new_row: Int) -> Bool {
  @from.old_row <= old_row < @to.old_row and @from.new_row <= new_row < @to.new_row
}

pub fn Region.contains(self, inner: Region) -> Bool {
  @from.is_at_or_above(inner.from) and inner.to.is_at_or_above(@to)
}

// Whether the rows that have `old_rows` and `new_rows` others between them and an end are the same.
pub inline fn Region.matches(
  self,
  end: End,
  old_rows: Size,
  new_rows: Size,
  same_row: SameRow,
) -> Bool {
  match end {
    :top => ask.same_row(@from.old_row + old_rows, @from.new_row + new_rows, same_row)
    :bottom => ask.same_row(@to.old_row - 1 - old_rows, @to.new_row - 1 - new_rows, same_row)
  }
}

pub fn Point.is_at_or_above(self, other: Point) -> Bool {
  @old_row <= other.old_row and @new_row <= other.new_row
}

pub fn Point.down(self, rows: Size) -> Point {
  Point { old_row: @old_row + rows, new_row: @new_row + rows }
}

pub fn Point.up(self, rows: Size) -> Point {
  Point { old_row: @old_row - rows, new_row: @new_row - rows }
}
