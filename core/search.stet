// Finds as many rows as possible that are in the same order in both lists.

import ./myers
import ./region { Point, Region }

// Rows that follow one another in both lists.
pub data Run { start: Point, size: Size }

// Returns a longest common subsequence of the two lists, from top to bottom.
pub fn rows_in_order(
  old_size: Size,
  new_size: Size,
  same_row: fn(Size, Size) -> Bool,
) -> List<Run> {
  var runs = List<Run>()
  collect(edit runs, Region.whole(old_size, new_size), same_row)
  runs
}

// Each split halves the edits, so the depth of this recursion is a logarithm of their number.
fn collect(edit runs: List<Run>, region: Region, same_row: fn(Size, Size) -> Bool) {
  decreases region.old_size() + region.new_size()

  head = common_head(region, same_row)
  from = region.from.down(head)
  tail = common_tail(Region { from, to: region.to }, same_row)
  to = region.to.up(tail)

  if head > 0 { runs.push(Run { start: region.from, size: head }) }

  if from.old_row < to.old_row
      and from.new_row < to.new_row
      and myers.split(Region { from, to }, same_row) is :through(middle) {
    if middle == from or middle == to { panic("same_row changed its answer during the call") }
    collect(edit runs, Region { from, to: middle }, same_row)
    collect(edit runs, Region { from: middle, to }, same_row)
  }

  if tail > 0 { runs.push(Run { start: to, size: tail }) }
}

fn common_head(region: Region, same_row: fn(Size, Size) -> Bool) -> Size {
  room = min(region.old_size(), region.new_size())
  var size: Size = 0
  while size < room and same_row(region.from.old_row + size, region.from.new_row + size) {
    size += 1
  }

  size
}

fn common_tail(region: Region, same_row: fn(Size, Size) -> Bool) -> Size {
  room = min(region.old_size(), region.new_size())
  var size: Size = 0
  while size < room and same_row(region.to.old_row - 1 - size, region.to.new_row - 1 - size) {
    size += 1
  }

  size
}
