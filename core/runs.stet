// Runs of rows that stay in order, which are what every search finds. Those at a region's two ends
// take no search.

import ./ask { SameRow, is_index }
import ./longest { between, is_next_pair, pairs_add_up }
import ./region { Point, Region }

// Rows that follow one another in both lists.
pub data Run { start: Point, size: Size }

pub spec fn Run.ends_by(self, point: Point) -> Bool {
  @start.old_row + @size <= point.old_row and @start.new_row + @size <= point.new_row
}

// The runs go down both lists, as far as `end` at most. The claims keep this apart from `matches`,
// because it holds even for a callback that changes its answers.
pub spec fn are_in_order(runs: [Run], end: Point) -> Bool {
  (every run in runs { run.ends_by(end) })
    and every k in 1..runs.size { runs[k - 1].ends_by(runs[k].start) }
}

pub spec fn Run.pairs(self, old_row: Int, new_row: Int) -> Bool {
  0 <= new_row - @start.new_row < @size and old_row - @start.old_row == new_row - @start.new_row
}

pub spec fn Run.matches(self, same_row: SameRow) -> Bool {
  every j in @start.new_row..@start.new_row + @size {
    i = j - @start.new_row + @start.old_row
    is_index(i) and is_index(j) and same_row(i, j)
  }
}

pub spec fn rows_in(runs: [Run]) -> Int { runs.sum(run => run.size) }

// Adds the rows between two points, if there are any.
pub fn add_run(edit runs: List<Run>, from: Point, to: Point) {
  if from != to {
    runs.push(Run { start: from, size: to.old_row - from.old_row })
  }
}

// What's left of a region without the rows that match at its top and at its bottom.
pub fn trimmed(region: Region, same_row: SameRow) -> Region {
  claim region.contains(result)

  from = region.from.down(common_head(region, same_row))
  Region { from, to: region.to.up(common_tail(Region { from, to: region.to }, same_row)) }
}

pub fn common_head(region: Region, same_row: SameRow) -> Size {
  claim result <= min(region.old_size(), region.new_size())
  claim Run { start: region.from, size: result }.matches(same_row)
  claim result == min(region.old_size(), region.new_size())
    or not is_next_pair(region, :top, result, result, same_row)
  claim between(region.from, region.to, same_row)
      == result + between(region.from.down(result), region.to, same_row) by {
    pairs_add_up(
      region,
      :bottom,
      region.old_size() - result,
      region.new_size() - result,
      0,
      result,
      same_row,
    )
  }

  room = min(region.old_size(), region.new_size())
  var size: Size = 0
  while size < room and region.matches(:top, size, size, same_row) { size += 1 }

  size
}

fn common_tail(region: Region, same_row: SameRow) -> Size {
  claim result <= min(region.old_size(), region.new_size())
  claim Run { start: region.to.up(result), size: result }.matches(same_row)
  claim result == min(region.old_size(), region.new_size())
    or not is_next_pair(region, :bottom, result, result, same_row)
  claim between(region.from, region.to, same_row)
      == result + between(region.from, region.to.up(result), same_row) by {
    pairs_add_up(
      region,
      :top,
      region.old_size() - result,
      region.new_size() - result,
      0,
      result,
      same_row,
    )
  }

  room = min(region.old_size(), region.new_size())
  var size: Size = 0
  while size < room and region.matches(:bottom, size, size, same_row) { size += 1 }

  size
}
