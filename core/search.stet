// Finds as many rows as possible that are in the same order in both lists.

import ./ask { SameRow }
import ./hash_index { HashIndex }
import ./longest {
  between, can_keep_shorter, grows, is_next_pair, longest, loses_nothing, pairs_add_up,
  places_can_stay,
}
import ./myers
import ./promises { hashes_agree, holds_shorter }
import ./region { Point, Region, Split }

// Rows that follow one another in both lists.
pub data Run { start: Point, size: Size }

pub spec fn Run.ends_by(self, point: Point) -> Bool {
  @start.old_row + @size <= point.old_row and @start.new_row + @size <= point.new_row
}

// The runs go down both lists, as far as `end` at most. The claims keep this apart from `matches`,
// because it holds even for a callback that changes its answers.
pub spec fn are_in_order(runs: [Run], end: Point) -> Bool {
  (every run in runs { run.ends_by(end) })
    and every k in 1..runs.size { runs[k - 1].ends_by(runs[k].start) }
}

pub spec fn Run.pairs(self, old_row: Int, new_row: Int) -> Bool {
  0 <= new_row - @start.new_row < @size and old_row - @start.old_row == new_row - @start.new_row
}

pub spec fn Run.matches(self, same_row: SameRow) -> Bool {
  every j in @start.new_row..@start.new_row + @size {
    i = j - @start.new_row + @start.old_row
    i <= 1 << 56 and j <= 1 << 56 and same_row(i, j)
  }
}

pub spec fn rows_in(runs: [Run]) -> Int { runs.sum(run => run.size) }

// Returns a longest common subsequence of the two lists, from top to bottom.
pub fn rows_in_order(
  old_size: Size,
  new_size: Size,
  old_hash: fn(Size) -> u64,
  new_hash: fn(Size) -> u64,
  same_row: SameRow,
) -> List<Run> {
  claim are_in_order(result, Point { old_row: old_size, new_row: new_size })
  claim every run in result { run.matches(same_row) }
  claim if hashes_agree(old_size, new_size, old_hash, new_hash, same_row) {
    rows_in(result) >= longest(0, 0, old_size, new_size, same_row)
  }

  claim every places: List<Size> {
    if holds_shorter(places, old_size, new_size, same_row) { rows_in(result) == places.size }
  } by {
    places_can_stay(places, old_size, new_size, places.size, max(old_size, new_size), same_row)
  }

  whole = Region.whole(old_size, new_size)
  inner = trimmed(whole, same_row)
  var runs = List<Run>(), index = HashIndex.empty()
  add_run(edit runs, whole.from, inner.from)

  // Myers' algorithm is slow on a filtered list, and hashes don't help among duplicates.
  if not keep_shorter(edit runs, inner, same_row) {
    collect(edit runs, inner, edit index, old_hash, new_hash, same_row)
  }

  add_run(edit runs, inner.to, whole.to)
  runs
}

// Returns runs that keep every row of the shorter list, if the longer one has them all in order. If
// the rest can be a single block, it is.
pub fn shorter_in_order(old_size: Size, new_size: Size, same_row: SameRow) -> List<Run>? {
  claim every places: List<Size> {
    if holds_shorter(places, old_size, new_size, same_row) { result is not none }
  } by {
    places_can_stay(places, old_size, new_size, places.size, max(old_size, new_size), same_row)
  }

  claim if result is some(runs) {
    rows_in(runs) == min(old_size, new_size)
      and are_in_order(runs, Point { old_row: old_size, new_row: new_size })
      and every run in runs { run.matches(same_row) }
  }

  whole = Region.whole(old_size, new_size)
  inner = trimmed(whole, same_row)
  var runs = List<Run>()
  add_run(edit runs, whole.from, inner.from)
  if not keep_shorter(edit runs, inner, same_row) { return none }
  add_run(edit runs, inner.to, whole.to)
  runs
}

// Adds runs that keep every row of a region's shorter stretch, in one pass down both. If the longer
// one doesn't have them all in order, it adds nothing and returns false.
fn keep_shorter(edit runs: List<Run>, region: Region, same_row: SameRow) -> Bool {
  claim if can_keep_shorter(region, same_row) { result }
  claim if result { rows_in(runs) == rows_in(old runs) + region.shorter_size() }
  claim if not result { runs == old runs }
  claim if are_in_order(old runs, region.from) { are_in_order(runs, region.to) }
  claim if every run in old runs { run.matches(same_row) } {
    every run in runs { run.matches(same_row) }
  }

  var scan = Scan { runs, rest: region }
  if not scan.finish(same_row) { return false }
  runs = scan.runs
  true
}

// The runs that a pass down both lists has found, and the rows that it has yet to reach.
type Scan { runs: List<Run>, rest: Region }

spec fn Scan.most_kept(self) -> Int { rows_in(@runs) + @rest.shorter_size() }

fn Scan.finish(edit self, same_row: SameRow) -> Bool {
  // The prover infers the loop's invariants from these claims (see AGENTS.md).
  claim if can_keep_shorter(old @rest, same_row) { result and can_keep_shorter(@rest, same_row) }
  claim @most_kept() == (old self).most_kept() and @rest.to == old @rest.to
  claim if result { @rest.shorter_size() == 0 }
  claim if are_in_order(old @runs, old @rest.from) { are_in_order(@runs, @rest.from) }
  claim if every run in old @runs { run.matches(same_row) } {
    every run in @runs { run.matches(same_row) }
  }

  while @rest.shorter_size() > 0 {
    if not @advance(same_row) { return false }
  }

  true
}

// Keeps the rows that match, and then passes over a row of the longer stretch. Returns false if
// neither has a row to spare.
fn Scan.advance(edit self, same_row: SameRow) -> Bool {
  claim if can_keep_shorter(old @rest, same_row) {
    result and can_keep_shorter(@rest, same_row)
  } by {
    start = old @rest
    kept = start.shorter_size() - @rest.shorter_size()
    if @rest.shorter_size() > 0 {
      grows(start, :bottom, start.old_size() - kept - 1, start.new_size() - kept - 1, same_row)
    }
  }

  claim @most_kept() == (old self).most_kept() and @rest.to == old @rest.to
  claim if are_in_order(old @runs, old @rest.from) { are_in_order(@runs, @rest.from) }
  claim if every run in old @runs { run.matches(same_row) } {
    every run in @runs { run.matches(same_row) }
  }

  next = @rest.from.down(common_head(@rest, same_row))
  add_run(edit @runs, @rest.from, next)
  @rest.from = next

  if @rest.shorter_size() == 0 { return true }
  if @rest.old_size() > @rest.new_size() {
    @rest.from.old_row += 1
  } else if @rest.new_size() > @rest.old_size() {
    @rest.from.new_row += 1
  } else {
    return false
  }

  true
}

// Adds the runs of one region, which lies below those that were found so far.
fn collect(
  edit runs: List<Run>,
  region: Region,
  edit index: HashIndex,
  old_hash: fn(Size) -> u64,
  new_hash: fn(Size) -> u64,
  same_row: SameRow,
) {
  decreases region.old_size() + region.new_size()
  claim if are_in_order(old runs, region.from) { are_in_order(runs, region.to) }
  claim if every run in old runs { run.matches(same_row) } {
    every run in runs { run.matches(same_row) }
  }

  claim if (old index).is_complete(old_hash, new_hash) { index.is_complete(old_hash, new_hash) }
  claim if (old index).is_complete(old_hash, new_hash)
      and hashes_agree(region.to.old_row, region.to.new_row, old_hash, new_hash, same_row) {
    rows_in(runs) >= rows_in(old runs) + between(region.from, region.to, same_row)
  }

  claim before ask.same_row(i, j, _) { region.has(i, j) }
  claim before ask.old_hash(i, _) { i < region.to.old_row }
  claim before ask.new_hash(j, _) { j < region.to.new_row }

  inner = trimmed(region, same_row)
  Region { from, to } = inner
  add_run(edit runs, region.from, from)

  if inner.shorter_size() > 0
      and split(inner, edit index, old_hash, new_hash, same_row) is :through(middle) {
    if middle == from or middle == to { panic("same_row changed its answer during the call") }
    (above, below) = (Region { from, to: middle }, Region { from: middle, to })

    // allow(deep-input): each split halves the edits or the new rows, so the depth is logarithmic.
    collect(edit runs, above, edit index, old_hash, new_hash, same_row)
    collect(edit runs, below, edit index, old_hash, new_hash, same_row)
  }

  add_run(edit runs, to, region.to)
}

// Adds the rows between two points, if there are any.
fn add_run(edit runs: List<Run>, from: Point, to: Point) {
  if from != to {
    runs.push(Run { start: from, size: to.old_row - from.old_row })
  }
}

// Roughly what the hash index spends on a row or a pair, in steps of Myers' algorithm. This only
// affects the speed.
const index_cost = 2

// Uses Myers' algorithm, until it has cost more than the hash index would. So the index is never
// built for a few edits, and seldom searched if most rows share a hash, as they do in `compare`.
fn split(
  region: Region,
  edit index: HashIndex,
  old_hash: fn(Size) -> u64,
  new_hash: fn(Size) -> u64,
  same_row: SameRow,
) -> Split {
  claim if (old index).is_complete(old_hash, new_hash) { index.is_complete(old_hash, new_hash) }
  claim if (old index).is_complete(old_hash, new_hash)
      and hashes_agree(region.to.old_row, region.to.new_row, old_hash, new_hash, same_row)
      and myers.is_trimmed(region, same_row) {
    loses_nothing(result, region, same_row)
  }

  is_indexed = index.covers(region)
  row_cost = index_cost * (region.new_size() + if is_indexed { 0 } else { region.old_size() })
  if myers.split(region, row_cost, same_row) is some(found) { return found }

  if not is_indexed { index = HashIndex(region, old_hash, new_hash) }
  pair_cost = index_cost * index.pairs(region)
  if pair_cost > row_cost and myers.split(region, pair_cost, same_row) is some(found) {
    return found
  }

  index.split(region, same_row)
}

// What's left of a region without the rows that match at its top and at its bottom.
fn trimmed(region: Region, same_row: SameRow) -> Region {
  claim region.contains(result)

  from = region.from.down(common_head(region, same_row))
  Region { from, to: region.to.up(common_tail(Region { from, to: region.to }, same_row)) }
}

fn common_head(region: Region, same_row: SameRow) -> Size {
  claim result <= min(region.old_size(), region.new_size())
  claim Run { start: region.from, size: result }.matches(same_row)
  claim result == min(region.old_size(), region.new_size())
    or not is_next_pair(region, :top, result, result, same_row)
  claim between(region.from, region.to, same_row)
      == result + between(region.from.down(result), region.to, same_row) by {
    pairs_add_up(
      region,
      :bottom,
      region.old_size() - result,
      region.new_size() - result,
      0,
      result,
      same_row,
    )
  }

  room = min(region.old_size(), region.new_size())
  var size: Size = 0
  while size < room and region.matches(:top, size, size, same_row) { size += 1 }

  size
}

fn common_tail(region: Region, same_row: SameRow) -> Size {
  claim result <= min(region.old_size(), region.new_size())
  claim Run { start: region.to.up(result), size: result }.matches(same_row)
  claim result == min(region.old_size(), region.new_size())
    or not is_next_pair(region, :bottom, result, result, same_row)
  claim between(region.from, region.to, same_row)
      == result + between(region.from, region.to.up(result), same_row) by {
    pairs_add_up(
      region,
      :top,
      region.old_size() - result,
      region.new_size() - result,
      0,
      result,
      same_row,
    )
  }

  room = min(region.old_size(), region.new_size())
  var size: Size = 0
  while size < room and region.matches(:bottom, size, size, same_row) { size += 1 }

  size
}
