// A second way to split a region, for when Myers' algorithm would take too long.
//
// Myers' time grows with the square of the edits, so sorting a long list by another column would
// freeze the screen. The time here grows with the pairs of rows that share a hash, however they're
// ordered. It's Hunt and Szymanski's algorithm, run from both ends as Hirschberg does, so that it
// needs no memory for each pair. Both ways keep as many rows as possible.

import ./ask { SameRow }
import ./longest { beyond, grows, is_next_pair, is_pair, loses_nothing, near, steps_back }
import ./region { End, Point, Region, Split }

part lemmas/hash_groups, lemmas/hash_split

// Roughly what the hash index spends on a row or a pair, in steps of Myers' algorithm. This only
// affects the speed.
pub const index_cost = 2

// For each new row of a region, the old rows there that have its hash.
pub type HashIndex {
  region: Region = Region.whole(0, 0),
  old_rows: List<HashedRow> = [],  // In order of hash, and then of row.
  groups: List<Group> = [],        // For each new row.
}
  claim every group in @groups { group.goes_down(@old_rows) }

data HashedRow { hash: Int, row: Size }

// A range of `old_rows`.
data Group { start: Size, end: Size }

// The old row is in the new row's group.
pub spec fn HashIndex.lists(self, old_row: Int, new_row: Int) -> Bool {
  @groups.get(new_row - @region.from.new_row) is some(group)
    and any k in group.start..min(group.end, @old_rows.size) { @old_rows[k].row == old_row }
}

// Each new row's group has all of the old rows with its hash.
pub spec fn HashIndex.is_complete(
  self,
  old_hash: fn(Size) -> u64,
  new_hash: fn(Size) -> u64,
) -> Bool {
  every j in @region.from.new_row..@region.to.new_row {
    every i in @region.from.old_row..@region.to.old_row {
      if old_hash(i) == new_hash(j) { @lists(i, j) }
    }
  }
}

pub spec fn HashIndex.lists_all_pairs(self, region: Region, same_row: SameRow) -> Bool {
  every j in region.from.new_row..region.to.new_row {
    every i in region.from.old_row..region.to.old_row {
      if is_pair(i, j, same_row) { @lists(i, j) }
    }
  }
}

pub fn HashIndex.new(
  region: Region,
  old_hash: fn(Size) -> u64,
  new_hash: fn(Size) -> u64,
) -> HashIndex {
  claim result.covers(region) and result.is_complete(old_hash, new_hash)
  claim before ask.old_hash(i, _) { i < region.to.old_row }
  claim before ask.new_hash(j, _) { j < region.to.new_row }

  old_rows = sorted_by_hash(region.from.old_row, region.to.old_row, i => ask.old_hash(i, old_hash))
  new_rows = sorted_by_hash(region.from.new_row, region.to.new_row, j => ask.new_hash(j, new_hash))
  HashIndex { region, groups: groups_for(old_rows, new_rows, region.from.new_row), old_rows }
}

// An index of no rows, which costs nothing to make.
pub fn HashIndex.empty() -> HashIndex { HashIndex {} }

fn sorted_by_hash(from: Size, to: Size, hash: fn(Size) -> u64) -> List<HashedRow> {
  claim are_sorted(result) and result.size == to - from
  claim every each in result {
    from <= each.row < to and each.hash == Int.wrap(hash(each.row))
  }

  claim every row in from..to {
    any each in result { each.row == row }
  }

  var rows =
    List.filled_by(to - from, i => HashedRow { hash: Int.wrap(hash(from + i)), row: from + i })
  sort_by_hash(edit rows)
  rows
}

fn sort_by_hash(edit rows: List<HashedRow>) {
  claim if every b in 0..(old rows).size {
    every a in 0..b { (old rows)[a].row < (old rows)[b].row }
  } {
    are_sorted(rows)
  }

  claim is_permutation(rows, old rows)

  rows.sort_by_int(row => row.hash)
}

// Finds each new row's group, by going down both sorted lists together.
fn groups_for(old_rows: [HashedRow], new_rows: [HashedRow], first_row: Size) -> List<Group> {
  claim if are_sorted(old_rows) and are_sorted(new_rows) {
    every group in result { group.goes_down(old_rows) }
  }

  claim if are_sorted(old_rows) and are_sorted(new_rows) and have_one_hash(new_rows) {
    every new in new_rows {
      result.get(new.row - first_row) is some(group) and group.has_hash(old_rows, new.hash)
    }
  }

  spec is_sorted = are_sorted(old_rows) and are_sorted(new_rows)
  var group = Group { start: 0, end: 0 }, groups = List.filled(new_rows.size, group)
  for k, new in new_rows {
    invariant if k == 0 { group == Group { start: 0, end: 0 } }
    invariant if is_sorted and k > 0 { group.has_hash(old_rows, new_rows[k - 1].hash) }

    group = next_group(old_rows, new.hash, group)
    groups[new.row - first_row] = group
  }

  groups
}

// Finds the group with a hash, starting from one that isn't after it.
fn next_group(rows: [HashedRow], hash: Int, earlier: Group) -> Group {
  claim if are_sorted(rows) and earlier.is_up_to(rows, hash) {
    result.has_hash(rows, hash) and result.goes_down(rows)
  }

  var start = earlier.start, end = earlier.end
  while start < rows.size and rows[start].hash < hash { start += 1 }
  while end < rows.size and rows[end].hash <= hash { end += 1 }
  Group { start, end }
}

pub fn HashIndex.covers(self, region: Region) -> Bool { @region.contains(region) }

// Counts the pairs of rows in a region that `split` may ask about.
pub fn HashIndex.pairs(self, region: Region) -> i128 {
  var total: i128 = 0
  for new_row in region.from.new_row..region.to.new_row {
    total += @candidates(new_row, region).size
  }

  total
}

// Counts the rows of a region that can stay in order, which asks about each of those pairs once.
pub fn HashIndex.most_kept(self, region: Region, same_row: SameRow) -> Size {
  @needed_from(region, :top, region.new_size(), same_row).size - 1
}

// Splits a region between the halves of its new rows. Its first rows and last rows must differ.
pub fn HashIndex.split(self, region: Region, same_row: SameRow) -> Split {
  claim if @lists_all_pairs(region, same_row) { loses_nothing(result, region, same_row) }
  claim before ask.same_row(i, j, _) { region.has(i, j) }

  rows_below = region.new_size() / 2
  rows_above = region.new_size() - rows_below
  above = @needed_from(region, :top, rows_above, same_row)
  below = @needed_from(region, :bottom, rows_below, same_row)
  best_split(above, below, region, rows_above)
}

// At index k, the result has the fewest old rows from one end that share k rows with the first
// `new_rows` from that end.
inline fn HashIndex.needed_from(
  self,
  region: Region,
  end: End,
  new_rows: Size,
  same_row: SameRow,
) -> List<Size> {
  proved require new_rows <= region.new_size()
  claim are_rising(result)
  claim if @lists_all_pairs(region, same_row) {
    are_needed(result, region, end, new_rows, same_row)
  }

  var needed: List<Size> = [0]
  for j in 0..new_rows {
    add_new_row(
      edit needed,
      @candidates(new_row_at(region, end, j), region),
      region,
      end,
      j,
      same_row,
    )
  }

  needed
}

// The new row that has `j` others between it and the end.
inline fn new_row_at(region: Region, end: End, j: Size) -> Int {
  if end is :top { region.from.new_row + j } else { region.to.new_row - 1 - j }
}

// Takes in the new row that has `j` others between it and the end.
inline fn add_new_row(
  edit needed: List<Size>,
  candidates: [HashedRow],
  region: Region,
  end: End,
  j: Size,
  same_row: SameRow,
) {
  proved require are_rising(needed) and are_inside(candidates, region) and j < region.new_size()
  claim are_rising(needed)

  // The prover infers the loop's invariant from this claim (see AGENTS.md).
  claim if has_all_pairs(candidates, region, end, j, same_row)
      and are_needed(old needed, region, end, j, same_row) {
    is_swept(needed, region, end, j, swept_to(candidates, candidates.size, region, end), same_row)
  }

  claim if has_all_pairs(candidates, region, end, j, same_row)
      and are_needed(old needed, region, end, j, same_row) {
    are_needed(needed, region, end, j + 1, same_row)
  } by {
    sweep_ends(needed, candidates, region, end, j, same_row)
  }

  for k in 0..candidates.size {
    try_candidate(edit needed, candidates, k, region, end, j, same_row)
  }
}

// Tries the candidate that has `k` others further from the end.
inline fn try_candidate(
  edit needed: List<Size>,
  candidates: [HashedRow],
  k: Size,
  region: Region,
  end: End,
  j: Size,
  same_row: SameRow,
) {
  proved require are_rising(needed)
    and are_inside(candidates, region)
    and j < region.new_size()
    and k < candidates.size
  claim are_rising(needed)
  claim if has_all_pairs(candidates, region, end, j, same_row)
      and is_swept(old needed, region, end, j, swept_to(candidates, k, region, end), same_row) {
    is_swept(needed, region, end, j, swept_to(candidates, k + 1, region, end), same_row)
  } by {
    sweep_goes_on(old needed, needed, candidates, k, region, end, j, same_row)
  }

  i = match end {
    :top => candidates[candidates.size - 1 - k].row - region.from.old_row
    :bottom => region.to.old_row - 1 - candidates[k].row
  }

  if region.matches(end, i, j, same_row) { add_match(edit needed, i + 1) }
}

// Shares the old rows out between the two halves, so that they keep as many as they can.
fn best_split(above: [Size], below: [Size], region: Region, rows_above: Size) -> Split {
  proved require are_rising(above) and are_rising(below)
  claim is_best(result, above, below, region, rows_above)

  middle = region.from.new_row + rows_above
  var best = Split.nothing_shared, most_kept = 0, kept_below = below.size - 1
  for kept_above, needed in above {
    invariant 0 <= most_kept <= kept_by(best, above, below, region)
    invariant if best is :through(point) { is_between_halves(point, region, rows_above) }
    invariant every b in kept_below + 1..below.size {
      b < 0 or (kept_above > 0 and above[kept_above - 1] + below[b] > region.old_size())
    }

    invariant every a in 0..kept_above {
      every b in 0..below.size {
        if above[a] + below[b] <= region.old_size() { a + b <= most_kept }
      }
    }

    while needed + below[kept_below] > region.old_size() { kept_below -= 1 }
    if kept_above + kept_below > most_kept {
      most_kept = kept_above + kept_below
      best = :through(Point { old_row: region.from.old_row + needed, new_row: middle })
      proof counts_up_to(above, needed)
      proof counts_up_to(below, region.old_size() - needed)
    }
  }

  best
}

// The old rows in a region that have a new row's hash, from top to bottom.
fn HashIndex.candidates(self, new_row: Size, region: Region) -> [HashedRow] {
  claim are_inside(result, region)
  claim every i in region.from.old_row..region.to.old_row {
    if @lists(i, new_row) {
      any old in result { old.row == i }
    }
  }

  group = @groups[new_row - @region.from.new_row]
  rows = @old_rows[group.start..group.end]
  rest = rows[rows.partition_point(old => old.row < region.from.old_row)..]
  rest[..rest.partition_point(old => old.row < region.to.old_row)]
}

// Notes that the latest new row matches the old row that's `distance` rows from the region's end. A
// row's furthest match has to come first, or its own matches would count as a sequence.
fn add_match(edit needed: List<Size>, distance: Size) {
  proved require are_rising(needed) and distance > 0
  claim are_rising(needed)
  claim takes_in(old needed, needed, distance)

  if needed[needed.size - 1] < distance {
    needed.push(distance)
  } else {
    needed[needed.partition_point(rows => rows < distance)] = distance
  }
}
