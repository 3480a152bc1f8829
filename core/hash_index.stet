// A second way to split a region, for when Myers' algorithm would take too long.
//
// Myers' time grows with the square of the edits, so sorting a long list by another column would
// freeze the screen. The time here grows with the pairs of rows that share a hash, however they're
// ordered. It's Hunt and Szymanski's algorithm, run from both ends as Hirschberg does, so that it
// needs no memory for each pair. Both ways keep as many rows as possible.

import ./ask
import ./region { Point, Region, Split }

// For each new row of a region, the old rows there that have its hash.
pub type HashIndex {
  region: Region = Region.whole(0, 0),
  old_rows: List<HashedRow> = [],  // In order of hash, and then of row.
  groups: List<Group> = [],        // For each new row.
}
  claim every group in @groups { group.goes_down(@old_rows) }

data HashedRow { hash: Int, row: Size }

// A range of `old_rows`.
data Group { start: Size, end: Size }

spec fn Group.goes_down(self, rows: [HashedRow]) -> Bool {
  @start <= @end <= rows.size and every b in @start..@end {
    every a in @start..b { rows[a].row < rows[b].row }
  }
}

// The group is all of the rows that have this hash.
spec fn Group.has_hash(self, rows: [HashedRow], hash: Int) -> Bool {
  @start <= @end <= rows.size and every k, each in rows {
    (k < @start) == (each.hash < hash) and (k < @end) == (each.hash <= hash)
  }
}

spec fn Group.is_up_to(self, rows: [HashedRow], hash: Int) -> Bool {
  @start <= @end <= rows.size
    and (every k in 0..@start { rows[k].hash < hash })
    and every k in 0..@end { rows[k].hash <= hash }
}

spec fn are_sorted(rows: [HashedRow]) -> Bool {
  every b in 0..rows.size {
    every a in 0..b {
      rows[a].hash < rows[b].hash or (rows[a].hash == rows[b].hash and rows[a].row < rows[b].row)
    }
  }
}

pub fn HashIndex.new(
  region: Region,
  old_hash: fn(Size) -> u64,
  new_hash: fn(Size) -> u64,
) -> HashIndex {
  claim before ask.old_hash(i, _) { i < region.to.old_row }
  claim before ask.new_hash(j, _) { j < region.to.new_row }

  old_rows = sorted_by_hash(region.from.old_row, region.to.old_row, i => ask.old_hash(i, old_hash))
  new_rows = sorted_by_hash(region.from.new_row, region.to.new_row, j => ask.new_hash(j, new_hash))
  HashIndex { region, groups: groups_for(old_rows, new_rows, region.from.new_row), old_rows }
}

// An index of no rows, which costs nothing to make.
pub fn HashIndex.empty() -> HashIndex { HashIndex {} }

fn sorted_by_hash(from: Size, to: Size, hash: fn(Size) -> u64) -> List<HashedRow> {
  claim are_sorted(result)

  var rows =
    List.filled_by(to - from, i => HashedRow { hash: Int.wrap(hash(from + i)), row: from + i })
  sort_by_hash(edit rows)
  rows
}

fn sort_by_hash(edit rows: List<HashedRow>) {
  claim if every b in 0..(old rows).size {
    every a in 0..b { (old rows)[a].row < (old rows)[b].row }
  } {
    are_sorted(rows)
  }

  rows.sort_by_int(row => row.hash)
}

// Finds each new row's group, by going down both sorted lists together.
fn groups_for(old_rows: [HashedRow], new_rows: [HashedRow], first_row: Size) -> List<Group> {
  claim if are_sorted(old_rows) and are_sorted(new_rows) {
    every group in result { group.goes_down(old_rows) }
  }

  spec is_sorted = are_sorted(old_rows) and are_sorted(new_rows)
  var group = Group { start: 0, end: 0 }, groups = List.filled(new_rows.size, group)
  for k, new in new_rows {
    invariant if k == 0 { group == Group { start: 0, end: 0 } }
    invariant if is_sorted and k > 0 { group.has_hash(old_rows, new_rows[k - 1].hash) }
    invariant if is_sorted {
      every each in groups { each.goes_down(old_rows) }
    }

    group = next_group(old_rows, new.hash, group)
    groups[new.row - first_row] = group
  }

  groups
}

// Finds the group with a hash, starting from one that isn't after it.
fn next_group(rows: [HashedRow], hash: Int, earlier: Group) -> Group {
  claim if are_sorted(rows) and earlier.is_up_to(rows, hash) {
    result.has_hash(rows, hash) and result.goes_down(rows)
  }

  var start = earlier.start, end = earlier.end
  while start < rows.size and rows[start].hash < hash { start += 1 }
  while end < rows.size and rows[end].hash <= hash { end += 1 }
  Group { start, end }
}

pub fn HashIndex.covers(self, region: Region) -> Bool { @region.contains(region) }

// Counts the pairs of rows in a region that `split` may ask about.
pub fn HashIndex.pairs(self, region: Region) -> i128 {
  var total: i128 = 0
  for new_row in region.from.new_row..region.to.new_row {
    total += @candidates(new_row, region).size
  }

  total
}

// Splits a region between the halves of its new rows. Its first rows and last rows must differ.
pub fn HashIndex.split(self, region: Region, same_row: fn(Size, Size) -> Bool) -> Split {
  claim before ask.same_row(i, j, _) { region.has(i, j) }

  Region { from, to } = region
  middle = to.new_row - region.new_size() / 2

  // At index k, each has the fewest old rows from its end that share k rows with its half.
  var above: List<Size> = [0], below: List<Size> = [0]
  for new_row in from.new_row..middle {
    for old in reverse @candidates(new_row, region) {
      if ask.same_row(old.row, new_row, same_row) {
        add_match(edit above, old.row + 1 - from.old_row)
      }
    }
  }

  for new_row in reverse middle..to.new_row {
    for old in @candidates(new_row, region) {
      if ask.same_row(old.row, new_row, same_row) { add_match(edit below, to.old_row - old.row) }
    }
  }

  var best = Split.nothing_shared, most_kept = 0, kept_below = below.size - 1
  for kept_above, needed in above {
    while needed + below[kept_below] > region.old_size() { kept_below -= 1 }
    if kept_above + kept_below > most_kept {
      most_kept = kept_above + kept_below
      best = :through(Point { old_row: from.old_row + needed, new_row: middle })
    }
  }

  best
}

// The old rows in a region that have a new row's hash, from top to bottom.
fn HashIndex.candidates(self, new_row: Size, region: Region) -> [HashedRow] {
  claim every old in result { region.from.old_row <= old.row < region.to.old_row }

  group = @groups[new_row - @region.from.new_row]
  rows = @old_rows[group.start..group.end]
  rest = rows[rows.partition_point(old => old.row < region.from.old_row)..]
  rest[..rest.partition_point(old => old.row < region.to.old_row)]
}

// Notes that the latest new row matches the old row that's `distance` rows from the region's end. A
// row's furthest match has to come first, or its own matches would count as a sequence.
fn add_match(edit needed: List<Size>, distance: Size) {
  if needed[needed.size - 1] < distance {
    needed.push(distance)
  } else {
    needed[needed.partition_point(rows => rows < distance)] = distance
  }
}
