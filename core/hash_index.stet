// A second way to split a region, for when Myers' algorithm would take too long.
//
// Myers' time grows with the square of the edits, so sorting a long list by another column would
// freeze the screen. The time here grows with the pairs of rows that share a hash, however they're
// ordered. It's Hunt and Szymanski's algorithm, run from both ends as Hirschberg does, so that it
// needs no memory for each pair. Both ways keep as many rows as possible.

import ./region { Point, Region, Split }

// For each new row of a region, the old rows there that have its hash.
pub type HashIndex {
  region: Region = Region.whole(0, 0),
  old_rows: List<HashedRow> = [],  // In order of hash, and then of row.
  groups: List<Group> = [],        // For each new row.
}

data HashedRow { hash: Int, row: Size }

// A range of `old_rows`.
data Group { start: Size, end: Size }

pub fn HashIndex.new(
  region: Region,
  old_hash: fn(Size) -> u64,
  new_hash: fn(Size) -> u64,
) -> HashIndex {
  old_rows = sorted_by_hash(region.from.old_row, region.to.old_row, old_hash)
  var groups = List.filled(region.new_size(), Group { start: 0, end: 0 })
  var start: Size = 0, end: Size = 0
  for new in sorted_by_hash(region.from.new_row, region.to.new_row, new_hash) {
    while start < old_rows.size and old_rows[start].hash < new.hash { start += 1 }
    while end < old_rows.size and old_rows[end].hash <= new.hash { end += 1 }
    groups[new.row - region.from.new_row] = Group { start, end }
  }

  HashIndex { region, old_rows, groups }
}

// An index of no rows, which costs nothing to make.
pub fn HashIndex.empty() -> HashIndex { HashIndex {} }

fn sorted_by_hash(from: Size, to: Size, hash: fn(Size) -> u64) -> List<HashedRow> {
  var rows =
    List.filled_by(to - from, i => HashedRow { hash: Int.wrap(hash(from + i)), row: from + i })
  rows.sort_by_int(row => row.hash)
  rows
}

pub fn HashIndex.covers(self, region: Region) -> Bool { @region.contains(region) }

// Counts the pairs of rows in a region that `split` may ask about.
pub fn HashIndex.pairs(self, region: Region) -> i128 {
  var total: i128 = 0
  for new_row in region.from.new_row..region.to.new_row {
    total += @candidates(new_row, region).size
  }

  total
}

// Splits a region between the halves of its new rows. Its first rows and last rows must differ.
pub fn HashIndex.split(self, region: Region, same_row: fn(Size, Size) -> Bool) -> Split {
  Region { from, to } = region
  middle = to.new_row - region.new_size() / 2

  // At index k, each has the fewest old rows from its end that share k rows with its half.
  var above: List<Size> = [0], below: List<Size> = [0]
  for new_row in from.new_row..middle {
    for old in reverse @candidates(new_row, region) {
      if same_row(old.row, new_row) { add_match(edit above, old.row + 1 - from.old_row) }
    }
  }

  for new_row in reverse middle..to.new_row {
    for old in @candidates(new_row, region) {
      if same_row(old.row, new_row) { add_match(edit below, to.old_row - old.row) }
    }
  }

  var best = Split.nothing_shared, most_kept = 0, kept_below = below.size - 1
  for kept_above, needed in above {
    while needed + below[kept_below] > region.old_size() { kept_below -= 1 }
    if kept_above + kept_below > most_kept {
      most_kept = kept_above + kept_below
      best = :through(Point { old_row: from.old_row + needed, new_row: middle })
    }
  }

  best
}

// The old rows in a region that have a new row's hash, from top to bottom.
fn HashIndex.candidates(self, new_row: Size, region: Region) -> [HashedRow] {
  group = @groups[new_row - @region.from.new_row]
  rows = @old_rows[group.start..group.end]
  rest = rows[rows.partition_point(old => old.row < region.from.old_row)..]
  rest[..rest.partition_point(old => old.row < region.to.old_row)]
}

// Notes that the latest new row matches the old row that's `distance` rows from the region's end. A
// row's furthest match has to come first, or its own matches would count as a sequence.
fn add_match(edit needed: List<Size>, distance: Size) {
  if needed[needed.size - 1] < distance {
    needed.push(distance)
  } else {
    needed[needed.partition_point(rows => rows < distance)] = distance
  }
}
