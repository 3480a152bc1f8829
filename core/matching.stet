// Decides which old row each new row is.

import ./ask { SameRow, is_index }
import ./place_promises { has_neighbors_together, is_between_neighbors, is_old_place, skips_no_row }
import ./region { Point }
import ./runs { Run, are_in_order, rows_in }

part lemmas/matching

// Where a row of the new list comes from, with its index in the old list.
pub type Origin = inserted | stayed(Size) | moved(Size)

pub fn Origin.old_row(self) -> Size? {
  match self {
    :inserted => none
    :stayed(row) | :moved(row) => row
  }
}

pub type Matching {
  pub readonly origins: List<Origin>,      // For each new row.
  pub readonly destinations: List<Size?>,  // For each old row, its new index unless it's removed.
}
  // The two lists describe the same pairs, so no row is in two of them.
  claim every j, origin in @origins {
    if origin.old_row() is some(i) { i < @destinations.size and @destinations[i] == j }
  }
  claim every i, destination in @destinations {
    if destination is some(j) { j < @origins.size and @origins[j].old_row() == i }
  }
  // The rows that stayed are in the same order in both lists.
  claim every j in 0..@origins.size {
    every k in 0..j {
      if @origins[k] is :stayed(above) and @origins[j] is :stayed(below) { above < below }
    }
  }

// The new row that's where an old row used to be, which is just past the rows above it that stayed.
// A row that moved could take the view anywhere, so it doesn't count.
pub fn Matching.old_place(self, old_row: Size) -> Size {
  claim is_old_place(@stayed_rows(), old_row, result)
  claim skips_no_row(@stayed_rows(), old_row, result)
  claim result < max(@origins.size, 1)

  for above in reverse 0..old_row {
    if @destinations[above] is some(new_row) and @origins[new_row] is :stayed(_) {
      return min(new_row + 1, @origins.size - 1)
    }
  }

  0
}

// The new row that's one from a removed row's upper neighbor toward its lower one, if no kept row
// has come between them. Its neighbors are the nearest rows that were kept, even if they moved.
pub fn Matching.between_neighbors(self, old_row: Size) -> Size? {
  proved require old_row < @destinations.size and @destinations[old_row] is none
  claim (result is not none) == has_neighbors_together(@kept_rows(), old_row)
  claim if result is some(place) {
    place < @origins.size and is_between_neighbors(@kept_rows(), old_row, place)
  }

  above = @destinations[..old_row].last_where(row => row is not none)
  below = @destinations[old_row..].first_where(row => row is not none)
  (some(some(first)), some(some(second))) = (above, below) else return none
  between = @origins[min(first, second) + 1..max(first, second)]
  if between.any(origin => origin is not :inserted) { return none }
  if first < second { first + 1 } else { first - 1 }
}

// For each new row, its old index, or -1 if it was inserted.
pub spec fn Matching.kept_rows(self) -> List<Int> {
  @origins.map(origin => if origin is :stayed(row) | :moved(row) { Int(row) } else { -1 })
}

// For each new row, its old index if it stayed, and otherwise -1.
pub spec fn Matching.stayed_rows(self) -> List<Int> {
  @origins.map(origin => if origin is :stayed(old_row) { Int(old_row) } else { -1 })
}

pub spec fn Matching.stayed_count(self) -> Int { @origins.count(origin => origin is :stayed(_)) }

// Each row that stayed is paired as one of these runs pairs it.
pub spec fn Matching.stayed_by(self, runs: [Run]) -> Bool {
  every j, origin in @origins {
    if origin is :stayed(i) {
      any run in runs { run.pairs(i, j) }
    }
  }
}

pub spec fn Matching.pairs_only(self, same_row: SameRow) -> Bool {
  every j, origin in @origins {
    if origin.old_row() is some(i) { same_row(i, j) }
  }
}

// Every row of the shorter list stayed, so no row moved.
pub spec fn Matching.keeps_shorter(self) -> Bool {
  (every origin in @origins { origin is not :moved(_) })
    and if @origins.size < @destinations.size {
      every origin in @origins { origin is not :inserted }
    } else {
      every destination in @destinations { destination is not none }
    }
}

// No removed row is the same as an inserted one, unless their hashes hide that.
pub spec fn Matching.pairs_all(
  self,
  old_hash: fn(Size) -> u64,
  new_hash: fn(Size) -> u64,
  same_row: SameRow,
) -> Bool {
  every j, origin in @origins {
    every i, destination in @destinations {
      if origin is :inserted and destination is none and old_hash(i) == new_hash(j) {
        not same_row(i, j)
      }
    }
  }
}

// Pairs the rows that stayed in order, and then as many of the others as share an identity.
pub fn Matching.new(
  old_size: Size,
  new_size: Size,
  runs: [Run],
  old_hash: fn(Size) -> u64,
  new_hash: fn(Size) -> u64,
  same_row: SameRow,
) -> Matching {
  proved require are_in_order(runs, Point { old_row: old_size, new_row: new_size })
  claim result.destinations.size == old_size and result.origins.size == new_size
  claim result.stayed_count() == rows_in(runs)
  claim if every run in runs { run.matches(same_row) } { result.pairs_only(same_row) }
  claim result.stayed_by(runs)
  claim if rows_in(runs) == min(old_size, new_size) { result.keeps_shorter() } by {
    all_of_shorter_stayed(result)
  }

  claim result.pairs_all(old_hash, new_hash, same_row)
  claim before ask.same_row(i, j, _) { i < old_size and j < new_size }

  var matching = Matching {
    origins: List.filled(new_size, Origin.inserted),
    destinations: List<Size?>.filled(old_size, none),
  }

  for k, run in runs {
    invariant if k < runs.size { matching.is_above(runs[k].start) }
    invariant matching.stayed_count() == rows_in(runs[..k])
    invariant matching.stayed_by(runs)

    matching.keep_run(run)
  }

  var unpaired = matching.unpaired_by(old_hash)
  matching.pair_moved_rows(edit unpaired, new_hash, same_row)
  matching
}

spec fn Matching.is_above(self, point: Point) -> Bool {
  every j, origin in @origins {
    if origin.old_row() is some(i) { i < point.old_row and j < point.new_row }
  }
}

fn Matching.keep_run(edit self, run: Run) {
  proved require @is_above(run.start)
  claim @destinations.size == old @destinations.size and @origins.size == old @origins.size
  claim @stayed_count() == (old self).stayed_count() + run.size
  claim every j, origin in @origins {
    if run.start.new_row <= j < run.start.new_row + run.size {
      origin is :stayed(i) and i - run.start.old_row == j - run.start.new_row
    } else {
      origin == (old @origins)[j]
    }
  }

  for offset in 0..run.size { @keep(run.start.down(offset)) }
}

fn Matching.keep(edit self, row: Point) {
  proved require @is_above(row)
  claim @stayed_count() == (old self).stayed_count() + 1

  @origins[row.new_row] = :stayed(row.old_row)
  @destinations[row.old_row] = row.new_row
}

// Duplicates are paired from top to bottom, so that a block of them moves in one piece.
fn Matching.pair_moved_rows(
  edit self,
  edit unpaired: Map<u64, List<Size>>,
  new_hash: fn(Size) -> u64,
  same_row: SameRow,
) {
  proved require has_only_unpaired(unpaired, @destinations, 0)
  claim @destinations.size == old @destinations.size and @origins.size == old @origins.size
  claim @stayed_count() == (old self).stayed_count()
  claim every j, origin in @origins {
    if origin is :stayed(_) { origin == (old @origins)[j] }
  }

  claim if (old self).pairs_only(same_row) { @pairs_only(same_row) }
  claim only_lost_paired(old unpaired, unpaired, @destinations)
  claim every i, destination in @destinations {
    if destination is none { (old @destinations)[i] is none }
  }

  claim @pairs_all_listed(@origins.size, unpaired, new_hash, same_row)

  for new_row in 0..@origins.size {
    invariant has_only_unpaired(unpaired, @destinations, 0)
    invariant only_lost_paired(old unpaired, unpaired, @destinations)

    if @origins[new_row] is not :inserted { continue }
    edit candidates = unpaired.get(ask.new_hash(new_row, new_hash)) else continue
    at = candidates.find_last_where(old_row => ask.same_row(old_row, new_row, same_row))
      else continue
    old_row = candidates.remove(at)
    @origins[new_row] = :moved(old_row)
    @destinations[old_row] = new_row
  }
}

// No inserted row above `end` is the same as a row that's listed under its hash.
spec fn Matching.pairs_all_listed(
  self,
  end: Size,
  unpaired: Map<u64, List<Size>>,
  new_hash: fn(Size) -> u64,
  same_row: SameRow,
) -> Bool {
  every j in 0..min(end, @origins.size) {
    if @origins[j] is :inserted and unpaired.get(new_hash(j)) is some(rows) {
      every i in rows { not same_row(i, j) }
    }
  }
}

// Each hash's top row comes last, so that taking a row out costs no more than finding it did.
fn Matching.unpaired_by(self, old_hash: fn(Size) -> u64) -> Map<u64, List<Size>> {
  claim has_only_unpaired(result, @destinations, 0)
  claim has_all_unpaired(result, @destinations, 0, old_hash)

  var unpaired = Map<u64, List<Size>>()
  for old_row in reverse 0..@destinations.size {
    invariant has_only_unpaired(unpaired, @destinations, old_row)

    if @destinations[old_row] is none {
      unpaired.get_or_insert(ask.old_hash(old_row, old_hash), []).push(old_row)
    }
  }

  unpaired
}

// The map only has unpaired old rows from `start` on, and has none of them twice.
spec fn has_only_unpaired(
  unpaired: Map<u64, List<Size>>,
  destinations: [Size?],
  start: Size,
) -> Bool {
  every hash, rows in unpaired {
    every k, i in rows {
      start <= i < destinations.size
        and destinations[i] is none
        and (every earlier in 0..k { rows[earlier] > i })
        and every other_hash, others in unpaired {
          other_hash == hash or every other in others { other != i }
        }
    }
  }
}

// The map has each unpaired old row from `start` on, under its hash.
spec fn has_all_unpaired(
  unpaired: Map<u64, List<Size>>,
  destinations: [Size?],
  start: Size,
  old_hash: fn(Size) -> u64,
) -> Bool {
  every i in start..destinations.size {
    if is_index(i) and destinations[i] is none {
      unpaired.get(old_hash(i)) is some(rows) and rows.has(i)
    }
  }
}

// Each row that's still unpaired is still listed where it was.
spec fn only_lost_paired(
  before: Map<u64, List<Size>>,
  after: Map<u64, List<Size>>,
  destinations: [Size?],
) -> Bool {
  every hash, rows in before {
    every i in rows {
      if i < destinations.size and destinations[i] is none {
        after.get(hash) is some(left) and left.has(i)
      }
    }
  }
}
