part of hash_index

spec fn are_rising(needed: [Size]) -> Bool {
  needed.size > 0 and needed[0] == 0 and every b in 0..needed.size {
    every a in 0..b { needed[a] < needed[b] }
  }
}

// The most rows that are kept with this many old rows, going by a list of how many each count
// needs.
spec fn kept_with(needed: [Size], old_rows: Int) -> Int {
  opaque

  needed.count(rows => rows <= old_rows) - 1
}

proof fn counts_up_to(needed: [Size], old_rows: Int) {
  require are_rising(needed), old_rows >= 0
  decreases needed.size
  claim 0 <= kept_with(needed, old_rows) < needed.size
  claim every k, rows in needed { (rows <= old_rows) == (k <= kept_with(needed, old_rows)) }

  if needed.size > 1 { counts_up_to(needed[..needed.size - 1], old_rows) }
}

// With enough old rows to reach the match, it can be added to what's kept before it.
spec fn takes_in(before: [Size], after: [Size], distance: Int) -> Bool {
  every i: Size {
    kept_with(after, i)
      == if i < distance {
        kept_with(before, i)
      } else {
        max(kept_with(before, i), kept_with(before, distance - 1) + 1)
      }
  }
}

// The list is right for the first `j` new rows from this end.
spec fn are_needed(needed: [Size], region: Region, end: End, j: Int, same_row: SameRow) -> Bool {
  every i in 0..=region.old_size() { kept_with(needed, i) == near(region, end, i, j, same_row) }
}

// The list is still right for `j` new rows up to `cut`. Past that, it has taken in the next new
// row, apart from that row's matches before `cut`.
spec fn is_swept(
  needed: [Size],
  region: Region,
  end: End,
  j: Int,
  cut: Int,
  same_row: SameRow,
) -> Bool {
  every i in 0..=region.old_size() {
    if i <= cut {
      kept_with(needed, i) == near(region, end, i, j, same_row)
    } else {
      kept_with(needed, i) >= near(region, end, cut, j, same_row)
        and near(region, end, i, j + 1, same_row)
          == max(kept_with(needed, i), near(region, end, cut, j + 1, same_row))
    }
  }
}

spec fn are_inside(candidates: [HashedRow], region: Region) -> Bool {
  (every old in candidates { region.from.old_row <= old.row < region.to.old_row })
    and every b in 0..candidates.size {
      every a in 0..b { candidates[a].row < candidates[b].row }
    }
}

spec fn has_all_pairs(
  candidates: [HashedRow],
  region: Region,
  end: End,
  j: Int,
  same_row: SameRow,
) -> Bool {
  new_row = if end is :top { region.from.new_row + j } else { region.to.new_row - 1 - j }
  every i in region.from.old_row..region.to.old_row {
    if is_pair(i, new_row, same_row) {
      any old in candidates { old.row == i }
    }
  }
}

// How many old rows are left to try once this many candidates have been, furthest first.
spec fn swept_to(candidates: [HashedRow], tried: Int, region: Region, end: End) -> Int {
  if not 0 < tried <= candidates.size { return region.old_size() }
  match end {
    :top => candidates[candidates.size - tried].row - region.from.old_row
    :bottom => region.to.old_row - 1 - candidates[tried - 1].row
  }
}

// The sweep can pass over old rows that don't match.
proof fn sweep_skips(
  needed: [Size],
  region: Region,
  end: End,
  j: Int,
  from: Int,
  to: Int,
  same_row: SameRow,
) {
  require j >= 0,
    0 <= to <= from <= region.old_size(),
    is_swept(needed, region, end, j, from, same_row)
  require every i in to..from { not is_next_pair(region, end, i, j, same_row) }
  decreases from - to
  claim is_swept(needed, region, end, j, to, same_row)

  if to < from {
    sweep_skips(needed, region, end, j, from, to + 1, same_row)
    grows(region, end, to, j, same_row)
  }
}

// The sweep can pass over the old rows between one candidate and the next, or the end.
proof fn sweep_skips_gap(
  needed: [Size],
  candidates: [HashedRow],
  tried: Int,
  to: Int,
  region: Region,
  end: End,
  j: Int,
  same_row: SameRow,
) {
  from = swept_to(candidates, tried, region, end)

  require j >= 0, 0 <= tried <= candidates.size, are_inside(candidates, region)
  require to
    == if tried < candidates.size { swept_to(candidates, tried + 1, region, end) + 1 } else { 0 }
  require has_all_pairs(candidates, region, end, j, same_row),
    is_swept(needed, region, end, j, from, same_row)

  claim is_swept(needed, region, end, j, to, same_row)

  sweep_skips(needed, region, end, j, from, to, same_row)
}

proof fn sweep_goes_on(
  before: [Size],
  after: [Size],
  candidates: [HashedRow],
  tried: Int,
  region: Region,
  end: End,
  j: Int,
  same_row: SameRow,
) {
  i = swept_to(candidates, tried + 1, region, end)

  require j >= 0, 0 <= tried < candidates.size, are_inside(candidates, region)
  require has_all_pairs(candidates, region, end, j, same_row)
  require is_swept(before, region, end, j, swept_to(candidates, tried, region, end), same_row)
  require if is_next_pair(region, end, i, j, same_row) {
    takes_in(before, after, i + 1)
  } else {
    after == before
  }

  claim is_swept(after, region, end, j, i, same_row)

  sweep_skips_gap(before, candidates, tried, i + 1, region, end, j, same_row)
  grows(region, end, i, j, same_row)
}

proof fn sweep_ends(
  needed: [Size],
  candidates: [HashedRow],
  region: Region,
  end: End,
  j: Int,
  same_row: SameRow,
) {
  require j >= 0,
    are_inside(candidates, region),
    has_all_pairs(candidates, region, end, j, same_row)
  require is_swept(
    needed,
    region,
    end,
    j,
    swept_to(candidates, candidates.size, region, end),
    same_row,
  )
  claim are_needed(needed, region, end, j + 1, same_row)

  sweep_skips_gap(needed, candidates, candidates.size, 0, region, end, j, same_row)
}

spec fn kept_by(split: Split, above: [Size], below: [Size], region: Region) -> Int {
  :through(point) = split else return 0
  kept_with(above, point.old_row - region.from.old_row)
    + kept_with(below, region.to.old_row - point.old_row)
}

// The split is between the halves, and no other way to share out the old rows keeps more.
spec fn is_best(
  split: Split,
  above: [Size],
  below: [Size],
  region: Region,
  rows_above: Int,
) -> Bool {
  opaque

  if split is :through(point) and not is_between_halves(point, region, rows_above) { return false }
  every a in 0..above.size {
    every b in 0..below.size {
      if above[a] + below[b] <= region.old_size() { a + b <= kept_by(split, above, below, region) }
    }
  }
}

spec fn is_between_halves(point: Point, region: Region, rows_above: Int) -> Bool {
  point.new_row == region.from.new_row + rows_above
    and region.from.old_row <= point.old_row <= region.to.old_row
}

proof fn best_loses_nothing(
  split: Split,
  above: [Size],
  below: [Size],
  region: Region,
  rows_above: Int,
  same_row: SameRow,
) {
  about is_best(split, above, below, region, rows_above),
    are_needed(above, region, :top, rows_above, same_row)

  require 0 <= rows_above <= region.new_size(), are_rising(above), are_rising(below)
  require are_needed(above, region, :top, rows_above, same_row)
  require are_needed(below, region, :bottom, region.new_size() - rows_above, same_row)
  require is_best(split, above, below, region, rows_above)

  claim loses_nothing(split, region, same_row)

  most = kept_by(split, above, below, region)
  prove every i in 0..=region.old_size() {
    near(region, :top, i, rows_above, same_row) + beyond(region, i, rows_above, same_row) <= most
  } by {
    counts_up_to(above, i)
    counts_up_to(below, region.old_size() - i)
    (a, b) = (kept_with(above, i), kept_with(below, region.old_size() - i))
    prove above[a] + below[b] <= region.old_size()
  }

  every_path_crosses(region, region.old_size(), region.new_size(), rows_above, most, same_row)
}

// A path passes between the halves somewhere, so it keeps no more than the best place there does.
proof fn every_path_crosses(
  region: Region,
  i: Int,
  j: Int,
  middle: Int,
  most: Int,
  same_row: SameRow,
) {
  require 0 <= i <= region.old_size(), 0 <= middle <= j <= region.new_size()
  require every at in 0..=region.old_size() {
    near(region, :top, at, middle, same_row) + beyond(region, at, middle, same_row) <= most
  }

  decreases i + j
  claim near(region, :top, i, j, same_row) + beyond(region, i, j, same_row) <= most

  if j == middle { return }
  steps_back(region, i, j, same_row)
  every_path_crosses(region, i, j - 1, middle, most, same_row)
  if i > 0 {
    every_path_crosses(region, i - 1, j, middle, most, same_row)
    every_path_crosses(region, i - 1, j - 1, middle, most, same_row)
  }
}
