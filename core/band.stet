// The search from "An O(NP) Sequence Comparison Algorithm" (Wu, Manber, Myers and Miller, 1990),
// for a region where nearly all of the shorter stretch can stay in order. It follows Myers' paths,
// but only those with a few *strays*, which are rows of the shorter stretch that don't stay. It
// takes one pass for each stray, however many rows of the longer stretch a path *skips*.
//
// Those passes go up from the bottom, and fill in a `Band`. A `Scan` then walks down from the top,
// and wherever two rows differ, the band tells it which to pass over.

import ./ask { SameRow }
import ./longest { between, can_keep_shorter, grows, is_next_pair }
import ./paths { Edits, keeps_most, keeps_up_to }
import ./region { Point, Region }
import ./runs { Run, add_run, are_in_order, common_head, rows_in }

part lemmas/band

// How many strays a change may have, and still be sure to be quick.
pub const most_strays = 10

// Adds runs that keep every row of a region's shorter stretch, in one pass down both. If the longer
// one doesn't have them all in order, it adds nothing and returns false.
pub fn keep_all_of_shorter(edit runs: List<Run>, region: Region, same_row: SameRow) -> Bool {
  claim if can_keep_shorter(region, same_row) { result }
  claim if result { rows_in(runs) == rows_in(old runs) + region.shorter_size() }
  claim if not result { runs == old runs }
  claim if are_in_order(old runs, region.from) { are_in_order(runs, region.to) }
  claim if every run in old runs { run.matches(same_row) } {
    every run in runs { run.matches(same_row) }
  }

  // A scan only looks in its band to decide where to spend a stray. This one has none to spend, so
  // it skips the longer stretch's row wherever two differ, and the band can be empty.
  keep_along(edit runs, Band.empty(region), region.shorter_size(), same_row)
}

// Adds the runs of a region, if all but a few rows of its shorter stretch can stay in order.
// Otherwise it adds nothing and returns false.
pub fn keep_most_of_shorter(edit runs: List<Run>, region: Region, same_row: SameRow) -> Bool {
  spec most_kept = between(region.from, region.to, same_row)

  claim if most_kept >= region.shorter_size() - most_strays { result }
  claim if result { rows_in(runs) == rows_in(old runs) + most_kept }
  claim if not result { runs == old runs }
  claim if are_in_order(old runs, region.from) { are_in_order(runs, region.to) }
  claim if every run in old runs { run.matches(same_row) } {
    every run in runs { run.matches(same_row) }
  }

  var band = Band.empty(region)
  rows = band.search(same_row) else return false
  keep_along(edit runs, band, rows, same_row)
}

// ---- Finding a band ----

// What paths from the bottom of a region keep.
type Band {
  region: Region,
  // For each number of strays, and then for each number of skips, the most rows that a path keeps.
  kept: List<List<Size>> = [],
}

// A band that has made no pass yet, which costs nothing to make.
fn Band.empty(region: Region) -> Band { Band { region } }

// Widens the band until a path gets through its region, and returns how many rows that path keeps.
// Returns none if that takes more strays than `most_strays`.
fn Band.search(edit self, same_row: SameRow) -> Size? {
  spec most_kept = between((old @region).from, (old @region).to, same_row)

  proved require @is_empty()
  claim @region == old @region
  claim if result is some(rows) { @has_paths_for(@region, rows) }
  claim if result is some(rows) { @leads_through(@region, rows, same_row) }
  claim if most_kept >= @region.shorter_size() - most_strays { result is not none }

  // The prover infers the loop's invariant from this claim (see AGENTS.md).
  claim if result is none { @falls_short(same_row) }
  claim before ask.same_row(i, j, _) { (old @region).has(i, j) }

  for strays in 0..min(most_strays, @region.shorter_size()) + 1 {
    invariant @kept.size == strays and @has_room()

    if @widen(same_row) { return @region.shorter_size() - strays }
  }

  none
}

// Makes the pass for the next number of strays, and returns whether a path now gets through.
fn Band.widen(edit self, same_row: SameRow) -> Bool {
  proved require @kept.size <= min(most_strays, @region.shorter_size()), @has_room()
  claim @region == old @region and @kept.size == (old @kept).size + 1 and @has_room()
  claim if (old self).falls_short(same_row) {
    if result {
      @leads_through(@region, @region.shorter_size() - (old @kept).size, same_row)
    } else {
      @falls_short(same_row)
    }
  } by {
    band_decides(self, same_row)
  }

  strays = @kept.size
  var kept = @kept.last() else List<Size>.filled(most_skips(@region, most_strays) + 1, 0)
  add_stray(edit kept, @region, strays, same_row)
  is_through = kept[@region.spare_rows() + strays] >= @region.shorter_size() - strays
  @kept.push(kept)
  is_through
}

// A path through a region skips the longer stretch's spare rows, and one more for each stray.
fn most_skips(region: Region, strays: Size) -> Size {
  region.spare_rows() + min(strays, region.shorter_size())
}

// Turns what the paths with one stray less keep into what those with this many do.
fn add_stray(edit kept: List<Size>, region: Region, strays: Size, same_row: SameRow) {
  proved require strays <= region.shorter_size()
  proved require kept.size <= max(region.old_size(), region.new_size()) + 1
  claim kept.size == (old kept).size
  claim if are_most_kept(old kept, region, strays - 1, same_row) {
    are_most_kept(kept, region, strays, same_row)
  }

  for skips in 0..kept.size {
    (before_stray, before_skip) = (kept[skips], kept[max(skips - 1, 0)])
    kept[skips] = if region.is_old_shorter() {
      edits = Edits { removed: strays, inserted: skips }
      edits.furthest(region, :bottom, before_stray, before_skip, same_row)
    } else {
      edits = Edits { removed: skips, inserted: strays }
      edits.furthest(region, :bottom, before_skip, before_stray, same_row)
    }
  }
}

// ---- Walking down it ----

// Adds runs that keep this many rows of a band's region, in one pass down both stretches. If it
// finds no way to, it adds nothing and returns false.
fn keep_along(edit runs: List<Run>, band: Band, rows: Size, same_row: SameRow) -> Bool {
  proved require band.has_paths_for(band.region, rows)
  claim if band.leads_through(band.region, rows, same_row) { result }
  claim if result { rows_in(runs) == rows_in(old runs) + rows }
  claim if not result { runs == old runs }
  claim if are_in_order(old runs, band.region.from) { are_in_order(runs, band.region.to) }
  claim if every run in old runs { run.matches(same_row) } {
    every run in runs { run.matches(same_row) }
  }

  var scan = Scan { runs, rest: band.region, to_keep: rows }
  if not scan.finish(band, same_row) { return false }
  runs = scan.runs
  true
}

// The runs that a pass down both lists has found, the rows that it has yet to reach, and how many
// of those it has to keep.
type Scan { runs: List<Run>, rest: Region, to_keep: Size }

// How many rows the runs will have when the scan is done.
spec fn Scan.final_count(self) -> Int { rows_in(@runs) + @to_keep }

spec fn Scan.is_inside(self, band: Band) -> Bool { band.has_paths_for(@rest, @to_keep) }

spec fn Scan.can_finish(self, band: Band, same_row: SameRow) -> Bool {
  band.leads_through(@rest, @to_keep, same_row)
}

fn Scan.finish(edit self, band: Band, same_row: SameRow) -> Bool {
  proved require @is_inside(band)

  // The prover infers the loop's invariants from these claims (see AGENTS.md).
  claim if (old self).can_finish(band, same_row) { result and @can_finish(band, same_row) }
  claim @final_count() == (old self).final_count() and @is_inside(band)
  claim if result { @to_keep == 0 }
  claim if are_in_order(old @runs, old @rest.from) { are_in_order(@runs, @rest.from) }
  claim if every run in old @runs { run.matches(same_row) } {
    every run in @runs { run.matches(same_row) }
  }

  while @to_keep > 0 {
    if not @advance(band, same_row) { return false }
  }

  true
}

// Keeps the rows that match, and then passes over the row that the band chooses. Returns false if
// there's none to spare.
fn Scan.advance(edit self, band: Band, same_row: SameRow) -> Bool {
  proved require @is_inside(band)
  claim if (old self).can_finish(band, same_row) { result and @can_finish(band, same_row) } by {
    after_head = Region { ..@rest, from: (old @rest).from.down(old @to_keep - @to_keep) }
    if @to_keep > 0 { edit_loses_nothing(band, after_head, @to_keep, same_row) }
  }

  claim @final_count() == (old self).final_count() and @is_inside(band)
  claim if are_in_order(old @runs, old @rest.from) { are_in_order(@runs, @rest.from) }
  claim if every run in old @runs { run.matches(same_row) } {
    every run in @runs { run.matches(same_row) }
  }

  // No more rows match than are left to keep, unless the callback has changed its answers.
  kept = min(common_head(@rest, same_row), @to_keep)
  next = @rest.from.down(kept)
  add_run(edit @runs, @rest.from, next)
  @rest.from = next
  @to_keep -= kept

  if @to_keep == 0 { return true }
  @rest.from = band.past_edit(@rest, @to_keep) else return false
  true
}

// Passes over one of the first rows of `rest`, which differ, so that `rows` rows can still stay.
// Returns none if that takes a row that neither stretch has to spare.
fn Band.past_edit(self, rest: Region, rows: Size) -> Point? {
  proved require rows > 0 and @has_paths_for(rest, rows)
  claim never panics

  (removals, insertions) = (rest.old_size() - rows, rest.new_size() - rows)
  is_old_shorter = @region.is_old_shorter()
  (strays, skips) = if is_old_shorter { (removals, insertions) } else { (insertions, removals) }
  is_stray = strays > 0 and @kept[strays - 1][skips] >= rows
  if not is_stray and skips == 0 { return none }

  is_removal = if is_old_shorter { is_stray } else { not is_stray }
  if is_removal {
    Point { ..rest.from, old_row: rest.from.old_row + 1 }
  } else {
    Point { ..rest.from, new_row: rest.from.new_row + 1 }
  }
}
