// Finds as many rows as possible that are in the same order in both lists. This module only chooses
// the search. Past the rows that match at the two ends, it tries these in turn:
//
// 1. One pass, which is enough if every row of the shorter list can stay, as in a filter.
// 2. A band (band.stet), which is enough if all but a few can. Those few are called strays.
// 3. Splitting (splitting.stet), which suits any change, by Myers' algorithm or the hash index.
//
// The first two are there because Myers' algorithm is slow on a filtered list, and hashes don't
// help among duplicates. Each keeps as many rows, but they may break ties differently.

import ./ask { SameRow }
import ./band { most_strays }
import ./hash_index { HashIndex, index_cost }
import ./longest { longest, places_can_stay }
import ./region { Point, Region }
import ./runs { Run, add_run, are_in_order, rows_in, trimmed }
import ./splitting
import ./step_promises { hashes_agree, holds_shorter }

// Returns a longest common subsequence of the two lists, from top to bottom.
pub fn rows_in_order(
  old_size: Size,
  new_size: Size,
  old_hash: fn(Size) -> u64,
  new_hash: fn(Size) -> u64,
  same_row: SameRow,
) -> List<Run> {
  claim are_in_order(result, Point { old_row: old_size, new_row: new_size })
  claim every run in result { run.matches(same_row) }
  claim if hashes_agree(old_size, new_size, old_hash, new_hash, same_row) {
    rows_in(result) >= longest(0, 0, old_size, new_size, same_row)
  }

  claim every places: List<Size> {
    if holds_shorter(places, old_size, new_size, same_row) { rows_in(result) == places.size }
  } by {
    places_can_stay(places, old_size, new_size, places.size, max(old_size, new_size), same_row)
  }

  whole = Region.whole(old_size, new_size)
  inner = trimmed(whole, same_row)
  var runs = List<Run>()
  add_run(edit runs, whole.from, inner.from)
  keep_most(edit runs, inner, old_hash, new_hash, same_row)
  add_run(edit runs, inner.to, whole.to)
  runs
}

// Returns runs that keep every row of the shorter list, if the longer one has them all in order. If
// the rest can be a single block, it is.
pub fn shorter_in_order(old_size: Size, new_size: Size, same_row: SameRow) -> List<Run>? {
  claim every places: List<Size> {
    if holds_shorter(places, old_size, new_size, same_row) { result is not none }
  } by {
    places_can_stay(places, old_size, new_size, places.size, max(old_size, new_size), same_row)
  }

  claim if result is some(runs) {
    rows_in(runs) == min(old_size, new_size)
      and are_in_order(runs, Point { old_row: old_size, new_row: new_size })
      and every run in runs { run.matches(same_row) }
  }

  whole = Region.whole(old_size, new_size)
  inner = trimmed(whole, same_row)
  var runs = List<Run>()
  add_run(edit runs, whole.from, inner.from)
  if not band.keep_all_of_shorter(edit runs, inner, same_row) { return none }
  add_run(edit runs, inner.to, whole.to)
  runs
}

// Adds the runs of a region, by the first of the three searches that succeeds.
fn keep_most(
  edit runs: List<Run>,
  region: Region,
  old_hash: fn(Size) -> u64,
  new_hash: fn(Size) -> u64,
  same_row: SameRow,
) {
  if band.keep_all_of_shorter(edit runs, region, same_row) { return }

  var index = HashIndex.empty()
  tries_band = match band_prospect(region) {
    :needless => false
    :cheap => true
    :costly => {
      // A change this large would need the index anyway.
      index = HashIndex(region, old_hash, new_hash)
      not rules_out_band(index, region, same_row)
    }
  }

  if tries_band and band.keep_most_of_shorter(edit runs, region, same_row) { return }

  splitting.collect(edit runs, region, edit index, old_hash, new_hash, same_row)
}

// What a region's sizes say about trying a band.
type BandProspect =
  // A few strays would leave Myers' algorithm only a few paths to follow.
  | needless
  // The longer stretch has so few rows to spare that a band wastes little if it fails.
  | cheap
  // A band that fails would waste a lot, so it's worth counting the strays first.
  | costly

fn band_prospect(region: Region) -> BandProspect {
  if min(region.spare_rows(), region.shorter_size()) <= most_strays { return :needless }
  if band_cost(region) <= region.shorter_size() { :cheap } else { :costly }
}

// A band passes over the spare rows once for each stray that it allows.
fn band_cost(region: Region) -> Int { most_strays * region.spare_rows() }

// Whether the index can count the strays as cheaply as a band would, and finds too many for one.
fn rules_out_band(index: HashIndex, region: Region, same_row: SameRow) -> Bool {
  index_cost * index.pairs(region) <= band_cost(region)
    and region.shorter_size() - index.most_kept(region, same_row) > most_strays
}
