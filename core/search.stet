// Finds as many rows as possible that are in the same order in both lists.

import ./ask { SameRow }
import ./band { most_strays }
import ./hash_index { HashIndex, index_cost }
import ./longest { between, longest, places_can_stay }
import ./promises { hashes_agree, holds_shorter }
import ./region { Point, Region }
import ./runs { Run, add_run, are_in_order, rows_in, trimmed }
import ./splitting

// Returns a longest common subsequence of the two lists, from top to bottom.
pub fn rows_in_order(
  old_size: Size,
  new_size: Size,
  old_hash: fn(Size) -> u64,
  new_hash: fn(Size) -> u64,
  same_row: SameRow,
) -> List<Run> {
  claim are_in_order(result, Point { old_row: old_size, new_row: new_size })
  claim every run in result { run.matches(same_row) }
  claim if hashes_agree(old_size, new_size, old_hash, new_hash, same_row) {
    rows_in(result) >= longest(0, 0, old_size, new_size, same_row)
  }

  claim every places: List<Size> {
    if holds_shorter(places, old_size, new_size, same_row) { rows_in(result) == places.size }
  } by {
    places_can_stay(places, old_size, new_size, places.size, max(old_size, new_size), same_row)
  }

  whole = Region.whole(old_size, new_size)
  inner = trimmed(whole, same_row)
  var runs = List<Run>(), index = HashIndex.empty()
  add_run(edit runs, whole.from, inner.from)

  // Myers' algorithm is slow on a filtered list, even with a few other changes, and hashes don't
  // help among duplicates.
  is_done = band.keep_all_of_shorter(edit runs, inner, same_row)
    or (suits_band(inner, edit index, old_hash, new_hash, same_row)
      and band.keep_most_of_shorter(edit runs, inner, same_row))
  if not is_done {
    splitting.collect(edit runs, inner, edit index, old_hash, new_hash, same_row)
  }

  add_run(edit runs, inner.to, whole.to)
  runs
}

// Returns runs that keep every row of the shorter list, if the longer one has them all in order. If
// the rest can be a single block, it is.
pub fn shorter_in_order(old_size: Size, new_size: Size, same_row: SameRow) -> List<Run>? {
  claim every places: List<Size> {
    if holds_shorter(places, old_size, new_size, same_row) { result is not none }
  } by {
    places_can_stay(places, old_size, new_size, places.size, max(old_size, new_size), same_row)
  }

  claim if result is some(runs) {
    rows_in(runs) == min(old_size, new_size)
      and are_in_order(runs, Point { old_row: old_size, new_row: new_size })
      and every run in runs { run.matches(same_row) }
  }

  whole = Region.whole(old_size, new_size)
  inner = trimmed(whole, same_row)
  var runs = List<Run>()
  add_run(edit runs, whole.from, inner.from)
  if not band.keep_all_of_shorter(edit runs, inner, same_row) { return none }
  add_run(edit runs, inner.to, whole.to)
  runs
}

// Whether to search a band, which passes over the spare rows once for each stray that it allows.
// That's all wasted on a change that has more strays. This only affects the speed.
fn suits_band(
  region: Region,
  edit index: HashIndex,
  old_hash: fn(Size) -> u64,
  new_hash: fn(Size) -> u64,
  same_row: SameRow,
) -> Bool {
  claim if (old index).is_complete(old_hash, new_hash) { index.is_complete(old_hash, new_hash) }

  // If either is this small, a few strays leave Myers' algorithm only a few paths to follow.
  if min(region.spare_rows(), region.shorter_size()) <= most_strays { return false }

  band_cost = most_strays * region.spare_rows()
  if band_cost <= region.shorter_size() { return true }

  // A change this large would need the index anyway, and that may count the strays more cheaply.
  index = HashIndex(region, old_hash, new_hash)
  index_cost * index.pairs(region) > band_cost
    or region.shorter_size() - index.most_kept(region, same_row) <= most_strays
}
