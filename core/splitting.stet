// The search for any change. It splits a region at a point on a best path, and then searches each
// side. Myers' algorithm finds that point, or the hash index does where that's quicker.

import ./ask { SameRow }
import ./hash_index { HashIndex, index_cost }
import ./longest { between, loses_nothing }
import ./myers
import ./region { Region, Split }
import ./runs { Run, add_run, are_in_order, rows_in, trimmed }
import ./step_promises { hashes_agree }

// Adds the runs of one region, which lies below those that were found so far. The index may be
// empty, and is built when it's first needed.
pub fn collect(
  edit runs: List<Run>,
  region: Region,
  edit index: HashIndex,
  old_hash: fn(Size) -> u64,
  new_hash: fn(Size) -> u64,
  same_row: SameRow,
) {
  decreases region.old_size() + region.new_size()
  claim if are_in_order(old runs, region.from) { are_in_order(runs, region.to) }
  claim if every run in old runs { run.matches(same_row) } {
    every run in runs { run.matches(same_row) }
  }

  claim if (old index).is_complete(old_hash, new_hash) { index.is_complete(old_hash, new_hash) }
  claim if (old index).is_complete(old_hash, new_hash)
      and hashes_agree(region.to.old_row, region.to.new_row, old_hash, new_hash, same_row) {
    rows_in(runs) >= rows_in(old runs) + between(region.from, region.to, same_row)
  }

  claim before ask.same_row(i, j, _) { region.has(i, j) }
  claim before ask.old_hash(i, _) { i < region.to.old_row }
  claim before ask.new_hash(j, _) { j < region.to.new_row }

  inner = trimmed(region, same_row)
  Region { from, to } = inner
  add_run(edit runs, region.from, from)

  if inner.shorter_size() > 0
      and split(inner, edit index, old_hash, new_hash, same_row) is :through(middle) {
    if middle == from or middle == to { panic("same_row changed its answer during the call") }
    (above, below) = (Region { from, to: middle }, Region { from: middle, to })

    // allow(deep-input): each split halves the edits or the new rows, so the depth is logarithmic.
    collect(edit runs, above, edit index, old_hash, new_hash, same_row)
    collect(edit runs, below, edit index, old_hash, new_hash, same_row)
  }

  add_run(edit runs, to, region.to)
}

// Uses Myers' algorithm, until it has cost more than the hash index would. So the index is never
// built for a few edits, and seldom searched if most rows share a hash, as they do in `compare`.
fn split(
  region: Region,
  edit index: HashIndex,
  old_hash: fn(Size) -> u64,
  new_hash: fn(Size) -> u64,
  same_row: SameRow,
) -> Split {
  claim if (old index).is_complete(old_hash, new_hash) { index.is_complete(old_hash, new_hash) }
  claim if (old index).is_complete(old_hash, new_hash)
      and hashes_agree(region.to.old_row, region.to.new_row, old_hash, new_hash, same_row)
      and myers.is_trimmed(region, same_row) {
    loses_nothing(result, region, same_row)
  }

  is_indexed = index.covers(region)
  row_cost = index_cost * (region.new_size() + if is_indexed { 0 } else { region.old_size() })
  if myers.split(region, row_cost, same_row) is some(found) { return found }

  if not is_indexed { index = HashIndex(region, old_hash, new_hash) }
  pair_cost = index_cost * index.pairs(region)
  if pair_cost > row_cost and myers.split(region, pair_cost, same_row) is some(found) {
    return found
  }

  index.split(region, same_row)
}
