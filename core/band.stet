// The search from "An O(NP) Sequence Comparison Algorithm" (Wu, Manber, Myers and Miller, 1990),
// for a region where nearly all of the shorter stretch can stay in order. It follows Myers' paths,
// but only those with a few *strays*, which are rows of the shorter stretch that don't stay. It
// takes one pass for each stray, however many rows of the longer stretch a path *skips*.

import ./ask { SameRow }
import ./longest { between, grows, is_next_pair }
import ./paths { Edits, keeps_most, keeps_up_to }
import ./region { Point, Region }

part lemmas/band

// What paths from the bottom of a region keep.
pub type Band {
  pub readonly region: Region,
  // For each number of strays, and then for each number of skips, the most rows that a path keeps.
  kept: List<List<Size>> = [],
}

// A band that allows no strays, which costs nothing to make.
pub fn Band.empty(region: Region) -> Band { Band { region } }

// Widens the band until a path gets through its region, and returns how many rows that path keeps.
// Returns none if that takes more strays than `most_strays`.
pub fn Band.search(edit self, most_strays: Size, same_row: SameRow) -> Size? {
  spec most_kept = between((old @region).from, (old @region).to, same_row)

  proved require @is_empty()
  claim @region == old @region
  claim if result is some(rows) { @covers(@region, rows) }
  claim if result is some(rows) { @leads_through(@region, rows, same_row) }
  claim if most_kept >= @region.shorter_size() - most_strays { result is not none }

  // The prover infers the loop's invariant from this claim (see AGENTS.md).
  claim if result is none { @falls_short(same_row) }
  claim before ask.same_row(i, j, _) { (old @region).has(i, j) }

  for strays in 0..min(most_strays, @region.shorter_size()) + 1 {
    invariant @kept.size == strays and @has_room(most_strays)

    if @widen(most_strays, same_row) { return @region.shorter_size() - strays }
  }

  none
}

// Allows one more stray, and returns whether a path now gets through.
fn Band.widen(edit self, most_strays: Size, same_row: SameRow) -> Bool {
  proved require @kept.size <= min(most_strays, @region.shorter_size()), @has_room(most_strays)
  claim @region == old @region and @kept.size == (old @kept).size + 1 and @has_room(most_strays)
  claim if (old self).falls_short(same_row) {
    if result {
      @leads_through(@region, @region.shorter_size() - (old @kept).size, same_row)
    } else {
      @falls_short(same_row)
    }
  } by {
    band_decides(self, same_row)
  }

  strays = @kept.size
  var kept = @kept.last() else List<Size>.filled(most_skips(@region, most_strays) + 1, 0)
  add_stray(edit kept, @region, strays, same_row)
  is_through = kept[@region.spare_rows() + strays] >= @region.shorter_size() - strays
  @kept.push(kept)
  is_through
}

// A path through a region skips the longer stretch's spare rows, and one more for each stray.
fn most_skips(region: Region, strays: Size) -> Size {
  region.spare_rows() + min(strays, region.shorter_size())
}

// Turns what the paths with one stray less keep into what those with this many do.
fn add_stray(edit kept: List<Size>, region: Region, strays: Size, same_row: SameRow) {
  proved require strays <= region.shorter_size()
  proved require kept.size <= max(region.old_size(), region.new_size()) + 1
  claim kept.size == (old kept).size
  claim if are_most_kept(old kept, region, strays - 1, same_row) {
    are_most_kept(kept, region, strays, same_row)
  }

  for skips in 0..kept.size {
    (before_stray, before_skip) = (kept[skips], kept[max(skips - 1, 0)])
    kept[skips] = if region.is_old_shorter() {
      edits = Edits { removed: strays, inserted: skips }
      edits.furthest(region, :bottom, before_stray, before_skip, same_row)
    } else {
      edits = Edits { removed: skips, inserted: strays }
      edits.furthest(region, :bottom, before_skip, before_stray, same_row)
    }
  }
}

// Passes over one of the first rows of `rest`, which differ, so that `rows` rows can still stay.
// Returns none if that takes a row that neither stretch has to spare.
pub fn Band.past_edit(self, rest: Region, rows: Size) -> Point? {
  proved require rows > 0 and @covers(rest, rows)
  claim never panics

  (removals, insertions) = (rest.old_size() - rows, rest.new_size() - rows)
  is_old_shorter = @region.is_old_shorter()
  (strays, skips) = if is_old_shorter { (removals, insertions) } else { (insertions, removals) }
  is_stray = strays > 0 and @kept[strays - 1][skips] >= rows
  if not is_stray and skips == 0 { return none }

  is_removal = if is_old_shorter { is_stray } else { not is_stray }
  if is_removal {
    Point { ..rest.from, old_row: rest.from.old_row + 1 }
  } else {
    Point { ..rest.from, new_row: rest.from.new_row + 1 }
  }
}
