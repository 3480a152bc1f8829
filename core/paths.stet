// A path goes through a region from one of its ends. At each point it keeps a row of both lists, or
// makes an edit, which removes an old row or inserts a new one. Myers' algorithm and the band both
// search by adding one edit at a time to their paths.

import ./ask { SameRow }
import ./longest { grows, is_next_pair, near, pairs_add_up }
import ./region { End, Region }

part lemmas/paths

// The edits of one path.
pub data Edits { removed: Int, inserted: Int }

// The most rows that a path with these edits keeps, given those with one edit less.
pub inline fn Edits.furthest(
  self,
  region: Region,
  end: End,
  before_removal: Size,
  before_insertion: Size,
  same_row: SameRow,
) -> Size {
  claim if follows(region, end, @removed, @inserted, before_removal, before_insertion, same_row) {
    keeps_most(region, end, @removed, @inserted, result, same_row)
  } by {
    slide_keeps_most(
      region, end, @removed, @inserted, before_removal, before_insertion, result, same_row,
    )
  }

  room = min(region.old_size() - @removed, region.new_size() - @inserted)

  // The new edit is a removal or an insertion. At the region's edge, it takes a kept row's place.
  var kept = min(max(before_removal, before_insertion), room)
  while kept < room and region.matches(end, @removed + kept, @inserted + kept, same_row) {
    kept += 1
  }

  kept
}
