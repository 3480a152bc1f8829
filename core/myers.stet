// The search from "An O(ND) Difference Algorithm and Its Variations" (Myers, 1986), in its
// linear-space form. It follows paths from both ends of a region, allowing one more edit at a time,
// until two of them meet.

import ./ask
import ./region { End, Point, Region, Split }

// The furthest that paths from one end of a region get with a given number of edits.
type Frontier {
  edits: Size = 0,
  // For each number of insertions among those edits, the most rows that a path keeps. The rest of
  // its edits are removals, so this is the paper's V with an index that's never negative.
  kept: List<Size> = [0],
}

// Finds the middle of a shortest path through a region, whose first rows and last rows must differ.
// Returns none if that takes more than `budget` steps, where a step adds one edit to one path.
pub fn split(region: Region, budget: i128, same_row: fn(Size, Size) -> Bool) -> Split? {
  claim before ask.same_row(i, j, _) { region.has(i, j) }

  (old_size, new_size) = (region.old_size(), region.new_size())
  var forward = Frontier {}, backward = Frontier {}, steps: i128 = 0

  for edits in 1..old_size + new_size {
    if steps > budget { return none }
    steps += min(edits / 2, min(old_size, new_size)) + 1

    if edits % 2 == 1 {
      forward.advance(region, :top, same_row)
    } else {
      backward.advance(region, :bottom, same_row)
    }

    if meeting(forward, backward, region) is some(point) { return :through(point) }
  }

  // The only path left removes every old row and inserts every new one.
  :nothing_shared
}

// Gives each path one more edit, and then has it keep rows for as long as they match.
inline fn Frontier.advance(edit self, region: Region, end: End, same_row: fn(Size, Size) -> Bool) {
  (old_size, new_size) = (region.old_size(), region.new_size())
  @edits += 1
  if @edits <= new_size { @kept.push(0) }

  // Going backward leaves the entry before this one as the last round wrote it.
  for inserted in reverse max(0, @edits - old_size)..@kept.size {
    removed = @edits - inserted
    room = min(old_size - removed, new_size - inserted)

    // The new edit is a removal or an insertion. At the region's edge, it takes a kept row's place.
    var kept = min(max(@kept[inserted], @kept[max(inserted - 1, 0)]), room)
    while kept < room and region.matches(end, removed + kept, inserted + kept, same_row) {
      kept += 1
    }

    @kept[inserted] = kept
  }
}

// Returns the end of a forward path that has reached or passed a backward one on its diagonal.
fn meeting(forward: Frontier, backward: Frontier, region: Region) -> Point? {
  // Every row that a whole path doesn't keep is an edit, and it keeps as many from each list.
  twice_kept = region.old_size() + region.new_size() - forward.edits - backward.edits
  if twice_kept % 2 != 0 { return none }
  all_kept = twice_kept / 2
  all_inserted = region.new_size() - all_kept
  if all_inserted < 0 or all_kept > region.old_size() { return none }

  for inserted in max(0, all_inserted - backward.edits)..min(forward.edits, all_inserted) + 1 {
    kept = forward.kept[inserted]
    if kept + backward.kept[all_inserted - inserted] >= all_kept {
      return Point {
        old_row: region.from.old_row + forward.edits - inserted + kept,
        new_row: region.from.new_row + inserted + kept,
      }
    }
  }

  none
}
