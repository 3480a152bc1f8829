// The search from "An O(ND) Difference Algorithm and Its Variations" (Myers, 1986), in its
// linear-space form. It follows paths from both ends of a region, allowing one more edit at a time,
// until two of them meet.

import ./ask { SameRow }
import ./longest { between, beyond, is_next_pair, loses_nothing, near, steps_back }
import ./paths { Edits, keeps_most, keeps_up_to }
import ./region { End, Point, Region, Split }

part lemmas/myers

// The furthest that paths from one end of a region get with a given number of edits.
type Frontier {
  edits: Size = 0,
  // For each number of insertions among those edits, the most rows that a path keeps. The rest of
  // its edits are removals, so this is the paper's V with an index that's never negative.
  kept: List<Size> = [0],
}

type Search { forward: Frontier = Frontier {}, backward: Frontier = Frontier {} }

// The region has rows of both lists, and its first rows differ, as do its last.
pub spec fn is_trimmed(region: Region, same_row: SameRow) -> Bool {
  region.old_size() > 0
    and region.new_size() > 0
    and not is_next_pair(region, :top, 0, 0, same_row)
    and not is_next_pair(region, :bottom, 0, 0, same_row)
}

// Finds the middle of a shortest path through a region, whose first rows and last rows must differ.
// Returns none if that takes more than `budget` steps, where a step adds one edit to one path.
pub fn split(region: Region, budget: i128, same_row: SameRow) -> Split? {
  claim if is_trimmed(region, same_row) and result is some(found) {
    loses_nothing(found, region, same_row)
  }

  claim before ask.same_row(i, j, _) { region.has(i, j) }

  var search = Search {}
  search.run(region, budget, same_row)
}

fn Search.run(edit self, region: Region, budget: i128, same_row: SameRow) -> Split? {
  proved require @edits() == 0

  // The prover infers the loop's invariant from this claim (see AGENTS.md).
  claim if (old self).is_on_track(region, same_row) and result is not some(:through(_)) {
    @is_on_track(region, same_row)
  }

  claim if (old self).is_on_track(region, same_row) and result is some(found) {
    loses_nothing(found, region, same_row)
  }

  (old_size, new_size) = (region.old_size(), region.new_size())
  var steps: i128 = 0
  for edits in 1..old_size + new_size {
    invariant @edits() == edits - 1

    if steps > budget { return none }
    steps += min(edits / 2, min(old_size, new_size)) + 1
    if @add_edit(region, same_row) is some(point) { return :through(point) }
  }

  // The only path left removes every old row and inserts every new one.
  :nothing_shared
}

spec fn Search.edits(self) -> Int { @forward.edits + @backward.edits }

// Advances the two ends by turns, and returns where they meet, if they now do.
fn Search.add_edit(edit self, region: Region, same_row: SameRow) -> Point? {
  claim @edits() == (old self).edits() + 1
  claim if (old self).is_on_track(region, same_row) {
    match result {
      none => @is_on_track(region, same_row)
      some(point) => loses_nothing(:through(point), region, same_row)
    }
  } by {
    meeting_decides(self, region, result, same_row)
  }

  if @forward.edits == @backward.edits {
    @forward.advance(region, :top, same_row)
  } else {
    @backward.advance(region, :bottom, same_row)
  }

  meeting(@forward, @backward, region)
}

// Gives each path one more edit, and then has it keep rows for as long as they match.
inline fn Frontier.advance(edit self, region: Region, end: End, same_row: SameRow) {
  claim @edits == old @edits + 1
  claim if (old self).is_furthest(region, end, same_row) { @is_furthest(region, end, same_row) }

  @edits += 1
  if @edits <= region.new_size() { @kept.push(0) }

  // Going backward leaves the entry before this one as the last round wrote it.
  for inserted in reverse max(0, @edits - region.old_size())..@kept.size {
    edits = Edits { removed: @edits - inserted, inserted }
    @kept[inserted] =
      edits.furthest(region, end, @kept[inserted], @kept[max(inserted - 1, 0)], same_row)
  }
}

// Returns the end of a forward path that has reached or passed a backward one on its diagonal.
fn meeting(forward: Frontier, backward: Frontier, region: Region) -> Point? {
  claim is_meeting(result, forward, backward, region)

  // Every row that a whole path doesn't keep is an edit, and it keeps as many from each list.
  twice_kept = region.old_size() + region.new_size() - forward.edits - backward.edits
  if twice_kept % 2 != 0 { return none }
  all_kept = twice_kept / 2
  all_inserted = region.new_size() - all_kept
  if all_inserted < 0 or all_kept > region.old_size() { return none }

  for inserted in max(0, all_inserted - backward.edits)..min(forward.edits, all_inserted) + 1 {
    kept = forward.kept[inserted]
    if kept + backward.kept[all_inserted - inserted] >= all_kept {
      return Point {
        old_row: region.from.old_row + forward.edits - inserted + kept,
        new_row: region.from.new_row + inserted + kept,
      }
    }
  }

  none
}
