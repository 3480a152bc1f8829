part of myers

spec fn Frontier.is_furthest(self, region: Region, end: End, same_row: SameRow) -> Bool {
  @kept.size == min(@edits, region.new_size()) + 1
    and every inserted in max(0, @edits - region.old_size())..@kept.size {
      keeps_most(region, end, @edits - inserted, inserted, @kept[inserted], same_row)
    }
}

// Both frontiers are right, and every whole path takes more edits than they have between them.
spec fn Search.is_on_track(self, region: Region, same_row: SameRow) -> Bool {
  @forward.is_furthest(region, :top, same_row)
    and @backward.is_furthest(region, :bottom, same_row)
    and @edits() < fewest_edits(region, same_row)
}

spec fn fewest_edits(region: Region, same_row: SameRow) -> Int {
  region.old_size() + region.new_size() - 2 * between(region.from, region.to, same_row)
}

// The forward path with this many insertions reaches the backward one that has the rest of the
// edits.
spec fn meets(forward: Frontier, backward: Frontier, region: Region, inserted: Int) -> Bool {
  twice_kept = region.old_size() + region.new_size() - forward.edits - backward.edits
  other = region.new_size() - twice_kept / 2 - inserted
  twice_kept % 2 == 0
    and twice_kept / 2 <= region.old_size()
    and 0 <= inserted <= forward.edits
    and inserted < forward.kept.size
    and 0 <= other <= backward.edits
    and other < backward.kept.size
    and forward.kept[inserted] + backward.kept[other] >= twice_kept / 2
}

spec fn is_meeting(found: Point?, forward: Frontier, backward: Frontier, region: Region) -> Bool {
  point = found else return every inserted in 0..forward.kept.size {
    not meets(forward, backward, region, inserted)
  }

  any inserted in 0..forward.kept.size {
    meets(forward, backward, region, inserted) and is_end_of(point, forward, region, inserted)
  }
}

spec fn is_end_of(point: Point, forward: Frontier, region: Region, inserted: Int) -> Bool {
  0 <= inserted < forward.kept.size
    and point.old_row == region.from.old_row + forward.edits - inserted + forward.kept[inserted]
    and point.new_row == region.from.new_row + inserted + forward.kept[inserted]
}

// The frontiers meet as soon as they have a shortest path's edits between them, and on such a path.
proof fn meeting_decides(search: Search, region: Region, found: Point?, same_row: SameRow) {
  (forward, backward) = (search.forward, search.backward)

  require forward.is_furthest(region, :top, same_row),
    backward.is_furthest(region, :bottom, same_row)
  require search.edits() <= fewest_edits(region, same_row),
    is_meeting(found, forward, backward, region)

  claim if found is none { search.edits() < fewest_edits(region, same_row) }
  claim if found is some(point) { loses_nothing(:through(point), region, same_row) }

  if found is some(point) {
    prove every inserted in 0..forward.kept.size {
      if meets(forward, backward, region, inserted)
          and is_end_of(point, forward, region, inserted) {
        loses_nothing(:through(point), region, same_row)
      }
    } by {
      meets_on_best_path(search, region, inserted, point, same_row)
    }
  } else if search.edits() == fewest_edits(region, same_row) {
    most = between(region.from, region.to, same_row)
    best_path_meets(
      search,
      region,
      region.old_size() - most,
      region.new_size() - most,
      most,
      same_row,
    )
  }
}

proof fn meets_on_best_path(
  search: Search,
  region: Region,
  inserted: Int,
  point: Point,
  same_row: SameRow,
) {
  (forward, backward) = (search.forward, search.backward)

  require forward.is_furthest(region, :top, same_row),
    backward.is_furthest(region, :bottom, same_row)
  require search.edits() <= fewest_edits(region, same_row)
  require meets(forward, backward, region, inserted), is_end_of(point, forward, region, inserted)

  claim loses_nothing(:through(point), region, same_row)

  all_kept = (region.old_size() + region.new_size() - search.edits()) / 2
  other = region.new_size() - all_kept - inserted
  kept = forward.kept[inserted]
  if kept <= all_kept {
    keeps_up_to(
      region,
      :bottom,
      backward.edits - other,
      other,
      backward.kept[other],
      all_kept - kept,
      same_row,
    )
  }
}

// Follows a shortest path back from one of its points, to where it has the forward frontier's
// edits.
proof fn best_path_meets(
  search: Search,
  region: Region,
  removed: Int,
  inserted: Int,
  kept: Int,
  same_row: SameRow,
) {
  (forward, backward) = (search.forward, search.backward)
  most = between(region.from, region.to, same_row)
  (i, j) = (removed + kept, inserted + kept)

  require forward.is_furthest(region, :top, same_row),
    backward.is_furthest(region, :bottom, same_row)
  require search.edits() == fewest_edits(region, same_row), removed + inserted >= forward.edits
  require 0 <= removed <= region.old_size() - most,
    0 <= inserted <= region.new_size() - most,
    0 <= kept <= most
  require near(region, :top, i, j, same_row) >= kept, beyond(region, i, j, same_row) >= most - kept
  decreases removed + inserted + kept

  claim any each in 0..forward.kept.size { meets(forward, backward, region, each) }

  if removed + inserted == forward.edits {
    other = region.new_size() - most - inserted
    keeps_up_to(region, :top, removed, inserted, forward.kept[inserted], kept, same_row)
    keeps_up_to(
      region,
      :bottom,
      backward.edits - other,
      other,
      backward.kept[other],
      most - kept,
      same_row,
    )
    prove meets(forward, backward, region, inserted)  // The frontiers meet on this diagonal.
    return
  }

  steps_back(region, i, j, same_row)
  if removed > 0 and near(region, :top, i - 1, j, same_row) >= kept {
    best_path_meets(search, region, removed - 1, inserted, kept, same_row)
  } else if inserted > 0 and near(region, :top, i, j - 1, same_row) >= kept {
    best_path_meets(search, region, removed, inserted - 1, kept, same_row)
  } else {
    best_path_meets(search, region, removed, inserted, kept - 1, same_row)
  }
}
