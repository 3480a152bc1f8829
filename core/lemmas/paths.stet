part of paths

// The most rows that a path with these edits could keep before it left the region.
spec fn room_for(region: Region, removed: Int, inserted: Int) -> Int {
  min(region.old_size() - removed, region.new_size() - inserted)
}

// A path from this end, with these edits, can keep this many rows and no more.
pub spec fn keeps_most(
  region: Region,
  end: End,
  removed: Int,
  inserted: Int,
  kept: Int,
  same_row: SameRow,
) -> Bool {
  opaque

  room = room_for(region, removed, inserted)
  removed >= 0
    and inserted >= 0
    and 0 <= kept <= room
    and near(region, end, removed + kept, inserted + kept, same_row) >= kept
    and (kept == room
      or near(region, end, removed + kept + 1, inserted + kept + 1, same_row) <= kept)
}

// Along a diagonal, each pair of rows adds at most one.
proof fn diagonal_rises_by_one(
  region: Region,
  end: End,
  i: Int,
  j: Int,
  from: Int,
  to: Int,
  same_row: SameRow,
) {
  require i >= 0, j >= 0, 0 <= from <= to
  decreases to - from
  claim near(region, end, i + to, j + to, same_row)
    <= near(region, end, i + from, j + from, same_row) + to - from

  if from < to {
    diagonal_rises_by_one(region, end, i, j, from, to - 1, same_row)
    grows(region, end, i + to - 1, j + to - 1, same_row)
  }
}

// A path can keep any number of rows up to its most, and none past it.
pub proof fn keeps_up_to(
  region: Region,
  end: End,
  removed: Int,
  inserted: Int,
  most: Int,
  kept: Int,
  same_row: SameRow,
) {
  require keeps_most(region, end, removed, inserted, most, same_row)
  require 0 <= kept <= room_for(region, removed, inserted)
  claim (near(region, end, removed + kept, inserted + kept, same_row) >= kept) == (kept <= most)

  if kept <= most {
    diagonal_rises_by_one(region, end, removed, inserted, kept, most, same_row)
  } else {
    diagonal_rises_by_one(region, end, removed, inserted, most + 1, kept, same_row)
  }
}

// These are what the paths with one removal less, and with one insertion less, keep.
pub spec fn follows(
  region: Region,
  end: End,
  removed: Int,
  inserted: Int,
  before_removal: Int,
  before_insertion: Int,
  same_row: SameRow,
) -> Bool {
  removed >= 0
    and inserted >= 0
    and room_for(region, removed, inserted) >= 0
    and (removed + inserted > 0 or before_removal == 0)
    and (if removed == 0 {
      0 <= before_removal <= before_insertion
    } else {
      keeps_most(region, end, removed - 1, inserted, before_removal, same_row)
    })
    and (if inserted == 0 {
      0 <= before_insertion <= before_removal
    } else {
      keeps_most(region, end, removed, inserted - 1, before_insertion, same_row)
    })
}

// Starting from the better of those, and keeping rows while they match, goes as far as any path.
proof fn slide_keeps_most(
  region: Region,
  end: End,
  removed: Int,
  inserted: Int,
  before_removal: Int,
  before_insertion: Int,
  kept: Int,
  same_row: SameRow,
) {
  room = room_for(region, removed, inserted)
  start = min(max(before_removal, before_insertion), room)

  require follows(region, end, removed, inserted, before_removal, before_insertion, same_row)
  require start <= kept <= room
  require every k in start..kept {
    is_next_pair(region, end, removed + k, inserted + k, same_row)
  }

  require kept == room or not is_next_pair(region, end, removed + kept, inserted + kept, same_row)

  claim keeps_most(region, end, removed, inserted, kept, same_row)

  if removed > 0 {
    grows(region, end, removed - 1 + start, inserted + start, same_row)
    if kept < room {
      keeps_up_to(region, end, removed - 1, inserted, before_removal, kept + 1, same_row)
    }
  }

  if inserted > 0 {
    grows(region, end, removed + start, inserted - 1 + start, same_row)
    if kept < room {
      keeps_up_to(region, end, removed, inserted - 1, before_insertion, kept + 1, same_row)
    }
  }

  pairs_add_up(region, end, removed, inserted, start, kept, same_row)
  grows(region, end, removed + kept, inserted + kept, same_row)
}
