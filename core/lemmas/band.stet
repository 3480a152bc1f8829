part of band

spec fn Band.is_empty(self) -> Bool { @kept.size == 0 }

spec fn edits_with(region: Region, strays: Int, skips: Int) -> (Int, Int) {
  if region.is_old_shorter() { (strays, skips) } else { (skips, strays) }
}

// For each number of skips, this is the most that a path with this many strays keeps. Before the
// first pass, that's nothing.
spec fn are_most_kept(kept: [Size], region: Region, strays: Int, same_row: SameRow) -> Bool {
  every skips, rows in kept {
    (removed, inserted) = edits_with(region, strays, skips)
    if strays < 0 {
      rows == 0
    } else {
      keeps_most(region, :bottom, removed, inserted, rows, same_row)
    }
  }
}

spec fn Band.is_right(self, same_row: SameRow) -> Bool {
  every strays, kept in @kept { are_most_kept(kept, @region, strays, same_row) }
}

// Each pass went as far as a path with the most strays could.
spec fn Band.has_room(self) -> Bool {
  every kept in @kept { kept.size == most_skips(@region, most_strays) + 1 }
}

// The band is right so far, and every whole path has more strays than it allows.
spec fn Band.falls_short(self, same_row: SameRow) -> Bool {
  @is_right(same_row)
    and between(@region.from, @region.to, same_row) <= @region.shorter_size() - @kept.size
}

// This is what's left of the region, and the band has the paths that keep this many rows of it. The
// claims keep this apart from `leads_through`, because it holds whatever the callback answers.
spec fn Band.has_paths_for(self, rest: Region, rows: Int) -> Bool {
  (removed, inserted) = (rest.old_size() - rows, rest.new_size() - rows)
  (strays, skips) = if @region.is_old_shorter() { (removed, inserted) } else { (inserted, removed) }
  @region.contains(rest)
    and rest.to == @region.to
    and 0 <= strays <= @kept.size
    and skips >= 0
    and every kept in @kept { skips < kept.size }
}

// Exactly this many rows can stay in what's left of the region, and the band is right about how.
spec fn Band.leads_through(self, rest: Region, rows: Int, same_row: SameRow) -> Bool {
  @is_right(same_row) and between(rest.from, rest.to, same_row) == rows
}

// The latest pass gets through exactly if a whole path has no more strays than it allows.
proof fn band_decides(band: Band, same_row: SameRow) {
  (region, strays) = (band.region, band.kept.size - 1)
  (rows, skips) = (region.shorter_size() - strays, region.spare_rows() + strays)

  require band.is_right(same_row), 0 <= strays <= region.shorter_size()
  require skips < band.kept[strays].size

  claim (band.kept[strays][skips] >= rows) == (between(region.from, region.to, same_row) >= rows)

  (removed, inserted) = edits_with(region, strays, skips)
  keeps_up_to(region, :bottom, removed, inserted, band.kept[strays][skips], rows, same_row)
}

// If the first rows differ, passing over the one that the band chooses loses nothing.
proof fn edit_loses_nothing(band: Band, rest: Region, rows: Size, same_row: SameRow) {
  require band.leads_through(rest, rows, same_row), band.has_paths_for(rest, rows), rows > 0
  require not is_next_pair(rest, :top, 0, 0, same_row)
  claim band.past_edit(rest, rows) is some(point) and between(point, rest.to, same_row) == rows

  region = band.region
  (removed, inserted) = (rest.old_size() - rows, rest.new_size() - rows)
  grows(region, :bottom, rest.old_size() - 1, rest.new_size() - 1, same_row)
  if region.is_old_shorter() and removed > 0 {
    most = band.kept[removed - 1][inserted]
    keeps_up_to(region, :bottom, removed - 1, inserted, most, rows, same_row)
  } else if not region.is_old_shorter() and inserted > 0 {
    most = band.kept[inserted - 1][removed]
    keeps_up_to(region, :bottom, removed, inserted - 1, most, rows, same_row)
  }
}
