// Decides which old row each new row is.

import ./search { Run }

// Where a row of the new list comes from, with its index in the old list.
pub type Origin = inserted | stayed(Size) | moved(Size)

pub type Matching {
  pub readonly origins: List<Origin>,      // For each new row.
  pub readonly destinations: List<Size?>,  // For each old row, its new index unless it's removed.
}

// Pairs the rows that stayed in order, and then as many of the others as share an identity.
pub fn Matching.new(
  old_size: Size,
  new_size: Size,
  runs: [Run],
  old_hash: fn(Size) -> u64,
  new_hash: fn(Size) -> u64,
  same_row: fn(Size, Size) -> Bool,
) -> Matching {
  var matching = Matching {
    origins: List.filled(new_size, Origin.inserted),
    destinations: List<Size?>.filled(old_size, none),
  }

  for run in runs { matching.keep(run) }
  matching.pair_moved_rows(old_hash, new_hash, same_row)
  matching
}

fn Matching.keep(edit self, run: Run) {
  for offset in 0..run.size {
    row = run.start.down(offset)
    @origins[row.new_row] = :stayed(row.old_row)
    @destinations[row.old_row] = row.new_row
  }
}

// Duplicates are paired from top to bottom, so that a block of them moves in one piece.
fn Matching.pair_moved_rows(
  edit self,
  old_hash: fn(Size) -> u64,
  new_hash: fn(Size) -> u64,
  same_row: fn(Size, Size) -> Bool,
) {
  // Each hash's top row comes last, so that taking a row out costs no more than finding it did.
  var unpaired = Map<u64, List<Size>>()
  for old_row in reverse 0..@destinations.size {
    if @destinations[old_row] is none {
      unpaired.get_or_insert(old_hash(old_row), []).push(old_row)
    }
  }

  for new_row in 0..@origins.size {
    if @origins[new_row] is not :inserted { continue }
    edit candidates = unpaired.get(new_hash(new_row)) else continue
    at = candidates.find_last_where(old_row => same_row(old_row, new_row)) else continue
    old_row = candidates.remove(at)
    @origins[new_row] = :moved(old_row)
    @destinations[old_row] = new_row
  }
}
