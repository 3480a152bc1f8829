// Compares two versions of a list, and gives the steps that turn the old one into the new one.

import ./core/matching { Matching }
import ./core/search
import ./core/steps { Step, steps_for }

pub data Changes {
  // Apply these in order: removals, then moves, then insertions, then refreshes.
  steps: List<Step>,
}

// Compares an old list with a new one.
//
// Each callback is given the index of an old row, and then that of a new row. `same_row` says
// whether they have the same identity. `same_contents` is only asked about rows that do, and says
// whether they look the same. Neither may change its answers during the call.
export fn compare(
  old_size: Size,
  new_size: Size,
  same_row: fn(Size, Size) -> Bool,
  same_contents: fn(Size, Size) -> Bool,
) -> Changes {
  runs = search.rows_in_order(old_size, new_size, same_row)
  matching = Matching(old_size, new_size, runs, same_row)
  Changes { steps: steps_for(matching, same_contents) }
}
