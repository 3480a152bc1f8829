// Compares two versions of a list, and gives the steps that turn the old one into the new one.

import ./core/ask
import ./core/fewest { no_steps_move_fewer }
import ./core/matching { Matching }
import ./core/place_promises { is_view_of, keeps_place_rules }
import ./core/search
import ./core/step_promises { hashes_agree, keeps_step_rules, wastes_no_rows }
import ./core/steps { Step, steps_for }
import ./core/twins
import ./core/view { BadView, View }
import ./core/window_promises { keeps_window_rules }

pub data Changes {
  // Apply these in order: removals, then moves, then insertions, then refreshes.
  steps: List<Step>,
  // The user's place in the new list. Rows that were removed have left the selection. The focus
  // stays on its row. If that was removed, and the nearest kept rows above and below it still have
  // no kept row between them, the focus is one row from the first toward the second. Otherwise it
  // passes to its old place: the row that now follows the nearest one above it that stayed in
  // order. That's the first row if there's no such row, and the last if none follows it. An empty
  // list has no focus.
  //
  // Without a height, the top stays on its row, or passes to its old place. With one, the window
  // keeps up with what it follows, or else keeps a top row that stayed in order, or else most of
  // the visible rows if it can. Unless what it follows decided, it then scrolls just far enough to
  // show a focus that was visible, along with the top row or most of the rows if those still fit.
  // If no window shows both, it doesn't scroll. README.md has the exact rules. The height and what
  // to follow are as they were given.
  view: View,
}

// Compares an old list with a new one. `view` is the user's place in the old list.
//
// Each callback is given the index of an old row, and then that of a new row. `same_row` says
// whether they have the same identity. `same_contents` is only asked about rows that do, and says
// whether they look the same. Neither may change its answers during the call.
//
// If the new list is just the old one with rows taken out, the steps are only removals, and if it
// just has rows added, they're only insertions. Copies that are alike in identity and contents may
// be taken for one another, and in any other change, so may any rows that share an identity.
export fn compare(
  old_size: Size,
  new_size: Size,
  view: View,
  same_row: fn(Size, Size) -> Bool,
  same_contents: fn(Size, Size) -> Bool,
) -> Changes fails BadView {
  // Refusals. A call is refused exactly if its view doesn't fit the old list.
  claim succeeds == is_view_of(view, old_size)

  // README.md's rules for the steps, the user's place and a window with a height.
  claim if succeeds {
    keeps_step_rules(old_size, new_size, result.steps, same_row, same_contents)
  }

  claim if succeeds {
    keeps_place_rules(old_size, new_size, result.steps, view, result.view)
  }

  claim if succeeds and view.height > 0 {
    keeps_window_rules(old_size, new_size, result.steps, view, result.view)
  }

  // No row is reinserted, and the fewest move.
  claim if succeeds { wastes_no_rows(old_size, new_size, result.steps, same_row) }

  // Real rows. The callbacks are only asked about rows that exist, whatever they answer.
  claim before ask.same_row(i, j, _) { i < old_size and j < new_size }
  claim before ask.same_contents(i, j, _) { i < old_size and j < new_size }

  compare_hashed(old_size, new_size, view, _ => 0, _ => 0, same_row, same_contents)
}

// Follows the same rules as `compare`, and is much faster if many rows of a long list have changed,
// unless one identity has thousands of copies, or many have hundreds. Where several choices move
// equally few rows, the two may choose differently. Both are quick if all but at most ten rows of
// the shorter list can stay in order, as when a filter is set or cleared.
//
// `old_hash` and `new_hash` give a hash of a row's identity, such as its id. Rows with the same
// identity need the same hash, or they may be removed and reinserted. Other rows may share one too,
// which only costs time.
export fn compare_hashed(
  old_size: Size,
  new_size: Size,
  view: View,
  old_hash: fn(Size) -> u64,
  new_hash: fn(Size) -> u64,
  same_row: fn(Size, Size) -> Bool,
  same_contents: fn(Size, Size) -> Bool,
) -> Changes fails BadView {
  // Refusals. A call is refused exactly if its view doesn't fit the old list.
  claim succeeds == is_view_of(view, old_size)

  // README.md's rules for the steps, the user's place and a window hold whatever the hashes are.
  claim if succeeds {
    keeps_step_rules(old_size, new_size, result.steps, same_row, same_contents)
  }

  claim if succeeds {
    keeps_place_rules(old_size, new_size, result.steps, view, result.view)
  }

  claim if succeeds and view.height > 0 {
    keeps_window_rules(old_size, new_size, result.steps, view, result.view)
  }

  // No row is reinserted, and the fewest move. Only this claim needs the hashes to agree.
  claim if succeeds and hashes_agree(old_size, new_size, old_hash, new_hash, same_row) {
    wastes_no_rows(old_size, new_size, result.steps, same_row)
  } by {
    no_steps_move_fewer(old_size, new_size, result.steps, same_row)
  }

  // Real rows. The callbacks are only asked about rows that exist, whatever they answer.
  claim before ask.same_row(i, j, _) { i < old_size and j < new_size }
  claim before ask.same_contents(i, j, _) { i < old_size and j < new_size }
  claim before ask.old_hash(i, _) { i < old_size }
  claim before ask.new_hash(j, _) { j < new_size }

  if view.problem(old_size) is some(problem) { fail problem }

  by_identity = search.rows_in_order(old_size, new_size, old_hash, new_hash, same_row)
  runs = twins.told_apart(by_identity, old_size, new_size, same_row, same_contents)
  matching = Matching(old_size, new_size, runs, old_hash, new_hash, same_row)
  Changes { steps: steps_for(matching, same_contents), view: view.followed(matching) }
}
