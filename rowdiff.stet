// Compares two versions of a list, and gives the steps that turn the old one into the new one.

import ./core/ask
import ./core/fewest { no_steps_move_fewer }
import ./core/matching { Matching }
import ./core/place_promises {
  is_view_of, keeps_focus, keeps_focus_by_neighbors, keeps_selection, keeps_top,
}
import ./core/screen { kept_rows, moved_rows, replayed, stayed_rows }
import ./core/search
import ./core/step_promises {
  are_ordered_and_grouped, hashes_agree, leaves_most_in_place, moves_fewest,
  only_loses_or_gains_rows, only_removes_or_inserts, reinserts_nothing, removes_by_old_index,
  shows_new_list,
}
import ./core/steps { Step, steps_for }
import ./core/twins
import ./core/view { BadView, View }
import ./core/window_promises {
  fills_window, is_window_top, keeps_rows_in_sight, never_hides_focus_needlessly,
  never_scrolls_needlessly, shows_followed_focus,
}

pub data Changes {
  // Apply these in order: removals, then moves, then insertions, then refreshes.
  steps: List<Step>,
  // The user's place in the new list. Rows that were removed have left the selection. The focus
  // stays on its row. If that was removed, and the nearest kept rows above and below it still have
  // no kept row between them, the focus is one row from the first toward the second. Otherwise it
  // passes to its old place: the row that now follows the nearest one above it that stayed in
  // order. That's the first row if there's no such row, and the last if none follows it. An empty
  // list has no focus.
  //
  // Without a height, the top stays on its row, or passes to its old place. With one, the window
  // keeps up with what it follows, or else keeps a top row that stayed in order, or else most of
  // the visible rows if it can. Unless what it follows decided, it then scrolls just far enough to
  // show a focus that was visible, along with the top row or most of the rows if those still fit.
  // If no window shows both, it doesn't scroll. README.md has the exact rules. The height and what
  // to follow are as they were given.
  view: View,
}

// Compares an old list with a new one. `view` is the user's place in the old list.
//
// Each callback is given the index of an old row, and then that of a new row. `same_row` says
// whether they have the same identity. `same_contents` is only asked about rows that do, and says
// whether they look the same. Neither may change its answers during the call.
//
// If the new list is just the old one with rows taken out, the steps are only removals, and if it
// just has rows added, they're only insertions. Copies that are alike in identity and contents may
// be taken for one another, and in any other change, so may any rows that share an identity.
export fn compare(
  old_size: Size,
  new_size: Size,
  view: View,
  same_row: fn(Size, Size) -> Bool,
  same_contents: fn(Size, Size) -> Bool,
) -> Changes fails BadView {
  claim succeeds == is_view_of(view, old_size)
  claim if succeeds { is_view_of(result.view, new_size) }
  claim if succeeds {
    replayed(old_size, result.steps) is some(screen)
      and shows_new_list(screen, new_size, same_row, same_contents)
      and keeps_selection(screen, view, result.view)
      and (view.height > 0
        or keeps_top(
          screen,
          stayed_rows(screen, moved_rows(old_size, result.steps)),
          view.top,
          result.view.top,
        ))
  }

  claim if succeeds {
    replayed(old_size, result.steps) is some(screen)
      and keeps_focus(
        kept_rows(screen),
        stayed_rows(screen, moved_rows(old_size, result.steps)),
        view,
        result.view,
      )
      and keeps_focus_by_neighbors(kept_rows(screen), view, result.view)
  }

  claim if succeeds and view.height > 0 {
    replayed(old_size, result.steps) is some(screen)
      and is_window_top(
        kept_rows(screen),
        stayed_rows(screen, moved_rows(old_size, result.steps)),
        old_size,
        view,
        result.view.focus,
        result.view.top,
      )
  }

  claim if succeeds and view.height > 0 and view.follow is :nothing {
    replayed(old_size, result.steps) is some(screen)
      and keeps_rows_in_sight(kept_rows(screen), old_size, view, result.view.top)
  }

  claim if succeeds and view.height > 0 {
    replayed(old_size, result.steps) is some(screen)
      and never_hides_focus_needlessly(kept_rows(screen), old_size, view, result.view)
      and never_scrolls_needlessly(
        kept_rows(screen),
        stayed_rows(screen, moved_rows(old_size, result.steps)),
        old_size,
        view,
        result.view.focus,
        result.view.top,
      )
  }

  claim if succeeds {
    result.view.height == view.height and result.view.follow == view.follow
  }

  claim if succeeds { fills_window(result.view, new_size) }
  claim if succeeds { shows_followed_focus(view, result.view, new_size) }

  claim if succeeds { are_ordered_and_grouped(result.steps) }
  claim if succeeds { removes_by_old_index(old_size, result.steps) }
  claim if succeeds {
    replayed(old_size, result.steps) is some(screen)
      and reinserts_nothing(screen, old_size, new_size, same_row)
  }

  claim if succeeds {
    leaves_most_in_place(old_size, new_size, result.steps, same_row)
  }

  claim if succeeds { moves_fewest(old_size, new_size, result.steps, same_row) }

  // No row is taken for a twin that looks different, since it would have to be refreshed.
  claim if succeeds and only_loses_or_gains_rows(old_size, new_size, same_row, same_contents) {
    only_removes_or_inserts(old_size, new_size, result.steps)
  }

  // The callbacks are only asked about rows that exist, whatever they answer.
  claim before ask.same_row(i, j, _) { i < old_size and j < new_size }
  claim before ask.same_contents(i, j, _) { i < old_size and j < new_size }

  compare_hashed(old_size, new_size, view, _ => 0, _ => 0, same_row, same_contents)
}

// Follows the same rules as `compare`, and is much faster if many rows of a long list have changed,
// unless thousands of rows share an identity. Where several choices move equally few rows, the two
// may choose differently. Both are quick if all but at most ten rows of the shorter list can stay
// in order, as when a filter is set or cleared.
//
// `old_hash` and `new_hash` give a hash of a row's identity, such as its id. Rows with the same
// identity need the same hash, or they may be removed and reinserted. Other rows may share one too,
// which only costs time.
export fn compare_hashed(
  old_size: Size,
  new_size: Size,
  view: View,
  old_hash: fn(Size) -> u64,
  new_hash: fn(Size) -> u64,
  same_row: fn(Size, Size) -> Bool,
  same_contents: fn(Size, Size) -> Bool,
) -> Changes fails BadView {
  claim succeeds == is_view_of(view, old_size)
  claim if succeeds { is_view_of(result.view, new_size) }
  claim if succeeds {
    replayed(old_size, result.steps) is some(screen)
      and shows_new_list(screen, new_size, same_row, same_contents)
      and keeps_selection(screen, view, result.view)
      and (view.height > 0
        or keeps_top(
          screen,
          stayed_rows(screen, moved_rows(old_size, result.steps)),
          view.top,
          result.view.top,
        ))
  }

  claim if succeeds {
    replayed(old_size, result.steps) is some(screen)
      and keeps_focus(
        kept_rows(screen),
        stayed_rows(screen, moved_rows(old_size, result.steps)),
        view,
        result.view,
      )
      and keeps_focus_by_neighbors(kept_rows(screen), view, result.view)
  }

  claim if succeeds and view.height > 0 {
    replayed(old_size, result.steps) is some(screen)
      and is_window_top(
        kept_rows(screen),
        stayed_rows(screen, moved_rows(old_size, result.steps)),
        old_size,
        view,
        result.view.focus,
        result.view.top,
      )
  }

  claim if succeeds and view.height > 0 and view.follow is :nothing {
    replayed(old_size, result.steps) is some(screen)
      and keeps_rows_in_sight(kept_rows(screen), old_size, view, result.view.top)
  }

  claim if succeeds and view.height > 0 {
    replayed(old_size, result.steps) is some(screen)
      and never_hides_focus_needlessly(kept_rows(screen), old_size, view, result.view)
      and never_scrolls_needlessly(
        kept_rows(screen),
        stayed_rows(screen, moved_rows(old_size, result.steps)),
        old_size,
        view,
        result.view.focus,
        result.view.top,
      )
  }

  claim if succeeds {
    result.view.height == view.height and result.view.follow == view.follow
  }

  claim if succeeds { fills_window(result.view, new_size) }
  claim if succeeds { shows_followed_focus(view, result.view, new_size) }

  claim if succeeds { are_ordered_and_grouped(result.steps) }
  claim if succeeds { removes_by_old_index(old_size, result.steps) }
  claim if succeeds and hashes_agree(old_size, new_size, old_hash, new_hash, same_row) {
    replayed(old_size, result.steps) is some(screen)
      and reinserts_nothing(screen, old_size, new_size, same_row)
  }

  claim if succeeds and hashes_agree(old_size, new_size, old_hash, new_hash, same_row) {
    leaves_most_in_place(old_size, new_size, result.steps, same_row)
  }

  claim if succeeds and hashes_agree(old_size, new_size, old_hash, new_hash, same_row) {
    moves_fewest(old_size, new_size, result.steps, same_row)
  } by {
    no_steps_move_fewer(old_size, new_size, result.steps, same_row)
  }

  // No row is taken for a twin that looks different, since it would have to be refreshed.
  claim if succeeds and only_loses_or_gains_rows(old_size, new_size, same_row, same_contents) {
    only_removes_or_inserts(old_size, new_size, result.steps)
  }

  // The callbacks are only asked about rows that exist, whatever they answer.
  claim before ask.same_row(i, j, _) { i < old_size and j < new_size }
  claim before ask.same_contents(i, j, _) { i < old_size and j < new_size }
  claim before ask.old_hash(i, _) { i < old_size }
  claim before ask.new_hash(j, _) { j < new_size }

  if view.problem(old_size) is some(problem) { fail problem }

  by_identity = search.rows_in_order(old_size, new_size, old_hash, new_hash, same_row)
  runs = twins.told_apart(by_identity, old_size, new_size, same_row, same_contents)
  matching = Matching(old_size, new_size, runs, old_hash, new_hash, same_row)
  Changes { steps: steps_for(matching, same_contents), view: view.followed(matching) }
}
