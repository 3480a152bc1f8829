// Chooses the top row of a window whose height is known.

import ./matching { Matching }
import ./place_promises { is_old_place }
import ./view { Focus, View }
import ./window_promises {
  in_range, is_best_top, is_unscrolled_top, is_visible, is_window_top, keeps_rows_in_sight,
  never_scrolls_needlessly, shown_from, shows_over_half, shows_top_row_or_over_half,
}

part lemmas/window

// What the view follows decides, if it was in sight. Otherwise the window keeps its rows, and then
// scrolls to a focus that it would lose.
pub fn new_top(view: View, new_focus: Focus, matching: Matching) -> Size {
  spec kept = matching.kept_rows()
  spec stayed = matching.stayed_rows()
  spec old_size = matching.destinations.size

  proved require view.height > 0, view.problem(matching.destinations.size) is none
  proved require if new_focus is :row(focus) { 0 <= focus < matching.origins.size }
  claim is_window_top(kept, stayed, old_size, view, new_focus, result)
  claim never_scrolls_needlessly(kept, stayed, old_size, view, new_focus, result)
  claim if view.follow is :nothing { keeps_rows_in_sight(kept, old_size, view, result) } by {
    finds_over_half(kept, old_size, view)
  }

  last_top = max(matching.origins.size - view.height, 0)
  if following_top(view, matching.destinations.size, new_focus, last_top) is some(top) {
    proof only_one_top(kept, stayed, old_size, view, new_focus, top)
    return top
  }

  if matching.destinations.is_empty() {
    proof only_one_top(kept, stayed, old_size, view, new_focus, 0)
    return 0
  }

  top = top_keeping_rows(view, matching, last_top)
  proof only_one_top(kept, stayed, old_size, view, new_focus, top)
  :row(focus) = new_focus else return top
  scrolled = scrolled_to_focus(view, focus, top) else return top
  if not loses_rows(view, matching, scrolled, last_top) { return scrolled }

  // Where no window keeps both, the user's rows outrank the focus.
  top_keeping_both(view, matching, focus, top, last_top) else top
}

// Keeps a top row that stayed in order, or else most of the visible rows, wherever the focus is.
fn top_keeping_rows(view: View, matching: Matching, last_top: Size) -> Size {
  proved require view.top >= 0, view.height > 0
  proved require last_top == max(matching.origins.size - view.height, 0)

  if matching.destinations[view.top] is some(row) and matching.origins[row] is :stayed(_) {
    return min(row, last_top)
  }

  half = half_of_visible(view, matching)
  place = min(matching.old_place(view.top), last_top)
  if still_shown(view, matching, place) > half { return place }

  top_showing_most(view, matching, last_top, more_than: half) else place
}

// The nearest top that shows the focus, if the focus was visible and this top would hide it.
fn scrolled_to_focus(view: View, focus: Size, top: Size) -> Size? {
  :row(old_row) = view.focus else return none
  if not was_visible(view, old_row) { return none }
  if focus < top { return focus }
  if focus - top >= view.height { focus - view.height + 1 } else { none }
}

// Of the tops that show the focus, and the old top row or most of the visible rows, the nearest to
// one that hides the focus. They're all on the same side of that one.
fn top_keeping_both(
  view: View,
  matching: Matching,
  focus: Size,
  unscrolled: Size,
  last_top: Size,
) -> Size? {
  spec kept = matching.kept_rows()
  spec old_size = matching.destinations.size

  proved require view.top >= 0, view.height > 0
  proved require last_top == max(kept.size - view.height, 0)
  proved require not unscrolled <= focus < unscrolled + view.height
  claim if result is some(top) {
    top <= last_top
      and top <= focus < top + view.height
      and shows_top_row_or_over_half(kept, old_size, view, top)
  }

  claim every other in 0..=last_top {
    if other <= focus < other + view.height
        and shows_top_row_or_over_half(kept, old_size, view, other) {
      result is some(top) and (top - unscrolled).abs() <= (other - unscrolled).abs()
    }
  }

  (origins, half) = (matching.origins, half_of_visible(view, matching))
  first = max(focus - view.height + 1, 0)
  var nearest: Size? = none, shown = still_shown(view, matching, first)
  for top in first..min(focus, last_top) + 1 {
    invariant if top <= last_top { shown == shown_from(kept, view, top) }

    if shown > half or shows_old_top(view, matching, top) {
      if top > unscrolled { return top }
      nearest = top
    }

    if top < last_top {
      if was_visible(view, origins[top].old_row()) { shown -= 1 }
      if was_visible(view, origins[top + view.height].old_row()) { shown += 1 }
    }
  }

  nearest
}

// This top shows neither the old top row nor most of the visible rows, though most of them would
// fit in one window.
fn loses_rows(view: View, matching: Matching, top: Size, last_top: Size) -> Bool {
  proved require view.top >= 0, view.height > 0
  proved require last_top == max(matching.origins.size - view.height, 0)
  claim result
      == not keeps_rows_in_sight(matching.kept_rows(), matching.destinations.size, view, top) by {
    finds_over_half(matching.kept_rows(), matching.destinations.size, view)
  }

  if shows_old_top(view, matching, top) { return false }

  half = half_of_visible(view, matching)
  still_shown(view, matching, top) <= half
    and top_showing_most(view, matching, last_top, more_than: half) is not none
}

fn shows_old_top(view: View, matching: Matching, top: Size) -> Bool {
  matching.destinations[view.top] is some(row) and 0 <= row - top < view.height
}

// Visible rows that were removed count in the total.
fn half_of_visible(view: View, matching: Matching) -> Int {
  min(view.height, matching.destinations.size - view.top) / 2
}

// The top that keeps up with what the view follows, if that was in sight.
fn following_top(view: View, old_size: Size, new_focus: Focus, last_top: Size) -> Size? {
  match view.follow {
    :nothing => none
    :start => if view.top == 0 { 0 } else { none }
    :end => if old_size - view.top <= view.height { last_top } else { none }
    :focus => {
      (:row(old_row), :row(new_row)) = (view.focus, new_focus) else return none
      line = old_row - view.top
      if 0 <= line < view.height { (new_row - line).clamp(0, last_top) } else { none }
    }
  }
}

// This subtracts, since the top plus the height could overflow.
fn was_visible(view: View, old_row: Size?) -> Bool {
  old_row is some(row) and 0 <= row - view.top < view.height
}

// How many of the rows that were visible show with this new row on top.
fn still_shown(view: View, matching: Matching, top: Size) -> Int {
  proved require view.top >= 0
  claim result == shown_from(matching.kept_rows(), view, top)

  origins = matching.origins
  end = top + min(view.height, origins.size - top)
  origins[top..end].count(origin => was_visible(view, origin.old_row()))
}

// Of the tops that a visible row would give, the first that shows the most, if that's enough. The
// window slides down the list, so its height costs nothing.
fn top_showing_most(view: View, matching: Matching, last_top: Size, more_than: Int) -> Size? {
  spec kept = matching.kept_rows()

  proved require view.top >= 0, view.height > 0, more_than >= 0
  proved require last_top == max(kept.size - view.height, 0)
  claim if result is some(top) {
    is_best_top(kept, view, top) and shown_from(kept, view, top) > more_than
  } else {
    every j, row in kept {
      if is_visible(view, row) {
        shown_from(kept, view, in_range(j, kept.size, view.height)) <= more_than
      }
    }
  }

  origins = matching.origins
  var best: Size? = none
  var most = more_than, shown = still_shown(view, matching, 0)
  for top in 0..last_top {
    invariant shown == shown_from(kept, view, top)
    invariant if best is some(j) {
      j < top
        and is_visible(view, kept[j])
        and most == shown_from(kept, view, j)
        and most > more_than
    } else {
      most == more_than
    }

    invariant every j in 0..top {
      if is_visible(view, kept[j]) { shown_from(kept, view, j) + Int(j < (best else 0)) <= most }
    }

    if was_visible(view, origins[top].old_row()) {
      if shown > most {
        best = top
        most = shown
      }

      shown -= 1
    }

    if was_visible(view, origins[top + view.height].old_row()) { shown += 1 }
  }

  // Any visible row from here on gives the last top, once it's brought into range.
  if shown > most { last_top } else { best }
}
