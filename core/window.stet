// Chooses the top row of a window whose height is known.

import ./matching { Matching }
import ./place_promises { is_old_place }
import ./view { Focus, View }
import ./window_promises {
  can_scroll_to, in_range, is_best_top, is_unscrolled_top, is_visible, is_window_top,
  keeps_rows_in_sight, never_scrolls_needlessly, shown_from, shows_over_half,
}

part lemmas/window

// What the view follows decides, if it was in sight. Otherwise the window keeps its rows, and then
// scrolls to a focus that it would lose.
pub fn new_top(view: View, new_focus: Focus, matching: Matching) -> Size {
  spec kept = matching.kept_rows()
  spec stayed = matching.stayed_rows()
  spec old_size = matching.destinations.size

  proved require view.height > 0, view.problem(matching.destinations.size) is none
  proved require if new_focus is :row(focus) { 0 <= focus < matching.origins.size }
  claim is_window_top(kept, stayed, old_size, view, new_focus, result)
  claim never_scrolls_needlessly(kept, stayed, old_size, view, new_focus, result)
  claim if view.follow is :nothing { keeps_rows_in_sight(kept, old_size, view, result) } by {
    finds_over_half(kept, old_size, view)
  }

  window = Window { view, matching }
  if window.following_top(new_focus) is some(top) {
    proof only_one_top(kept, stayed, old_size, view, new_focus, top)
    return top
  }

  top = window.top_keeping_rows()
  proof only_one_top(kept, stayed, old_size, view, new_focus, top)
  (:row(old_focus), :row(focus)) = (view.focus, new_focus) else return top
  if not window.was_visible(old_focus) or 0 <= focus - top < view.height { return top }

  // Where no window keeps both, the user's rows outrank the focus.
  window.top_scrolled_to(focus, top) else top
}

// The window that the user had, and where the rows went. The rows that were in it are "visible".
type Window { view: read View, matching: read Matching }
  where view.height > 0 and 0 <= view.top <= matching.destinations.size

// ---- The rules ----

// The top that keeps up with what the view follows, if that was in sight.
fn Window.following_top(self, new_focus: Focus) -> Size? {
  match @view.follow {
    :nothing => none
    :start => if @view.top == 0 { 0 } else { none }
    :end => if @matching.destinations.size - @view.top <= @view.height { @last_top() } else { none }
    :focus => {
      (:row(old_row), :row(new_row)) = (@view.focus, new_focus) else return none
      line = old_row - @view.top
      if 0 <= line < @view.height { (new_row - line).clamp(0, @last_top()) } else { none }
    }
  }
}

// Keeps a top row that stayed in order, or else over half of the visible rows, wherever the focus
// is.
fn Window.top_keeping_rows(self) -> Size {
  if @matching.destinations.is_empty() { return 0 }
  if @matching.destinations[@view.top] is some(row) and @matching.origins[row] is :stayed(_) {
    return min(row, @last_top())
  }

  place = min(@matching.old_place(@view.top), @last_top())
  if @frame_at(place).shown > @half_of_visible() { return place }

  @best_top() else place
}

// Of the tops that a visible row would give, the first that shows the most, if that's over half.
fn Window.best_top(self) -> Size? {
  spec kept = @matching.kept_rows()
  spec old_size = @matching.destinations.size

  claim if result is some(top) {
    is_best_top(kept, @view, top) and shows_over_half(kept, old_size, @view, top)
  } else {
    every j, row in kept {
      if is_visible(@view, row) {
        not shows_over_half(kept, old_size, @view, in_range(j, kept.size, @view.height))
      }
    }
  }

  var best: Size? = none
  var most = @half_of_visible(), frame = @frame_at(0)
  for top in 0..@last_top() {
    invariant frame.top == top and @is_counted(frame)
    invariant if best is some(j) {
      j < top
        and is_visible(@view, kept[j])
        and most == shown_from(kept, @view, j)
        and most > @half_of_visible()
    } else {
      most == @half_of_visible()
    }

    invariant every j in 0..top {
      if is_visible(@view, kept[j]) { shown_from(kept, @view, j) + Int(j < (best else 0)) <= most }
    }

    if @has_visible_row_at(top) and frame.shown > most {
      best = top
      most = frame.shown
    }

    frame = @slid(frame, 1)
  }

  // Any visible row from here on gives the last top, once it's brought into range.
  if frame.shown > most { frame.top } else { best }
}

// Of the tops that show the focus and keep the user's rows in sight, the nearest to one that hides
// the focus.
fn Window.top_scrolled_to(self, focus: Size, unscrolled: Size) -> Size? {
  spec kept = @matching.kept_rows()
  spec old_size = @matching.destinations.size

  proved require focus < kept.size and not unscrolled <= focus < unscrolled + @view.height
  claim terminates
  claim if result is some(top) { can_scroll_to(kept, old_size, @view, focus, top) }
  claim every other in 0..=kept.size {
    if can_scroll_to(kept, old_size, @view, focus, other) {
      result is some(top) and (top - unscrolled).abs() <= (other - unscrolled).abs()
    }
  }

  // These tops show the focus. They're all on one side of the top that hides it.
  (first, last) = (max(focus - @view.height + 1, 0), min(focus, @last_top()))
  (nearest, furthest, step) = if unscrolled < first { (first, last, 1) } else { (last, first, -1) }
  if @shows_top_row(nearest) { return nearest }  // This only saves counting the rows.

  var frame = @frame_at(nearest)
  while not @shows_top_row(frame.top) and frame.shown <= @half_of_visible() {
    decreases (furthest - frame.top) * step
    invariant first <= frame.top <= last and @is_counted(frame)
    invariant every other in first..=last {
      if (frame.top - other) * step > 0 { not keeps_rows_in_sight(kept, old_size, @view, other) }
    }

    // Any top will do if the rows no longer fit. That takes a pass to find out, so it's asked once.
    if frame.top == nearest and not @over_half_still_fit() { break }
    if frame.top == furthest { return none }
    frame = @slid(frame, step)
  }

  frame.top
}

// ---- What a top shows ----

fn Window.last_top(self) -> Size { max(@matching.origins.size - @view.height, 0) }

// Visible rows that were removed count in the total.
fn Window.half_of_visible(self) -> Int {
  min(@view.height, @matching.destinations.size - @view.top) / 2
}

// Whether any top shows over half of the visible rows.
fn Window.over_half_still_fit(self) -> Bool {
  spec kept = @matching.kept_rows()
  spec old_size = @matching.destinations.size

  claim result == any top in 0..kept.size { shows_over_half(kept, old_size, @view, top) } by {
    finds_over_half(kept, old_size, @view)
  }

  @best_top() is not none
}

fn Window.shows_top_row(self, top: Size) -> Bool {
  @matching.destinations[@view.top] is some(row) and 0 <= row - top < @view.height
}

// This subtracts, since the top plus the height could overflow.
fn Window.was_visible(self, old_row: Size?) -> Bool {
  old_row is some(row) and 0 <= row - @view.top < @view.height
}

inline fn Window.has_visible_row_at(self, new_row: Size) -> Bool {
  @was_visible(@matching.origins[new_row].old_row())
}

// ---- Counting the visible rows that still show ----

// A top in the new list, and how many of the visible rows show with it.
data Frame { top: Size, shown: Int }

spec fn Window.is_counted(self, frame: Frame) -> Bool {
  frame.top <= @last_top() and frame.shown == shown_from(@matching.kept_rows(), @view, frame.top)
}

fn Window.frame_at(self, top: Size) -> Frame {
  proved require top <= @last_top()
  claim result.top == top and @is_counted(result)

  origins = @matching.origins
  end = top + min(@view.height, origins.size - top)
  Frame { top, shown: origins[top..end].count(origin => @was_visible(origin.old_row())) }
}

// The frame one row down, or one up if the step is -1. Just one row leaves and one comes, so the
// window's height costs nothing.
inline fn Window.slid(self, frame: Frame, step: Int) -> Frame {
  proved require @is_counted(frame) and step.abs() == 1 and 0 <= frame.top + step <= @last_top()
  claim result.top == frame.top + step and @is_counted(result)

  upper = if step > 0 { frame.top } else { frame.top - 1 }
  lower = upper + @view.height
  (leaves, comes) = if step > 0 { (upper, lower) } else { (lower, upper) }
  var shown = frame.shown
  if @has_visible_row_at(leaves) { shown -= 1 }
  if @has_visible_row_at(comes) { shown += 1 }
  Frame { top: frame.top + step, shown }
}
