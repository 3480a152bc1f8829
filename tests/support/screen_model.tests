// A slow model of a screen, and of README.md's rules for the user's place on it. It shares no code
// with the library or its claims, so that one slip can't change both.

import ../../core/steps { Step }
import ../../core/view { Focus, View }
import ./rows { Row }

// ---- The screen ----

// A row on a screen, which remembers its index in the old list unless it was inserted, and which
// step moved it.
pub data Widget { row: Row, old_row: Size?, moved_by: Size? = none }

pub fn Widget.stayed(self) -> Bool { @old_row is not none and @moved_by is none }

// Applies the steps as a screen would. A step that reaches outside the list panics.
pub fn apply(steps: [Step], before: [Row], after: [Row]) -> List<Widget> {
  var screen = List.filled_by(before.size, i => Widget { row: before[i], old_row: i })
  for k, step in steps {
    match step {
      :remove(rows) => {
        for i in rows.at..rows.at + rows.count { expect screen[i].old_row == i }
        screen.remove_range(rows.at, rows.at + rows.count)
      }
      :move(move) => {
        block =
          screen[move.from..move.from + move.count].map(widget => Widget { ..widget, moved_by: k })

        screen.remove_range(move.from, move.from + move.count)
        screen = screen[..move.to] + block + screen[move.to..]
      }
      :insert(rows) => {
        for j in rows.at..rows.at + rows.count {
          screen.insert(j, Widget { row: after[j], old_row: none })
        }
      }
      :refresh(rows) => {
        for j in rows.at..rows.at + rows.count {
          expect screen[j].row.contents != after[j].contents
          screen[j].row.contents = after[j].contents
        }
      }
    }
  }

  screen
}

pub fn index_on(screen: [Widget], old_row: Int) -> Int? {
  screen.find_where(widget => widget.old_row == old_row)
}

pub fn count_of(step: Step) -> Size {
  match step {
    :remove(rows) | :insert(rows) | :refresh(rows) => rows.count
    :move(move) => move.count
  }
}

pub fn rows_removed_moved_and_inserted(steps: [Step]) -> (Int, Int, Int) {
  (
    steps.filter(step => step is :remove(_)).sum(count_of),
    steps.filter(step => step is :move(_)).sum(count_of),
    steps.filter(step => step is :insert(_)).sum(count_of),
  )
}

// ---- The user's place ----

// The row that follows the nearest one above this one that stayed, or else the first.
fn old_place_on(screen: [Widget], row: Int) -> Int {
  for old_row in reverse 0..row {
    if index_on(screen, old_row) is some(above) and screen[above].stayed() {
      return if above + 1 < screen.size { above + 1 } else { above }
    }
  }

  0
}

pub fn top_on(screen: [Widget], old_top: Int) -> Int {
  index_on(screen, old_top) else old_place_on(screen, old_top)
}

pub fn focus_on(screen: [Widget], old_focus: Focus) -> Focus {
  :row(row) = old_focus else return :nowhere
  if screen.is_empty() { return :nowhere }
  :row(index_on(screen, row) else between_neighbors_on(screen, row) else old_place_on(screen, row))
}

// One row from the nearest kept row above this one toward the nearest below, if no other kept row
// lies between them.
fn between_neighbors_on(screen: [Widget], row: Int) -> Int? {
  kept = screen.filter_map(widget => widget.old_row)
  (above, below) = (try kept.filter(i => i < row).max(), try kept.filter(i => i > row).min())
  gap = (try kept.find(below)) - (try kept.find(above))
  if gap.abs() == 1 { (try index_on(screen, above)) + gap } else { none }
}

// ---- A window with a height ----

// The old rows that were in the window.
pub fn visible_rows(view: View, old_size: Size) -> List<Int> {
  List.filled_by(min(view.height, old_size - view.top), line => view.top + line)
}

// How many of these rows of the screen are in a window.
pub fn count_in_window(rows: [Int], top: Int, height: Int) -> Int {
  rows.count(row => row >= top and row - top < height)
}

// README.md's rules for a window with a height, one by one.
pub fn window_top_on(screen: [Widget], old_size: Size, view: View) -> Int {
  last_top = max(screen.size - view.height, 0)
  visible = visible_rows(view, old_size)
  if view.follow is :start and view.top == 0 { return 0 }
  if view.follow is :end and (visible.has(old_size - 1) or old_size == 0) { return last_top }
  if view.follow is :focus and view.focus is :row(focus) and visible.find(focus) is some(line) {
    if focus_on(screen, view.focus) is :row(new_focus) {
      return (new_focus - line).clamp(0, last_top)
    }
  }

  top = unscrolled_top_on(screen, visible, view)
  (:row(old_focus), :row(focus)) = (view.focus, focus_on(screen, view.focus)) else return top
  if not visible.has(old_focus) { return top }
  if 0 <= focus - top < view.height { return top }

  tops_keeping_both(screen, visible, view, focus).min_by(other => (other - top).abs()) else top
}

// The first choice of top when nothing that's followed decides it. It doesn't look at the focus.
fn unscrolled_top_on(screen: [Widget], visible: [Int], view: View) -> Int {
  last_top = max(screen.size - view.height, 0)
  if index_on(screen, view.top) is some(top) and screen[top].stayed() {
    return top.clamp(0, last_top)
  }

  left = visible.filter_map(i => index_on(screen, i))
  place = old_place_on(screen, view.top).clamp(0, last_top)
  if 2 * count_in_window(left, place, view.height) > visible.size { return place }

  best_first = left.sorted_by(j => (-count_in_window(left, j.clamp(0, last_top), view.height), j))
  for j in best_first {
    top = j.clamp(0, last_top)
    if 2 * count_in_window(left, top, view.height) > visible.size { return top }
  }

  place
}

// The tops that show this row of the screen, and keep the user's rows in sight too.
fn tops_keeping_both(screen: [Widget], visible: [Int], view: View, focus: Int) -> List<Int> {
  List
    .filled_by(max(screen.size - view.height, 0) + 1, top => top)
    .filter(top => 0 <= focus - top < view.height and keeps_rows_on(screen, visible, view, top))
}

// If any window shows most of the visible rows, this one shows most of them, or the old top row.
fn keeps_rows_on(screen: [Widget], visible: [Int], view: View, top: Int) -> Bool {
  (left, height) = (visible.filter_map(i => index_on(screen, i)), view.height)
  (every other in 0..screen.size { 2 * count_in_window(left, other, height) <= visible.size })
    or 2 * count_in_window(left, top, height) > visible.size
    or (index_on(screen, view.top) is some(row) and 0 <= row - top < height)
}
