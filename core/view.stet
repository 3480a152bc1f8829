// Carries the user's place from the old list to the new one.

import ./matching { Matching }
import ./place_promises { is_old_place, keeps_focus, keeps_focus_by_neighbors, skips_no_row }
import ./window
import ./window_promises {
  fills_window, is_window_top, keeps_rows_in_sight, never_hides_focus_needlessly,
  never_scrolls_needlessly, shows_followed_focus,
}

// The user's place in a list.
pub data View {
  selection: List<Int> = [],  // The indexes of the selected rows, in any order.
  top: Int = 0,               // The index of the top visible row, or 0 in an empty list.
  focus: Focus = :nowhere,    // The row with the keyboard cursor, if there is one.
  height: Int = 0,            // How many rows the window has room for, or 0 if that isn't known.
  follow: Follow = :nothing,  // Following anything needs a height.
}

// No row, which is 0 in C, or the index of one. This isn't an optional, since passing an `Int?` to
// C pads the library's own optional indexes too, which slows long lists.
pub type Focus = nowhere | row(Int)

// What the window keeps up with, unless the user has scrolled away from it.
pub type Follow =
  // This is 0 in C, so it's what a view that leaves it out follows.
  | nothing
  // For an inbox. If the old top was 0, so is the new one.
  | start
  // For a log. If the last row was visible, or there were no rows, the new last row is visible.
  | end
  // For sorting. A focus that was visible stays on its line, as far as the list's ends allow.
  | focus

// Why a view is refused. It's the first of these that applies, with any number at fault.
pub type BadView =
  // A selected row isn't in the old list.
  | selection_outside(Int)
  // The top row isn't in the old list.
  | top_outside(Int)
  // The focused row isn't in the old list.
  | focus_outside(Int)
  | negative_height(Int)
  // There's something to follow, and the height is 0.
  | follow_without_height

BadView is Shown {
  fn text(self) -> Text {
    match self {
      :selection_outside(row) => "the selected row {row} isn't in the old list"
      :top_outside(row) => "the top row {row} isn't in the old list"
      :focus_outside(row) => "the focused row {row} isn't in the old list"
      :negative_height(height) => "the height {height} is negative"
      :follow_without_height => "a view needs a height to follow anything"
    }
  }
}

// Says what's wrong with this as a view of a list of `size` rows, if anything is.
pub fn View.problem(self, size: Size) -> BadView? {
  if @selection.first_where(row => not 0 <= row < size) is some(row) {
    return :selection_outside(row)
  }

  if @top != 0 and not 0 <= @top < size { return :top_outside(@top) }
  if @focus is :row(row) and not 0 <= row < size { return :focus_outside(row) }
  if @height < 0 { return :negative_height(@height) }
  if @follow is not :nothing and @height == 0 { return :follow_without_height }
  none
}

// A removed row passes its selection to nobody, since the user's next key might delete that row.
pub fn View.followed(self, matching: Matching) -> View {
  proved require @problem(matching.destinations.size) is none
  claim every j: Int {
    result.selection.has(j) == any i in @selection {
      matching.destinations.get(i) is some(some(new_row)) and new_row == j
    }
  }

  claim if @height == 0 and matching.destinations.get(@top) is some(some(new_row)) {
    result.top == new_row
  }

  claim if @height == 0 and matching.destinations.get(@top) is not some(some(_)) {
    is_old_place(matching.stayed_rows(), @top, result.top)
      and skips_no_row(matching.stayed_rows(), @top, result.top)
  }

  claim 0 <= result.top < max(matching.origins.size, 1)
  claim result.height == @height and result.follow == @follow
  claim keeps_focus(matching.kept_rows(), matching.stayed_rows(), self, result)
  claim keeps_focus_by_neighbors(matching.kept_rows(), self, result)
  claim if @height > 0 {
    is_window_top(
      matching.kept_rows(),
      matching.stayed_rows(),
      matching.destinations.size,
      self,
      result.focus,
      result.top,
    )
  }

  claim if @height > 0 and @follow is :nothing {
    keeps_rows_in_sight(matching.kept_rows(), matching.destinations.size, self, result.top)
  }

  claim if @height > 0 {
    never_scrolls_needlessly(
      matching.kept_rows(),
      matching.stayed_rows(),
      matching.destinations.size,
      self,
      result.focus,
      result.top,
    )
  }

  claim never_hides_focus_needlessly(matching.kept_rows(), matching.destinations.size, self, result)
  claim fills_window(result, matching.origins.size)
  claim shows_followed_focus(self, result, matching.origins.size)

  var selection = List<Int>()
  for row in @selection {
    if matching.destinations[row] is some(new_row) { selection.push(new_row) }
  }

  focus: Focus = if @focus is :row(row) and not matching.origins.is_empty() {
    :row(new_focus(row, matching))
  } else {
    :nowhere
  }

  top = if @height == 0 {
    top_without_height(@top, matching)
  } else {
    window.new_top(self, focus, matching)
  }

  View { selection, top, focus, height: @height, follow: @follow }
}

// Where the focused row is now, or the row that takes over if it was removed.
fn new_focus(row: Size, matching: Matching) -> Size {
  if matching.destinations[row] is some(new_row) { return new_row }
  matching.between_neighbors(row) else matching.old_place(row)
}

// Where the old top row is now, or its old place if it was removed.
fn top_without_height(row: Size, matching: Matching) -> Size {
  if matching.destinations.is_empty() { return 0 }
  matching.destinations[row] else matching.old_place(row)
}
