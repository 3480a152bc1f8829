part of window

// Any window can slide down to the first visible row in it, and then into range, and lose none.
proof fn a_visible_row_does_as_well(kept: [Int], view: View, top: Int) {
  require 0 <= top <= kept.size, view.height > 0
  decreases kept.size - top
  claim shown_from(kept, view, top) == 0 or any j, row in kept {
    is_visible(view, row)
      and shown_from(kept, view, in_range(j, kept.size, view.height)) >= shown_from(kept, view, top)
  }

  if top < kept.size and not is_visible(view, kept[top]) {
    a_visible_row_does_as_well(kept, view, top + 1)
  }
}

// So trying just the tops that visible rows give finds over half of those rows if any top would.
proof fn finds_over_half(kept: [Int], old_size: Int, view: View) {
  require view.height > 0, view.top <= old_size
  claim every other in 0..kept.size {
    if shows_over_half(kept, old_size, view, other) {
      any j, row in kept {
        is_visible(view, row)
          and shows_over_half(kept, old_size, view, in_range(j, kept.size, view.height))
      }
    }
  } by {
    a_visible_row_does_as_well(kept, view, other)
  }
}

// A row has only one old place.
proof fn only_one_place(stayed: [Int], row: Int, one: Int, other: Int) {
  require is_old_place(stayed, row, one), is_old_place(stayed, row, other)
  decreases row
  claim one == other

  if row > 0 and not stayed.has(row - 1) { only_one_place(stayed, row - 1, one, other) }
}

// So there's only one first choice of top.
proof fn only_one_top(
  kept: [Int],
  stayed: [Int],
  old_size: Int,
  view: View,
  new_focus: Focus,
  top: Int,
) {
  require is_unscrolled_top(kept, stayed, old_size, view, new_focus, top)
  claim every other in 0..=kept.size {
    if is_unscrolled_top(kept, stayed, old_size, view, new_focus, other) { other == top }
  }

  prove every one in 0..=kept.size {
    every other in 0..=kept.size {
      if is_old_place(stayed, view.top, one) and is_old_place(stayed, view.top, other) {
        one == other
      }
    }
  } by {
    only_one_place(stayed, view.top, one, other)
  }
}
