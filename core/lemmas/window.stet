part of window

// Any window can slide down to the first visible row in it, and then into range, and lose none.
proof fn a_visible_row_does_as_well(kept: [Int], view: View, top: Int) {
  require 0 <= top <= kept.size, view.height > 0
  decreases kept.size - top
  claim shown_from(kept, view, top) == 0 or any j, row in kept {
    is_visible(view, row)
      and shown_from(kept, view, in_range(j, kept.size, view.height)) >= shown_from(kept, view, top)
  }

  if top < kept.size and not is_visible(view, kept[top]) {
    a_visible_row_does_as_well(kept, view, top + 1)
  }
}

// So rules 3 to 5, which only try some of the tops, find most of the rows if any top would.
proof fn finds_most(kept: [Int], old_size: Int, view: View) {
  require view.height > 0, view.top <= old_size
  claim every other in 0..kept.size {
    if shows_most(kept, old_size, view, other) {
      any j, row in kept {
        is_visible(view, row)
          and shows_most(kept, old_size, view, in_range(j, kept.size, view.height))
      }
    }
  } by {
    a_visible_row_does_as_well(kept, view, other)
  }
}
