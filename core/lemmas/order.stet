part of steps

// The steps so far are in order, and none is of a later stage than this one.
spec fn has_reached(steps: [Step], latest: Int) -> Bool {
  are_ordered_and_grouped(steps)
    and if steps.last() is some(last) { stage(last) <= latest } else { true }
}

// Removals come first and go up the list, so nothing has disturbed the rows above the latest one.
proof fn removals_keep_indexes(old_size: Size, steps: [Step]) {
  require are_ordered_and_grouped(steps), replayed(old_size, steps) is not none
  decreases steps.size
  claim removes_by_old_index(old_size, steps)
  claim if steps.last() is some(:remove(rows)) and replayed(old_size, steps) is some(cells) {
    every i in 0..rows.at { i < cells.size and cells[i] == :kept(i) }
  }

  if steps.size > 0 {
    earlier = steps[..steps.size - 1]
    removals_keep_indexes(old_size, earlier)
  }
}
