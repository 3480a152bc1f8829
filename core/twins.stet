// Tells apart rows that share an identity and look different, if the user only took rows out or
// only added them.

import ./ask { SameRow }
import ./region { Point }
import ./runs { Run, are_in_order, rows_in }
import ./search
import ./step_promises { holds_shorter, only_loses_or_gains_rows }

// Takes the runs that were found by identity. If one list is just the other with rows taken out, it
// returns runs that pair each of its rows with one that has the same contents, and otherwise these.
pub fn told_apart(
  take runs: List<Run>,
  old_size: Size,
  new_size: Size,
  same_row: SameRow,
  same_contents: fn(Size, Size) -> Bool,
) -> List<Run> {
  spec end = Point { old_row: old_size, new_row: new_size }
  spec shorter = min(old_size, new_size)
  claim rows_in(result) == rows_in(old runs)
  claim if are_in_order(old runs, end) { are_in_order(result, end) }
  claim if every run in old runs { run.matches(same_row) } {
    every run in result { run.matches(same_row) }
  }

  claim if only_loses_or_gains_rows(old_size, new_size, same_row, same_contents)
      and rows_in(old runs) == shorter {
    every run in result { run.matches(same_contents) }
  }

  claim before ask.same_row(i, j, _) { i < old_size and j < new_size }
  claim before ask.same_contents(i, j, _) { i < old_size and j < new_size }

  // Any other change is ruled out by identity, which spares it the questions about contents.
  if old_size == new_size or runs.sum(run => run.size) != min(old_size, new_size) { return runs }

  // This search takes a row's contents as part of its identity.
  search.shorter_in_order(old_size, new_size, (i, j) => {
    ask.same_row(i, j, same_row) and ask.same_contents(i, j, same_contents)
  }) else runs
}

// The promise isn't an empty one. It covers deleting the first of two twins, or adding one above.
pub proof fn twins_are_covered() {
  claim only_loses_or_gains_rows(2, 1, (_, _) => true, (i, _) => i == 1)
  claim only_loses_or_gains_rows(1, 2, (_, _) => true, (_, j) => j == 1)

  second: List<Size> = [1]
  prove holds_shorter(second, 2, 1, (_, _) => true) and holds_shorter(second, 1, 2, (_, _) => true)
}
