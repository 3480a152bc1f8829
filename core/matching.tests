import ./model { all_words, most_in_order, rows_in_both }
import ./search

// Each letter is a row's identity.
pub fn matching_of(before: [u8], after: [u8]) -> Matching {
  runs = search.rows_in_order(
    before.size,
    after.size,
    i => before[i],
    j => after[j],
    (i, j) => before[i] == after[j],
  )
  Matching(
    before.size,
    after.size,
    runs,
    i => before[i],
    j => after[j],
    (i, j) => before[i] == after[j],
  )
}

test "a row that's out of order is paired as moved" {
  matching = matching_of("abcd", "dxab")
  expect matching.origins == [:moved(3), :inserted, :stayed(0), :stayed(1)]
  expect matching.destinations == [some(2), some(3), none, some(0)]
}

test "duplicates that move keep their order" {
  expect matching_of("aabcd", "bcdaaa").origins[3..] == [:moved(0), :moved(1), :inserted]
}

test "every pair of short lists pairs all that it can, and moves as few as it can" {
  words = all_words("abc", 4)
  for before in words {
    for after in words {
      matching = matching_of(before, after)
      for new_row, origin in matching.origins {
        if origin is :stayed(old_row) | :moved(old_row) {
          expect before[old_row] == after[new_row] and matching.destinations[old_row] == new_row
        }
      }

      shared = rows_in_both(before.bytes, after.bytes)
      expect matching.destinations.count(row => row is not none) == shared
      expect matching.origins.count(origin => origin is not :inserted) == shared
      expect matching.origins.count(origin => origin is :moved(_))
        == shared - most_in_order(before.bytes, after.bytes)
    }
  }
}
