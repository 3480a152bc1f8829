part of matching

// If as many rows stayed as the shorter list has, then each of its rows did.
proof fn all_of_shorter_stayed(matching: Matching) {
  (origins, destinations) = (matching.origins, matching.destinations)

  require matching.stayed_count() == min(destinations.size, origins.size)

  claim matching.keeps_shorter()

  // Counting settles it for the new rows. For the old ones, the rows that stayed have to differ.
  if destinations.size <= origins.size {
    prove every i, destination in destinations {
      destination is some(j) and origins[j] is :stayed(_)
    } by {
      one_less_without(matching, i, destinations.size, origins.size)
    }
  }
}

// The rows that stayed above `new_end` are different old rows, so each that's missing is one less.
proof fn one_less_without(matching: Matching, missing: Int, old_end: Int, new_end: Int) {
  origins = matching.origins

  require missing >= 0, old_end >= 0, 0 <= new_end <= origins.size
  require every j in 0..new_end {
    if origins[j] is :stayed(i) { i < old_end }
  }

  decreases new_end

  claim if every j in 0..new_end {
    if origins[j] is :stayed(i) { i != missing }
  } {
    origins[..new_end].count(origin => origin is :stayed(_)) <= old_end - Int(missing < old_end)
  }

  if new_end > 0 {
    above = if origins[new_end - 1] is :stayed(i) { Int(i) } else { old_end }
    one_less_without(matching, missing, above, new_end - 1)
  }
}
