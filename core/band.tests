import ./model { all_words, most_in_order }

fn band_keeps(before: Str, after: Str) -> Int? {
  var runs = List<Run>()
  whole = Region.whole(before.size, after.size)
  if keep_most_of_shorter(edit runs, whole, (i, j) => before[i] == after[j]) {
    runs.sum(run => run.size)
  } else {
    none
  }
}

test "a band keeps as many rows as possible, for every pair of short lists" {
  words = all_words("abc", 4)
  for before in words {
    for after in words {
      expect band_keeps(before, after) == most_in_order(before.bytes, after.bytes)
    }
  }
}

test band_keeps {
  // A band allows ten strays, and no more.
  "abcdefghijklmn", "0123456789ac" => 2
  "0123456789ac", "abcdefghijklmn" => 2
  "abcdefghijklmn", "0123456789ca" => none
  "0123456789ca", "abcdefghijklmn" => none
}
