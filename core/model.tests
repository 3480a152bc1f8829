// Slow, plain answers for the tests to compare with, and lists to try. None of it calls the
// library.

// The length of the longest common subsequence, by the textbook's table.
pub fn most_in_order<T: Equal>(before: [T], after: [T]) -> Int {
  var above = List.filled(after.size + 1, 0)
  for a in before {
    var row: List<Int> = [0]
    for j, b in after {
      row.push(if a == b { above[j] + 1 } else { max(above[j + 1], row[j]) })
    }

    above = row
  }

  above[after.size]
}

// Whether one list is the other with rows taken out.
pub fn is_filtered<T: Equal>(before: [T], after: [T]) -> Bool {
  before.size != after.size and most_in_order(before, after) == min(before.size, after.size)
}

// Every word of up to `longest` letters. In the tests, each letter is a row's identity.
pub fn all_words(letters: Str, longest: Size) -> List<Text> {
  var words: List<Text> = [""], at = 0
  while at < words.size and words[at].size < longest {
    for letter in letters.chars { words.push("{words[at]}{letter}") }
    at += 1
  }

  words
}

// How many rows the lists share, where a duplicate counts as often as it's in both.
pub fn rows_in_both<T: Key + Copy>(before: [T], after: [T]) -> Int {
  Set.of(before).keys().sum(id => min(before.count(a => a == id), after.count(b => b == id)))
}
