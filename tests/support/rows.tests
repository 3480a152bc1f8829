// The rows that the tests compare, and how they're written.

pub data Row { id: Int, contents: Int }

// Each letter is a row's identity, and a digit after it is its contents. Spaces are ignored.
pub fn rows_of(letters: Str) -> List<Row> {
  var rows = List<Row>()
  for byte in letters.bytes {
    if byte.to_digit(10) is some(digit) {
      rows[rows.size - 1].contents = digit
    } else if byte != ' ' {
      rows.push(Row { id: byte, contents: 0 })
    }
  }

  rows
}

// A row for each of these ids.
pub fn rows_from(first: Int, end: Int) -> List<Row> {
  List.filled_by(end - first, k => Row { id: first + k, contents: 0 })
}

// Every list of up to `longest` rows, each of which is one of these.
pub fn all_lists(choices: Str, longest: Size) -> List<List<Row>> {
  var lists: List<List<Row>> = [[]], at = 0
  while at < lists.size and lists[at].size < longest {
    for row in rows_of(choices) { lists.push(lists[at] + [row]) }
    at += 1
  }

  lists
}

// Those that have no row twice.
pub fn all_orders(choices: Str, longest: Size) -> List<List<Row>> {
  all_lists(choices, longest).filter(rows => Set.of(rows.map(row => row.id)).size == rows.size)
}

test "rows are written as letters, with a digit for other contents" {
  expect rows_of("ab1 a2")
    == [Row { id: 'a', contents: 0 }, Row { id: 'b', contents: 1 }, Row { id: 'a', contents: 2 }]
  expect all_lists("a a1", 2)
    == ["", "a", "a1", "aa", "aa1", "a1a", "a1a1"].map(text => rows_of(text))
  expect all_orders("ab", 2) == ["", "a", "b", "ab", "ba"].map(text => rows_of(text))
}
