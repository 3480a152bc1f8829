import random
import ./model { all_words, most_in_order }

fn runs_of(before: [u8], after: [u8]) -> List<Run> {
  rows_in_order(
    before.size,
    after.size,
    i => before[i],
    j => after[j],
    (i, j) => before[i] == after[j],
  )
}

fn expect_longest(before: [u8], after: [u8]) {
  var end = Point { old_row: 0, new_row: 0 }, total = 0
  for run in runs_of(before, after) {
    expect run.start.old_row >= end.old_row and run.start.new_row >= end.new_row
    end = run.start.down(run.size)
    expect before[run.start.old_row..end.old_row] == after[run.start.new_row..end.new_row]
    total += run.size
  }

  expect total == most_in_order(before, after)
}

test "the example in Myers' paper keeps four rows" {
  expect runs_of("abcabba", "cbabac").sum(run => run.size) == 4
}

test "an unchanged list takes one question for each row" {
  var questions = 0
  runs = rows_in_order(
    1000,
    1000,
    _ => panic("no hash is needed"),
    _ => 0,
    (i, j) => {
      questions += 1
      i == j
    },
  )

  expect runs == [Run { start: Point { old_row: 0, new_row: 0 }, size: 1000 }]
  expect questions == 1000
}

test "every pair of short lists keeps as many rows as possible" {
  words = all_words("abc", 4)
  for before in words {
    for after in words { expect_longest(before, after) }
  }
}

test "longer lists keep as many rows as possible, whatever their shape and duplicates" (seed: u64) {
  var rng = random.new(seed)
  identities = 1 + rng.below(256)
  before = List.filled_by(rng.below(150), _ => u8(rng.below(identities)))
  after = List.filled_by(rng.below(150), _ => u8(rng.below(identities)))
  expect_longest(before, after)
}

test "reversing a long list takes a few questions for each row" {
  var questions = 0
  runs = rows_in_order(
    2000,
    2000,
    i => u64(i),
    j => u64(1999 - j),
    (i, j) => {
      questions += 1
      i == 1999 - j
    },
  )

  expect runs.sum(run => run.size) == 1
  expect questions < 30 * 2000
}
