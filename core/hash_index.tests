import random
import ./model { all_words, most_in_order }

// Checks that splitting two lists loses no row, apart from those in a margin at each end.
fn expect_best_split(before: [u8], after: [u8], margin: Size, hashes: u8) {
  whole = Region.whole(before.size, after.size)
  index = HashIndex(whole, i => before[i] % hashes, j => after[j] % hashes)
  Region { from, to } = Region { from: whole.from.down(margin), to: whole.to.up(margin) }

  most = most_between(before, after, from, to)
  match index.split(Region { from, to }, (i, j) => before[i] == after[j]) {
    :nothing_shared => expect most == 0
    :through(point) => {
      expect most_between(before, after, from, point) + most_between(before, after, point, to)
        == most
    }
  }
}

fn most_between(before: [u8], after: [u8], from: Point, to: Point) -> Int {
  most_in_order(before[from.old_row..to.old_row], after[from.new_row..to.new_row])
}

test "a split of any two short lists loses no row" {
  words = all_words("abc", 4)
  for before in words {
    for after in words { expect_best_split(before, after, 0, 2) }
  }
}

test "a split of part of two longer lists loses no row" (seed: u64) {
  var rng = random.new(seed)
  identities = 1 + rng.below(40)
  before = List.filled_by(10 + rng.below(50), _ => u8(rng.below(identities)))
  after = List.filled_by(10 + rng.below(50), _ => u8(rng.below(identities)))
  expect_best_split(before, after, rng.below(6), u8(1 + rng.below(50)))
}

test "only rows with the same hash count as a pair" {
  (before, after) = ("abca", "axac")
  index = HashIndex(Region.whole(4, 4), i => before[i], j => after[j])
  expect index.pairs(Region.whole(4, 4)) == 5
  expect index.pairs(Region.whole(3, 3)) == 2
}
