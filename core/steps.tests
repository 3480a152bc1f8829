import ../tests/support/rows { rows_of }
import ./matching { matching_of }

fn steps_between(before: Str, after: Str) -> List<Step> {
  (old_list, new_list) = (rows_of(before), rows_of(after))
  matching = matching_of(old_list.map(row => u8(row.id)), new_list.map(row => u8(row.id)))
  steps_for(matching, (i, j) => old_list[i] == new_list[j])
}

pub fn remove(at: Size, count: Size) -> Step { :remove(Rows { at, count }) }
pub fn insert(at: Size, count: Size) -> Step { :insert(Rows { at, count }) }
pub fn refresh(at: Size, count: Size) -> Step { :refresh(Rows { at, count }) }
pub fn move(from: Size, to: Size, count: Size) -> Step { :move(Move { from, to, count }) }

test "lists that are the same need no steps" {
  expect steps_between("", "") == []
  expect steps_between("abca", "abca") == []
}

test "neighbors are removed together, from the bottom up" {
  expect steps_between("abcdef", "ad") == [remove(4, 2), remove(1, 2)]
  expect steps_between("abc", "") == [remove(0, 3)]
}

test "neighbors are inserted together, from the top down" {
  expect steps_between("ad", "abcdef") == [insert(1, 2), insert(4, 2)]
  expect steps_between("", "abc") == [insert(0, 3)]
}

test "neighbors are refreshed together, even if one of them moved" {
  expect steps_between("a b c d e", "a b1 c1 d e1") == [refresh(1, 2), refresh(4, 1)]
  expect steps_between("a b c d", "d1 a1 b c") == [move(3, 0, 1), refresh(0, 2)]
}

test "a block moves in one step, up or down" {
  expect steps_between("abcdefg", "aefgbcd").size == 1
  expect steps_between("abcdefg", "afgbcde") == [move(5, 1, 2)]
  expect steps_between("abcdefg", "defgabc") == [move(0, 4, 3)]
}

test "a block still moves in one step if it loses or gains a row inside" {
  expect steps_between("axbcde", "cdeayb") == [remove(1, 1), move(0, 3, 2), insert(4, 1)]
}

test "neighbors that part, or change places, move separately" {
  expect steps_between("abcdefg", "cdeafgb") == [move(0, 4, 1), move(0, 6, 1)]
  expect steps_between("abcde", "cdeba") == [move(1, 4, 1), move(0, 4, 1)]
}
