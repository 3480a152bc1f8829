import ./matching { matching_of }

// Each letter is a row. Like `compare`, this refuses a view that's outside the old list.
fn follow(view: View, before: Str, after: Str) -> View {
  if view.problem(before.size) is some(problem) { fail problem }
  view.followed(matching_of(before, after))
}

fn top_after(top: Int, before: Str, after: Str) -> Int { follow(View { top }, before, after).top }

test "the selection follows its rows, in the order given, and loses those that are removed" {
  expect follow(View { selection: [3, 2, 0] }, "abcd", "dxab").selection == [0, 2]
  expect follow(View { selection: [1] }, "abc", "axc").selection == []
}

test "a selected duplicate stays on its own copy" {
  expect follow(View { selection: [2] }, "aba", "xaba").selection == [3]
}

test top_after {
  // The top row is still there.
  0, "abc", "xyabc"  => 2
  3, "abcd", "dabc"  => 0
  // The row after the nearest one above that stayed takes over, however it came there.
  1, "abcd", "acd"   => 1
  1, "abcd", "axyd"  => 1
  2, "abcde", "dabe" => 3
  2, "abcd", "abxy"  => 2
  // A row above it that moved doesn't count.
  2, "abcde", "adeb" => 1
  // No row follows that one, or none above stayed.
  3, "abcd", "ab"    => 1
  2, "abc", "xyz"    => 0
  1, "abcd", "xcda"  => 0
  // One list is empty.
  2, "abc", ""       => 0
  0, "", "abc"       => 0
}

fn focus_after(focus: Focus, before: Str, after: Str) -> Focus {
  follow(View { focus }, before, after).focus
}

test focus_after {
  // The focus stays on its row, even if that moves.
  :row(0), "abc", "xyabc"  => :row(2)
  :row(3), "abcd", "dabc"  => :row(0)
  // It passes to a removed row's old place.
  :row(1), "abcd", "acd"   => :row(1)
  :row(1), "abcd", "axyd"  => :row(1)
  :row(2), "abcde", "adeb" => :row(1)
  :row(3), "abcd", "ab"    => :row(1)
  :row(2), "abc", "xyz"    => :row(0)
  // There's nothing to focus, or there was no focus.
  :row(2), "abc", ""       => :nowhere
  :nowhere, "abc", "abc"   => :nowhere
  :nowhere, "", "abc"      => :nowhere
}

test "a view has to be inside its list" {
  expect View { selection: [0, 2], top: 2 }.problem(3) is none
  expect View {}.problem(0) is none
  expect View { selection: [0, 3] }.problem(3) == :selection_outside(3)
  expect View { selection: [-1] }.problem(3) == :selection_outside(-1)
  expect View { selection: [0] }.problem(0) == :selection_outside(0)
  expect View { top: 3 }.problem(3) == :top_outside(3)
  expect View { top: -1 }.problem(3) == :top_outside(-1)
  expect View { focus: :row(2) }.problem(3) is none
  expect View { focus: :row(3) }.problem(3) == :focus_outside(3)
  expect View { focus: :row(-1) }.problem(3) == :focus_outside(-1)
  expect View { focus: :row(0) }.problem(0) == :focus_outside(0)
}
