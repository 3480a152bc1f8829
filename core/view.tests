import ./matching { matching_of }

// Each letter is a row. Like `compare`, this refuses a view that's outside the old list.
fn follow(view: View, before: Str, after: Str) -> View {
  if view.problem(before.size) is some(problem) { fail problem }
  view.followed(matching_of(before, after))
}

test "the selection follows its rows, in the order given, and loses those that are removed" {
  expect follow(View { selection: [3, 2, 0] }, "abcd", "dxab").selection == [0, 2]
  expect follow(View { selection: [1] }, "abc", "axc").selection == []
}

test "a selected duplicate stays on its own copy" {
  expect follow(View { selection: [2] }, "aba", "xaba").selection == [3]
}

test "a view has to be inside its list" {
  expect View { selection: [0, 2], top: 2 }.problem(3) is none
  expect View {}.problem(0) is none
  expect View { selection: [0, 3] }.problem(3) == :selection_outside(3)
  expect View { selection: [-1] }.problem(3) == :selection_outside(-1)
  expect View { selection: [0] }.problem(0) == :selection_outside(0)
  expect View { top: 3 }.problem(3) == :top_outside(3)
  expect View { top: -1 }.problem(3) == :top_outside(-1)
  expect View { focus: :row(2) }.problem(3) is none
  expect View { focus: :row(3) }.problem(3) == :focus_outside(3)
  expect View { focus: :row(-1) }.problem(3) == :focus_outside(-1)
  expect View { focus: :row(0) }.problem(0) == :focus_outside(0)
}
