// Calls the library on two lists of rows, as a C program would.

import ../../core/steps { Step }
import ../../core/view { View }
import ../../rowdiff { Changes, compare, compare_hashed }
import ./rows { Row, rows_of }

// How a caller hashes its identities.
pub type Hashing = no_hash | colliding | perfect

pub fn changes_between(before: [Row], after: [Row], view: View, hashing: Hashing) -> Changes {
  var questions = Questions {}
  recorded_changes(before, after, view, hashing, edit questions)
}

// The new view, which has to be the same with and without hashes.
pub fn view_after(before: Str, after: Str, view: View) -> View {
  views =
    Hashing.all.map(hashing => changes_between(rows_of(before), rows_of(after), view, hashing).view)
  expect views.all(other => other == views[0])
  views[0]
}

// Both exports give exactly these steps, and this view afterward.
pub fn expect_changes(before: Str, after: Str, view: View, steps: [Step], new_view: View) {
  for hashing in Hashing.all {
    changes = changes_between(rows_of(before), rows_of(after), view, hashing)
    expect changes.steps == steps
    expect changes.view == new_view
  }
}

pub data Questions {
  old_hash: Transcript<Size> = Transcript {},
  new_hash: Transcript<Size> = Transcript {},
  same_row: Transcript<(Size, Size)> = Transcript {},
  same_contents: Transcript<(Size, Size)> = Transcript {},
}

// What one callback was asked, in order. The test fails as soon as that's more than the limit.
pub data Transcript<Question: Plain> { asked: List<Question> = [], limit: Size = Size.largest() }

fn Transcript.record<Question: Plain, Answer>(
  edit self,
  question: Question,
  take answer: Answer,
) -> Answer {
  @asked.push(question)
  expect @asked.size <= @limit
  answer
}

// Calls `compare`, or with hashes `compare_hashed`. The callbacks index real lists, so a question
// about a row that doesn't exist fails the test.
pub fn recorded_changes(
  before: [Row],
  after: [Row],
  view: View,
  hashing: Hashing,
  edit questions: Questions,
) -> Changes {
  if hashing is :no_hash {
    return compare(
      before.size,
      after.size,
      view,
      (i, j) => questions.same_row.record((i, j), before[i].id == after[j].id),
      (i, j) => questions.same_contents.record((i, j), has_same_contents(before[i], after[j])),
    )
  }

  compare_hashed(
    before.size,
    after.size,
    view,
    i => questions.old_hash.record(i, hash_of(before[i], hashing)),
    j => questions.new_hash.record(j, hash_of(after[j], hashing)),
    (i, j) => questions.same_row.record((i, j), before[i].id == after[j].id),
    (i, j) => questions.same_contents.record((i, j), has_same_contents(before[i], after[j])),
  )
}

fn hash_of(row: Row, hashing: Hashing) -> u64 {
  u64(if hashing is :colliding { row.id % 7 } else { row.id })
}

pub fn has_same_contents(a: Row, b: Row) -> Bool {
  require a.id == b.id

  a.contents == b.contents
}
