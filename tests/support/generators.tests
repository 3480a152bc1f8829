// Lists and views for the tests to try.

import random
import ../../core/view { Focus, Follow, View }
import ./rows { Row }

// An old list and a new one, whose rows may be anything from all duplicates to all unique.
pub fn drawn_lists(edit rng: random.Rng) -> (List<Row>, List<Row>) {
  identities = [1, 2, 5, 30, 1_000_000][rng.below(5)]
  before = List.filled_by(rng.below(100), _ => Row { id: rng.below(identities), contents: 0 })
  after = edited(edit rng, before, identities)
  (before, after)
}

// Edits a list a few times, a block of rows at a time, as a program's data changes.
pub fn edited(edit rng: random.Rng, before: [Row], identities: Int) -> List<Row> {
  var rows = copy before
  for _ in 0..rng.below(12) {
    at = rng.below(rows.size + 1)
    end = at + rng.below(min(rows.size - at, 12) + 1)
    match rng.below(6) {
      0 => rows.remove_range(at, end)
      1 => for _ in 0..rng.below(5) {
        rows.insert(at, Row { id: rng.below(identities), contents: 0 })
      }
      2 => for edit row in rows[at..end] { row.contents += 1 }
      3 => rng.shuffle(edit rows[at..end])
      else => {
        block = copy rows[at..end]
        rows.remove_range(at, end)
        to = rng.below(rows.size + 1)
        rows = rows[..to] + block + rows[to..]
      }
    }
  }

  if rng.below(4) == 0 { rng.shuffle(edit rows) }
  rows
}

// A list, and what's left of it when anything from a few rows to nearly all are taken out, singly
// or in blocks. Its rows may be anything from all duplicates to all unique.
pub fn drawn_filtering(edit rng: random.Rng, longest: Size) -> (List<Row>, List<Row>) {
  identities = [1, 2, 5, 30, 1_000_000][rng.below(5)]
  all = List.filled_by(rng.below(longest), _ => {
    Row { id: rng.below(identities), contents: rng.below(3) }
  })

  (percent, block) = (rng.below(101), [1, 3, 40][rng.below(3)])
  var shown = List<Row>()
  for rows in all.chunks(block) {
    if rng.below(100) < percent { shown.extend(rows) }
  }

  (all, shown)
}

// Up to `most` times, adds a new row or a copy of an old one, or moves a row.
pub fn with_strays(edit rng: random.Rng, shown: [Row], all: [Row], most: Size) -> List<Row> {
  var rows = copy shown
  for k in 0..rng.below(most + 1) {
    stray = match rng.below(3) {
      0 if not rows.is_empty() => rows.remove(rng.below(rows.size))
      1 if not all.is_empty() => all[rng.below(all.size)]
      else => Row { id: 1_000_000 + k, contents: 0 }
    }

    rows.insert([0, rows.size, rng.below(rows.size + 1)][rng.below(3)], stray)
  }

  rows
}

pub fn drawn_window(edit rng: random.Rng, size: Size) -> View {
  height = [1 + rng.below(8), 1 + rng.below(30), 1 + rng.below(120), Int.max_value()][rng.below(4)]
  follow = Follow.all[rng.below(4)]
  if size == 0 { return View { height, follow } }

  top = rng.below(size)
  near_top = min(top + rng.below(8), size - 1)
  focus = [Focus.nowhere, :row(near_top), :row(rng.below(size))][rng.below(3)]
  View { selection: List.filled_by(rng.below(4), _ => rng.below(size)), top, focus, height, follow }
}

pub fn all_windows(size: Size) -> List<View> {
  var views = List<View>()
  for top in 0..size {
    for height in 1..=size + 1 {
      for follow in Follow.all {
        views.push(View { top, height, follow })
        for focus in 0..size { views.push(View { top, focus: :row(focus), height, follow }) }
      }
    }
  }

  views
}
