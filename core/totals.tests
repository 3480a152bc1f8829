test "totals agree with a plain list" (start: List<u8>, changes: List<(u8, i8)>) {
  var counts = start.map(count => Int(count)) + [0]
  var totals = Totals(counts)
  for (pick, amount) in changes {
    at = Int(pick) % counts.size
    counts[at] += amount
    totals.add(at, amount)
  }

  for at in 0..=counts.size { expect totals.below(at) == counts[..at].sum() }
}

test "every size up to 130 adds up" {
  for size in 0..=130 {
    var totals = Totals(List.filled(size, 1))
    for at in 0..size { totals.add(at, 2) }
    for at in 0..=size { expect totals.below(at) == 3 * at }
  }
}
