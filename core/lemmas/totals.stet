part of totals

// The nodes between one and its parent cover none of its counts.
proof fn between(end: Size, other: Size) {
  require 0 < end < other < parent_of(end)
  claim start_of(other) >= end by bits
}

proof fn adds_up(totals: Totals, counts: [Int], at: Int) {
  require 0 <= at <= counts.size, counts.size == totals.nodes.size
  require every i in 0..totals.nodes.size {
    totals.nodes[i] == counts[..i + 1].sum() - counts[..start_of(i + 1)].sum()
  }

  decreases at
  claim totals.sum_below(at) == counts[..at].sum()

  if at > 0 { adds_up(totals, counts, start_of(at)) }
}

// Of the nodes that make up a total, at most one covers a given count.
proof fn added_once(before: Totals, after: Totals, at: Size, amount: Int, k: Int) {
  require 0 <= k <= before.nodes.size, before.nodes.size == after.nodes.size
  require every i in 0..after.nodes.size {
    after.nodes[i] == before.nodes[i] + if start_of(i + 1) <= at <= i { amount } else { 0 }
  }

  decreases k
  claim after.sum_below(k) == before.sum_below(k) + if at < k { amount } else { 0 }

  if k > 0 { added_once(before, after, at, amount, start_of(k)) }
}
