part of totals

// Of the nodes that make up a total, at most one covers a given count.
proof fn added_once(before: Totals, after: Totals, at: Size, amount: Int, k: Int) {
  require 0 <= k <= before.nodes.size, before.nodes.size == after.nodes.size
  require every i in 0..after.nodes.size {
    after.nodes[i] == before.nodes[i] + if start_of(i + 1) <= at <= i { amount } else { 0 }
  }

  decreases k
  claim after.sum_below(k) == before.sum_below(k) + if at < k { amount } else { 0 }

  if k > 0 { added_once(before, after, at, amount, start_of(k)) }
}
