// Running totals of a list of counts that change, as a Fenwick tree. Changing a count and reading a
// total each take logarithmic time.

part lemmas/totals

// The node for `end`, at index `end - 1`, has the sum of the counts in `start_of(end)..end`.
pub type Totals { nodes: List<Int> }

pub fn Totals.size(self) -> Size { @nodes.size }

// The sum of the counts whose index is less than `at`.
pub spec fn Totals.sum_below(self, at: Int) -> Int {
  decreases at

  if 0 < at <= @nodes.size { @nodes[at - 1] + @sum_below(start_of(at)) } else { 0 }
}

pub fn Totals.new(take counts: List<Int>) -> Totals {
  claim result.size() == (old counts).size
  claim every at in 0..=result.size() { result.sum_below(at) == (old counts)[..at].sum() }

  // Each node first gets the sum of all the counts up to its end, and then loses those before its
  // start.
  spec given = counts
  var nodes = counts
  for at in 1..nodes.size {
    invariant every i in 0..nodes.size {
      nodes[i] == if i < at { given[..i + 1].sum() } else { given[i] }
    }

    nodes[at] += nodes[at - 1]
  }

  for at in reverse 0..nodes.size {
    start = start_of(at + 1)
    if start > 0 { nodes[at] -= nodes[start - 1] }
  }

  Totals { nodes }
}

pub fn Totals.add(edit self, at: Size, amount: Int) {
  require at < @size()
  claim @size() == (old self).size()
  claim every k in 0..=@size() {
    @sum_below(k) == (old self).sum_below(k) + if at < k { amount } else { 0 }
  }

  spec before = self
  var end = at + 1
  while end <= @nodes.size {
    invariant if end <= @nodes.size { start_of(end) <= at }
    invariant every i in 0..@nodes.size {
      @nodes[i]
        == before.nodes[i] + if start_of(i + 1) <= at <= i and i + 1 < end { amount } else { 0 }
    }

    @nodes[end - 1] += amount
    end = parent_of(end)
  }

  prove every k in 0..=@size() {
    @sum_below(k) == before.sum_below(k) + if at < k { amount } else { 0 }
  } by {
    added_once(before, self, at, amount, k)
  }
}

pub fn Totals.below(self, at: Size) -> Int {
  require at <= @size()
  claim result == @sum_below(at)

  var total = 0, end = at
  while end > 0 {
    // What's been added up, and what's still below `end`, make the whole.
    invariant end <= at and total + @sum_below(end) == @sum_below(at)

    total += @nodes[end - 1]
    end = start_of(end)
  }

  total
}

// A node covers as many counts as the lowest set bit of its end is worth.
fn start_of(end: Size) -> Size {
  claim if end > 0 { result < end }

  end & (end - 1)
}

// The next node that covers all that this one does.
fn parent_of(end: Size) -> Int {
  require end > 0
  claim result > end

  // The result can be too large for a Size, which is what `start_of` takes.
  claim if result <= Size.largest() { start_of(result) <= start_of(end) }

  (end | (end - 1)) + 1
}
