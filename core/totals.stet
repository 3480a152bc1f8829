// Running totals of a list of counts that change, as a Fenwick tree. Changing a count and reading a
// total each take logarithmic time.

// The node for `end`, at index `end - 1`, has the sum of the counts in `start_of(end)..end`.
pub type Totals { nodes: List<Int> }

pub fn Totals.new(take counts: List<Int>) -> Totals {
  var nodes = counts
  for end in 1..=nodes.size {
    parent = parent_of(end)
    if parent <= nodes.size { nodes[parent - 1] += nodes[end - 1] }
  }

  Totals { nodes }
}

pub fn Totals.add(edit self, at: Size, amount: Int) {
  require at < @nodes.size

  var end = at + 1
  while end <= @nodes.size {
    @nodes[end - 1] += amount
    end = parent_of(end)
  }
}

// Returns the sum of the counts whose index is less than `at`.
pub fn Totals.below(self, at: Size) -> Int {
  require at <= @nodes.size

  var total = 0, end = at
  while end > 0 {
    total += @nodes[end - 1]
    end = start_of(end)
  }

  total
}

// A node covers as many counts as the lowest set bit of its end is worth.
fn start_of(end: Size) -> Size { end & (end - 1) }

// The next node that covers all that this one does.
fn parent_of(end: Size) -> Int { (end | (end - 1)) + 1 }
