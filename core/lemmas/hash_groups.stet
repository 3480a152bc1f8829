part of hash_index

spec fn Group.goes_down(self, rows: [HashedRow]) -> Bool {
  @start <= @end <= rows.size and every b in @start..@end {
    every a in @start..b { rows[a].row < rows[b].row }
  }
}

// The group is all of the rows that have this hash.
spec fn Group.has_hash(self, rows: [HashedRow], hash: Int) -> Bool {
  @start <= @end <= rows.size and every k, each in rows {
    (k < @start) == (each.hash < hash) and (k < @end) == (each.hash <= hash)
  }
}

// Neither end of the group is past where it would be for this hash.
spec fn Group.is_up_to(self, rows: [HashedRow], hash: Int) -> Bool {
  @start <= @end <= rows.size
    and (every k in 0..@start { rows[k].hash < hash })
    and every k in 0..@end { rows[k].hash <= hash }
}

// No row is listed under two hashes.
spec fn have_one_hash(rows: [HashedRow]) -> Bool {
  every a in rows {
    every b in rows {
      if a.row == b.row { a.hash == b.hash }
    }
  }
}

spec fn are_sorted(rows: [HashedRow]) -> Bool {
  every b in 0..rows.size {
    every a in 0..b {
      rows[a].hash < rows[b].hash or (rows[a].hash == rows[b].hash and rows[a].row < rows[b].row)
    }
  }
}
