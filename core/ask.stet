// The only code that calls the C program's callbacks. A claim can't name a callback, so the rule
// that they're only asked about rows that exist is about the calls of these functions. It wouldn't
// see a call that went around them.

// Whether an old row and a new one have the same identity.
pub type SameRow = fn(Size, Size) -> Bool

// A list's size is a Size, so each index is below the largest one. A claim's numbers have no limit,
// so it has to say this of a row before it asks a callback about it.
pub spec fn is_index(row: Int) -> Bool { 0 <= row < Size.largest() }

pub fn same_row(old_row: Size, new_row: Size, callback: SameRow) -> Bool {
  callback(old_row, new_row)
}

pub fn same_contents(old_row: Size, new_row: Size, callback: fn(Size, Size) -> Bool) -> Bool {
  callback(old_row, new_row)
}

pub fn old_hash(old_row: Size, callback: fn(Size) -> u64) -> u64 { callback(old_row) }
pub fn new_hash(new_row: Size, callback: fn(Size) -> u64) -> u64 { callback(new_row) }
