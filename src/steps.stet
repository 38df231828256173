// Turns the planes of a field's values into those of its steps, and back.
//
// A step is the value minus the one in the record before, folded so that 0, -1, 1, -2, 2 become 0,
// 1, 2, 3, 4. It's worked out as on paper, from the lowest byte up, but for a whole plane at a
// time. So the same vector code serves fields of every size.

import ./columns
import ./layout { FieldSize, max_field_size }
import ./rows { Row, row_size }

// Room to work on a field, which is made once and used for many.
pub type Room { differences: List<List<u8>> = [], borrows: List<u8> = [] }

pub fn Room.new() -> Room { Room {} }

// `values` has the planes of the records after the `first` one. This fills the same planes of
// `steps`, for the field of `size` bytes at `at`.
pub fn Room.find(
  edit self,
  first: [u8],
  values: [List<u8>],
  at: Size,
  size: FieldSize,
  edit steps: [List<u8>],
) {
  columns.resize(edit @differences, max_field_size, values[at].size)
  clear(edit @borrows, values[at].size)
  for byte in 0..size {
    subtract(first[at + byte], values[at + byte], edit @borrows, edit @differences[byte])
  }

  for byte in 0..size {
    lower = @differences[max(byte - 1, 0)]
    fold(@differences[byte], lower, byte > 0, @differences[size - 1], edit steps[at + byte])
  }
}

// Undoes `find`.
pub fn Room.undo(
  edit self,
  first: [u8],
  steps: [List<u8>],
  at: Size,
  size: FieldSize,
  edit values: [List<u8>],
) {
  clear(edit @borrows, steps[at].size)
  for byte in 0..size {
    higher = steps[at + min(byte + 1, size - 1)]
    unfold_plane(steps[at + byte], higher, byte < size - 1, steps[at], edit values[at + byte])
    add_up(first[at + byte], edit @borrows, edit values[at + byte])
  }
}

fn clear(edit plane: List<u8>, size: Size) {
  plane.clear()
  plane.grow_to(size, 0)
}

// Whether `from - taken - borrow` has to borrow from the next byte.
inline fn next_borrow(from: u8, taken: u8, borrow: u8) -> u8 {
  if from == taken { borrow } else { u8(from < taken) }
}

// Takes the byte before from each one. `borrows` come from the plane below, and go on to the next.
simd fn subtract(first: u8, plane: [u8], edit borrows: [u8], edit differences: [u8]) {
  require borrows.size == plane.size, differences.size == plane.size

  var previous = [first; row_size]
  for i in 0..plane.size / row_size {
    (row, borrow) = (rows.load(plane, i * row_size), rows.load(borrows, i * row_size))
    before = rows.shifted(previous, row, 1)
    var difference = [u8(0); row_size], next = [u8(0); row_size]
    for k in 0..row_size { difference[k] = row[k] -% before[k] -% borrow[k] }
    for k in 0..row_size { next[k] = next_borrow(row[k], before[k], borrow[k]) }
    rows.store(edit differences, i * row_size, difference)
    rows.store(edit borrows, i * row_size, next)
    previous = row
  }
}

// Undoes `subtract` in place, by a running sum.
simd fn add_up(first: u8, edit borrows: [u8], edit plane: [u8]) {
  require borrows.size == plane.size

  // `spans[n]` is the row before, with each byte covering the 2^n differences up to it.
  var spans = [[u8(0); row_size]; 6], values = [first; row_size]
  for i in 0..plane.size / row_size {
    (difference, borrow) = (rows.load(plane, i * row_size), rows.load(borrows, i * row_size))
    var row = added(difference, borrow)
    for n in 0..6 {
      earlier = rows.shifted(spans[n], row, 1 << n)
      spans[n] = row
      row = added(row, earlier)
    }

    values = added(values, row)
    var next = [u8(0); row_size]
    for k in 0..row_size { next[k] = next_borrow(values[k], difference[k], borrow[k]) }
    rows.store(edit plane, i * row_size, values)
    rows.store(edit borrows, i * row_size, next)
  }
}

inline fn added(row: Row, other: Row) -> Row {
  var sum = [u8(0); row_size]
  for k in 0..row_size { sum[k] = row[k] +% other[k] }
  sum
}

// One byte of a difference that's doubled, and then inverted if it's negative. `lower` is the byte
// below, or 0, and `top` is the highest.
inline fn folded(byte: u8, lower: u8, top: u8) -> u8 {
  ((byte <<% 1) | (lower >> 7)) ^ if top >= 0x80 { 0xff } else { 0 }
}

// The reverse, for one byte of a step. `higher` is the byte above, or 0.
inline fn unfolded(byte: u8, higher: u8, lowest: u8) -> u8 {
  ((byte >> 1) | (higher <<% 7)) ^ if lowest & 1 == 1 { 0xff } else { 0 }
}

simd fn fold(plane: [u8], lower: [u8], has_lower: Bool, top: [u8], edit out: [u8]) {
  require plane.size == out.size, lower.size == out.size, top.size == out.size

  mask: u8 = if has_lower { 0xff } else { 0 }
  for i in 0..out.size { out[i] = folded(plane[i], lower[i] & mask, top[i]) }
}

simd fn unfold_plane(plane: [u8], higher: [u8], has_higher: Bool, lowest: [u8], edit out: [u8]) {
  require plane.size == out.size, higher.size == out.size, lowest.size == out.size

  mask: u8 = if has_higher { 0xff } else { 0 }
  for i in 0..out.size { out[i] = unfolded(plane[i], higher[i] & mask, lowest[i]) }
}
