// Marks the elements at which a plane changes, and makes a plane again from its changes.

import masks
import ./bits
import ./regroup { max_size }
import ./rows { Row, row_size }

// Element i is bit i % 8 of byte i / 8. It's room that each plane uses again.
pub type Marks { pub readonly elements: Size = 0, pub readonly bytes: List<u8> }
  where elements <= max_size and bytes.size == max_size / 8

pub fn Marks.new() -> Marks { Marks { bytes: List.filled(max_size / 8, u8(0)) } }

// How many rows of `bytes` are in use. The last one's spare bits are zero.
pub fn Marks.rows(self) -> Int { (@elements + 8 * row_size - 1) / (8 * row_size) }

// Marks each of the plane's bytes that differs from the one before it in a bit of `mask`.
pub simd fn Marks.find(edit self, plane: [u8], elements: Size, mask: u8) {
  require 0 < elements <= max_size, plane.size == rows.rounded_up(elements)

  @elements = elements
  rows.store(edit @bytes, (@rows() - 1) * row_size, [0; row_size])

  // Nothing comes before the first element, so it's compared with itself.
  first = rows.load(plane, 0)
  @bytes.store_le64(0, masks.bitmask_x64(k => (first[k] ^ first[max(k - 1, 0)]) & mask != 0))
  for i in 1..plane.size / row_size {
    (before, row) = (rows.load(plane, i * row_size - 1), rows.load(plane, i * row_size))
    @bytes.store_le64(i * 8, masks.bitmask_x64(k => (row[k] ^ before[k]) & mask != 0))
  }

  bits.clear_spare_bits(edit @bytes, elements)
}

// Takes whole rows in which each byte holds the bits that flip at that element, and turns them into
// the plane that starts from `first`. That's a running exclusive or.
pub simd fn apply_flips(edit plane: [u8], first: u8) {
  // `spans[n]` is the row before, with each byte covering the 2^n flips up to it.
  var spans = [[u8(0); row_size]; 6], values = [first; row_size]
  for i in 0..plane.size / row_size {
    var row = rows.load(plane, i * row_size)
    for n in 0..6 {
      earlier = shifted(spans[n], row, 1 << n)
      for k in 0..row_size { spans[n][k] = row[k] }
      for k in 0..row_size { row[k] ^= earlier[k] }
    }

    for k in 0..row_size { values[k] ^= row[k] }
    rows.store(edit plane, i * row_size, values)
  }
}

// The row that starts `distance` bytes before `row` does.
inline fn shifted(previous: Row, row: Row, distance: Int) -> Row {
  var both = [u8(0); 2 * row_size]
  for k in 0..row_size { both[k] = previous[k] }
  for k in 0..row_size { both[row_size + k] = row[k] }
  var earlier = [u8(0); row_size]
  for k in 0..row_size { earlier[k] = both[row_size - distance + k] }
  earlier
}
