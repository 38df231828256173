// Marks the elements at which a plane changes.

import masks
import ./bits
import ./regroup { max_size }
import ./rows { row_size }

// Element i is bit i % 8 of byte i / 8. It's room that each plane uses again.
pub type Marks { pub readonly elements: Size = 0, pub readonly bytes: [u8; max_size / 8] }
  where elements <= max_size

pub fn Marks.new() -> Marks { Marks { bytes: [0; max_size / 8] } }

// How many rows of `bytes` are in use. The last one's spare bits are zero.
pub fn Marks.rows(self) -> Int { (@elements + 8 * row_size - 1) / (8 * row_size) }

// Marks each of the plane's bytes that differs from the one before it in a bit of `mask`.
pub simd fn Marks.find(edit self, plane: [u8], elements: Size, mask: u8) {
  require 0 < elements <= max_size, plane.size == rows.rounded_up(elements)

  @elements = elements
  rows.store(edit @bytes, (@rows() - 1) * row_size, [0; row_size])

  // Nothing comes before the first element, so it's compared with itself.
  first = rows.load(plane, 0)
  @bytes.store_le64(0, masks.bitmask_x64(k => (first[k] ^ first[max(k - 1, 0)]) & mask != 0))
  for i in 1..plane.size / row_size {
    (before, row) = (rows.load(plane, i * row_size - 1), rows.load(plane, i * row_size))
    @bytes.store_le64(i * 8, masks.bitmask_x64(k => (row[k] ^ before[k]) & mask != 0))
  }

  bits.clear_spare_bits(edit @bytes, elements)
}
