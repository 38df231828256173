// Takes bit planes out of a byte plane. In a bit plane, element i is bit i % 8 of byte i / 8.

import masks
import ./rows { row_size }

pub type Bit = Int where 0 <= it < 8

// Writes one bit of each of the plane's bytes, as whole words whose spare bits are zero.
pub simd fn pack(plane: [u8], elements: Size, bit: Bit, edit out: [u8]) {
  require plane.size == rows.rounded_up(elements), out.size >= plane.size / 8

  mask = u8(1) << bit
  for i in 0..plane.size / row_size {
    row = rows.load(plane, i * row_size)
    out.store_le64(i * 8, masks.bitmask_x64(k => row[k] & mask != 0))
  }

  clear_spare_bits(edit out, elements)
}

// Clears the bits from `elements` to the end of their word.
pub inline fn clear_spare_bits(edit bits: [u8], elements: Size) {
  if elements % 64 != 0 {
    at = elements / 64 * 8
    bits.store_le64(at, bits.load_le64(at) & ((u64(1) << (elements % 64)) - 1))
  }
}
