// Takes bit planes out of a byte plane, and puts them back. In a bit plane, element i is bit i % 8
// of byte i / 8.

import masks
import ./rows { row_size }

pub type Bit = Int where 0 <= it < 8

// Writes one bit of each of the plane's bytes, as whole words whose spare bits are zero.
pub simd fn pack(plane: [u8], elements: Size, bit: Bit, edit out: [u8]) {
  require plane.size == rows.rounded_up(elements), out.size >= plane.size / 8

  mask = u8(1) << bit
  for i in 0..plane.size / row_size {
    row = rows.load(plane, i * row_size)
    out.store_le64(i * 8, masks.bitmask_x64(k => row[k] & mask != 0))
  }

  clear_spare_bits(edit out, elements)
}

// Clears the bits from `elements` to the end of their word.
pub inline fn clear_spare_bits(edit bits: [u8], elements: Size) {
  if elements % 64 != 0 {
    at = elements / 64 * 8
    bits.store_le64(at, bits.load_le64(at) & ((u64(1) << (elements % 64)) - 1))
  }
}

// Sets one bit in each of the plane's bytes whose element is set in `packed`. On zeros, that undoes
// `pack`.
pub simd fn merge(packed: [u8], bit: Bit, edit plane: [u8]) {
  require packed.size <= plane.size / 8

  mask = u8(1) << bit
  for i in 0..packed.size / 8 {
    word = packed.load_le64(i * 8)
    var row = rows.load(plane, i * row_size)
    for k in 0..row_size {
      row[k] |= if (word >> k) & 1 != 0 { mask } else { 0 }
    }

    rows.store(edit plane, i * row_size, row)
  }

  for at in packed.size / 8 * row_size..packed.size * 8 {
    plane[at] |= ((packed[at / 8] >> (at % 8)) & 1) << bit
  }
}
