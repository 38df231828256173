// Takes bit planes out of a byte plane, and puts them back. In a bit plane, element i is bit i % 8
// of byte i / 8.

import masks
import ./flags { bit_at }
import ./rows { row_size }

pub type Bit = Int where 0 <= it < 8

// Writes one bit of each of the plane's bytes, as whole words whose spare bits are zero.
pub simd fn pack(plane: [u8], elements: Size, bit: Bit, edit out: [u8]) {
  require plane.size == rows.rounded_up(elements), out.size >= plane.size / 8

  claim out[..(elements + 7) / 8] == flags.packed(flags.bit_plane(plane[..elements], bit))

  mask = u8(1) << bit
  for i in 0..plane.size / row_size {
    invariant every j in 0..i * row_size { bit_at(out, j) == ((plane[j] >> bit) & 1 == 1) }

    row = rows.load(plane, i * row_size)
    store_word(edit out, i * 8, masks.bitmask_x64(k => row[k] & mask != 0))
  }

  clear_spare_bits(edit out, elements)
  proof flags.is_packed(out[..(elements + 7) / 8], flags.bit_plane(plane[..elements], bit))
}

// Replaces the 64 bits that start at byte `at`.
pub inline fn store_word(edit bits: [u8], at: Int, word: u64) {
  require 0 <= at <= bits.size - 8

  claim every i in 0..8 * bits.size {
    bit_at(bits, i)
      == if 8 * at <= i < 8 * at + 64 {
        (word >> (i - 8 * at)) & 1 == 1
      } else {
        bit_at(old bits, i)
      }
  }

  bits.store_le64(at, word)
}

// Clears the bits from `elements` to the end of their word.
pub inline fn clear_spare_bits(edit bits: [u8], elements: Size) {
  require bits.size >= rows.rounded_up(elements) / 8

  claim every i in 0..8 * bits.size {
    bit_at(bits, i) == (bit_at(old bits, i) and not (elements <= i < (elements + 63) / 64 * 64))
  }

  if elements % 64 != 0 {
    at = elements / 64 * 8
    proof flags.word_has_bits(bits, at)
    store_word(edit bits, at, bits.load_le64(at) & ((u64(1) << (elements % 64)) - 1))
  }
}

// Sets one bit in each of the plane's bytes whose element is set in `packed`. On zeros, that undoes
// `pack`.
pub simd fn merge(packed: [u8], bit: Bit, edit plane: [u8]) {
  require packed.size <= plane.size / 8

  claim has_merged(plane, old plane, packed, bit, 8 * packed.size)

  mask = u8(1) << bit
  for i in 0..packed.size / 8 {
    invariant has_merged(plane, old plane, packed, bit, i * row_size)

    word = packed.load_le64(i * 8)
    proof flags.word_has_bits(packed, i * 8)
    var row = rows.load(plane, i * row_size)
    for k in 0..row_size {
      row[k] |= if (word >> k) & 1 != 0 { mask } else { 0 }
    }

    rows.store(edit plane, i * row_size, row)
  }

  for at in packed.size / 8 * row_size..packed.size * 8 {
    plane[at] |= ((packed[at / 8] >> (at % 8)) & 1) << bit
  }
}

// Whether the bit has been set in the first `count` bytes, and nothing else has changed.
pub spec fn has_merged(plane: [u8], before: [u8], packed: [u8], bit: Bit, count: Int) -> Bool {
  plane.size == before.size and every i in 0..plane.size {
    plane[i] == if i < count and bit_at(packed, i) { before[i] | (u8(1) << bit) } else { before[i] }
  }
}
