// Counts how often each byte plane and bit plane of a block changes, without regrouping the block.
// A plane changes wherever a byte differs from the one that's an element's width before it.

import ./regroup { Width }

// The changes at one byte position of the elements: in the whole byte, and in each of its bits.
pub data Changes { whole: u16, bits: [u16; 8] }

// A row is three vectors. Every width divides it, so each of its columns stays in one plane.
const lanes = 32
const row_size = 3 * lanes

// Bits are first counted in nibbles, which hold no more than this.
const rows_per_batch = 15

// For each column, rows 0 to 7 count the changes in those bits, and row 8 those in the whole byte.
type Tally = [[u16; row_size]; 9]

// Returns the changes at each byte position.
pub fn count(elements: [u8], width: Width) -> List<Changes> {
  require elements.size % width.bytes == 0, elements.size <= u16.max_value()

  size = max(elements.size - width.bytes, 0)
  (before, after) = (elements.first_items(size), elements.last_items(size))
  in_rows = size / row_size * row_size
  var tally: Tally = [[0; row_size]; 9]
  tally_rows(before[..in_rows], after[..in_rows], edit tally)
  tally_rows(padded_row(before[in_rows..]), padded_row(after[in_rows..]), edit tally)

  List.filled_by(width.bytes, position => {
    var sums = [u16(0); 9]
    for column in position..row_size by width.bytes {
      for kind in 0..9 { sums[kind] += tally[kind][column] }
    }

    var bits = [u16(0); 8]
    bits[..].copy_from(sums[..8])
    Changes { whole: sums[8], bits }
  })
}

fn padded_row(bytes: [u8]) -> [u8; row_size] {
  require bytes.size <= row_size

  var row = [u8(0); row_size]
  row[..bytes.size].copy_from(bytes)
  row
}

// No sum here really wraps, since a column has fewer than 700 rows. Guards would slow the loop.
simd fn tally_rows(before: [u8], after: [u8], edit tally: Tally) {
  require before.size == after.size, before.size <= u16.max_value()

  rows = before.size / row_size
  for first in 0..rows by rows_per_batch {
    for column in 0..row_size by lanes {
      // The low nibbles of `nibbles[bit]` count that bit, and the high ones count bit + 4.
      var nibbles = [[u8(0); lanes]; 4], whole = [u8(0); lanes]
      for row in first..min(first + rows_per_batch, rows) {
        at = row * row_size + column
        var flipped = [u8(0); lanes]
        for k in 0..lanes { flipped[k] = before[at + k] ^ after[at + k] }
        for k in 0..lanes { whole[k] +%= min(flipped[k], 1) }
        for bit in 0..4 {
          for k in 0..lanes { nibbles[bit][k] +%= (flipped[k] >> bit) & 0x11 }
        }
      }

      for bit in 0..4 {
        for k in 0..lanes { tally[bit][column + k] +%= u16(nibbles[bit][k] & 0xf) }
        for k in 0..lanes { tally[bit + 4][column + k] +%= u16(nibbles[bit][k] >> 4) }
      }

      for k in 0..lanes { tally[8][column + k] +%= u16(whole[k]) }
    }
  }
}
