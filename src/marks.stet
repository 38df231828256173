// Marks the elements at which a plane changes, and makes a plane again from its changes.

import masks
import ./bits
import ./census { Changes }
import ./flags { bit_at, is_set }
import ./regroup { max_size }
import ./rows { Row, row_size }

// Element i is bit i % 8 of byte i / 8. It's room that each plane uses again.
pub type Marks { pub readonly elements: Size = 0, pub readonly bytes: List<u8> }
  where elements <= max_size and bytes.size == max_size / 8

pub fn Marks.new() -> Marks { Marks { bytes: List.filled(max_size / 8, u8(0)) } }

// How many rows of `bytes` are in use. The last one's spare bits are zero.
pub fn Marks.rows(self) -> Int { (@elements + 8 * row_size - 1) / (8 * row_size) }

pub spec fn Marks.marked(self) -> [Bool] { flags.unpacked(@bytes)[..@elements] }

pub spec fn Marks.holds(self, marked: [Bool]) -> Bool {
  @marked() == marked
    and every i in 0..@rows() * 8 * row_size { bit_at(@bytes, i) == is_set(marked, i) }
}

// Marks each of the plane's bytes that differs from the one before it in a bit of `mask`.
pub simd fn Marks.find(edit self, plane: [u8], elements: Size, mask: u8) {
  require 0 < elements <= max_size, plane.size == rows.rounded_up(elements)

  claim @holds(flags.flips(plane[..elements], mask))

  spec marked = flags.flips(plane, mask)
  @elements = elements
  rows.store(edit @bytes, (@rows() - 1) * row_size, [0; row_size])

  // Nothing comes before the first element, so it's compared with itself.
  first = rows.load(plane, 0)
  bits.store_word(
    edit @bytes,
    0,
    masks.bitmask_x64(k => (first[k] ^ first[max(k - 1, 0)]) & mask != 0),
  )
  for i in 1..plane.size / row_size {
    invariant every j in 0..i * row_size { bit_at(@bytes, j) == marked[j] }
    invariant every j in plane.size..@rows() * 8 * row_size { not bit_at(@bytes, j) }

    (before, row) = (rows.load(plane, i * row_size - 1), rows.load(plane, i * row_size))
    bits.store_word(edit @bytes, i * 8, masks.bitmask_x64(k => (row[k] ^ before[k]) & mask != 0))
  }

  bits.clear_spare_bits(edit @bytes, elements)
}

// Counts the changes in a plane, where `census` counts them in a block that isn't regrouped.
pub simd fn count(plane: [u8], elements: Size) -> Changes {
  require 0 < elements <= max_size, plane.size == rows.rounded_up(elements)

  claim result.are_of(plane[..elements])
  claim never panics

  spec values = plane[..elements]
  var whole = 0, in_bit = [0; 8], previous = [plane[0]; row_size]
  for i in 0..plane.size / row_size {
    spec start = i * row_size

    invariant previous[row_size - 1] == plane[max(start - 1, 0)]
    invariant whole == flags.rank(flags.flips(values, 0xff), start)
    invariant every bit in 0..8 {
      in_bit[bit] == flags.rank(flags.flips(values, u8(1) << bit), start)
    }

    row = rows.load(plane, i * row_size)
    changed = flipped(row, rows.shifted(previous, row, 1))
    used = u64.max_value() >> max((i + 1) * row_size - elements, 0)
    whole += count_lanes(changed, 0xff, used, proof_only(values), proof_only(start))
    for bit in 0..8 {
      invariant every b in 0..8 {
        in_bit[b] == flags.rank(
          flags.flips(values, u8(1) << b),
          if b < bit { start + row_size } else { start },
        )
      }

      in_bit[bit] += count_lanes(changed, u8(1) << bit, used, proof_only(values), proof_only(start))
    }

    previous = row
  }

  prove every mask: u8 {
    flags.rank(flags.flips(values, mask), plane.size) == flags.total(flags.flips(values, mask))
  } by {
    flags.rank_is_within_total(flags.flips(values, mask), plane.size)
  }

  var changes = Changes { whole: u16(whole), bits: [0; 8] }
  for bit in 0..8 { changes.bits[bit] = u16(in_bit[bit]) }
  changes
}

// Whether the row has the bits that flip at each value from `start` on, in the lanes that are
// `used`.
spec fn has_flips(row: Row, used: u64, values: [u8], start: Int) -> Bool {
  start >= 0 and every k in 0..row_size {
    has_bit(used, k) == (start + k < values.size)
      and if start + k < values.size { row[k] == values[start + k] ^ values[max(start + k - 1, 0)] }
  }
}

// How many of the `used` lanes have a bit of `mask`.
inline fn count_lanes(
  row: Row,
  mask: u8,
  used: u64,
  values: ProofOnly<List<u8>>,
  start: ProofOnly<Int>,
) -> Int {
  proved require has_flips(row, used, values, start)

  spec marked = flags.flips(values, mask)
  claim result == flags.rank(marked, start + row_size) - flags.rank(marked, start)

  word = masks.bitmask_x64(k => row[k] & mask != 0) & used
  proof flags.word_gives_rank(marked, start, word, row_size)
  proof flags.ones_are_counted(word)
  word.count_ones()
}

// Takes whole rows in which each byte holds the bits that flip at that element, and turns them into
// the plane that starts from `first`. That's a running exclusive or.
pub simd fn apply_flips(edit plane: [u8], first: u8) {
  claim every i in 0..plane.size / row_size * row_size { plane[i] == first ^ running(old plane, i) }

  // `spans[n]` is the row before, with each byte covering the 2^n flips up to it.
  var spans = [[u8(0); row_size]; 6], values = [first; row_size]
  for i in 0..plane.size / row_size {
    spec start = i * row_size

    invariant every j in 0..plane.size {
      plane[j] == if j < start { first ^ running(old plane, j) } else { (old plane)[j] }
    }

    invariant every k in 0..row_size {
      values[k] == first ^ running(old plane, start - row_size + k)
    }

    var row = rows.load(plane, i * row_size)
    for n in 0..6 {
      invariant has_spans(row, old plane, start, 1 << n)
      invariant every m in 0..6 {
        has_spans(spans[m], old plane, if m < n { start } else { start - row_size }, 1 << m)
      }

      earlier = rows.shifted(spans[n], row, 1 << n)
      spans[n] = row
      row = flipped(row, earlier)
      proof spans_join(spans[n], earlier, row, old plane, start, 1 << n)
    }

    values = flipped(values, row)
    prove every k in 0..row_size { values[k] == first ^ running(old plane, start + k) }
    rows.store(edit plane, i * row_size, values)
  }
}

// The exclusive or of the flips up to and including the one at `last`.
pub spec fn running(flips: [u8], last: Int) -> u8 {
  decreases last + 1

  if last < 0 { 0 } else { running(flips, last - 1) ^ (flips.get(last) else 0) }
}

// Whether each byte of the row that begins at `start` covers the `span` flips up to it.
spec fn has_spans(row: Row, flips: [u8], start: Int, span: Int) -> Bool {
  every k in 0..row_size {
    row[k] == running(flips, start + k) ^ running(flips, start + k - span)
  }
}

proof fn spans_join(row: Row, earlier: Row, both: Row, flips: [u8], start: Int, span: Int) {
  require has_spans(row, flips, start, span), has_spans(earlier, flips, start - span, span)
  require every k in 0..row_size { both[k] == row[k] ^ earlier[k] }

  claim has_spans(both, flips, start, 2 * span)
}

inline fn flipped(row: Row, flips: Row) -> Row {
  claim every k in 0..row_size { result[k] == row[k] ^ flips[k] }

  var both = [u8(0); row_size]
  for k in 0..row_size { both[k] = row[k] ^ flips[k] }
  both
}
