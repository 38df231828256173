// What a block's body has to be, byte for byte, as a function of the block alone. The writer is
// proved to write this, and the reader to get the block back from it. Nothing here is built into
// the program.

import ./flags { flips, total }
import ./layout { Layout }
import ./positions
import ./regroup { plane_of }
import ./steps { is_field }

pub spec fn body(block: [u8], width: Int) -> [u8] {
  require width > 0

  from_position(block, width, 0)
}

// The planes from this byte position on, and then the trailing bytes.
pub spec fn from_position(block: [u8], width: Int, position: Int) -> [u8] {
  require width > 0, position >= 0
  decreases width - position

  if position >= width { return block[block.size - block.size % width..] }
  whole_or_split(plane_of(block, width, position)) + from_position(block, width, position + 1)
}

// Whether there are two whole records after the first `offset` bytes.
pub spec fn has_records(block: [u8], record_size: Int, offset: Int) -> Bool {
  0 <= offset < record_size and offset + 2 * record_size <= block.size
}

pub spec fn records(block: [u8], layout: Layout, offset: Int) -> [u8] {
  require has_records(block, layout.record_size, offset)

  end = offset + layout.record_size
  [u8(layout.record_size), u8(offset)]
    + block[..end]
    + from_field(block[offset..end], block[end..], layout, 0)
}

// The fields from this one on, of the records that come after the `first`, and then the trailing
// bytes.
pub spec fn from_field(first: [u8], rest: [u8], layout: Layout, index: Int) -> [u8] {
  require first.size == layout.record_size, index >= 0
  decreases layout.sizes.size - index

  claim result.size >= rest.size % first.size

  if index >= layout.sizes.size { return rest[rest.size - rest.size % first.size..] }
  field(first, rest, layout.start_of(index), layout.sizes[index])
    + from_field(first, rest, layout, index + 1)
}

pub spec fn field(first: [u8], rest: [u8], at: Int, size: Int) -> [u8] {
  require is_field(first, at, size), size <= 8

  smaller(
    [u8(size)] + from_byte(first, rest, at, size, false, 0),
    [u8(0xf0 + size)] + from_byte(first, rest, at, size, true, 0),
  )
}

// The planes of a field's values or steps, from this byte on.
pub spec fn from_byte(
  first: [u8],
  rest: [u8],
  at: Int,
  size: Int,
  has_steps: Bool,
  byte: Int,
) -> [u8] {
  require is_field(first, at, size), byte >= 0
  decreases size - byte

  if byte >= size { return [] }
  whole_or_split(field_plane(first, rest, at, size, has_steps, byte))
    + from_byte(first, rest, at, size, has_steps, byte + 1)
}

pub spec fn field_plane(
  first: [u8],
  rest: [u8],
  at: Int,
  size: Int,
  has_steps: Bool,
  byte: Int,
) -> [u8] {
  require is_field(first, at, size), 0 <= byte < size

  claim result.size == rest.size / first.size

  if has_steps {
    steps.step_plane(first, rest, at, size, byte)
  } else {
    plane_of(rest, first.size, at + byte)
  }
}

pub spec fn whole_or_split(plane: [u8]) -> [u8] {
  smaller(byte_plane(plane), [3] + from_bit(plane, 0))
}

// The bit planes from this bit on.
pub spec fn from_bit(plane: [u8], bit: Int) -> [u8] {
  require bit >= 0
  decreases 8 - bit

  if bit >= 8 { [] } else { bit_plane(plane, bit) + from_bit(plane, bit + 1) }
}

pub spec fn byte_plane(plane: [u8]) -> [u8] {
  opaque

  claim result.size > 0 and result[0] < 3

  smaller([0] + plane, by_changes(plane.first() else 0, flips(plane, 0xff)) + new_values(plane))
}

pub spec fn bit_plane(plane: [u8], bit: Int) -> [u8] {
  opaque

  require 0 <= bit < 8

  claim result.size > 0

  first = ((plane.first() else 0) >> bit) & 1
  raw = flags.packed(flags.bit_plane(plane, bit))
  smaller([0] + raw, by_changes(first, flips(plane, u8(1) << bit)))
}

// A constant plane, or a list of the places where it changes.
pub spec fn by_changes(first: u8, marked: [Bool]) -> [u8] {
  count = total(marked)
  if count == 0 { return [1, first] }
  [2, first, u8(count % 256), u8(count / 256 % 256)] + positions.encoded(marked)
}

// The plane's byte at each place where it changes.
pub spec fn new_values(plane: [u8]) -> [u8] {
  opaque

  claim result.size == total(flips(plane, 0xff))
  claim every i in 0..result.size { result[i] == plane[flags.nth(flips(plane, 0xff), i)] }

  marked = flips(plane, 0xff)
  range_list(0, total(marked)).map(index => plane.get(flags.nth(marked, index)) else 0)
}

// A tie goes to the first.
pub spec fn smaller(first: [u8], second: [u8]) -> [u8] {
  if second.size < first.size { second } else { first }
}
