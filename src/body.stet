// Writes and reads the body of a block that's kept as planes.
//
// For each byte position of the elements, there's either one byte plane, or the tag 3 and then
// eight bit planes, lowest first. A plane starts with a tag for its `plan.Form`. After the planes
// come any trailing bytes that don't make a whole element.

import cursor { Cursor }
import ./bitmap { Bitmap }
import ./plan { Arrangement, Unit }
import ./positions
import ./regroup { Planes, Width }

const raw_tag = 0
const constant_tag = 1
const changes_tag = 2
const split_tag = 3

pub type BadPlanes {}

// A plane as it's written. A bit plane's list of changes has no `values`.
pub type Plane = raw([u8]) | constant(u8) | changes(ChangeList)
pub data ChangeList { first: u8, count: u16, positions: [u8], values: [u8] }

// The planes for one byte position.
pub type Position = whole(Plane) | split(List<Plane>)

pub type Body {
  pub readonly width: Width,
  pub readonly elements: u16,
  pub readonly positions: List<Position>,
  pub readonly trailing: [u8],
}
  claim @positions.size == @width.bytes and @trailing.size < @width.bytes
  claim every position in @positions { position_fits(position, @elements) }

// Whether the planes have the right sizes for that many elements.
spec fn position_fits(position: Position, elements: u16) -> Bool {
  match position {
    :whole(plane) => plane_fits(plane, :byte, elements)
    :split(bits) => bits.size == 8 and every plane in bits { plane_fits(plane, :bit, elements) }
  }
}

spec fn plane_fits(plane: Plane, unit: Unit, elements: u16) -> Bool {
  match plane {
    :raw(values) => values.size == if unit is :byte { elements } else { (elements + 7) / 8 }
    :constant(_) => true
    :changes(list) => list.positions.size == positions.list_size(elements, list.count)
      and (unit is :bit or list.values.size == list.count)
  }
}

// The bytes that it takes in the body, with its tag.
pub fn Plane.size(self) -> Int {
  match self {
    :raw(values) => 1 + values.size
    :constant(_) => 2
    :changes(list) => 4 + list.positions.size + list.values.size
  }
}

pub fn write(original: [u8], arrangement: Arrangement) -> List<u8> {
  require original.size <= regroup.max_size

  elements = u16(original.size / arrangement.width.bytes)
  end = Int(elements) * arrangement.width.bytes
  var planes = Planes.new()
  planes.split(original, arrangement.width)
  var out = List<u8>()
  out.reserve(arrangement.size)
  for position, changes in arrangement.changes {
    bytes = planes.plane(arrangement.width, position, elements)[..elements]
    if plan.splits_into_bits(elements, changes) {
      out.push(split_tag)
      for bit in 0..8 { write_bit_plane(bytes, bit, changes.bits[bit], edit out) }
    } else {
      write_byte_plane(bytes, changes.whole, edit out)
    }
  }

  out.extend(original[end..])
  if out.size != arrangement.size { panic("a block isn't the size that was planned") }
  out
}

fn write_byte_plane(bytes: [u8], changes: u16, edit out: List<u8>) {
  match plan.smallest_form(:byte, u16(bytes.size), changes) {
    :raw => {
      out.push(raw_tag)
      out.extend(bytes)
    }
    :constant => out.extend([constant_tag, bytes[0]])
    :changes => {
      out.extend([changes_tag, bytes[0]])
      out.put_le16(changes)
      var values = List.filled(changes, u8(0))
      positions.write(bitmap.byte_changes(bytes), changes, edit out, (index, position) => {
        values[index] = bytes[position]
      })

      out.extend(values)
    }
  }
}

fn write_bit_plane(bytes: [u8], bit: bitmap.Bit, changes: u16, edit out: List<u8>) {
  first = (bytes[0] >> bit) & 1
  match plan.smallest_form(:bit, u16(bytes.size), changes) {
    :raw => {
      out.push(raw_tag)
      bitmap.bit_plane(bytes, bit).write(edit out)
    }
    :constant => out.extend([constant_tag, first])
    :changes => {
      out.extend([changes_tag, first])
      out.put_le16(changes)
      positions.write(bitmap.bit_plane(bytes, bit).changes(), changes, edit out, (_, _) => {})
    }
  }
}

// Finds the planes. Their lists of changes are only checked by `restore`.
pub fn read(bytes: [u8], width: Width, original_size: u16) -> Body {
  elements = u16(original_size / width.bytes)
  var input = cursor.new(bytes), found = List<Position>()
  for _ in 0..width.bytes {
    found.push(read_position(edit input, elements) catch _ { fail BadPlanes {} })
  }

  if input.remaining() != original_size % width.bytes { fail BadPlanes {} }
  Body { width, elements, positions: found, trailing: input.rest }
}

fn read_position(edit input: Cursor, elements: u16) -> Position {
  claim if succeeds { position_fits(result, elements) }

  tag = input.u8()
  if tag != split_tag { return :whole(read_plane(edit input, tag, :byte, elements)) }

  var bits = List<Plane>()
  for _ in 0..8 {
    bit_tag = input.u8()
    bits.push(read_plane(edit input, bit_tag, :bit, elements))
  }

  :split(bits)
}

fn read_plane(edit input: Cursor, tag: u8, unit: Unit, elements: u16) -> Plane {
  claim if succeeds { plane_fits(result, unit, elements) }

  if tag == raw_tag {
    return :raw(input.bytes(if unit is :byte { elements } else { (Int(elements) + 7) / 8 }))
  }

  first = input.u8()
  if unit is :bit and first > 1 { fail BadPlanes {} }
  if tag == constant_tag { return :constant(first) }
  if tag != changes_tag { fail BadPlanes {} }

  count = input.le16()
  list = input.bytes(positions.list_size(elements, count))
  values = input.bytes(if unit is :byte { count } else { 0 })
  :changes(ChangeList { first, count, positions: list, values })
}

pub fn Body.restore(self) -> List<u8> {
  var planes = Planes.new()
  for index, position in @positions {
    restore_position(position, edit planes.plane(@width, index, @elements)[..@elements]) catch _ {
      fail BadPlanes {}
    }
  }

  end = Int(@elements) * @width.bytes
  var original = List.filled(end + @trailing.size, u8(0))
  planes.join(@width, edit original[..end])
  original[end..].copy_from(@trailing)
  original
}

// `bytes` starts as zeros.
fn restore_position(position: Position, edit bytes: [u8]) {
  proved require bytes.size <= u16.max_value() and position_fits(position, u16(bytes.size))

  match position {
    :whole(plane) => restore_byte_plane(plane, edit bytes)
    :split(planes) => for bit, plane in planes {
      restore_bit_plane(plane, u16(bytes.size)).merge_into(edit bytes, bit)
    }
  }
}

fn restore_byte_plane(plane: Plane, edit bytes: [u8]) {
  proved require bytes.size <= u16.max_value() and plane_fits(plane, :byte, u16(bytes.size))

  match plane {
    :raw(values) => bytes.copy_from(values)
    :constant(value) => bytes.fill(value)
    :changes(list) => {
      var start = 0, value = list.first
      positions.read(list.positions, u16(bytes.size), list.count, (index, position) => {
        fill_run(edit bytes, start, position, value)
        (start, value) = (position, list.values[index])
      })

      bytes[start..].fill(value)
    }
  }
}

// Fills from `start` to `end`, and maybe a little further, where a later run will overwrite it. For
// a short run, one vector store is several times quicker than an exact fill.
inline fn fill_run(edit bytes: [u8], start: Int, end: Int, value: u8) {
  require 0 <= start <= end <= bytes.size

  if end - start <= 16 and start + 16 <= bytes.size {
    bytes[start..start + 16].copy_from([value; 16])
  } else {
    bytes[start..end].fill(value)
  }
}

fn restore_bit_plane(plane: Plane, elements: u16) -> Bitmap {
  proved require plane_fits(plane, :bit, elements)
  claim if succeeds { result.size == elements }

  match plane {
    :raw(bits) => Bitmap.from_bytes(bits, elements)
    :constant(value) => Bitmap.filled(elements, value == 1)
    :changes(list) => {
      var marks = Bitmap.filled(elements, false)
      positions.read(list.positions, elements, list.count, (_, position) => marks.set(position))
      Bitmap.from_changes(marks, list.first == 1)
    }
  }
}
