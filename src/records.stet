// Writes and reads the body of a block that's kept as records:
//
//   1 byte   the size of a record
//   1 byte   the *offset*, which is how many bytes come before the block's first whole record
//            those bytes and that record, unchanged
//   then for each field of the remaining records
//   1 byte   its size, plus `steps_mark` if it's kept as its steps
//            the planes of its values or steps, as body.stet has them for elements of that size
//   and last, any trailing bytes that don't make a whole record.

import cursor { Cursor }
import ./body { BadPlanes, Position }
import ./census { Changes }
import ./columns
import ./layout { FieldSize, Layout, RecordSize, max_field_size }
import ./marks { Marks }
import ./plan
import ./positions { overrun }
import ./regroup { max_size }
import ./steps

// A field of zeros is restored the same from values and from steps, so the checksum wouldn't notice
// if one flipped bit could turn one into the other.
const steps_mark: u8 = 0xf0

// A field as it's written. It has the planes of each of its bytes.
pub data Field { size: FieldSize, has_steps: Bool, positions: List<Position> }

// `leading` ends with the first whole record, and `elements` more of them are in the fields.
pub type Body {
  pub readonly record_size: RecordSize,
  pub readonly leading: [u8],
  pub readonly elements: u16,
  pub readonly fields: List<Field>,
  pub readonly trailing: [u8],
}

// Room to work on a block, which is made once and used for many.
pub type Room {
  regrouper: columns.Room,
  stepper: steps.Room,
  marks: Marks,
  values: List<List<u8>> = [],
  steps: List<List<u8>> = [],
}

pub fn Room.new() -> Room {
  Room { regrouper: columns.Room.new(), stepper: steps.Room.new(), marks: Marks.new() }
}

// Writes the body at the start of `out` and returns its size, or none if the block lacks two whole
// records or wouldn't get smaller. Either way, it may overwrite any of `out`.
pub fn write(
  original: [u8],
  layout: Layout,
  offset: Size,
  edit room: Room,
  edit out: [u8],
) -> Int? {
  require original.size <= max_size, out.size >= original.size + overrun
  require offset < layout.record_size

  record_size = layout.record_size
  if original.size < offset + 2 * record_size { return none }

  (leading, rest) = (original[..offset + record_size], original[offset + record_size..])
  elements = u16(rest.size / record_size)
  trailing = rest[rest.size - rest.size % record_size..]
  out[..2].copy_from([u8(record_size), u8(offset)])
  out[2..2 + leading.size].copy_from(leading)

  room.regrouper.split(rest, record_size, edit room.values)
  columns.resize(edit room.steps, record_size, elements)
  var end = 2 + leading.size, at = 0
  for size in layout.sizes {
    room.stepper.find(leading[offset..], room.values, at, size, edit room.steps)
    as_values = price(room.values, at, size, elements)
    as_steps = price(room.steps, at, size, elements)
    field_end = end + 1 + min(as_values.size, as_steps.size)
    if field_end + trailing.size >= original.size { return none }

    if as_steps.size < as_values.size {
      out[end] = u8(size) | steps_mark
      write_planes(room.steps, at, size, elements, as_steps, edit room.marks, edit out[end + 1..])
    } else {
      out[end] = u8(size)
      write_planes(room.values, at, size, elements, as_values, edit room.marks, edit out[end + 1..])
    }

    (end, at) = (field_end, at + size)
  }

  out[end..end + trailing.size].copy_from(trailing)
  end + trailing.size
}

// The changes in each of a field's planes, and how many bytes those planes take.
data Price { changes: [Changes; max_field_size], size: Int = 0 }

fn price(planes: [List<u8>], at: Size, size: FieldSize, elements: u16) -> Price {
  var found = Price { changes: [Changes { whole: 0, bits: [0; 8] }; max_field_size] }
  for byte in 0..size {
    found.changes[byte] = marks.count(planes[at + byte], elements)
    found.size += plan.position_size(elements, found.changes[byte])
  }

  found
}

fn write_planes(
  planes: [List<u8>],
  at: Size,
  size: FieldSize,
  elements: u16,
  priced: Price,
  edit found: Marks,
  edit out: [u8],
) {
  var end = 0
  for byte in 0..size {
    changes = priced.changes[byte]
    end += body.write_position(planes[at + byte], elements, changes, edit found, edit out[end..])
  }
}

// Finds the planes. Their lists of changes are only checked by `restore`.
pub fn read(bytes: [u8], original_size: u16) -> Body {
  [size_byte, offset, ..] = bytes else fail BadPlanes {}
  record_size = RecordSize.of(size_byte) else fail BadPlanes {}
  leading_size = Int(offset) + record_size
  if offset >= record_size or leading_size + record_size > original_size { fail BadPlanes {} }

  elements = u16((original_size - leading_size) / record_size)
  var input = cursor.new(bytes[2..]), fields = List<Field>(), at = 0
  leading = input.bytes(leading_size) catch _ { fail BadPlanes {} }
  while at < record_size {
    field = read_field(edit input, elements) catch _ { fail BadPlanes {} }
    at += field.size
    fields.push(field)
  }

  trailing_size = (original_size - leading_size) % record_size
  if at != record_size or input.remaining() != trailing_size { fail BadPlanes {} }
  Body { record_size, leading, elements, fields, trailing: input.rest }
}

fn read_field(edit input: Cursor, elements: u16) -> Field {
  tag = input.u8()
  has_steps = tag >= steps_mark
  size = FieldSize.of(if has_steps { tag - steps_mark } else { tag }) else fail BadPlanes {}
  var found = List<Position>()
  for _ in 0..size { found.push(body.read_position(edit input, elements)) }
  Field { size, has_steps, positions: found }
}

pub fn Body.original_size(self) -> Int {
  @leading.size + Int(@elements) * @record_size + @trailing.size
}

// What the room held doesn't matter.
pub fn Body.restore(self, edit room: Room, edit original: [u8]) {
  require original.size == @original_size(), original.size <= max_size

  columns.resize(edit room.values, @record_size, @elements)
  columns.resize(edit room.steps, @record_size, @elements)
  first = @leading[@leading.size - @record_size..]
  var at = 0
  for field in @fields {
    if field.has_steps {
      field.restore(at, @elements, edit room.steps)
      room.stepper.undo(first, room.steps, at, field.size, edit room.values)
    } else {
      field.restore(at, @elements, edit room.values)
    }

    at += field.size
  }

  original[..@leading.size].copy_from(@leading)
  room.regrouper.join(room.values, @record_size, edit original[@leading.size..])
  original[original.size - @trailing.size..].copy_from(@trailing)
}

fn Field.restore(self, at: Size, elements: u16, edit planes: [List<u8>]) {
  for byte, position in @positions { position.restore(elements, edit planes[at + byte]) }
}
