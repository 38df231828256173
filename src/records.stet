// Writes and reads the body of a block that's kept as records:
//
//   1 byte   the size of a record
//   1 byte   the *offset*, which is how many bytes come before the block's first whole record
//            those bytes and that record, unchanged
//   then for each field of the remaining records
//   1 byte   its size, plus `steps_mark` if it's kept as its steps
//            the planes of its values or steps, as body.stet has them for elements of that size
//   and last, any trailing bytes that don't make a whole record.

part proofs/records

import cursor { Cursor }
import ./body { BadPlanes, Position }
import ./census { Changes }
import ./columns
import ./format
import ./layout { FieldSize, Layout, RecordSize, max_field_size }
import ./marks { Marks }
import ./plan
import ./positions { overrun }
import ./regroup { max_size }
import ./steps { is_field }

// A field of zeros is restored the same from values and from steps, so the checksum wouldn't notice
// if one flipped bit could turn one into the other.
const steps_mark: u8 = 0xf0

// A field as it's written. It begins at `at` in the record, and has planes for each of its bytes.
pub data Field { at: Size, size: FieldSize, has_steps: Bool, positions: List<Position> }

pub spec fn Field.fits(self, elements: u16) -> Bool {
  @positions.size == @size
    and every position in @positions { body.position_fits(position, elements) }
}

// The bytes that it takes in the body.
pub spec fn Field.written_size(self) -> Int { 1 + @positions.sum(each => each.written_size()) }

// `leading` ends with the first whole record, and `elements` more of them are in the fields.
pub type Body {
  pub readonly record_size: RecordSize,
  pub readonly leading: [u8],
  pub readonly elements: u16,
  pub readonly fields: List<Field>,
  pub readonly trailing: [u8],
}
  claim @leading.size >= @record_size and @trailing.size < @record_size
  claim are_in_order(@fields, @record_size, @elements)
  claim end_of(@fields, @fields.size) == @record_size
  claim @fields.sum(field => Int(field.size)) == @record_size

pub spec fn Body.written_size(self) -> Int {
  2 + @leading.size + @fields.sum(field => field.written_size()) + @trailing.size
}

// Whether these are the records of that block.
pub spec fn Body.holds(self, block: [u8]) -> Bool {
  block.size == @leading.size + @elements * @record_size + @trailing.size
    and @leading == block[..@leading.size]
    and @trailing == block[block.size - @trailing.size..]
    and every index in 0..@fields.size {
      @fields[index].holds(@leading[@leading.size - @record_size..], block[@leading.size..])
    }
}

// Whether the bytes are the block's body for some list of fields, which they say themselves.
pub spec fn is_body_of(bytes: [u8], block: [u8]) -> Bool {
  if bytes.size < 2 or not format.has_records(block, bytes[0], bytes[1]) { return false }

  end = Int(bytes[0]) + bytes[1]
  2 + end <= bytes.size
    and bytes[2..2 + end] == block[..end]
    and are_fields(bytes[2 + end..], block[bytes[1]..end], block[end..], 0)
}

// Room to work on a block, which is made once and used for many.
pub type Room {
  regrouper: columns.Room,
  stepper: steps.Room,
  marks: Marks,
  values: List<List<u8>> = [],
  steps: List<List<u8>> = [],
}

pub fn Room.new() -> Room {
  Room { regrouper: columns.Room.new(), stepper: steps.Room.new(), marks: Marks.new() }
}

// Writes the body at the start of `out` and returns its size, or none if the block lacks two whole
// records or wouldn't get smaller. Either way, it may overwrite any of `out`.
pub fn write(
  original: [u8],
  layout: Layout,
  offset: Size,
  edit room: Room,
  edit out: [u8],
) -> Int? {
  require original.size <= max_size, out.size >= original.size + overrun
  require offset < layout.record_size

  claim (result is not none)
    == (format.has_records(original, layout.record_size, offset)
      and format.records(original, layout, offset).size < original.size)
  claim if result is some(size) {
    0 <= size < original.size
      and out[..size] == format.records(original, layout, offset)
      and is_body_of(out[..size], original)
  }

  claim never panics

  record_size = layout.record_size
  if original.size < offset + 2 * record_size { return none }

  (leading, rest) = (original[..offset + record_size], original[offset + record_size..])
  elements = u16(rest.size / record_size)
  trailing = rest[rest.size - rest.size % record_size..]
  out[..2].copy_from([u8(record_size), u8(offset)])
  out[2..2 + leading.size].copy_from(leading)

  room.regrouper.split(rest, record_size, edit room.values)
  columns.resize(edit room.steps, record_size, elements)
  first = original[offset..offset + record_size]
  spec expected = format.records(original, layout, offset)
  var end = 2 + leading.size, at = 0
  for index, size in layout.sizes {
    invariant at == layout.start_of(index) and (index == 0 or end + trailing.size < original.size)
    invariant 0 <= end <= out.size
      and out[..end] + format.from_field(first, rest, layout, index) == expected

    room.stepper.find(first, proof_only(rest), room.values, at, size, edit room.steps)
    as_values = price(room.values, at, size, elements)
    as_steps = price(room.steps, at, size, elements)
    proof planes_are_the_format(room.values, first, rest, at, size, false, 0)
    proof planes_are_the_format(room.steps, first, rest, at, size, true, 0)
    prove format.field(first, rest, at, size).size == 1 + min(as_values.size, as_steps.size)
    field_end = end + 1 + min(as_values.size, as_steps.size)
    if field_end + trailing.size >= original.size { return none }

    if as_steps.size < as_values.size {
      out[end] = steps_mark + u8(size)
      write_planes(room.steps, at, size, elements, as_steps, edit room.marks, edit out[end + 1..])
    } else {
      out[end] = u8(size)
      write_planes(room.values, at, size, elements, as_values, edit room.marks, edit out[end + 1..])
    }

    (end, at) = (field_end, at + size)
  }

  out[end..end + trailing.size].copy_from(trailing)
  prove out[..end + trailing.size] == expected
  proof format_is_a_body(original, layout, offset)
  end + trailing.size
}

// The changes in each of a field's planes, and how many bytes those planes take.
data Price { changes: [Changes; max_field_size], size: Int = 0 }

fn price(planes: [List<u8>], at: Size, size: FieldSize, elements: u16) -> Price {
  proved require at + size <= planes.size and 0 < elements <= max_size
  proved require columns.are_sized(planes, planes.size, elements)

  claim result.has_changes(planes, at, elements, size)
  claim result.size == written_planes(planes, at, elements, 0, size).size and result.size < 1 << 32
  claim never panics

  var found = Price { changes: [Changes { whole: 0, bits: [0; 8] }; max_field_size] }
  for byte in 0..size {
    invariant found.has_changes(planes, at, elements, byte) and 0 <= found.size <= byte << 20
    invariant found.size + written_planes(planes, at, elements, byte, size).size
      == written_planes(planes, at, elements, 0, size).size

    found.changes[byte] = marks.count(planes[at + byte], elements)
    proof plan.plane_is_priced(found.changes[byte], planes[at + byte][..elements])
    found.size += plan.position_size(elements, found.changes[byte])
  }

  found
}

fn write_planes(
  planes: [List<u8>],
  at: Size,
  size: FieldSize,
  elements: u16,
  priced: Price,
  edit found: Marks,
  edit out: [u8],
) {
  proved require at + size <= planes.size and elements <= max_size
  proved require columns.are_sized(planes, planes.size, elements)
  proved require priced.has_changes(planes, at, elements, size)

  spec expected = written_planes(planes, at, elements, 0, size)
  proved require out.size >= expected.size + overrun

  claim out[..expected.size] == expected
  claim never panics

  var end = 0
  for byte in 0..size {
    invariant 0 <= end <= expected.size
      and out[..end] + written_planes(planes, at, elements, byte, size) == expected

    changes = priced.changes[byte]
    end += body.write_position(planes[at + byte], elements, changes, edit found, edit out[end..])
  }
}

// Finds the planes. Their lists of changes are only checked by `restore`.
pub fn read(bytes: [u8], original_size: u16) -> Body {
  claim every block: List<u8> {
    if block.size == original_size and is_body_of(bytes, block) { succeeds and result.holds(block) }
  }

  claim if succeeds {
    result.original_size() == original_size and result.written_size() == bytes.size
  }

  claim never panics

  [size_byte, offset, ..] = bytes else fail BadPlanes {}
  record_size = RecordSize.of(size_byte) else fail BadPlanes {}
  leading_size = Int(offset) + record_size
  if offset >= record_size or leading_size + record_size > original_size { fail BadPlanes {} }

  elements = u16((original_size - leading_size) / record_size)
  var input = cursor.new(bytes[2..]), fields = List<Field>(), at = 0
  leading = input.bytes(leading_size) catch _ { fail BadPlanes {} }
  spec first = leading[offset..]
  while at < record_size {
    // Every byte so far belongs to one part of the body, which is what the chart relies on.
    invariant 2 + leading_size + fields.sum(field => field.written_size()) + input.rest.size
      == bytes.size

    invariant 0 <= at <= record_size and at == end_of(fields, fields.size)
    invariant every block: List<u8> {
      if block.size == original_size and is_body_of(bytes, block) {
        are_fields(input.rest, first, block[leading_size..], at)
          and every index in 0..fields.size { fields[index].holds(first, block[leading_size..]) }
      }
    }

    decreases record_size - at

    field = read_field(edit input, proof_only(first), at, elements) catch _ { fail BadPlanes {} }
    at += field.size
    if at > record_size { fail BadPlanes {} }
    fields.push(field)
  }

  trailing_size = (original_size - leading_size) % record_size
  if input.remaining() != trailing_size { fail BadPlanes {} }
  Body { record_size, leading, elements, fields, trailing: input.rest }
}

// `first` is the first whole record.
fn read_field(edit input: Cursor, first: ProofOnly<List<u8>>, at: Size, elements: u16) -> Field {
  spec start = old input.rest
  claim if succeeds { result.at == at and result.fits(elements) }
  claim if succeeds { result.written_size() + input.rest.size == start.size }
  claim every rest: List<u8> {
    if starts_with_field(start, first, rest, at) and rest.size / first.size == elements {
      succeeds
        and result.size == size_in(start)
        and result.holds(first, rest)
        and input.rest == start[format.field(first, rest, at, size_in(start)).size..]
    }
  }

  claim never panics

  tag = input.u8()
  has_steps = tag >= steps_mark
  size = FieldSize.of(if has_steps { tag - steps_mark } else { tag }) else fail BadPlanes {}
  var found = List<Position>()
  for byte in 0..size {
    invariant found.size == byte
      and every position in found { body.position_fits(position, elements) }
    invariant 1 + found.sum(each => each.written_size()) + input.rest.size == start.size
    invariant every rest: List<u8> {
      if starts_with_field(start, first, rest, at) and rest.size / first.size == elements {
        hold_planes(found, first, rest, at, size, has_steps)
          and input.rest
            == format.from_byte(first, rest, at, size, has_steps, byte)
              + start[format.field(first, rest, at, size).size..]
      }
    }

    found.push(body.read_position(edit input, elements))
  }

  Field { at, size, has_steps, positions: found }
}

pub fn Body.original_size(self) -> Int {
  @leading.size + Int(@elements) * @record_size + @trailing.size
}

// What the room held doesn't matter.
pub fn Body.restore(self, edit room: Room, edit original: [u8]) {
  require original.size == @original_size(), original.size <= max_size

  claim every block: List<u8> {
    if @holds(block) { succeeds and original == block }
  }

  claim never panics

  prove (original.size - @leading.size) / @record_size == @elements
  prove (original.size - @leading.size) % @record_size == @trailing.size
  columns.resize(edit room.values, @record_size, @elements)
  columns.resize(edit room.steps, @record_size, @elements)
  first = @leading[@leading.size - @record_size..]
  for index, field in @fields {
    invariant columns.are_sized(room.values, @record_size, @elements)
    invariant columns.are_sized(room.steps, @record_size, @elements)
    invariant every block: List<u8> {
      if @holds(block) {
        columns.have(room.values, block[@leading.size..], 0, end_of(@fields, index))
      }
    }

    (at, size) = (field.at, field.size)
    if field.has_steps {
      field.restore(proof_only(first), @elements, edit room.steps)
      prove every block: List<u8> {
        if @holds(block) {
          steps.are_in(room.steps, first, block[@leading.size..], at, size, size)
        }
      }

      room.stepper.undo(first, room.steps, at, size, proof_only(@elements), edit room.values)
    } else {
      field.restore(proof_only(first), @elements, edit room.values)
    }

    prove every block: List<u8> {
      if @holds(block) {
        columns.have(room.values, block[@leading.size..], at, at + size)
      }
    }
  }

  original[..@leading.size].copy_from(@leading)
  room.regrouper.join(room.values, @record_size, edit original[@leading.size..])
  original[original.size - @trailing.size..].copy_from(@trailing)
}

// Fills the field's planes with its values or its steps, whichever were kept.
fn Field.restore(self, first: ProofOnly<List<u8>>, elements: u16, edit planes: [List<u8>]) {
  proved require is_field(first, @at, @size) and @fits(elements) and elements <= max_size
  proved require columns.are_sized(planes, first.size, elements)

  claim columns.are_sized(planes, first.size, elements)
  claim every p in 0..@at { planes[p] == (old planes)[p] }
  claim every rest: List<u8> {
    if rest.size / first.size == elements and @holds(first, rest) {
      succeeds and have_field(planes, first, rest, @at, @size, @has_steps, @size)
    }
  }

  claim never panics

  for byte, position in @positions {
    invariant columns.are_sized(planes, first.size, elements)
    invariant every p in 0..@at { planes[p] == (old planes)[p] }
    invariant every rest: List<u8> {
      if rest.size / first.size == elements and @holds(first, rest) {
        have_field(planes, first, rest, @at, @size, @has_steps, byte)
      }
    }

    position.restore(elements, edit planes[@at + byte])
  }
}
