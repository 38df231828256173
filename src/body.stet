// Writes and reads the body of a block that's kept as planes.
//
// For each byte position of the elements, there's either one byte plane, or the tag 3 and then
// eight bit planes, lowest first. A plane starts with a tag for its `plan.Form`. After the planes
// come any trailing bytes that don't make a whole element.

part proofs/body

import cursor { Cursor }
import ./bits { Bit }
import ./census { Changes }
import ./flags { flips, nth, total }
import ./format
import ./marks { Marks }
import ./plan { Arrangement, Unit }
import ./positions { overrun }
import ./regroup { Planes, Width }
import ./rows

const raw_tag = 0
const constant_tag = 1
const changes_tag = 2
const split_tag = 3

pub data BadPlanes {}

// A plane as it's written. A bit plane's list of changes has no `values`.
pub type Plane = raw([u8]) | constant(u8) | changes(ChangeList)
pub data ChangeList { first: u8, count: u16, positions: [u8], values: [u8] }

// The planes for one byte position.
pub type Position = whole(Plane) | split(List<Plane>)

pub type Body {
  pub readonly width: Width,
  pub readonly elements: u16,
  pub readonly positions: List<Position>,
  pub readonly trailing: [u8],
}
  claim @positions.size == @width.bytes and @trailing.size < @width.bytes
  claim every position in @positions { position_fits(position, @elements) }

// Whether these are the planes of that block.
pub spec fn Body.holds(self, block: [u8]) -> Bool {
  block.size / @width.bytes == @elements
    and hold_positions(@positions, block, @width.bytes)
    and @trailing == block[block.size - block.size % @width.bytes..]
}

// Whether the planes have the right sizes for that many elements.
pub spec fn position_fits(position: Position, elements: u16) -> Bool {
  match position {
    :whole(plane) => plane_fits(plane, :byte, elements)
    :split(planes) => planes.size == 8
      and every plane in planes { plane_fits(plane, :bit, elements) }
  }
}

spec fn plane_fits(plane: Plane, unit: Unit, elements: u16) -> Bool {
  match plane {
    :raw(values) => values.size == if unit is :byte { elements } else { (elements + 7) / 8 }
    :constant(_) => true
    :changes(list) => list.positions.size == positions.list_size(elements, list.count)
      and (unit is :bit or list.values.size == list.count)
  }
}

// The bytes that it takes in the body, with its tag.
pub fn Plane.size(self) -> Int {
  claim result == @written_size()

  match self {
    :raw(values) => 1 + values.size
    :constant(_) => 2
    :changes(list) => 4 + list.positions.size + list.values.size
  }
}

// The same, for claims. It's kept apart from the code that it checks.
pub spec fn Plane.written_size(self) -> Int {
  match self {
    :raw(values) => 1 + values.size
    :constant(_) => 2
    :changes(list) => 4 + list.positions.size + list.values.size
  }
}

// The bytes that its planes take in the body, with the tag that says it's split.
pub spec fn Position.written_size(self) -> Int {
  match self {
    :whole(plane) => plane.written_size()
    :split(planes) => 1 + planes.sum(plane => plane.written_size())
  }
}

// Room to work on a block, which is made once and used for many.
pub type Room { planes: Planes, marks: Marks }

pub fn Room.new() -> Room { Room { planes: Planes.new(), marks: Marks.new() } }

// Writes the body at the start of `out`, and may overwrite the few bytes after it.
pub fn write(original: [u8], arrangement: Arrangement, edit room: Room, edit out: [u8]) {
  require original.size <= regroup.max_size, out.size >= arrangement.size + overrun
  proved require arrangement.describes(original)

  spec expected = format.body(original, arrangement.width.bytes)
  claim out[..arrangement.size] == expected
  claim never panics

  width = arrangement.width
  elements = u16(original.size / width.bytes)
  room.planes.split(original, width)
  var at = 0
  for position, changes in arrangement.changes {
    invariant out[..at] + format.from_position(original, width.bytes, position) == expected

    plane = room.planes.plane(width, position, elements)
    proof regroup.holds_plane(room.planes, original, width, position)
    prove plane[..elements] == regroup.plane_of(original, width.bytes, position)
    at += write_position(plane, elements, changes, edit room.marks, edit out[at..])
  }

  trailing = original[Int(elements) * width.bytes..]
  if at + trailing.size != arrangement.size { panic("a block isn't the size that was planned") }
  out[at..arrangement.size].copy_from(trailing)
}

// Like the other writers below, it returns how many bytes it wrote.
pub fn write_position(
  plane: [u8],
  elements: u16,
  changes: Changes,
  edit found: Marks,
  edit out: [u8],
) -> Int {
  proved require is_padded(plane, elements) and changes.are_of(plane[..elements])

  spec expected = format.whole_or_split(plane[..elements])
  proved require out.size >= expected.size + overrun

  claim result == expected.size and out[..result] == expected
  claim never panics

  proof plan.plane_is_priced(changes, plane[..elements])
  if plan.splits_into_bits(elements, changes) {
    write_bit_planes(plane, elements, changes.bits, edit found, edit out)
  } else {
    write_byte_plane(plane, elements, changes.whole, edit found, edit out)
  }
}

fn write_byte_plane(
  plane: [u8],
  elements: u16,
  changes: u16,
  edit found: Marks,
  edit out: [u8],
) -> Int {
  proved require is_padded(plane, elements)
  proved require changes == total(flips(plane[..elements], 0xff))

  spec expected = format.byte_plane(plane[..elements])
  proved require out.size >= expected.size + overrun

  claim result == expected.size and out[..result] == expected
  claim never panics

  match plan.smallest_form(:byte, elements, changes) {
    :raw => {
      out[0] = raw_tag
      out[1..1 + Int(elements)].copy_from(plane[..elements])
      1 + Int(elements)
    }
    :constant => write_constant(plane[0], edit out)
    :changes => {
      found.find(plane, elements, 0xff)
      size = write_changes(plane[0], found, changes, edit out)
      write_values(plane, elements, out[4..size], edit out[size..size + changes])
      size + changes
    }
  }
}

fn write_bit_planes(
  plane: [u8],
  elements: u16,
  changes: [u16; 8],
  edit found: Marks,
  edit out: [u8],
) -> Int {
  proved require is_padded(plane, elements) and elements > 0
  proved require every bit in 0..8 {
    changes[bit] == total(flips(plane[..elements], u8(1) << bit))
  }

  spec expected = [split_tag] + format.from_bit(plane[..elements], 0)
  proved require out.size >= expected.size + overrun

  claim result == expected.size and out[..result] == expected
  claim never panics

  out[0] = split_tag
  var at = 1
  for bit in 0..8 {
    invariant 0 <= at <= expected.size
      and out[..at] + format.from_bit(plane[..elements], bit) == expected

    at += write_bit_plane(plane, elements, bit, changes[bit], edit found, edit out[at..])
  }

  at
}

fn write_bit_plane(
  plane: [u8],
  elements: u16,
  bit: Bit,
  changes: u16,
  edit found: Marks,
  edit out: [u8],
) -> Int {
  proved require is_padded(plane, elements) and elements > 0
  proved require changes == total(flips(plane[..elements], u8(1) << bit))

  spec expected = format.bit_plane(plane[..elements], bit)
  proved require out.size >= expected.size + overrun

  claim result == expected.size and out[..result] == expected
  claim never panics

  first = (plane[0] >> bit) & 1
  match plan.smallest_form(:bit, elements, changes) {
    :raw => {
      out[0] = raw_tag
      bits.pack(plane, elements, bit, edit out[1..])
      1 + (Int(elements) + 7) / 8
    }
    :constant => write_constant(first, edit out)
    :changes => {
      found.find(plane, elements, u8(1) << bit)
      write_changes(first, found, changes, edit out)
    }
  }
}

fn write_constant(value: u8, edit out: [u8]) -> Int {
  out[..2].copy_from([constant_tag, value])
  2
}

fn write_changes(first: u8, found: Marks, count: u16, edit out: [u8]) -> Int {
  proved require found.holds(found.marked()) and count == total(found.marked()) and count > 0

  spec expected = format.by_changes(first, found.marked())
  proved require out.size >= expected.size + overrun

  claim result == expected.size and out[..result] == expected
  claim out[4..result] == positions.encoded(found.marked())
  claim never panics

  out[..2].copy_from([changes_tag, first])
  out.store_le16(2, count)
  size = 4 + positions.list_size(u16(found.elements), count)
  positions.write(found, count, edit out[4..size + overrun])
  size
}

// Writes the plane's byte at each position in the list.
simd fn write_values(plane: [u8], elements: u16, list: [u8], edit values: [u8]) {
  proved require is_padded(plane, elements)

  spec marked = flips(plane[..elements], 0xff)
  proved require list == positions.encoded(marked) and values.size == total(marked)

  claim values == format.new_values(plane[..elements])
  claim never panics

  proof positions.reads_back(marked)
  spec var done = 0
  positions.read(list, elements, u16(values.size), (index, position) => {
    invariant 0 <= done <= values.size and every i in 0..done { values[i] == plane[nth(marked, i)] }

    prove index == done and position == nth(marked, index)
    values[index] = plane[position]
    spec done += 1
  }) catch _ {
    panic("a list that was just written reads back")
  }
}

// Finds the planes. Their lists of changes are only checked by `restore`.
pub fn read(bytes: [u8], width: Width, original_size: u16) -> Body {
  claim every block: List<u8> {
    if block.size == original_size and bytes == format.body(block, width.bytes) {
      succeeds and result.holds(block)
    }
  }

  claim if succeeds {
    result.width == width and result.original_size() == original_size
  }

  elements = u16(original_size / width.bytes)
  var input = cursor.new(bytes), found = List<Position>()
  for position in 0..width.bytes {
    invariant found.size == position
    invariant every block: List<u8> {
      if block.size == original_size and bytes == format.body(block, width.bytes) {
        hold_positions(found, block, width.bytes)
          and input.rest == format.from_position(block, width.bytes, position)
      }
    }

    found.push(read_position(edit input, elements) catch _ { fail BadPlanes {} })
  }

  if input.remaining() != original_size % width.bytes { fail BadPlanes {} }
  Body { width, elements, positions: found, trailing: input.rest }
}

pub fn read_position(edit input: Cursor, elements: u16) -> Position {
  claim if succeeds { position_fits(result, elements) }
  claim if succeeds {
    result.written_size() + input.rest.size == old input.rest.size
  }

  claim every values: List<u8> {
    written = format.whole_or_split(values)
    if values.size == elements and written.is_prefix_of(old input.rest) {
      succeeds and result.holds(values) and input.rest == (old input.rest)[written.size..]
    }
  }

  tag = input.u8()
  if tag != split_tag { return :whole(read_plane(edit input, tag, :byte, elements)) }

  spec start = input.rest
  var planes = List<Plane>()
  for bit in 0..8 {
    invariant planes.size == bit
    invariant every values: List<u8> {
      written = format.from_bit(values, 0)
      if values.size == elements and written.is_prefix_of(start) {
        hold_bits(planes, values)
          and input.rest == format.from_bit(values, bit) + start[written.size..]
      }
    }

    bit_tag = input.u8()
    planes.push(read_plane(edit input, bit_tag, :bit, elements))
  }

  :split(planes)
}

fn read_plane(edit input: Cursor, tag: u8, unit: Unit, elements: u16) -> Plane {
  spec start = [tag] + old input.rest
  claim if succeeds { plane_fits(result, unit, elements) }
  claim if succeeds { result.written_size() + input.rest.size == start.size }
  claim every values: List<u8> {
    written = format.byte_plane(values)
    if unit is :byte and values.size == elements and written.is_prefix_of(start) {
      succeeds and result.holds_bytes(values) and input.rest == start[written.size..]
    }
  } by {
    unfold format.byte_plane(values)
  }

  claim every values: List<u8> {
    every bit in 0..8 {
      written = format.bit_plane(values, bit)
      if unit is :bit and values.size == elements and written.is_prefix_of(start) {
        succeeds and result.holds_bit(values, bit) and input.rest == start[written.size..]
      }
    }
  } by {
    unfold format.bit_plane(values, bit)
  }

  if tag == raw_tag {
    return :raw(input.bytes(if unit is :byte { elements } else { (Int(elements) + 7) / 8 }))
  }

  first = input.u8()
  if unit is :bit and first > 1 { fail BadPlanes {} }
  if tag == constant_tag { return :constant(first) }
  if tag != changes_tag { fail BadPlanes {} }

  count = input.le16()
  list = input.bytes(positions.list_size(elements, count))
  new_values = input.bytes(if unit is :byte { count } else { 0 })
  :changes(ChangeList { first, count, positions: list, values: new_values })
}

pub fn Body.original_size(self) -> Int { Int(@elements) * @width.bytes + @trailing.size }

// `room` is for the planes, and what it held doesn't matter.
pub fn Body.restore(self, edit room: Planes, edit original: [u8]) {
  require original.size == @original_size(), original.size <= regroup.max_size

  claim every block: List<u8> {
    if @holds(block) { succeeds and original == block }
  }

  for index, position in @positions {
    invariant every block: List<u8> {
      if @holds(block) { room.has_planes(block, @width.bytes, index) }
    }

    spec before = room
    edit plane = room.plane(@width, index, @elements)
    position.restore(@elements, edit plane)
    prove every block: List<u8> {
      if @holds(block) { room.has_planes(block, @width.bytes, index + 1) }
    } by {
      regroup.gains_a_plane(room, before, block, @width, index)
    }
  }

  room.join(@width, edit original)
  spec joined = original
  original[original.size - @trailing.size..].copy_from(@trailing)
  prove every block: List<u8> {
    if @holds(block) { original == block }
  } by {
    regroup.planes_settle_elements(room, joined, block, @width)
  }
}

pub fn Position.restore(self, elements: u16, edit plane: [u8]) {
  require plane.size == rows.rounded_up(elements)
  proved require position_fits(self, elements)

  claim every values: List<u8> {
    if values.size == elements and @holds(values) { succeeds and plane[..elements] == values }
  }

  {
    match self {
      :whole(whole) => restore_byte_plane(whole, elements, edit plane)
      :split(planes) => restore_bit_planes(planes, elements, edit plane)
    }
  } catch _ {
    fail BadPlanes {}
  }
}

simd fn restore_byte_plane(whole: Plane, elements: u16, edit plane: [u8]) {
  require plane.size == rows.rounded_up(elements)
  proved require plane_fits(whole, :byte, elements)

  claim every values: List<u8> {
    if values.size == elements and whole.holds_bytes(values) {
      succeeds and plane[..elements] == values
    }
  }

  match whole {
    :raw(bytes) => plane[..elements].copy_from(bytes)
    :constant(value) => {
      plane.fill(value)
      prove every values: List<u8> {
        if values.size == elements and whole.holds_bytes(values) { plane[..elements] == values }
      } by {
        has_no_changes(values, 0xff)
        keeps_first(values, 0xff, elements)
      }
    }
    :changes(list) => {
      plane.fill(0)
      flip_to_values(list, elements, edit plane)
      spec flipped = plane
      marks.apply_flips(edit plane, list.first)
      prove every values: List<u8> {
        if values.size == elements and whole.holds_bytes(values) { plane[..elements] == values }
      } by {
        flips_give_values(flipped, values, 0xff, elements)
      }
    }
  }
}

// Sets the bits that flip at each change, in a plane of zeros.
inline fn flip_to_values(list: ChangeList, elements: u16, edit plane: [u8]) {
  require plane.size >= elements, list.positions.size == positions.list_size(elements, list.count)
  proved require list.values.size == list.count and every byte in plane { byte == 0 }

  claim every values: List<u8> {
    if list.is_of_bytes(values, elements) { succeeds and has_flips_of(plane, values, 0xff) }
  }

  proof lists_are_sound(list, elements, 0xff)
  spec var done = 0
  var value = list.first
  positions.read(list.positions, elements, list.count, (index, position) => {
    invariant 0 <= done <= list.count
    invariant every values: List<u8> {
      if list.is_of_bytes(values, elements) {
        has_gained(plane, old plane, values, 0xff, done) and value == value_after(values, done)
      }
    }

    prove index == done < list.count
    prove position == positions.position_in(list.positions, list.count, index)
    spec earlier = plane
    plane[position] = value ^ list.values[index]
    value = list.values[index]
    spec done += 1
    prove every values: List<u8> {
      if list.is_of_bytes(values, elements) { has_gained(plane, old plane, values, 0xff, done) }
    } by {
      value_is_the_latest(values, position - 1)
      gains_one(plane, earlier, old plane, values, 0xff, index)
    }
  })

  prove done == list.count
  prove every values: List<u8> {
    if list.is_of_bytes(values, elements) { has_flips_of(plane, values, 0xff) }
  } by {
    gains_all(plane, old plane, values, 0xff)
  }
}

// All the lists of changes are applied together, and then the raw bits are added.
simd fn restore_bit_planes(planes: [Plane], elements: u16, edit plane: [u8]) {
  require plane.size == rows.rounded_up(elements), planes.size == 8
  proved require every written in planes { plane_fits(written, :bit, elements) }

  claim every values: List<u8> {
    if values.size == elements and hold_bits(planes, values) {
      succeeds and plane[..elements] == values
    }
  }

  var first: u8 = 0, has_flips = false
  for bit, written in planes {
    invariant every b in 0..8 { has_bit(first, b) == (b < bit and planes[b].starts_set()) }
    invariant every values: List<u8> {
      if values.size == elements and hold_bits(planes, values) {
        mask = not_raw(planes, bit)
        if has_flips { has_flips_of(plane, values, mask) } else { never_flips(values, mask) }
      }
    }

    spec lower = not_raw(planes, bit)
    match written {
      :raw(_) => {}
      :constant(value) => {
        first |= u8(value != 0) << bit
        prove not_raw(planes, bit + 1) == lower | (u8(1) << bit)
        proof constant_adds_no_flips(written, plane, lower, bit)
      }
      :changes(list) => {
        if not has_flips { plane.fill(0) }
        has_flips = true
        first |= u8(list.first != 0) << bit
        spec earlier = plane
        flip_at(list, elements, bit, edit plane)
        prove not_raw(planes, bit + 1) == lower | (u8(1) << bit)
        prove every values: List<u8> {
          if values.size == elements and hold_bits(planes, values) {
            has_flips_of(plane, values, lower | (u8(1) << bit))
          }
        } by {
          prove list.is_of(values, elements, u8(1) << bit) and has_flips_of(earlier, values, lower)
          flips_are_added(plane, earlier, values, lower, u8(1) << bit)
        }
      }
    }
  }

  spec flipped = plane
  spec listed = not_raw(planes, 8)
  if has_flips { marks.apply_flips(edit plane, first) } else { plane.fill(first) }
  prove every values: List<u8> {
    if values.size == elements and hold_bits(planes, values) { has_bits_of(plane, values, listed) }
  } by {
    starts_are_first_value(planes, first, values)
    if has_flips {
      flips_give_values(flipped, values, listed, elements)
    } else {
      keeps_first(values, listed, elements)
    }
  }

  for bit, written in planes {
    invariant plane.size == rows.rounded_up(elements)
    invariant every values: List<u8> {
      if values.size == elements and hold_bits(planes, values) {
        has_bits_of(plane, values, listed | u8((1 << bit) - 1))
      }
    }

    spec earlier = plane
    if written is :raw(packed) { bits.merge(packed, bit, edit plane) }
    prove every values: List<u8> {
      if values.size == elements and hold_bits(planes, values) {
        has_bits_of(plane, values, listed | u8((1 << (bit + 1)) - 1))
      }
    } by {
      raw_bit_is_added(written, plane, earlier, values, listed, bit)
    }
  }

  prove every values: List<u8> {
    if values.size == elements and hold_bits(planes, values) { plane[..elements] == values }
  } by {
    prove listed | 0xff == 0xff
    prove has_bits_of(plane, values, 0xff)
  }
}

simd fn flip_at(list: ChangeList, elements: u16, bit: Bit, edit plane: [u8]) {
  require plane.size >= elements, list.positions.size == positions.list_size(elements, list.count)

  claim every values: List<u8> {
    if list.is_of(values, elements, u8(1) << bit) {
      succeeds and every i in 0..elements {
        plane[i] == (old plane)[i] | (flip_at_element(values, i) & (u8(1) << bit))
      }
    }
  }

  mask = u8(1) << bit
  proof lists_are_sound(list, elements, mask)
  spec var done = 0
  positions.read(list.positions, elements, list.count, (index, position) => {
    invariant 0 <= done <= list.count
    invariant every values: List<u8> {
      if list.is_of(values, elements, mask) { has_gained(plane, old plane, values, mask, done) }
    }

    prove index == done < list.count
    prove position == positions.position_in(list.positions, list.count, index)
    spec earlier = plane
    plane[position] |= mask
    spec done += 1
    prove every values: List<u8> {
      if list.is_of(values, elements, mask) { has_gained(plane, old plane, values, mask, done) }
    } by {
      gains_one(plane, earlier, old plane, values, mask, index)
    }
  })
}
