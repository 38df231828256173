import ./helpers { layout_of }
import ./plain
import ./samples { Motion, readings }

fn written(original: [u8], layout: Layout, offset: Size) -> List<u8>? {
  var room = Room.new(), out = List.filled(original.size + overrun, u8(0x5a))
  out[..try write(original, layout, offset, edit room, edit out)]
}

fn restored(bytes: [u8], original_size: Int) -> List<u8> {
  var room = Room.new(), original = List.filled(original_size, u8(0x5a))
  read(bytes, u16(original_size)).restore(edit room, edit original)
  original
}

// The first field counts up from 250 and wraps round, and the second is always 7. The third is
// always 0, so its steps tie with its values.
const counted =
  concat(["ab", List.filled_by(20, i => i).flat_map(i => [u8.wrap(250 + i), 7, 0, 0]), "xyz"])

const counted_body =
  concat([[4, 2], "ab", [250, 7, 0, 0], [0xf1, 1, 2], [2, 1, 7, 1, 0], [1, 1, 0], "xyz"])

test "a body, worked by hand" {
  expect written(counted, layout_of("1,2,1"), 2) == counted_body
  expect restored(counted_body, counted.size) == counted
}

test "there's no body unless it's smaller than the block" {
  zeros = List.filled(40, u8(0))
  expect written(zeros[..each(0, 8, 9, 16, 17, 32)], layout_of("8"), 1) is none
  expect written(zeros[..6], layout_of("1"), 0) is none
  expect written(zeros[..7], layout_of("1"), 0) == [1, 0, 0, 1, 1, 0]
}

test "a body is the plain version's, byte for byte, and comes back" (
  first: (FieldSize, Motion),
  others: List<(FieldSize, Motion)>,
  start: u8,
  size: u16,
  seed: u64,
) {
  fields = [first] + others.first_items(30)
  layout = Layout.of(fields.map(field => field.0)) else panic("31 fields fit")
  offset = Int(start) % layout.record_size
  original = readings(fields, size % 3000 + layout.record_size, seed)[layout.record_size - offset..]
  expected = plain.write_records(original, layout.sizes.map(each => Int(each)), offset)
  is_smaller = expected is some(bytes) and bytes.size < original.size
  expect written(original, layout, offset) == if is_smaller { expected } else { none }
  if expected is some(bytes) { expect restored(bytes, original.size) == original }
}

test "a body that's too short or too long is refused" {
  for end in 0..counted_body.size {
    expect restored(counted_body[..end], counted.size) fails BadPlanes {}
  }

  expect restored(concat([counted_body, "z"]), counted.size) fails BadPlanes {}
}

test "an impossible description is refused" {
  expect restored([1, 0, 7, 1, 1, 7], 9) == [7; 9]
  expect restored([0, 0, 1, 1, 7], 9) fails BadPlanes {}           // A record has no bytes.
  expect restored([1, 1, 7, 7, 1, 1, 7], 9) fails BadPlanes {}     // The offset is a whole record.
  expect restored([1, 0, 7, 1, 0], 1) fails BadPlanes {}           // There's only one record.
  expect restored([1, 0, 7, 0, 1, 1, 7], 9) fails BadPlanes {}     // A field has no bytes.
  expect restored([1, 0, 7, 2, 1, 7, 1, 7], 9) fails BadPlanes {}  // A field overruns the record.
}

test "any damage to a byte of the description is refused, or changes what the checksum sees" {
  var bytes = copy counted_body
  at = each(0, 1, 8, 11, 16)
  for flipped in 1..256 {
    bytes[at] = counted_body[at] ^ u8(flipped)
    is_unnoticed = (restored(bytes, counted.size) == counted) catch _ { false }

    // Only all four bits of its mark turn the zeros into their steps, which are the same.
    expect is_unnoticed == (at == 16 and flipped == 0xf0)
  }
}
