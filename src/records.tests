import ./helpers { layout_of }
import ./plain
import ./samples { Motion, readings }

fn written(original: [u8], layout: Layout, offset: Size) -> List<u8>? {
  var room = Room.new(), out = List.filled(original.size + overrun, u8(0x5a))
  out[..try write(original, layout, offset, edit room, edit out)]
}

// The first field counts up from 250 and wraps round, and the second is always 7. The third is
// always 0, so its steps tie with its values.
const counted =
  concat(["ab", List.filled_by(20, i => i).flat_map(i => [u8.wrap(250 + i), 7, 0, 0]), "xyz"])

const counted_body =
  concat([[4, 2], "ab", [250, 7, 0, 0], [0xf1, 1, 2], [2, 1, 7, 1, 0], [1, 1, 0], "xyz"])

test "a body, worked by hand" {
  expect written(counted, layout_of("1,2,1"), 2) == counted_body
}

test "there's no body unless it's smaller than the block" {
  zeros = List.filled(40, u8(0))
  expect written(zeros[..each(0, 8, 9, 16, 17, 32)], layout_of("8"), 1) is none
  expect written(zeros[..6], layout_of("1"), 0) is none
  expect written(zeros[..7], layout_of("1"), 0) == [1, 0, 0, 1, 1, 0]
}

test "a body is the plain version's, byte for byte" (
  first: (FieldSize, Motion),
  others: List<(FieldSize, Motion)>,
  start: u8,
  size: u16,
  seed: u64,
) {
  fields = [first] + others.first_items(30)
  layout = Layout.of(fields.map(field => field.0)) else panic("31 fields fit")
  offset = Int(start) % layout.record_size
  original = readings(fields, size % 3000 + layout.record_size, seed)[layout.record_size - offset..]
  expected = plain.write_records(original, layout.sizes.map(each => Int(each)), offset)
  is_smaller = expected is some(bytes) and bytes.size < original.size
  expect written(original, layout, offset) == if is_smaller { expected } else { none }
}
