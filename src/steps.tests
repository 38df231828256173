import ./plain
import ./samples { noise }

// Returns the steps of records that are one field, after checking that they give the values back.
fn steps_of(records: [u8], size: FieldSize) -> List<u8> {
  var room = Room.new(), regrouper = columns.Room.new(), values = List<List<u8>>()
  (first, rest) = (records[..size], records[size..])
  regrouper.split(rest, size, edit values)
  var steps = values.map(plane => noise(plane.size)), back = copy steps
  room.find(first, proof_only(rest), values, 0, size, edit steps)
  room.undo(first, steps, 0, size, proof_only(rest.size / size), edit back)
  expect back == values

  var joined = List.filled(rest.size, u8(0))
  regrouper.join(steps, size, edit joined)
  joined
}

test "steps, worked by hand" {
  expect steps_of([9, 9, 8, 9, 7, 9], 1) == [0, 1, 2, 3, 4]
  expect steps_of([255, 0, 128, 255], 1) == [2, 255, 254]

  // These are -1, 0, 256, 255 and then 255 + 32,768.
  expect steps_of([0xff, 0xff, 0, 0, 0, 1, 0xff, 0, 0xff, 0x80], 2)
    == [2, 0, 0, 2, 1, 0, 0xff, 0xff]
}

// These bytes make borrows that run through a whole field.
const edges: [u8] = [0, 0, 0, 1, 0x7f, 0x80, 0xff, 0xff]

test "steps are the plain version's, for fields of every size" (
  size: FieldSize,
  count: u8,
  is_at_edges: Bool,
  seed: u64,
) {
  records = noise((Int(count) + 2) * size, seed)
    .map(byte => if is_at_edges { edges[byte % 8] } else { byte })
  expect steps_of(records, size) == plain.steps(records, size)
}
