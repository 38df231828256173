import ./samples { noise }

fn expect_round_trip(edit room: Room, edit planes: List<List<u8>>, size: RecordSize, count: Size) {
  records = noise(count * size, u64(size))
  room.split(records, size, edit planes)
  expect planes.size == size
  for position, plane in planes {
    expect plane.size == rows.rounded_up(count)
    expect plane[..count] == List.filled_by(count, i => records[i * size + position])
  }

  var joined = List.filled(records.size, u8(0x5a))
  room.join(planes, size, edit joined)
  expect joined == records
}

test "each plane holds the same byte of every record, and joining undoes that" {
  var room = Room.new(), planes = List<List<u8>>()
  for size in [1, 255, 2, 5, 7, 8, 9, 10, 17, 24, 25, 32, 3] {
    expect_round_trip(edit room, edit planes, size, 1 + size * 37 % 130)
  }
}

test "that holds for a full block" {
  size: RecordSize = each(1, 5, 7, 9, 255)
  var room = Room.new(), planes = List<List<u8>>()
  expect_round_trip(edit room, edit planes, size, max_size / size)
}
