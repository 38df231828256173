import ./helpers { written }
import ./plain
import ./samples { Habit, dump, every_kind }

fn restored(bytes: [u8], width: Width, original_size: u16) -> List<u8> {
  var room = helpers.dirty_room(), original = List.filled(original_size, u8(0x5a))
  read(bytes, width, original_size).restore(edit room, edit original)
  original
}

test "a body with every kind of plane, worked by hand" {
  expected = concat([
    [constant_tag, 9],
    [changes_tag, 1, 1, 0, 40, 0b1, 254],
    [raw_tag],
    List.filled_by(64, i => every_kind[i * 4 + 2]),
    [split_tag],
    [raw_tag, 0xaa, 0xaa, 0xaa, 0xaa, 0xaa, 0xaa, 0xaa, 0xaa],
    [changes_tag, 0, 1, 0, 50, 0b1],
    [constant_tag, 0, constant_tag, 0, constant_tag, 0, constant_tag, 0, constant_tag, 0],
    [constant_tag, 1],
    "xy",
  ])

  expect written(every_kind, :four) == expected
  expect restored(expected, :four, u16(every_kind.size)) == every_kind
}

test "any dump comes back from any width" (
  first: Habit,
  others: List<Habit>,
  width: Width,
  size: u16,
  seed: u64,
) {
  original = dump([first] + others, size % 3000, seed)
  bytes = written(original, width)
  expect bytes == plain.write(original, width.bytes)
  expect restored(bytes, width, u16(original.size)) == original
}

test "every habit comes back at every width, with trailing bytes" {
  width = each(Width.all)
  habits = List.filled_by(width.bytes, i => Habit.all[(i + 1) % Habit.all.size])
  original = dump(habits, 301 * width.bytes - 1)
  bytes = written(original, width)
  expect restored(bytes, width, u16(original.size)) == original
}

test "runs of any length come back, up to the end of the plane" {
  run = each(3, 15, 16, 17, 40)
  original = List.filled_by(200, i => u8.wrap(i / run * 0x5b + i / run % 2 * 0x80))
  bytes = written(original, :one)
  expect bytes[0] == changes_tag and restored(bytes, :one, 200) == original
}

test "a body that's too short or too long is refused" {
  bytes = written(every_kind, :four)
  size = u16(every_kind.size)
  for end in 0..bytes.size {
    expect restored(bytes[..end], :four, size) fails BadPlanes {}
  }

  expect restored(concat([bytes, "z"]), :four, size) fails BadPlanes {}
}

test "an impossible plane is refused" {
  expect restored([4, 0], :one, 8) fails BadPlanes {}
  expect restored([changes_tag, 0, 1, 0, 8, 0b1, 5], :one, 8) fails BadPlanes {}

  seven_bits = List.filled_by(14, i => if i % 2 == 0 { u8(constant_tag) } else { 0 })
  expect restored(concat([[split_tag, constant_tag, 1], seven_bits]), :one, 2) == [1, 1]
  expect restored(concat([[split_tag, constant_tag, 2], seven_bits]), :one, 2) fails BadPlanes {}
  expect restored(concat([[split_tag, split_tag, 0], seven_bits]), :one, 2) fails BadPlanes {}
}

fn reads_like_plain(bytes: [u8], width: Width, size: u16) -> Bool {
  fast: List<u8>? = restored(bytes, width, size) catch _ { none }
  slow: List<u8>? = plain.restore(bytes, width.bytes, size) catch _ { none }
  fast == slow
}

test "a damaged body is read or refused as the plain version does" (
  first: Habit,
  others: List<Habit>,
  size: u16,
  seed: u64,
  damage: List<(u16, u8)>,
) {
  habits = [first] + others.first_items(3)
  width = Width.all[habits.size - 1]
  original = dump(habits, size % 3000, seed)
  var bytes = plain.write(original, width.bytes)
  for (at, flipped) in damage {
    bytes[at % bytes.size] ^= flipped
    expect reads_like_plain(bytes, width, u16(original.size))
    bytes[at % bytes.size] ^= flipped
  }
}

test "every flipped bit in a list of changes is read or refused as the plain version does" {
  mask: u8 = each(0xff, 0x01)
  original = dump([:steps], 600).map(byte => byte & mask)
  bit = each(0..8)
  var bytes = plain.write(original, 1)
  for at in 0..bytes.size {
    bytes[at] ^= u8(1) << bit
    expect reads_like_plain(bytes, :one, 600)
    bytes[at] ^= u8(1) << bit
  }
}
