import ./helpers { layout_of, written }
import ./samples { Habit, Motion, dump, every_kind, noise, readings }

test "each plane is counted under its kind, worked by hand" {
  planes = written(every_kind, :four)
  header = block.Header {
    shape: :elements(:four),
    original_size: 258,
    body_size: planes.size,
    checksum: 0,
  }

  var usage = Usage.new(4)
  usage.add(Block { header, body: planes })
  usage.add(helpers.shrunk(noise(100)).block())
  expect usage.by_kind == Map.of_pairs([
    (Kind.raw_bytes, Spent { original_bits: 64 * 8, shrunk: 65 }),
    (:raw_bits, Spent { original_bits: 64, shrunk: 9 }),
    (:byte_changes, Spent { original_bits: 64 * 8, shrunk: 7 }),
    (:bit_changes, Spent { original_bits: 64, shrunk: 6 }),
    (:constants, Spent { original_bits: 64 * 8 + 64 * 6, shrunk: 2 + 2 * 6 }),
    (:stored, Spent { original_bits: 800, shrunk: 100 }),
    (:trailing, Spent { original_bits: 16, shrunk: 2 }),
    (:headers, Spent { shrunk: 4 + 2 * 9 + 1 }),
  ])

  bit_costs: List<[Int; 8]> = [[2; 8], [7; 8], [65; 8], [72, 48, 16, 16, 16, 16, 16, 16]]
  expect usage.by_width.values() == [WidthUsage { blocks: 1, elements: 64, bit_costs }]
}

test "every byte is accounted for" (dumps: List<(Habit, List<Habit>, u16)>) {
  var usage = Usage.new(4), original_size = 0, shrunk_size = 4
  for (first, others, size) in dumps {
    original = dump([first] + others, size % 1000)
    shrunk = helpers.shrunk(original)
    usage.add(shrunk.block())
    original_size += original.size
    shrunk_size += shrunk.header.encode(0, :two).size + shrunk.body.size
  }

  expect usage.original_size() == original_size and usage.shrunk_size() == shrunk_size
}

test "blocks add up to the same, however they're shared out" (dumps: List<(Habit, Habit, Bool)>) {
  var together = Usage.new(4), parts = [Usage.new(4), Usage.new(0)]
  for (first, second, is_second_part) in dumps {
    shrunk = helpers.shrunk(dump([first, second], 401))
    together.add(shrunk.block())
    parts[Int(is_second_part)].add(shrunk.block())
  }

  [joined, second] = parts
  var total = copy joined
  total.add_all(second)
  expect total == together
}

test "records are accounted for, however they're shared out" (
  logs: List<(FieldSize, Motion, Motion, u8, Bool)>,
) {
  var together = Usage.new(4), parts = [Usage.new(4), Usage.new(0)], shrunk_size = 4
  for (size, first, second, start, is_second_part) in logs {
    original = readings([(size, first), (2, second)], Int(start) + 401)[start..]
    shrunk = helpers.shrunk(original, layout_of("{size},2"), start)
    together.add(shrunk.block())
    parts[Int(is_second_part)].add(shrunk.block())
    shrunk_size += header_size + shrunk.body.size
  }

  expect together.original_size() == 401 * logs.size and together.shrunk_size() == shrunk_size

  [joined, second] = parts
  var total = copy joined
  total.add_all(second)
  expect total == together
}
