fn written(elements: u16, positions: [Int]) -> List<u8> {
  var plane = List<u8>(), value: u8 = 0
  for position in positions {
    plane.grow_to(position, value)
    value ^= 1
  }

  plane.grow_to(rows.rounded_up(elements), value)
  var found = Marks.new()
  found.find(plane, elements, 1)
  size = list_size(elements, u16(positions.size))
  var list = List.filled(size + overrun, u8(0x5a))
  write(found, u16(positions.size), edit list)
  list[..size]
}

fn listed(list: [u8], elements: u16, count: u16) -> List<Int> {
  var positions = List<Int>()
  read(list, elements, count, (index, position) => positions.insert(index, position))
  positions
}

test "a list, worked by hand" {
  // The pages are 0, 0 and 2, so the page bits are 0, 1 and 4.
  expect written(1000, [5, 255, 513]) == [5, 255, 1, 0b10011]
  expect listed([5, 255, 1, 0b10011], 1000, 3) == [5, 255, 513]
}

test "any positions read back" (numbers: List<u16>, spare: u8) {
  positions = Set.of(numbers.map(number => 1 + Int(number) % 3000)).keys().sorted()
  elements = u16((positions.last() else 0) + 1 + spare)
  expect listed(written(elements, positions), elements, u16(positions.size)) == positions
}

test "a list of every position, and one of just the last" {
  elements = each(2, 256, 257, 1024, 1025, max_size)
  for positions in [List.filled_by(elements - 1, i => i + 1), List.filled(1, elements - 1)] {
    list = written(u16(elements), positions)
    expect listed(list, u16(elements), u16(positions.size)) == positions
  }
}

test "an impossible list is refused" {
  expect listed([0, 0b1], 10, 1) fails BadPositions {}       // Nothing comes before element 0.
  expect listed([10, 0b1], 10, 1) fails BadPositions {}      // It's past the end.
  expect listed([5, 5, 0b11], 10, 2) fails BadPositions {}   // It doesn't rise.
  expect listed([5, 6, 0b1], 10, 2) fails BadPositions {}    // A page bit is missing.
  expect listed([5, 6, 0b111], 10, 2) fails BadPositions {}  // There's one too many.
}

test "page bits that go on past any block's last page are refused" {
  count: u16 = 300
  var list = List.filled(list_size(max_size, count), u8(0))
  list[list.size - 1] = 0x80
  expect listed(list, max_size, count) fails BadPositions {}
}
