import ./samples { noise }

// These sizes are at the edges of a byte and of a word.
const sizes = [0, 1, 7, 8, 9, 63, 64, 65, 127, 128, 129, 300]

fn packed(plane: [u8], elements: Size, bit: Bit) -> List<u8> {
  var out = List.filled(plane.size / 8, u8(0xff))
  pack(plane, elements, bit, edit out)
  out
}

test "a bit plane is written lowest bit first" {
  plane = List.filled_by(64, i => u8(if i is 0 | 2 | 9 | 10 { 4 } else { 3 }))
  expect packed(plane, 10, 2) == [0b101, 0b10, 0, 0, 0, 0, 0, 0]
}

test "a bit plane has one bit of each byte, and its spare bits are zero" {
  (elements, bit) = (each(sizes), each(0..8))
  plane = noise(rows.rounded_up(elements))
  out = packed(plane, elements, bit)
  for i in 0..plane.size {
    expect (out[i / 8] >> (i % 8)) & 1 == if i < elements { (plane[i] >> bit) & 1 } else { 0 }
  }
}

test "the eight bit planes merge back" {
  elements = each(sizes)
  plane = noise(rows.rounded_up(elements))
  var merged = List.filled(plane.size, u8(0))
  for bit in 0..8 {
    merge(packed(plane, elements, bit)[..(elements + 7) / 8], bit, edit merged)
  }

  expect merged[..elements] == plane[..elements]
}
