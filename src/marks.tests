import ./samples { noise }

test "a byte is marked if it differs from the one before in the mask's bits" {
  elements = each(1, 7, 8, 9, 63, 64, 65, 127, 128, 129, 300, 511, 512, 513)
  mask: u8 = each(0xff, 0x01, 0x80)
  plane = noise(rows.rounded_up(elements)).map(byte => byte & 0x81)

  // What an earlier plane left behind mustn't matter.
  var marks = Marks { bytes: List.filled(max_size / 8, u8(0xff)) }
  marks.find(plane, elements, mask)
  for i in 0..marks.rows() * row_size * 8 {
    changes = 0 < i < elements and (plane[i] ^ plane[i - 1]) & mask != 0
    expect ((marks.bytes[i / 8] >> (i % 8)) & 1 == 1) == changes
  }
}

test "the flips give the plane back" {
  plane = noise(each(1, 2, 5) * row_size)
  var flips = List.filled_by(plane.size, i => plane[i] ^ plane[max(i - 1, 0)])
  apply_flips(edit flips, plane[0])
  expect flips == plane
}

test "a plane's counts are the plain version's, whatever comes after its last element" {
  elements = each(1, 2, 63, 64, 65, 128, 300, max_size)
  plane = noise(rows.rounded_up(elements)).map(byte => if byte % 3 == 0 { byte } else { 0 })
  expect [count(plane, elements)] == census.count(plane[..elements], :one)
}
