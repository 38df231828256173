import ./block { block_size }
import ./samples { noise }

fn plain_count(elements: [u8], width: Width) -> List<Changes> {
  var changes = List.filled(width.bytes, Changes { whole: 0, bits: [0; 8] })
  for at in width.bytes..elements.size {
    (before, after) = (elements[at - width.bytes], elements[at])
    edit plane = changes[at % width.bytes]
    if before != after { plane.whole += 1 }
    for bit in 0..8 {
      if (before >> bit) & 1 != (after >> bit) & 1 { plane.bits[bit] += 1 }
    }
  }

  changes
}

test "every width divides a row and a block" {
  for width in Width.all {
    expect row_size % width.bytes == 0 and block_size % width.bytes == 0
  }
}

test "changes, worked by hand" {
  expect count([1, 9, 1, 9, 3, 9, 0, 9], :two)
    == [Changes { whole: 2, bits: [1, 2, 0, 0, 0, 0, 0, 0] }, Changes { whole: 0, bits: [0; 8] }]
}

test "the counts match a plain version's, at the edges of a row and a batch" {
  width = each(Width.all)
  compared = each(0, 48, row_size, row_size + 48, 15 * row_size, 16 * row_size + 48)
  elements = noise(width.bytes + compared).map(byte => if byte % 3 == 0 { byte } else { 0 })
  expect count(elements, width) == plain_count(elements, width)
  expect count([], width) == plain_count([], width)
}

test "no counter overflows when every bit of a full block keeps changing" {
  elements = List.filled_by(block_size, i => if i % 2 == 0 { u8(0) } else { 255 })
  most = u16(block_size - 1)
  expect count(elements, :one) == [Changes { whole: most, bits: [most; 8] }]
}
