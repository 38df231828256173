import ./block { block_size }
import ./samples { noise }

// Returns the changes at each byte position, in the plain way.
pub fn count(elements: [u8], width: Width) -> List<Changes> {
  require elements.size % width.bytes == 0, elements.size <= u16.max_value()

  var changes = List.filled(width.bytes, Changes { whole: 0, bits: [0; 8] })
  for at in width.bytes..elements.size {
    (before, after) = (elements[at - width.bytes], elements[at])
    edit plane = changes[at % width.bytes]
    if before != after { plane.whole += 1 }
    for bit in 0..8 {
      if (before >> bit) & 1 != (after >> bit) & 1 { plane.bits[bit] += 1 }
    }
  }

  changes
}

fn staged_count(block: [u8], width: Width) -> List<Changes> {
  // What an earlier block left behind mustn't matter.
  var slices = Slices { words: List.filled(8 * slice_size, u16(0x5a5b)) }, tally = Tally {}
  slices.load(block)
  for stage in 0..slices.stages() { slices.count_stage(block, width, stage, edit tally) }
  tally.changes(width)
}

test "every width divides a group and a block" {
  for width in Width.all {
    expect group_size % width.bytes == 0 and block_size % width.bytes == 0
  }
}

test "changes, worked by hand" {
  expect count([1, 9, 1, 9, 3, 9, 0, 9], :two)
    == [Changes { whole: 2, bits: [1, 2, 0, 0, 0, 0, 0, 0] }, Changes { whole: 0, bits: [0; 8] }]
}

test "the counts match the plain version's, at the edges of a group and a stage" {
  width = each(Width.all)
  size = each(0, 48, 1535, 1536, 1537, 1536 + 48, 8 * 1536, 9 * 1536 + 101)
  block = noise(size).map(byte => if byte % 3 == 0 { byte } else { 0 })
  expect staged_count(block, width) == count(block[..size - size % width.bytes], width)
}

test "no counter overflows when every bit of a full block keeps changing" {
  elements = List.filled_by(block_size, i => if i % 2 == 0 { u8(0) } else { 255 })
  most = u16(block_size - 1)
  expect staged_count(elements, :one) == [Changes { whole: most, bits: [most; 8] }]
}
