import ./samples { noise }

// Builds a bitmap in the slow and obvious way.
fn plain_bitmap(size: Size, is_set: fn(Int) -> Bool) -> Bitmap {
  var words = List.filled((size + 63) / 64, u64(0))
  for i in 0..size {
    if is_set(i) { words[i / 64] |= u64(1) << (i % 64) }
  }

  Bitmap { size, words }
}

// These sizes are at the edges of a byte and of a word.
const sizes = [0, 1, 7, 8, 9, 63, 64, 65, 127, 128, 129, 300]

test "the eight bit planes merge back" {
  bytes = noise(each(sizes))
  var merged = List.filled(bytes.size, u8(0))
  for bit in 0..8 {
    plain_bitmap(bytes.size, i => (bytes[i] >> bit) & 1 == 1).merge_into(edit merged, bit)
  }

  expect merged == bytes
}

test "spare bits stay zero" {
  size = each(sizes)
  ones = plain_bitmap(size, _ => true)
  expect Bitmap.filled(size, true) == ones
  expect Bitmap.from_bytes(List.filled((size + 7) / 8, u8(255)), size) == ones
}

test "the marks give the bits back" {
  bits = noise(each(sizes)).map(byte => byte & 1)
  marks = plain_bitmap(bits.size, i => i > 0 and bits[i] != bits[i - 1])
  expect Bitmap.from_changes(marks, bits.first() == 1) == plain_bitmap(bits.size, i => bits[i] == 1)
}
