import ./samples { noise }

// Builds a bitmap in the slow and obvious way.
fn plain_bitmap(size: Size, is_set: fn(Int) -> Bool) -> Bitmap {
  var words = List.filled((size + 63) / 64, u64(0))
  for i in 0..size {
    if is_set(i) { words[i / 64] |= u64(1) << (i % 64) }
  }

  Bitmap { size, words }
}

// These sizes are at the edges of a byte and of a word.
const sizes = [0, 1, 7, 8, 9, 63, 64, 65, 127, 128, 129, 300]

test "a bit plane has one bit of each byte, and the eight merge back" {
  bytes = noise(each(sizes))
  var merged = List.filled(bytes.size, u8(0))
  for bit in 0..8 {
    plane = bit_plane(bytes, bit)
    expect plane == plain_bitmap(bytes.size, i => (bytes[i] >> bit) & 1 == 1)
    plane.merge_into(edit merged, bit)
  }

  expect merged == bytes
}

test "a bitmap is written lowest bit first, and reads back" {
  var by_hand = List<u8>()
  plain_bitmap(10, i => i is 0 | 2 | 9).write(edit by_hand)
  expect by_hand == [0b101, 0b10]

  plane = bit_plane(noise(each(sizes)), 0)
  var out: List<u8> = [99]
  plane.write(edit out)
  expect out[0] == 99 and Bitmap.from_bytes(out[1..], plane.size) == plane
}

test "spare bits stay zero" {
  size = each(sizes)
  ones = plain_bitmap(size, _ => true)
  expect Bitmap.filled(size, true) == ones
  expect Bitmap.from_bytes(List.filled((size + 7) / 8, u8(255)), size) == ones
}

test "a byte is marked if it differs from the one before" {
  bytes = noise(each(sizes)).map(byte => byte % 3)
  expect byte_changes(bytes) == plain_bitmap(bytes.size, i => i > 0 and bytes[i] != bytes[i - 1])
}

test "a bit is marked if it differs from the one before, and the marks give the bits back" {
  bytes = noise(each(sizes))
  bit = each(0..8)
  bits = bytes.map(byte => (byte >> bit) & 1)
  plane = bit_plane(bytes, bit)
  expect plane.changes() == plain_bitmap(bits.size, i => i > 0 and bits[i] != bits[i - 1])
  expect Bitmap.from_changes(plane.changes(), bits.first() == 1) == plane
}
