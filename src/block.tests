import ./helpers { original_of, shrunk }
import ./plain
import ./samples { Habit, dump, noise }

test "a block is the plain version's, byte for byte, and comes back" (
  first: Habit,
  others: List<Habit>,
  size: u16,
  seed: u64,
) {
  original = dump([first] + others.first_items(23), size % 4000, seed)
  block = shrunk(original)
  expect (block.header.width?.bytes else 0, block.body) == plain.shrink(original)
  expect decode_header(block.header.encode()) == block.header
  expect original_of(block.block()) == original
}

test "a full block is the plain version's, and comes back" {
  set_time_limit(120s)
  habits: List<Habit> = match each(1, 2, 12) {
    1 => [:steps]
    2 => [:flags, :spikes]
    else => Habit.all + [:steps, :constant, :constant, :flags, :noise]
  }

  original = dump(habits, block_size)
  block = shrunk(original)
  expect block.header.width?.bytes == habits.size
  expect (habits.size, block.body) == plain.shrink(original)
  expect original_of(block.block()) == original
}

test "unusual floats and trailing bytes come back exactly" {
  // These are both zeros and infinities, quiet and signaling NaNs with payloads, and subnormals.
  unusual: List<u64> = [
    0, 0x8000_0000_0000_0000, 0x7ff0_0000_0000_0000, 0xfff0_0000_0000_0000, 0x7ff8_0000_0000_1234,
    0x7ff0_0000_0000_0001, 0xffff_ffff_ffff_ffff, 1, 0x800f_ffff_ffff_ffff,
  ]

  var original = List<u8>()
  for bits in unusual {
    for i in 0..30 { original.put_le64((20.0 + F64(i) / 7.0).bits()) }
    original.put_le64(bits)
  }

  original.extend(noise(each(0..8)))
  block = shrunk(original)
  expect block.header.width == :eight
  expect original_of(block.block()) == original
}

test "noise is stored unchanged" {
  block = shrunk(noise(5000))
  expect block.header.width is none and block.body == noise(5000)
}

fn restored(bytes: [u8]) -> List<u8> {
  header = decode_header(bytes[..header_size])
  if header.body_size != bytes.size - header_size { fail Damage.bad_header }
  original_of(Block { header, body: bytes[header_size..] })
}

// Flipping a bit that's only padding does no harm.
test "no flipped bit gives other data" {
  original = dump([:flags, :steps, :constant, :noise], 403)
  block = shrunk(original)
  bit = each(0..8)
  var bytes = block.header.encode() + block.body
  for at in 0..bytes.size {
    bytes[at] ^= u8(1) << bit
    expect (restored(bytes) catch _ { copy original }) == original
    bytes[at] ^= u8(1) << bit
  }
}

test "an impossible header is refused" {
  expect decode_header([5, 9, 0, 2, 0, 0, 0, 0, 0]) fails :bad_header     // No such width is tried.
  expect decode_header([0, 9, 0, 8, 0, 0, 0, 0, 0]) fails :bad_header     // It isn't all stored.
  expect decode_header([1, 9, 0, 9, 0, 0, 0, 0, 0]) fails :bad_header     // It isn't smaller.
  expect decode_header([1, 1, 0xc0, 2, 0, 0, 0, 0, 0]) fails :bad_header  // It's over 48 KiB.
}
