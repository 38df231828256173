import ./helpers { layout_of, original_of, shrunk }
import ./layout { FieldSize }
import ./plain
import ./samples { Habit, Motion, dump, noise, readings }

test "a block is the plain version's, byte for byte, and comes back" (
  first: Habit,
  others: List<Habit>,
  size: u16,
  seed: u64,
  start: Start,
  version: Version,
) {
  original = dump([first] + others.first_items(23), size % 4000, seed)
  block = shrunk(original)
  expect (Int(block.header.shape.tag()), block.body) == plain.shrink(original)
  expect decode_header(block.header.encode(start, version), start, version) == block.header
  expect original_of(block.block()) == original
}

test "a full block is the plain version's, and comes back" {
  set_time_limit(120s)
  habits: List<Habit> = match each(1, 2, 12) {
    1 => [:steps]
    2 => [:flags, :spikes]
    else => Habit.all + [:steps, :constant, :constant, :flags, :noise]
  }

  original = dump(habits, block_size)
  block = shrunk(original)
  expect block.header.shape.tag() == habits.size
  expect (habits.size, block.body) == plain.shrink(original)
  expect original_of(block.block()) == original
}

// All that a core keeps from one block to the next.
type Core { shrinker: Shrinker, out: List<u8>, room: Room, restored: List<u8> }

fn Core.new() -> Core {
  Core {
    shrinker: Shrinker.new(),
    out: List.filled(block_size + overrun, u8(0)),
    room: Room.new(),
    restored: List.filled(block_size, u8(0)),
  }
}

// Expects the block to come back, and returns its width and body as `plain.shrink` does.
fn Core.round_trip(
  edit self,
  original: [u8],
  fields: Layout? = none,
  start: Start = 0,
) -> (Int, List<u8>) {
  header = @shrinker.shrink(original, start, fields, crc.crc32c(0, original), edit @out)
  block = Block { header, body: @out[..header.body_size] }
  block.restore(0, edit @room, edit @restored[..original.size])
  expect @restored[..original.size] == original
  (Int(header.shape.tag()), copy block.body)
}

type Dumps = List<(Habit, List<Habit>, u16)> where it.size <= 4

test "a block's bytes don't depend on the blocks before it" (dumps: Dumps, seed: u64) {
  var core = Core.new()
  for (first, others, size) in dumps {
    original = dump([first] + others.first_items(23), size % 4000, seed)
    expect core.round_trip(original) == plain.shrink(original)
  }
}

// A dump's fields, the sizes that are named if they're wrong, the block's start and its size.
type Logs = List<((FieldSize, Motion), List<(FieldSize, Motion)>, FieldSize?, u8, u16)>
  where it.size <= 3

test "with fields, right or wrong, a block is the plain version's and is never larger" (
  logs: Logs,
  seed: u64,
) {
  set_time_limit(120s)
  var core = Core.new()
  for (first, others, wrong, start, size) in logs {
    fields = [first] + others.first_items(30)
    original = readings(fields, Int(start) + size % 2000, seed)[start..]
    var sizes = fields.map(field => field.0)
    if wrong is some(other) { sizes[0] = other }
    kept = core.round_trip(original, Layout.of(sizes), start)
    expect kept == plain.shrink(original, sizes.map(each => Int(each)), start)
    expect kept.1.size <= core.round_trip(original).1.size
  }
}

test "records are only used if they're strictly smaller" {
  // A count takes 6 bytes as records, and no width makes it smaller.
  counting = List.filled_by(7, i => u8(i))
  expect shrunk(counting[..6], layout_of("1")).header.shape is :unchanged
  expect shrunk(counting, layout_of("1")).header.shape is :records

  // After an odd first byte, zeros take 6 bytes as records and 7 as a list of one change.
  expect shrunk(concat([[1], [0; 39]]), layout_of("1")).header.shape is :records

  // With two odd bytes, both take 9.
  tied = concat([[1, 2], [0; 38]])
  expect plain.write_records(tied, [2], 0)?.size == plain.shrink(tied).1.size
  expect shrunk(tied, layout_of("2")).header.shape is :elements(_)
}

test "short blocks are the plain version's after a full one" {
  set_time_limit(120s)
  full = dump([Habit.flags, :noise, :spikes].last_items(each(1, 3)), block_size, 2)
  var after_full = Core.new()
  _ = after_full.round_trip(full)

  // These end inside a byte of marks, a row, a row of marks, a page and a group of slices.
  for elements in [0, 1, 9, 63, 65, 255, 513, 1537] {
    for width in [1, 3] {
      habits = [Habit.flags, :constant, :steps].last_items(width)
      original = dump(habits, (elements + 1) * width - 1)
      var core = copy after_full
      expect core.round_trip(original) == plain.shrink(original)
    }
  }
}

test "the round trip that's proved can be run" {
  original = dump([:flags, :steps, :constant, :noise], 2003)
  var core = Core.new(), back = List.filled(original.size, u8(0))
  fields = each(none, some(layout_of("4x1")))
  comes_back(original, 0, fields, edit core.shrinker, edit core.room, edit core.out, edit back)
  expect back == original
}

test "unusual floats and trailing bytes come back exactly" {
  // These are both zeros and infinities, quiet and signaling NaNs with payloads, and subnormals.
  unusual: List<u64> = [
    0, 0x8000_0000_0000_0000, 0x7ff0_0000_0000_0000, 0xfff0_0000_0000_0000, 0x7ff8_0000_0000_1234,
    0x7ff0_0000_0000_0001, 0xffff_ffff_ffff_ffff, 1, 0x800f_ffff_ffff_ffff,
  ]

  var original = List<u8>()
  for bits in unusual {
    for i in 0..30 { original.put_le64((20.0 + F64(i) / 7.0).bits()) }
    original.put_le64(bits)
  }

  original.extend(noise(each(0..8)))
  block = shrunk(original)
  expect block.header.shape == :elements(:eight)
  expect original_of(block.block()) == original
}

test "noise is stored unchanged" {
  block = shrunk(noise(5000))
  expect block.header.shape is :unchanged and block.body == noise(5000)
}

fn restored(bytes: [u8], version: Version) -> List<u8> {
  header = decode_header(bytes[..header_size], 0, version)
  if header.body_size != bytes.size - header_size { fail Damage.bad_header }
  original_of(Block { header, body: bytes[header_size..] })
}

// Flipping a bit that's only padding does no harm.
test "no flipped bit gives other data" {
  (original, fields) = each<(List<u8>, Layout?)>(
    (dump([:flags, :steps, :constant, :noise], 403), none),
    (readings([(3, :drifting), (1, :zero), (1, :flickering)], 403), some(layout_of("3,1,1"))),
  )
  (block, version) = (shrunk(original, fields), version_for(fields))
  expect (block.header.shape is :records) == (fields is not none)
  bit = each(0..8)
  var bytes = block.header.encode(0, version) + block.body
  for at in 0..bytes.size {
    bytes[at] ^= u8(1) << bit
    expect (restored(bytes, version) catch _ { copy original }) == original
    bytes[at] ^= u8(1) << bit
  }
}

fn decoded(bytes: [u8]) -> Header { decode_header(bytes, 0, each(Version.all)) }

test "an impossible header is refused" {
  expect decoded([5, 9, 0, 2, 0, 0, 0, 0, 0]) fails :bad_header     // No such width is tried.
  expect decoded([0, 9, 0, 8, 0, 0, 0, 0, 0]) fails :bad_header     // It isn't all stored.
  expect decoded([1, 9, 0, 9, 0, 0, 0, 0, 0]) fails :bad_header     // It isn't smaller.
  expect decoded([1, 1, 0xc0, 2, 0, 0, 0, 0, 0]) fails :bad_header  // It's over 48 KiB.
  expect decoded([255, 9, 0, 9, 0, 0, 0, 0, 0]) fails :bad_header   // Its records aren't smaller.
}

test "only the third version has records" {
  bytes: [u8] = [255, 9, 0, 6, 0, 0, 0, 0, 0]
  expect decode_header(bytes, 0, :three).shape is :records
  expect decode_header(bytes, 0, each(Version.one, :two)) fails :bad_header
}
