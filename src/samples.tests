// Inputs that several modules' tests share.
import random
import ./layout { FieldSize }

pub fn noise(size: Size, seed: u64 = 1) -> List<u8> {
  var rng = random.new(seed)
  List.filled_by(size, _ => u8(rng.below(256)))
}

// How the bytes at one position of the elements behave. Between them, they need every kind of
// plane.
pub type Habit = constant | steps | spikes | low_noise | counter | flags | noise

// Returns `size` bytes, of elements that have a byte for each habit.
pub fn dump(habits: [Habit], size: Size, seed: u64 = 1) -> List<u8> {
  var rng = random.new(seed), bytes = List<u8>()
  for at in 0..size {
    fresh = u8(rng.below(256))
    is_rare = rng.below(40) == 0
    before = if at < habits.size { fresh } else { bytes[at - habits.size] }
    bytes.push(match habits[at % habits.size] {
      :constant => before
      :steps => if is_rare { fresh } else { before }
      :spikes => if is_rare { fresh } else { 0 }
      :low_noise => 0xa0 | (fresh & 7)
      :counter => before +% 1
      :flags => (before & 0xfe) ^ (fresh & if is_rare { 0xc1 } else { 1 })
      :noise => fresh
    })
  }

  bytes
}

// How a field goes from one record to the next. Some suit values and some steps, and most wrap.
pub type Motion = zero | still | flickering | rising | falling | round_zero | drifting | wild

// Returns `size` bytes, of records that have those fields.
pub fn readings(fields: [(FieldSize, Motion)], size: Size, seed: u64 = 1) -> List<u8> {
  var rng = random.new(seed), bytes = List<u8>()
  var values = fields.map(_ => u64.max_value() - u64(rng.below(300)))
  while bytes.size < size {
    for i, (field_size, motion) in fields {
      fresh = u64(rng.below(1 << 32)) *% 0x9e37_79b9_7f4a_7c15
      values[i] = match motion {
        :zero => 0
        :still => values[i]
        :flickering => values[i] ^ (fresh >> 63)
        :rising => values[i] +% 1000
        :falling => values[i] -% 3
        :round_zero => (fresh >> 60) -% 8
        :drifting => values[i] +% (fresh >> 61) -% 4
        :wild => fresh
      }

      bytes.extend(values[i].le_bytes()[..field_size])
    }
  }

  bytes[..size]
}

// Each element's first byte is constant, its second steps from 1 to 254, and its third is noise. In
// its fourth, bit 0 alternates, bit 1 turns on at element 50, and bit 7 is always set.
pub const every_kind = concat([
  List.filled_by(64, i => i).flat_map(i => [
    u8(9),
    if i < 40 { 1 } else { 254 },
    u8.wrap(i * i * i * 37 + i * 91),
    u8(0x80 + Int(i >= 50) * 2 + i % 2),
  ]),
  "xy",
])
