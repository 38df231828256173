import ./samples { Habit, dump, noise }

// Prices one width in the plain way. Bytes that don't make a whole element follow the planes as
// they are.
pub fn arrange(original: [u8], width: Width) -> Arrangement {
  require original.size <= u16.max_value()

  trailing = original.size % width.bytes
  elements = u16(original.size / width.bytes)
  changes = census.count(original[..original.size - trailing], width)
  size = changes.sum(position => position_size(elements, position)) + trailing
  Arrangement { width, changes, size }
}

fn chosen_for(original: [u8]) -> Arrangement? {
  var slices = Slices.new()
  choose(original, edit slices)
}

test "a plane's form follows how often it changes" {
  expect smallest_form(:byte, 1000, 0) == :constant and smallest_form(:bit, 1000, 0) == :constant

  // Raw, they take 1,001 and 126 bytes.
  expect smallest_form(:byte, 1000, 468) == :changes and smallest_form(:byte, 1000, 469) == :raw
  expect smallest_form(:bit, 1000, 107) == :changes and smallest_form(:bit, 1000, 108) == :raw
}

test "a byte is split into bits only if that's smaller" {
  expect splits_into_bits(1000, Changes { whole: 900, bits: [500, 500, 500, 0, 0, 0, 0, 0] })
  expect not splits_into_bits(1000, Changes { whole: 999, bits: [500; 8] })
  expect not splits_into_bits(1000, Changes { whole: 3, bits: [3, 0, 0, 0, 0, 0, 0, 0] })
}

test "it finds the width of the elements" {
  width = each(Width.all)

  // Only the low half of each element's first byte varies.
  var original = noise(4800 + width.bytes - 1)
  for at in 0..original.size {
    position = at % width.bytes
    original[at] = if position == 0 { original[at] & 0xf } else { u8(position * 10) }
  }

  chosen = chosen_for(original) else panic("it should shrink")
  bit_planes = 1 + 4 * (1 + (4800 / width.bytes).ceil_div(8)) + 4 * 2
  constant_planes = 2 * (width.bytes - 1)
  expect chosen.width == width
  expect chosen.size == bit_planes + constant_planes + (width.bytes - 1)
}

test "a block that can't be made smaller has no arrangement" {
  expect chosen_for([]) is none and chosen_for([7]) is none and chosen_for([7, 7]) is none
  expect chosen_for(noise(2000)) is none
  expect chosen_for([7, 7, 7])?.size == 2
}

test "the vector sizes match the plain ones" (counts: List<u16>, size: u16, width: Width) {
  elements = Int(size) % (regroup.max_size / width.bytes + 1)
  var tally = Tally {}
  for i, count in counts {
    tally.rows[i % tally_rows][i / tally_rows % lanes] =
      u16((Int(count) >> (i % 5)) % max(elements, 1))
  }

  expected = tally.changes(width).sum(changes => position_size(u16(elements), changes))
  expect planes_size(tally, width, elements) == expected
}

test "a full block in which everything changes is priced as raw" {
  tally = Tally { rows: [[regroup.max_size - 1; lanes]; tally_rows] }
  expect planes_size(tally, :one, regroup.max_size) == 1 + regroup.max_size
}

test "a width that only loses in the last stage isn't chosen" {
  // Each segment's first three quarters repeat every 2 bytes, and all of it repeats every 6.
  original = List.filled_by(regroup.max_size, at => {
    u8(if at % 3072 < 2400 { at % 2 } else { at % 6 * 40 })
  })

  expect chosen_for(original) == arrange(original, :six)
}

test "it chooses the first of the smallest, over several stages" (
  first: Habit,
  others: List<Habit>,
  size: u16,
  seed: u64,
) {
  original = dump([first] + others.first_items(7), 12_000 + Int(size) % 4000, seed)
  best = Width.all.map(width => arrange(original, width)).min_by(tried => tried.size) else never
  expect chosen_for(original) == if best.size < original.size { some(best) } else { none }
}
