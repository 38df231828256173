import ./samples { noise }

test "a plane's form follows how often it changes" {
  expect smallest_form(:byte, 1000, 0) == :constant and smallest_form(:bit, 1000, 0) == :constant

  // Raw, they take 1,001 and 126 bytes.
  expect smallest_form(:byte, 1000, 468) == :changes and smallest_form(:byte, 1000, 469) == :raw
  expect smallest_form(:bit, 1000, 107) == :changes and smallest_form(:bit, 1000, 108) == :raw
}

test "a byte is split into bits only if that's smaller" {
  expect splits_into_bits(1000, Changes { whole: 900, bits: [500, 500, 500, 0, 0, 0, 0, 0] })
  expect not splits_into_bits(1000, Changes { whole: 999, bits: [500; 8] })
  expect not splits_into_bits(1000, Changes { whole: 3, bits: [3, 0, 0, 0, 0, 0, 0, 0] })
}

test "it finds the width of the elements" {
  width = each(Width.all)

  // Only the low half of each element's first byte varies.
  var original = noise(4800 + width.bytes - 1)
  for at in 0..original.size {
    position = at % width.bytes
    original[at] = if position == 0 { original[at] & 0xf } else { u8(position * 10) }
  }

  chosen = choose(original) else panic("it should shrink")
  bit_planes = 1 + 4 * (1 + (4800 / width.bytes).ceil_div(8)) + 4 * 2
  constant_planes = 2 * (width.bytes - 1)
  expect chosen.width == width
  expect chosen.size == bit_planes + constant_planes + (width.bytes - 1)
}

test "a block that can't be made smaller has no arrangement" {
  expect choose([]) is none and choose([7]) is none and choose([7, 7]) is none
  expect choose(noise(2000)) is none
  expect choose([7, 7, 7])?.size == 2
}
