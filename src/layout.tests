fn sizes_in(text: Str) -> List<FieldSize>? { Layout.read(text)?.sizes }

test "a list has sizes, and counts of a size" {
  expect sizes_in("8") == [8] and sizes_in("4,3x2") == [4, 2, 2, 2]
  expect sizes_in("1x5,07,2x1") == [5, 7, 1, 1]
  expect Layout.read("4,3x2")?.record_size == 10
  expect Layout.read(each("255x1", "31x8,7", "51x5"))?.record_size == 255
}

test "any other list is refused" {
  expect sizes_in(each("0", "9", "4,9", "2x0", "2x9", "0x4", "4,0x4")) is none
  expect sizes_in(each("32x8", "256x1", "255x1,1", "31x8,8")) is none
  expect sizes_in(each("9223372036854775807x8", "18446744073709551617x1")) is none
  expect sizes_in(each("", ",", "4,", ",4", "4,,2", "x", "x2", "2x", "2x2x2", "2X2")) is none
  expect sizes_in(each("+4", "-4", "-1x4", " 4", "4, 2", "4.0", "1_0x1", "٤")) is none
}

test "a list is read exactly when its record fits" (items: List<(u8, FieldSize)>) {
  text = items.map(((count, size)) => "{Int(count) + 1}x{size}").join(",")
  sizes = items.flat_map(((count, size)) => List.filled(Int(count) + 1, size))
  fits = 1 <= sizes.sum(size => Int(size)) <= 255
  expect sizes_in(text) == if fits { some(sizes) } else { none }
}
