import ./samples { noise }

test "planes, worked by hand" {
  planes = split("aAbBcC", :two)
  expect planes.plane(0) == "abc".bytes and planes.plane(1) == "ABC".bytes
}

test "each plane holds the same byte of every element, and joining undoes that" {
  width = each(Width.all)
  count = each(0, 1, 31, 32, 33, 200)
  elements = noise(count * width.bytes)
  planes = split(elements, width)
  for position in 0..width.bytes {
    expect planes.plane(position)
      == List.filled_by(count, i => elements[i * width.bytes + position])
  }

  var joined = List.filled(elements.size, u8(0))
  planes.join(edit joined)
  expect joined == elements
}
