import ./samples { noise }

test "planes, worked by hand" {
  var planes = Planes.new()
  planes.split("aAbBcC", :two)
  expect planes.plane(:two, 0, 3)[..3] == "abc".bytes
    and planes.plane(:two, 1, 3)[..3] == "ABC".bytes
}

test "each plane holds the same byte of every element, and joining undoes that" {
  width = each(Width.all)
  count = min(each(0, 1, 31, 32, 33, 63, 64, 65, 200, max_size), max_size / width.bytes)
  elements = noise(count * width.bytes)
  var planes = Planes.new()
  planes.split(elements, width)
  for position in 0..width.bytes {
    expect planes.plane(width, position, count)[..count]
      == List.filled_by(count, i => elements[i * width.bytes + position])
  }

  var joined = List.filled(elements.size, u8(0))
  planes.join(width, edit joined)
  expect joined == elements
}
