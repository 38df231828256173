part of records

// Whether the bytes begin with the field at `at`, whose size their first byte gives.
spec fn starts_with_field(bytes: [u8], first: [u8], rest: [u8], at: Int) -> Bool {
  size = size_in(bytes)
  is_field(first, at, size)
    and size <= max_field_size
    and format.field(first, rest, at, size).is_prefix_of(bytes)
}

spec fn size_in(bytes: [u8]) -> Int { (bytes.first() else 0) % 16 }

// Whether the bytes are fields from `at` to the end of the record, and then the trailing bytes.
spec fn are_fields(bytes: [u8], first: [u8], rest: [u8], at: Int) -> Bool {
  require first.size > 0
  decreases first.size - at

  if at >= first.size { return bytes == rest[rest.size - rest.size % first.size..] }
  size = size_in(bytes)
  starts_with_field(bytes, first, rest, at)
    and are_fields(bytes[format.field(first, rest, at, size).size..], first, rest, at + size)
}

proof fn layout_gives_fields(first: [u8], rest: [u8], layout: Layout, index: Int) {
  require first.size == layout.record_size, 0 <= index <= layout.sizes.size
  decreases layout.sizes.size - index

  spec bytes = format.from_field(first, rest, layout, index)
  claim are_fields(bytes, first, rest, layout.start_of(index))

  if index < layout.sizes.size { layout_gives_fields(first, rest, layout, index + 1) }
}

proof fn format_is_a_body(block: [u8], layout: Layout, offset: Int) {
  require format.has_records(block, layout.record_size, offset)

  claim is_body_of(format.records(block, layout, offset), block)

  end = offset + layout.record_size
  layout_gives_fields(block[offset..end], block[end..], layout, 0)
}

// Whether the planes have the field's values or its steps.
spec fn have_field(
  planes: [List<u8>],
  first: [u8],
  rest: [u8],
  at: Int,
  size: Int,
  has_steps: Bool,
  end: Int,
) -> Bool {
  require is_field(first, at, size), end <= size

  planes.size == first.size and every byte in 0..end {
    rest.size / first.size <= planes[at + byte].size
      and planes[at + byte][..rest.size / first.size]
        == format.field_plane(first, rest, at, size, has_steps, byte)
  }
}

// The first few planes of a field, as they're written.
spec fn written_planes(planes: [List<u8>], at: Int, elements: Int, byte: Int, size: Int) -> [u8] {
  decreases size - byte

  if byte >= size { return [] }
  format.whole_or_split(values_in(planes, at + byte, elements))
    + written_planes(planes, at, elements, byte + 1, size)
}

spec fn values_in(planes: [List<u8>], position: Int, elements: Int) -> [u8] {
  if 0 <= position < planes.size and 0 <= elements <= planes[position].size {
    planes[position][..elements]
  } else {
    []
  }
}

proof fn planes_are_the_format(
  planes: [List<u8>],
  first: [u8],
  rest: [u8],
  at: Int,
  size: Int,
  has_steps: Bool,
  byte: Int,
) {
  require is_field(first, at, size), 0 <= byte <= size
  require have_field(planes, first, rest, at, size, has_steps, size)
  decreases size - byte

  claim written_planes(planes, at, rest.size / first.size, byte, size)
    == format.from_byte(first, rest, at, size, has_steps, byte)

  if byte < size {
    planes_are_the_format(planes, first, rest, at, size, has_steps, byte + 1)
  }
}

// Whether the planes have room for a field, and the price has the changes in its first few bytes.
spec fn Price.has_changes(self, planes: [List<u8>], at: Int, elements: Int, bytes: Int) -> Bool {
  bytes <= max_field_size and every byte in 0..bytes {
    @changes[byte].are_of(values_in(planes, at + byte, elements))
  }
}

// Whether these are the field's first few planes.
spec fn hold_planes(
  found: [Position],
  first: [u8],
  rest: [u8],
  at: Int,
  size: Int,
  has_steps: Bool,
) -> Bool {
  is_field(first, at, size) and found.size <= size and every byte in 0..found.size {
    found[byte].holds(format.field_plane(first, rest, at, size, has_steps, byte))
  }
}

spec fn Field.holds(self, first: [u8], rest: [u8]) -> Bool {
  hold_planes(@positions, first, rest, @at, @size, @has_steps)
}

// Where the first few fields end.
spec fn end_of(fields: [Field], count: Int) -> Int {
  if 0 < count <= fields.size { fields[count - 1].at + fields[count - 1].size } else { 0 }
}

// Whether the fields follow one another from the start of a record, and are all inside it.
spec fn are_in_order(fields: [Field], record_size: Int, elements: u16) -> Bool {
  every index in 0..fields.size {
    fields[index].at == end_of(fields, index)
      and fields[index].at + fields[index].size <= record_size
      and fields[index].fits(elements)
  }
}
