part of columns

// Whether the strip has the `width` bytes at `at` in each of the first few records.
spec fn is_strip(strip: [u8], records: [u8], size: Int, at: Int, width: Int, count: Int) -> Bool {
  require 0 <= at, at + width <= size, width > 0

  count <= records.size / size and count * width <= strip.size and every p in 0..width {
    every i in 0..count { strip[i * width + p] == plane_of(records, size, at + p)[i] }
  }
}

// Whether the first few regrouped planes are those of the records, from `at` on.
spec fn has_strip(
  regrouped: Planes,
  records: [u8],
  size: Int,
  at: Int,
  width: Int,
  planes: Int,
) -> Bool {
  require 0 <= at, at + planes <= size, width > 0, size > 0

  every p in 0..planes {
    every i in 0..records.size / size {
      regrouped.byte(width, p, i) == plane_of(records, size, at + p)[i]
    }
  }
}

// Whether the first few records are the original's, in their bytes from `start` to `end`.
spec fn agree(records: [u8], original: [u8], size: Int, start: Int, end: Int, count: Int) -> Bool {
  require 0 <= start, end <= size, size > 0

  count <= original.size / size and every p in start..end {
    every i in 0..count { records.get(i * size + p) == plane_of(original, size, p)[i] }
  }
}

// Whether each byte that has changed is now the original's.
spec fn is_closer(records: [u8], before: [u8], original: [u8]) -> Bool {
  records.size == before.size == original.size
    and every at in 0..records.size { records[at] == before[at] or records[at] == original[at] }
}

proof fn agree_everywhere(records: [u8], original: [u8], size: Int) {
  require size > 0, records.size == original.size
  require agree(records, original, size, 0, size, records.size / size)

  claim every at in 0..records.size - records.size % size { records[at] == original[at] } by {
    (p, i) = (at % size, at / size)
    prove plane_of(original, size, p)[i] == original[at]
  }
}

proof fn strips_fit(bytes: Size, size: RecordSize, width: Width) {
  require bytes <= max_size, width.bytes <= size

  spec count = bytes / size
  claim count * width.bytes <= bytes
  claim if width is :four | :eight { rows.rounded_up(count) * width.bytes <= max_size }
}
