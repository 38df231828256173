part of steps

// What one byte of `after` minus `before` borrows for the bytes below it.
spec fn borrow_at(before: [u8], after: [u8], byte: Int) -> u8 {
  require before.size == after.size, byte <= after.size
  decreases byte

  claim result <= 1

  if byte <= 0 { return 0 }
  next_borrow(after[byte - 1], before[byte - 1], borrow_at(before, after, byte - 1))
}

// One byte of `after` minus `before`, or 0 outside it.
spec fn difference_at(before: [u8], after: [u8], byte: Int) -> u8 {
  require before.size == after.size

  if not (0 <= byte < after.size) { return 0 }
  after[byte] -% before[byte] -% borrow_at(before, after, byte)
}

spec fn step_byte(before: [u8], after: [u8], byte: Int) -> u8 {
  require before.size == after.size

  folded(
    difference_at(before, after, byte),
    difference_at(before, after, byte - 1),
    difference_at(before, after, after.size - 1),
  )
}

// The field's bytes in one of the records. The first record is number -1.
spec fn value_at(first: [u8], rest: [u8], at: Int, size: Int, i: Int) -> [u8] {
  opaque

  require is_field(first, at, size), i < rest.size / first.size

  claim result.size == size
  claim every byte in 0..size {
    result[byte] == if i < 0 { first[at + byte] } else { plane_of(rest, first.size, at + byte)[i] }
  }

  range_list(0, size).map(byte => {
    if i < 0 { first[at + byte] } else { plane_of(rest, first.size, at + byte)[i] }
  })
}

// Whether the plane has each record's borrow for that byte of the field.
spec fn has_borrows(plane: [u8], first: [u8], rest: [u8], at: Int, size: Int, byte: Int) -> Bool {
  require is_field(first, at, size), byte <= size

  rest.size / first.size <= plane.size and every i in 0..rest.size / first.size {
    plane[i]
      == borrow_at(value_at(first, rest, at, size, i - 1), value_at(first, rest, at, size, i), byte)
  }
}

spec fn has_differences(
  plane: [u8],
  first: [u8],
  rest: [u8],
  at: Int,
  size: Int,
  byte: Int,
) -> Bool {
  require is_field(first, at, size)

  rest.size / first.size <= plane.size and every i in 0..rest.size / first.size {
    plane[i] == difference_at(
      value_at(first, rest, at, size, i - 1),
      value_at(first, rest, at, size, i),
      byte,
    )
  }
}

spec fn byte_before(first: u8, plane: [u8], i: Int) -> u8 { plane.get(i - 1) else first }

// The wrapping sum of the differences and borrows up to and including those at `last`.
spec fn running(differences: [u8], borrows: [u8], last: Int) -> u8 {
  decreases last + 1

  if last < 0 { return 0 }
  running(differences, borrows, last - 1)
    +% ((differences.get(last) else 0) +% (borrows.get(last) else 0))
}

// Whether each byte of the row that begins at `start` covers the `span` differences up to it.
spec fn has_spans(row: Row, differences: [u8], borrows: [u8], start: Int, span: Int) -> Bool {
  every k in 0..row_size {
    row[k]
      == running(differences, borrows, start + k) -% running(differences, borrows, start + k - span)
  }
}

// Unfolding a byte of a step gives that byte of the difference.
proof fn unfolds(before: [u8], after: [u8], byte: Int) {
  require before.size == after.size, 0 <= byte < after.size

  spec higher = if byte < after.size - 1 { step_byte(before, after, byte + 1) } else { 0 }
  claim unfolded(step_byte(before, after, byte), higher, step_byte(before, after, 0))
    == difference_at(before, after, byte)

  bytes_unfold(
    difference_at(before, after, 0),
    difference_at(before, after, byte - 1),
    difference_at(before, after, byte),
    difference_at(before, after, byte + 1),
    difference_at(before, after, after.size - 1),
  )
}

proof fn bytes_unfold(lowest: u8, lower: u8, byte: u8, higher: u8, top: u8) {
  claim unfolded(folded(byte, lower, top), folded(higher, byte, top), folded(lowest, 0, top))
    == byte by bits
  claim unfolded(folded(top, lower, top), 0, folded(lowest, 0, top)) == top by bits
}

// Adding up one plane of a field's differences gives its values, and the next plane's borrows.
proof fn adds_up(
  sums: [u8],
  differences: [u8],
  borrows: [u8],
  first: [u8],
  rest: [u8],
  at: Int,
  size: Int,
  byte: Int,
  end: Int,
) {
  require is_field(first, at, size), 0 <= byte < size, end <= rest.size / first.size <= sums.size
  require has_differences(differences, first, rest, at, size, byte)
  require has_borrows(borrows, first, rest, at, size, byte)
  require every i in 0..end {
    sums[i] == byte_before(first[at + byte], sums, i) +% differences[i] +% borrows[i]
  }

  decreases end

  claim every i in 0..end {
    (before, after) = (value_at(first, rest, at, size, i - 1), value_at(first, rest, at, size, i))
    sums[i] == after[byte]
      and next_borrow(sums[i], differences[i], borrows[i]) == borrow_at(before, after, byte + 1)
  }

  if end > 0 {
    adds_up(sums, differences, borrows, first, rest, at, size, byte, end - 1)
  }
}

// The first few bytes of a step are those of the doubled difference, or their inverse.
proof fn step_is_doubled(before: [u8], after: [u8], bytes: Int) {
  require before.size == after.size, 0 <= bytes <= after.size
  decreases bytes

  spec span = span_of(bytes)
  spec difference = number(after, bytes)
    - number(before, bytes)
    + if borrow_at(before, after, bytes) == 1 { span } else { 0 }
  spec is_high = difference_at(before, after, bytes - 1) >= 0x80
  spec doubled = 2 * difference - if is_high { span } else { 0 }
  claim 0 <= difference < span and is_high == (2 * difference >= span)
  claim number(step(before, after), bytes)
    == if difference_at(before, after, after.size - 1) >= 0x80 {
      span - 1 - doubled
    } else {
      doubled
    }

  if bytes > 0 {
    step_is_doubled(before, after, bytes - 1)
    byte = difference_at(before, after, bytes - 1)
    borrow = borrow_at(before, after, bytes - 1)
    next = borrow_at(before, after, bytes)
    unit = span_of(bytes - 1)
    prove byte * unit
      == after[bytes - 1] * unit
        - before[bytes - 1] * unit
        - (if borrow == 1 { unit } else { 0 })
        + (if next == 1 { span } else { 0 })

    lower = difference_at(before, after, bytes - 2)
    top = difference_at(before, after, after.size - 1)
    byte_is_doubled(byte, lower, top)
    twice =
      2 * (byte * unit) + (if lower >= 0x80 { unit } else { 0 }) - (if is_high { span } else { 0 })
    prove step(before, after)[bytes - 1] * unit
      == if top >= 0x80 { 255 * unit - twice } else { twice }
  }
}

proof fn byte_is_doubled(byte: u8, lower: u8, top: u8) {
  spec doubled = 2 * Int(byte) + Int(lower >= 0x80) - 256 * Int(byte >= 0x80)
  claim folded(byte, lower, top) == if top >= 0x80 { 255 - doubled } else { doubled }
}
