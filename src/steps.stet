// Turns the planes of a field's values into those of its steps, and back.
//
// A step is the value minus the one in the record before, folded so that 0, -1, 1, -2, 2 become 0,
// 1, 2, 3, 4. It's worked out as on paper, from the lowest byte up, but for a whole plane at a
// time. So the same vector code serves fields of every size.

part proofs/steps

import ./columns
import ./layout { FieldSize, max_field_size }
import ./regroup { max_size, plane_of }
import ./rows { Row, row_size }

// The step between two values of a field, as the code works it out.
pub spec fn step(before: [u8], after: [u8]) -> [u8] {
  opaque

  require before.size == after.size

  claim result.size == after.size
  claim every byte in 0..after.size { result[byte] == step_byte(before, after, byte) }

  range_list(0, after.size).map(byte => step_byte(before, after, byte))
}

// How many numbers fit in that many bytes.
spec fn span_of(bytes: Int) -> Int {
  decreases bytes

  claim result > 0

  if bytes <= 0 { 1 } else { 256 * span_of(bytes - 1) }
}

// The first few bytes, as a little-endian number.
spec fn number(bytes: [u8], count: Int) -> Int {
  require count <= bytes.size
  decreases count

  if count <= 0 {
    0
  } else {
    number(bytes, count - 1) + bytes[count - 1] * span_of(count - 1)
  }
}

// In whole numbers, a step is the difference, wrapped to a signed number and then folded.
pub proof fn step_is_folded_difference(before: [u8], after: [u8], wrapped: i128) {
  require before.size == after.size > 0

  spec span = span_of(after.size)
  spec difference = number(after, after.size) - number(before, after.size)

  require -span <= 2 * wrapped < span
  require wrapped == difference or wrapped == difference - span or wrapped == difference + span

  claim number(step(before, after), after.size)
    == if wrapped >= 0 { 2 * wrapped } else { -2 * wrapped - 1 }

  step_is_doubled(before, after, after.size)
}

// Whether a record like the `first` has room for that field.
pub spec fn is_field(first: [u8], at: Int, size: Int) -> Bool {
  at >= 0 and size > 0 and at + size <= first.size
}

// One byte of the field's step, for each of the records that come after the `first`.
pub spec fn step_plane(first: [u8], rest: [u8], at: Int, size: Int, byte: Int) -> [u8] {
  opaque

  require is_field(first, at, size), 0 <= byte < size

  claim result.size == rest.size / first.size
  claim every i in 0..result.size {
    result[i]
      == step_byte(value_at(first, rest, at, size, i - 1), value_at(first, rest, at, size, i), byte)
  }

  range_list(0, rest.size / first.size).map(i => {
    step(value_at(first, rest, at, size, i - 1), value_at(first, rest, at, size, i))[byte]
  })
}

// Whether the planes have the first few bytes of the field's steps.
pub spec fn are_in(
  planes: [List<u8>],
  first: [u8],
  rest: [u8],
  at: Int,
  size: Int,
  end: Int,
) -> Bool {
  require is_field(first, at, size), end <= size

  planes.size == first.size and every byte in 0..end {
    rest.size / first.size <= planes[at + byte].size and every i in 0..rest.size / first.size {
      planes[at + byte][i] == step_plane(first, rest, at, size, byte)[i]
    }
  }
}

// Room to work on a field, which is made once and used for many.
pub type Room { differences: List<List<u8>> = [], borrows: List<u8> = [] }

pub fn Room.new() -> Room { Room {} }

// `values` has the planes of the `rest`, the records after the `first`. This fills the same planes
// of `steps`, for the field of `size` bytes at `at`.
pub fn Room.find(
  edit self,
  first: [u8],
  rest: ProofOnly<List<u8>>,
  values: [List<u8>],
  at: Size,
  size: FieldSize,
  edit steps: [List<u8>],
) {
  proved require is_field(first, at, size) and rest.size <= max_size

  spec count = rest.size / first.size
  proved require columns.are_sized(values, first.size, count)
  proved require columns.are_sized(steps, first.size, count)
  proved require columns.have(values, rest, 0, first.size)

  claim columns.are_sized(steps, first.size, count) and are_in(steps, first, rest, at, size, size)
  claim never panics

  columns.resize(edit @differences, max_field_size, values[at].size)
  clear(edit @borrows, values[at].size)
  for byte in 0..size {
    invariant columns.are_sized(@differences, max_field_size, count)
    invariant @borrows.size == values[at].size
      and has_borrows(@borrows, first, rest, at, size, byte)
    invariant every b in 0..byte { has_differences(@differences[b], first, rest, at, size, b) }

    prove every i in 0..count {
      values[at + byte][i] == value_at(first, rest, at, size, i)[byte]
        and byte_before(first[at + byte], values[at + byte], i)
          == value_at(first, rest, at, size, i - 1)[byte]
    }

    subtract(first[at + byte], values[at + byte], edit @borrows, edit @differences[byte])
  }

  for byte in 0..size {
    invariant columns.are_sized(steps, first.size, count)
    invariant are_in(steps, first, rest, at, size, byte)

    lower = @differences[max(byte - 1, 0)]
    fold(@differences[byte], lower, byte > 0, @differences[size - 1], edit steps[at + byte])
  }
}

// Undoes `find`.
pub fn Room.undo(
  edit self,
  first: [u8],
  steps: [List<u8>],
  at: Size,
  size: FieldSize,
  count: ProofOnly<Size>,
  edit values: [List<u8>],
) {
  proved require is_field(first, at, size) and count <= max_size
  proved require columns.are_sized(values, first.size, count)
  proved require columns.are_sized(steps, first.size, count)

  claim columns.are_sized(values, first.size, count)
  claim every p in 0..at { values[p] == (old values)[p] }
  claim every rest: List<u8> {
    if rest.size / first.size == count and are_in(steps, first, rest, at, size, size) {
      columns.have(values, rest, at, at + size)
    }
  }

  claim never panics

  clear(edit @borrows, steps[at].size)
  for byte in 0..size {
    invariant columns.are_sized(values, first.size, count) and @borrows.size == steps[at].size
    invariant every rest: List<u8> {
      if rest.size / first.size == count and are_in(steps, first, rest, at, size, size) {
        columns.have(values, rest, at, at + byte)
          and has_borrows(@borrows, first, rest, at, size, byte)
      }
    }

    higher = steps[at + min(byte + 1, size - 1)]
    unfold_plane(steps[at + byte], higher, byte < size - 1, steps[at], edit values[at + byte])
    spec (differences, borrows) = (values[at + byte], @borrows)
    prove every rest: List<u8> {
      if rest.size / first.size == count and are_in(steps, first, rest, at, size, size) {
        has_differences(differences, first, rest, at, size, byte)
      }
    } by {
      prove every i in 0..count {
        differences[i] == difference_at(
          value_at(first, rest, at, size, i - 1),
          value_at(first, rest, at, size, i),
          byte,
        )
      } by {
        unfolds(value_at(first, rest, at, size, i - 1), value_at(first, rest, at, size, i), byte)
      }
    }

    add_up(first[at + byte], edit @borrows, edit values[at + byte])
    prove every rest: List<u8> {
      if rest.size / first.size == count and are_in(steps, first, rest, at, size, size) {
        columns.have(values, rest, at + byte, at + byte + 1)
          and has_borrows(@borrows, first, rest, at, size, byte + 1)
      }
    } by {
      adds_up(values[at + byte], differences, borrows, first, rest, at, size, byte, count)
    }
  }
}

fn clear(edit plane: List<u8>, size: Size) {
  plane.clear()
  plane.grow_to(size, 0)
}

// Whether `from - taken - borrow` has to borrow from the next byte.
inline fn next_borrow(from: u8, taken: u8, borrow: u8) -> u8 {
  if from == taken { borrow } else { u8(from < taken) }
}

// Takes the byte before from each one. `borrows` come from the plane below, and go on to the next.
simd fn subtract(first: u8, plane: [u8], edit borrows: [u8], edit differences: [u8]) {
  require borrows.size == plane.size, differences.size == plane.size

  spec whole = plane.size / row_size * row_size
  claim every j in 0..whole {
    differences[j] == plane[j] -% byte_before(first, plane, j) -% (old borrows)[j]
      and borrows[j] == next_borrow(plane[j], byte_before(first, plane, j), (old borrows)[j])
  }

  var previous = [first; row_size]
  for i in 0..plane.size / row_size {
    invariant previous[row_size - 1] == byte_before(first, plane, i * row_size)
    invariant every j in i * row_size..plane.size { borrows[j] == (old borrows)[j] }

    (row, borrow) = (rows.load(plane, i * row_size), rows.load(borrows, i * row_size))
    before = rows.shifted(previous, row, 1)
    var difference = [u8(0); row_size], next = [u8(0); row_size]
    for k in 0..row_size { difference[k] = row[k] -% before[k] -% borrow[k] }
    for k in 0..row_size { next[k] = next_borrow(row[k], before[k], borrow[k]) }
    rows.store(edit differences, i * row_size, difference)
    rows.store(edit borrows, i * row_size, next)
    previous = row
  }
}

// Undoes `subtract` in place, by a running sum.
simd fn add_up(first: u8, edit borrows: [u8], edit plane: [u8]) {
  require borrows.size == plane.size

  spec whole = plane.size / row_size * row_size
  claim every j in 0..whole {
    plane[j] == byte_before(first, plane, j) +% (old plane)[j] +% (old borrows)[j]
      and borrows[j] == next_borrow(plane[j], (old plane)[j], (old borrows)[j])
  }

  // `spans[n]` is the row before, with each byte covering the 2^n differences up to it.
  var spans = [[u8(0); row_size]; 6], values = [first; row_size]
  for i in 0..plane.size / row_size {
    spec start = i * row_size

    invariant every j in 0..plane.size {
      if j < start {
        plane[j] == first +% running(old plane, old borrows, j)
          and borrows[j] == next_borrow(plane[j], (old plane)[j], (old borrows)[j])
      } else {
        plane[j] == (old plane)[j] and borrows[j] == (old borrows)[j]
      }
    }

    invariant every k in 0..row_size {
      values[k] == first +% running(old plane, old borrows, start - row_size + k)
    }

    (difference, borrow) = (rows.load(plane, i * row_size), rows.load(borrows, i * row_size))
    var row = added(difference, borrow)
    for n in 0..6 {
      invariant has_spans(row, old plane, old borrows, start, 1 << n)
      invariant every m in 0..6 {
        has_spans(
          spans[m],
          old plane,
          old borrows,
          if m < n { start } else { start - row_size },
          1 << m,
        )
      }

      earlier = rows.shifted(spans[n], row, 1 << n)
      spans[n] = row
      row = added(row, earlier)
    }

    values = added(values, row)

    var next = [u8(0); row_size]
    for k in 0..row_size { next[k] = next_borrow(values[k], difference[k], borrow[k]) }
    rows.store(edit plane, i * row_size, values)
    rows.store(edit borrows, i * row_size, next)
  }
}

inline fn added(row: Row, other: Row) -> Row {
  claim every k in 0..row_size { result[k] == row[k] +% other[k] }

  var sum = [u8(0); row_size]
  for k in 0..row_size { sum[k] = row[k] +% other[k] }
  sum
}

// One byte of a difference that's doubled, and then inverted if it's negative. `lower` is the byte
// below, or 0, and `top` is the highest.
inline fn folded(byte: u8, lower: u8, top: u8) -> u8 {
  ((byte <<% 1) | (lower >> 7)) ^ if top >= 0x80 { 0xff } else { 0 }
}

// The reverse, for one byte of a step. `higher` is the byte above, or 0.
inline fn unfolded(byte: u8, higher: u8, lowest: u8) -> u8 {
  ((byte >> 1) | (higher <<% 7)) ^ if lowest & 1 == 1 { 0xff } else { 0 }
}

simd fn fold(plane: [u8], lower: [u8], has_lower: Bool, top: [u8], edit out: [u8]) {
  require plane.size == out.size, lower.size == out.size, top.size == out.size

  claim every i in 0..out.size {
    out[i] == folded(plane[i], if has_lower { lower[i] } else { 0 }, top[i])
  }

  mask: u8 = if has_lower { 0xff } else { 0 }
  for i in 0..out.size { out[i] = folded(plane[i], lower[i] & mask, top[i]) }
}

simd fn unfold_plane(plane: [u8], higher: [u8], has_higher: Bool, lowest: [u8], edit out: [u8]) {
  require plane.size == out.size, higher.size == out.size, lowest.size == out.size

  claim every i in 0..out.size {
    out[i] == unfolded(plane[i], if has_higher { higher[i] } else { 0 }, lowest[i])
  }

  mask: u8 = if has_higher { 0xff } else { 0 }
  for i in 0..out.size { out[i] = unfolded(plane[i], higher[i] & mask, lowest[i]) }
}
