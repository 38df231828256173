// Words for claims about sums of evenly spaced counts. Nothing here is built into the program.

// Adds up `count` of the numbers, from the one at `start`, in steps of `stride`.
pub spec fn strided(numbers: [u16], start: Int, stride: Int, count: Int) -> Int {
  decreases count

  claim result >= 0

  if count <= 0 { return 0 }
  strided(numbers, start, stride, count - 1) + (numbers.get(start + (count - 1) * stride) else 0)
}

pub proof fn splits(numbers: [u16], start: Int, stride: Int, first: Int, second: Int) {
  require first >= 0, second >= 0
  decreases second

  claim strided(numbers, start, stride, first + second)
    == strided(numbers, start, stride, first)
      + strided(numbers, start + first * stride, stride, second)

  if second > 0 { splits(numbers, start, stride, first, second - 1) }
}

pub proof fn is_bounded(numbers: [u16], start: Int, stride: Int, count: Int, most: Int) {
  require count >= 0, most >= 0, every number in numbers { number <= most }
  decreases count

  claim strided(numbers, start, stride, count) <= count * most

  if count > 0 { is_bounded(numbers, start, stride, count - 1, most) }
}

// Whether `folded` begins with the sum of some `parts` of the numbers, which each have `size` of
// them and follow one another from `start`.
pub spec fn is_folded(folded: [u16], numbers: [u16], start: Int, size: Int, parts: Int) -> Bool {
  0 <= size <= folded.size
    and every at in 0..size { folded[at] == strided(numbers, start + at, size, parts) }
}

// Folding parts that are whole elements keeps the total at each position of an element.
pub proof fn folding_keeps_totals(
  folded: [u16],
  numbers: [u16],
  start: Int,
  width: Int,
  elements: Int,
  parts: Int,
) {
  require width > 0, elements >= 0, parts >= 0
  require is_folded(folded, numbers, start, elements * width, parts)

  claim every position in 0..width {
    strided(folded, position, width, elements)
      == strided(numbers, start + position, width, elements * parts)
  } by {
    by_columns(folded, numbers, start, position, elements * width, parts, width, elements)
    by_rows(numbers, start + position, parts, width, elements)
  }
}

// The same strided sum in each of the parts, added up.
spec fn grid(numbers: [u16], start: Int, size: Int, parts: Int, width: Int, count: Int) -> Int {
  decreases parts

  if parts <= 0 { return 0 }
  grid(numbers, start, size, parts - 1, width, count)
    + strided(numbers, start + (parts - 1) * size, width, count)
}

proof fn by_rows(numbers: [u16], start: Int, parts: Int, width: Int, count: Int) {
  require count >= 0, parts >= 0
  decreases parts

  claim grid(numbers, start, count * width, parts, width, count)
    == strided(numbers, start, width, count * parts)

  if parts > 0 {
    by_rows(numbers, start, parts - 1, width, count)
    splits(numbers, start, width, count * (parts - 1), count)
  }
}

proof fn by_columns(
  folded: [u16],
  numbers: [u16],
  start: Int,
  position: Int,
  size: Int,
  parts: Int,
  width: Int,
  count: Int,
) {
  require 0 <= position < width, count >= 0, count * width <= size
  require is_folded(folded, numbers, start, size, parts)
  decreases count

  claim strided(folded, position, width, count)
    == grid(numbers, start + position, size, parts, width, count)

  adds_a_column(numbers, start + position, size, parts, width, count)
  if count > 0 {
    by_columns(folded, numbers, start, position, size, parts, width, count - 1)
  }
}

proof fn adds_a_column(numbers: [u16], start: Int, size: Int, parts: Int, width: Int, count: Int) {
  decreases parts

  claim grid(numbers, start, size, parts, width, count)
    == if count <= 0 {
      0
    } else {
      grid(numbers, start, size, parts, width, count - 1)
        + strided(numbers, start + (count - 1) * width, size, parts)
    }

  if parts > 0 { adds_a_column(numbers, start, size, parts - 1, width, count) }
}
