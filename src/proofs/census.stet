part of census

spec fn groups_in(block: [u8]) -> Int { block.size / (segments * group_size) }

spec fn segment_size(block: [u8]) -> Int { groups_in(block) * group_size }

// The byte in one column of a segment. Column -1 is the last of the segment before.
spec fn byte_at(block: [u8], segment: Int, column: Int) -> u8 {
  block.get(segment * segment_size(block) + column) else 0
}

// A lane before it's transposed has a byte of two segments.
spec fn pair_at(block: [u8], segment: Int, column: Int) -> u16 {
  u16(byte_at(block, segment, column)) | (u16(byte_at(block, segment + 8, column)) << 8)
}

// Whether the word holds one bit of that column of each segment.
spec fn is_slice_of(word: u16, block: [u8], bit: Int, column: Int) -> Bool {
  every segment in 0..segments {
    has_bit(word, segment) == has_bit(byte_at(block, segment, column), bit)
  }
}

spec fn word_at(words: [u16], bit: Int, column: Int) -> u16 {
  words.get(bit * slice_size + lanes + column) else 0
}

// Whether the first few columns have been sliced.
spec fn is_sliced(words: [u16], block: [u8], columns: Int) -> Bool {
  every bit in 0..8 {
    every column in 0..columns { is_slice_of(word_at(words, bit, column), block, bit, column) }
  }
}

// Whether bit i of row j has come from where i and j have swapped their bit that's worth
// `distance`.
spec fn is_exchanged(rows: [Row; 8], before: [Row; 8], j: Int, distance: Int) -> Bool {
  require 0 <= j < 8, distance is 1 | 2 | 4

  every k in 0..lanes {
    every i in 0..16 {
      moved = (i / distance % 2 - j / distance % 2) * distance
      has_bit(rows[j][k], i) == has_bit(before[j + moved][k], i - moved)
    }
  }
}

// No lane gains more than this in a stage, even one that means nothing, so none overflows.
const most_per_stage = groups_per_stage * group_size * segments

spec fn most_after(stages: Int) -> Int {
  if stages <= 0 { 0 } else { stages * most_per_stage + segments * group_size }
}

spec fn is_at_most(rows: [Row; tally_rows], most: Int) -> Bool {
  every row in 0..tally_rows {
    every lane in 0..lanes { rows[row][lane] <= most }
  }
}

spec fn is_within(row: Row, most: Int) -> Bool {
  every k in 0..lanes { row[k] <= most }
}

spec fn are_of_one_stage(left: Row, middle: Row, right: Row) -> Bool {
  most = groups_per_stage * segments
  is_within(left, most) and is_within(middle, most) and is_within(right, most)
}

spec fn differs(block: [u8], width: Int, mask: u8, at: Int) -> Bool {
  0 < width <= at < block.size and (block[at] ^ block[at - width]) & mask != 0
}

// A 1 for each byte of the block that's a change.
spec fn differences(block: [u8], width: Int, row: Int) -> [u16] {
  opaque

  claim result.size == block.size
  claim every at in 0..block.size { result[at] == Int(differs(block, width, mask_of(row), at)) }

  range_list(0, block.size)
    .map(at => if differs(block, width, mask_of(row), at) { u16(1) } else { 0 })
}

// The changes in each column, over all the segments.
spec fn by_column(block: [u8], width: Int, row: Int) -> [u16] {
  opaque

  claim result.size == segment_size(block) and every count in result { count <= segments }
  claim sums.is_folded(result, differences(block, width, row), 0, segment_size(block), segments)

  (all, size) = (differences(block, width, row), segment_size(block))
  prove every column in 0..size { strided(all, column, size, segments) <= segments } by {
    sums.is_bounded(all, column, size, segments, 1)
  }

  range_list(0, size).map(column => u16(min(strided(all, column, size, segments), segments)))
}

// The changes at one position, in the first few groups of every segment.
spec fn in_groups(block: [u8], width: Int, position: Int, row: Int, groups: Int) -> Int {
  require width > 0

  strided(by_column(block, width, row), position, width, groups * (group_size / width))
}

// The changes at one position, after what's sliced and before the element `end`.
spec fn in_rest(block: [u8], width: Int, position: Int, row: Int, end: Int) -> Int {
  require width > 0

  sliced = segments * segment_size(block)
  strided(differences(block, width, row), sliced + position, width, end - sliced / width)
}

spec fn counted(block: [u8], width: Int, position: Int, row: Int, stages: Int) -> Int {
  require width > 0

  if stages <= 0 { return 0 }
  in_groups(block, width, position, row, min(stages * groups_per_stage, groups_in(block)))
    + in_rest(block, width, position, row, block.size / width)
}

proof fn counted_adds_up(block: [u8], width: Width, position: Int, row: Int, stages: Int) {
  require 0 <= position < width.bytes

  spec exact = changes_in(block, width.bytes, position, row)
  claim counted(block, width.bytes, position, row, stages) <= exact
  claim if stages > 0 and stages * groups_per_stage >= groups_in(block) {
    counted(block, width.bytes, position, row, stages) == exact
  }

  (w, groups) = (width.bytes, groups_in(block))
  (all, columns) = (differences(block, w, row), by_column(block, w, row))
  (per_segment, elements) = (groups * (group_size / w), block.size / w)
  done = min(max(stages, 0) * groups_per_stage, groups) * (group_size / w)
  sums.splits(columns, position, w, done, per_segment - done)
  sums.folding_keeps_totals(columns, all, 0, w, per_segment, segments)
  sums.splits(all, position, w, per_segment * segments, elements - per_segment * segments)
  differences_are_flips(block, w, position, row, elements)
}

proof fn differences_are_flips(block: [u8], width: Int, position: Int, row: Int, end: Int) {
  require 0 <= position < width, 0 <= end <= block.size / width
  decreases end

  claim strided(differences(block, width, row), position, width, end)
    == flags.rank(flags.flips(regroup.plane_of(block, width, position), mask_of(row)), end)

  if end > 0 { differences_are_flips(block, width, position, row, end - 1) }
}

// Whether the tally has gained the changes in the rest, up to this position of this element.
spec fn has_rest(
  tally: Tally,
  before: Tally,
  block: [u8],
  width: Int,
  position: Int,
  element: Int,
) -> Bool {
  require width > 0

  every row in 0..tally_rows {
    every lane in 0..lanes {
      gained = tally.rows[row][lane] - before.rows[row][lane]
      gained <= segments * group_size
        and gained
          == if lane < width {
            in_rest(block, width, lane, row, element + Int(lane < position))
          } else {
            0
          }
    }
  }
}

proof fn rest_grows(block: [u8], width: Width, position: Int, element: Int) {
  require 0 <= position < width.bytes, element > 0
  require segments * segment_size(block) / width.bytes <= element < block.size / width.bytes

  spec at = element * width.bytes + position
  claim width.bytes <= at < block.size
  claim every row in 0..tally_rows {
    in_rest(block, width.bytes, position, row, element + 1)
      == in_rest(block, width.bytes, position, row, element)
        + Int((block[at] ^ block[at - width.bytes]) & mask_of(row) != 0)
  }

  claim every row in 0..tally_rows {
    in_rest(block, width.bytes, position, row, element + 1) <= segments * group_size
  } by {
    sliced = segments * segment_size(block)
    count = element + 1 - sliced / width.bytes
    sums.is_bounded(differences(block, width.bytes, row), sliced + position, width.bytes, count, 1)
  }
}

// Whether the first few rows of the tally have gained the changes in these groups.
spec fn has_groups(
  tally: Tally,
  before: Tally,
  block: [u8],
  width: Int,
  first: Int,
  end: Int,
  rows: Int,
) -> Bool {
  require width > 0

  every row in 0..tally_rows {
    every lane in 0..lanes {
      gained = tally.rows[row][lane] - before.rows[row][lane]
      found = in_groups(block, width, lane, row, end) - in_groups(block, width, lane, row, first)
      if row < rows {
        gained <= most_per_stage and (lane >= width or gained == found)
      } else {
        gained == 0
      }
    }
  }
}

// Whether each lane has the changes in its column of a few groups.
spec fn has_columns(
  counts: Row,
  block: [u8],
  width: Int,
  row: Int,
  start: Int,
  groups: Int,
) -> Bool {
  every k in 0..lanes {
    counts[k] == strided(by_column(block, width, row), start + k, group_size, groups)
      and counts[k] <= groups * segments
  }
}

proof fn group_has_changes(group: [u16], block: [u8], width: Int, row: Int, first: Int, end: Int) {
  require width > 0, group_size % width == 0, 0 <= first <= end
  require sums.is_folded(
    group,
    by_column(block, width, row),
    first * group_size,
    group_size,
    end - first,
  )

  claim every position in 0..width {
    in_groups(block, width, position, row, first)
        + strided(group, position, width, group_size / width)
      == in_groups(block, width, position, row, end)
  } by {
    (columns, each) = (by_column(block, width, row), group_size / width)
    sums.folding_keeps_totals(group, columns, first * group_size, width, each, end - first)
    sums.splits(columns, position, width, first * each, each * (end - first))
  }
}

// The byte that this one is compared with. The first element is compared with itself.
spec fn earlier_byte(block: [u8], width: Int, segment: Int, column: Int) -> u8 {
  byte_at(block, segment, if segment == 0 and column < width { column } else { column - width })
}

// Whether the word holds one bit of the bytes that this column is compared with.
spec fn precedes(word: u16, block: [u8], width: Int, bit: Int, column: Int) -> Bool {
  every segment in 0..segments {
    has_bit(word, segment) == has_bit(earlier_byte(block, width, segment, column), bit)
  }
}

// Whether the first few slices begin with the bytes that come before the segments.
spec fn is_linked(words: [u16], block: [u8], width: Int, bits: Int) -> Bool {
  every bit in 0..bits {
    every column in 0..min(width, segment_size(block)) {
      precedes(word_at(words, bit, column - width), block, width, bit, column)
    }
  }
}

proof fn links(last: u16, own: u16, block: [u8], width: Int, bit: Int, column: Int) {
  require 0 <= column < width, is_slice_of(own, block, bit, column)
  require is_slice_of(last, block, bit, segment_size(block) - width + column)

  claim precedes((last <<% 1) | (own & 1), block, width, bit, column)
}

// Whether the word says in which segments this column changes, in the bits of `mask`.
spec fn has_flips(word: u16, block: [u8], width: Int, mask: u8, column: Int) -> Bool {
  every segment in 0..segments {
    has_bit(word, segment) == differs(block, width, mask, segment * segment_size(block) + column)
  }
}

proof fn words_differ(slices: Slices, block: [u8], width: Int, bit: Int, column: Int) {
  require slices.holds(block), 0 < width <= 24, 0 <= bit < 8, 0 <= column < segment_size(block)
  require column >= width or is_linked(slices.words, block, width, 8)

  spec own = word_at(slices.words, bit, column)
  spec earlier = word_at(slices.words, bit, column - width)
  claim has_flips(own ^ earlier, block, width, mask_of(bit), column)

  prove is_slice_of(own, block, bit, column) and precedes(earlier, block, width, bit, column)
}

proof fn flips_join(lower: u16, word: u16, block: [u8], width: Int, bit: Int, column: Int) {
  require 0 <= bit < 8, has_flips(lower, block, width, u8((1 << bit) - 1), column)
  require has_flips(word, block, width, mask_of(bit), column)

  claim has_flips(lower | word, block, width, u8((1 << (bit + 1)) - 1), column)
}

proof fn ones_are_changes(words: Row, block: [u8], width: Int, row: Int, start: Int) {
  require 0 <= start <= segment_size(block) - lanes
  require every k in 0..lanes { has_flips(words[k], block, width, mask_of(row), start + k) }

  claim every k in 0..lanes {
    words[k].count_ones() == by_column(block, width, row)[start + k]
  } by {
    ones_in_segments(words[k], block, width, row, start + k, segments)
    prove flags.ones_below(words[k], segments) == words[k].count_ones()
  }
}

proof fn ones_in_segments(word: u16, block: [u8], width: Int, row: Int, column: Int, end: Int) {
  require 0 <= end <= segments, has_flips(word, block, width, mask_of(row), column)
  decreases end

  claim flags.ones_below(word, end)
    == strided(differences(block, width, row), column, segment_size(block), end)

  if end > 0 { ones_in_segments(word, block, width, row, column, end - 1) }
}
