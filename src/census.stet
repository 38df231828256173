// Counts how often each byte plane and bit plane of a block changes, without regrouping the block.
// A plane changes wherever a byte differs from the one that's an element's width before it.
//
// The block is first cut into 16 segments, and *sliced*: for each bit, there's a list of words that
// hold that bit of the same byte of all 16 segments. Counting a width's changes then takes an
// exclusive or and a population count for each 512 bits. That's done in stages, so that a width can
// be given up early.

part proofs/census

import ./flags
import ./regroup { Width, max_size }
import ./sums { strided }

// The changes at one byte position of the elements: in the whole byte, and in each of its bits.
pub data Changes { whole: u16, bits: [u16; 8] }

pub const lanes = 32

// A group is three vectors. Every width divides it, so each of its columns stays in one plane.
const group_size = 3 * lanes
const segments = 16
const max_groups = max_size / (segments * group_size)
const groups_per_stage = 8

type Groups = Int where 0 <= it <= max_groups
type Row = [u16; lanes]

// Lane p counts the changes at byte position p. Rows 0 to 7 are for those bits, and `whole_row` is
// for the whole byte. Lanes from the width on mean nothing.
pub data Tally { rows: [Row; 9] = [[0; lanes]; 9] }
pub const whole_row = 8

// A slice begins with a row for the bytes that come before the segments.
const slice_size = lanes + max_groups * group_size

// `words` has a slice for each bit.
pub type Slices { groups: Groups = 0, words: List<u16> } where words.size == 8 * slice_size

pub fn Slices.new() -> Slices { Slices { words: List.filled(8 * slice_size, u16(0)) } }

// Returns the changes at each byte position, in the plain way. It defines what the stages add up
// to.
pub fn count(elements: [u8], width: Width) -> List<Changes> {
  require elements.size % width.bytes == 0, elements.size <= u16.max_value()

  var changes = List.filled(width.bytes, Changes { whole: 0, bits: [0; 8] })
  for at in width.bytes..elements.size {
    (before, after) = (elements[at - width.bytes], elements[at])
    edit plane = changes[at % width.bytes]
    if before != after { plane.whole += 1 }
    for bit in 0..8 {
      if (before >> bit) & 1 != (after >> bit) & 1 { plane.bits[bit] += 1 }
    }
  }

  changes
}

pub fn Tally.changes(self, width: Width) -> List<Changes> {
  List.filled_by(width.bytes, position => {
    var bits = [u16(0); 8]
    for bit in 0..8 { bits[bit] = @rows[bit][position] }
    Changes { whole: @rows[whole_row][position], bits }
  })
}

// Whether these are the block's slices.
pub spec fn Slices.holds(self, block: [u8]) -> Bool {
  opaque

  claim if result { block.size <= max_size and @groups == groups_in(block) }

  block.size <= max_size
    and @groups == groups_in(block)
    and is_sliced(@words, block, segment_size(block))
}

// Slices as much of the block as makes whole groups, which is all of a full one.
pub simd fn Slices.load(edit self, block: [u8]) {
  require block.size <= max_size

  claim @holds(block)

  @groups = block.size / (segments * group_size)
  size = @groups * group_size
  for row in 0..3 * @groups {
    invariant @groups == groups_in(block) and is_sliced(@words, block, row * lanes)

    at = row * lanes
    var rows = [[u16(0); lanes]; 8]
    for j in 0..8 {
      invariant every i in 0..j {
        every k in 0..lanes { rows[i][k] == pair_at(block, i, at + k) }
      }

      for k in 0..lanes {
        rows[j][k] = u16(block[j * size + at + k]) | (u16(block[(j + 8) * size + at + k]) << 8)
      }
    }

    transpose(edit rows)
    prove every bit in 0..8 {
      every k in 0..lanes { is_slice_of(rows[bit][k], block, bit, at + k) }
    }

    for bit in 0..8 {
      invariant @groups == groups_in(block) and is_sliced(@words, block, at)
      invariant every b in 0..bit {
        every k in 0..lanes { @words[b * slice_size + lanes + at + k] == rows[b][k] }
      }

      store_row(edit @words, bit * slice_size + lanes + at, rows[bit])
    }
  }
}

inline fn store_row(edit words: [u16], at: Int, row: Row) {
  require 0 <= at <= words.size - lanes

  claim every i in 0..words.size {
    words[i] == if at <= i < at + lanes { row[i - at] } else { (old words)[i] }
  }

  for k in 0..lanes { words[at + k] = row[k] }
}

// Transposes the 8 by 8 bits in each byte of a lane.
inline fn transpose(edit rows: [Row; 8]) {
  claim every k in 0..lanes {
    every j in 0..8 {
      every i in 0..16 {
        has_bit(rows[j][k], i) == has_bit((old rows)[i % 8][k], i / 8 * 8 + j)
      }
    }
  }

  exchange_all<4>(edit rows, 0x0f0f)
  exchange_all<2>(edit rows, 0x3333)
  exchange_all<1>(edit rows, 0x5555)
}

inline fn exchange_all<distance>(edit rows: [Row; 8], mask: u16) {
  proved require mask == 0xffff / ((1 << distance) + 1)

  claim every j in 0..8 { is_exchanged(rows, old rows, j, distance) }

  for pair in 0..4 {
    invariant every j in 0..8 {
      if j / (2 * distance) * distance + j % distance < pair {
        is_exchanged(rows, old rows, j, distance)
      } else {
        rows[j] == (old rows)[j]
      }
    }

    exchange<distance>(edit rows, pair / distance * 2 * distance + pair % distance, mask)
  }
}

// Swaps the bits of one row that are outside `mask` with those inside it in a later row.
inline fn exchange<distance>(edit rows: [Row; 8], first: Int, mask: u16) {
  require 0 <= first < 8 - distance
  proved require mask == 0xffff / ((1 << distance) + 1) and first / distance % 2 == 0

  claim is_exchanged(rows, old rows, first, distance)
  claim is_exchanged(rows, old rows, first + distance, distance)
  claim every j in 0..8 {
    j == first or j == first + distance or rows[j] == (old rows)[j]
  }

  (low, high) = (rows[first], rows[first + distance])
  var new_low = [u16(0); lanes], new_high = [u16(0); lanes]
  for k in 0..lanes {
    new_low[k] = (low[k] & mask) | ((high[k] <<% distance) & ~mask)
  }

  for k in 0..lanes {
    new_high[k] = ((low[k] >> distance) & mask) | (high[k] & ~mask)
  }

  rows[first] = new_low
  rows[first + distance] = new_high
}

pub fn Slices.stages(self) -> Int { max(@groups.ceil_div(groups_per_stage), 1) }

// Adds one stage's changes to the tally. `block` is the one that was loaded.
pub fn Slices.count_stage(edit self, block: [u8], width: Width, stage: Int, edit tally: Tally) {
  require 0 <= stage < @stages()

  first = stage * groups_per_stage
  end = min(first + groups_per_stage, @groups)
  match width {
    :one => count_groups<1>(edit self, first, end, edit tally)
    :two => count_groups<2>(edit self, first, end, edit tally)
    :three => count_groups<3>(edit self, first, end, edit tally)
    :four => count_groups<4>(edit self, first, end, edit tally)
    :six => count_groups<6>(edit self, first, end, edit tally)
    :eight => count_groups<8>(edit self, first, end, edit tally)
    :twelve => count_groups<12>(edit self, first, end, edit tally)
    :sixteen => count_groups<16>(edit self, first, end, edit tally)
    :twenty_four => count_groups<24>(edit self, first, end, edit tally)
  }

  sliced = @groups * segments * group_size
  if stage == 0 and sliced < block.size { count_rest(block, sliced, width, edit tally) }
}

// Counts the end of a short block, which wasn't sliced.
fn count_rest(block: [u8], sliced: Size, width: Width, edit tally: Tally) {
  for element in max(sliced / width.bytes, 1)..block.size / width.bytes {
    for position in 0..width.bytes {
      at = element * width.bytes + position
      flipped = block[at] ^ block[at - width.bytes]
      for bit in 0..8 { tally.rows[bit][position] += (flipped >> bit) & 1 }
      tally.rows[whole_row][position] += min(flipped, 1)
    }
  }
}

simd fn count_groups<width>(edit slices: Slices, first: Groups, end: Groups, edit tally: Tally) {
  require first <= end <= first + groups_per_stage

  if first == 0 { link_segments<width>(edit slices) }
  left = count_third<width>(slices, first, end, 0)
  middle = count_third<width>(slices, first, end, 1)
  right = count_third<width>(slices, first, end, 2)
  for kind in 0..9 {
    if lanes % width == 0 {
      var sums = [u16(0); lanes]
      for k in 0..lanes { sums[k] = left[kind][k] + middle[kind][k] + right[kind][k] }
      add_folded<width, lanes>(sums, edit tally.rows[kind])
    } else {
      add_folded<width, 24>(
        fold_to_24(left[kind], middle[kind], right[kind]),
        edit tally.rows[kind],
      )
    }
  }
}

// Each segment comes after the end of the one before. The first has nothing before it, so it's
// compared with itself.
inline fn link_segments<width>(edit slices: Slices) {
  size = slices.groups * group_size
  for bit in 0..8 {
    var before = [u16(0); lanes]
    for k in 0..lanes {
      before[k] = (slices.words[bit * slice_size + size + k] <<% 1)
        | (slices.words[bit * slice_size + width + k] & 1)
    }

    for k in 0..lanes { slices.words[bit * slice_size + k] = before[k] }
  }
}

// Counts the changes in one of the three rows of each group.
inline fn count_third<width>(slices: Slices, first: Groups, end: Groups, third: Int) -> [Row; 9] {
  var counts = [[u16(0); lanes]; 9]
  for group in first..end {
    at = lanes + group * group_size + third * lanes
    var any = [u16(0); lanes]
    for bit in 0..8 {
      words = slices.words[bit * slice_size..(bit + 1) * slice_size]
      var flipped = [u16(0); lanes]
      for k in 0..lanes { flipped[k] = words[at + k] ^ words[at + k - width] }
      for k in 0..lanes { counts[bit][k] += u16(flipped[k].count_ones()) }
      for k in 0..lanes { any[k] |= flipped[k] }
    }

    for k in 0..lanes { counts[whole_row][k] += u16(any[k].count_ones()) }
  }

  counts
}

// Adds up the columns of a group that are 24 apart, in the first 24 lanes.
inline fn fold_to_24(left: Row, middle: Row, right: Row) -> Row {
  (second, third, fourth) =
    (window(left, middle, 24), window(middle, right, 16), window(right, right, 8))
  var sums = [u16(0); lanes]
  for k in 0..lanes { sums[k] = left[k] + second[k] + third[k] + fourth[k] }
  sums
}

// The row that begins at lane `start` of one row, and runs on into the next.
inline fn window(first: Row, next: Row, start: Int) -> Row {
  var both = [u16(0); 2 * lanes], row = [u16(0); lanes]
  for k in 0..lanes { both[k] = first[k] }
  for k in 0..lanes { both[lanes + k] = next[k] }
  for k in 0..lanes { row[k] = both[start + k] }
  row
}

// Adds up the first `columns` counts by their byte position.
inline fn add_folded<width, columns>(counts: Row, edit total: Row) {
  halves = fold<width>(counts, columns / 2)
  quarters = fold<width>(halves, columns / 4)
  eighths = fold<width>(quarters, columns / 8)
  sums = fold<width>(fold<width>(eighths, columns / 16), columns / 32)
  for k in 0..lanes { total[k] += sums[k] }
}

// Adds the columns from `half` on to those before it, unless they're at different positions.
inline fn fold<width>(counts: Row, half: Int) -> Row {
  if half < width { return counts }

  other = window(counts, counts, half)
  var sums = [u16(0); lanes]
  for k in 0..lanes { sums[k] = counts[k] + other[k] }
  sums
}
