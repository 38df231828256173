// Counts how often each byte plane and bit plane of a block changes, without regrouping the block.
// A plane changes wherever a byte differs from the one that's an element's width before it.
//
// The block is first cut into 16 segments, and *sliced*: for each bit, there's a list of words that
// hold that bit of the same byte of all 16 segments. Counting a width's changes then takes an
// exclusive or and a population count for each 512 bits. That's done in stages, so that a width can
// be given up early.

part proofs/census

import ./flags
import ./regroup { Width, max_size }
import ./sums { strided }

// The changes at one byte position of the elements: in the whole byte, and in each of its bits.
pub data Changes { whole: u16, bits: [u16; 8] }

pub const lanes = 32

// A group is three vectors. Every width divides it, so each of its columns stays in one plane.
const group_size = 3 * lanes
const segments = 16
const max_groups = max_size / (segments * group_size)
const groups_per_stage = 8

type Groups = Int where 0 <= it <= max_groups
type Row = [u16; lanes]

// Lane p counts the changes at byte position p. Rows 0 to 7 are for those bits, and `whole_row` is
// for the whole byte. Lanes from the width on mean nothing.
pub data Tally { rows: [Row; tally_rows] = [[0; lanes]; tally_rows] }
pub const whole_row = 8
pub const tally_rows = whole_row + 1

// The bits that a row of the tally is for.
pub spec fn mask_of(row: Int) -> u8 {
  if 0 <= row < 8 { u8(1) << row } else { 0xff }
}

// How many of the block's elements differ from the one before at this position, in those bits.
pub spec fn changes_in(block: [u8], width: Int, position: Int, row: Int) -> Int {
  require 0 <= position < width

  flags.total(flags.flips(regroup.plane_of(block, width, position), mask_of(row)))
}

pub spec fn Changes.are_in(self, block: [u8], width: Int, position: Int) -> Bool {
  require 0 <= position < width

  @whole == changes_in(block, width, position, whole_row)
    and every bit in 0..8 { @bits[bit] == changes_in(block, width, position, bit) }
}

// The same, of a plane that has been regrouped.
pub spec fn Changes.are_of(self, plane: [u8]) -> Bool {
  @whole == flags.total(flags.flips(plane, 0xff))
    and every bit in 0..8 { @bits[bit] == flags.total(flags.flips(plane, u8(1) << bit)) }
}

// A slice begins with a row for the bytes that come before the segments.
const slice_size = lanes + max_groups * group_size

// `words` has a slice for each bit.
pub type Slices { groups: Groups = 0, words: List<u16> } where words.size == 8 * slice_size

pub fn Slices.new() -> Slices { Slices { words: List.filled(8 * slice_size, u16(0)) } }

pub fn Tally.changes(self, width: Width) -> List<Changes> {
  claim result.size == width.bytes
  claim every position in 0..width.bytes {
    result[position].whole == @rows[whole_row][position]
      and every bit in 0..8 { result[position].bits[bit] == @rows[bit][position] }
  }

  List.filled_by(width.bytes, position => {
    var bits = [u16(0); 8]
    for bit in 0..8 { bits[bit] = @rows[bit][position] }
    Changes { whole: @rows[whole_row][position], bits }
  })
}

// Whether these are the block's slices.
pub spec fn Slices.holds(self, block: [u8]) -> Bool {
  opaque

  claim if result { block.size <= max_size and @groups == groups_in(block) }

  block.size <= max_size
    and @groups == groups_in(block)
    and is_sliced(@words, block, segment_size(block))
}

// Slices as much of the block as makes whole groups, which is all of a full one.
pub simd fn Slices.load(edit self, block: [u8]) {
  require block.size <= max_size

  claim @holds(block)

  @groups = block.size / (segments * group_size)
  size = @groups * group_size
  for row in 0..3 * @groups {
    invariant @groups == groups_in(block) and is_sliced(@words, block, row * lanes)

    at = row * lanes
    var rows = [[u16(0); lanes]; 8]
    for j in 0..8 {
      invariant every i in 0..j {
        every k in 0..lanes { rows[i][k] == pair_at(block, i, at + k) }
      }

      for k in 0..lanes {
        rows[j][k] = u16(block[j * size + at + k]) | (u16(block[(j + 8) * size + at + k]) << 8)
      }
    }

    transpose(edit rows)
    prove every bit in 0..8 {
      every k in 0..lanes { is_slice_of(rows[bit][k], block, bit, at + k) }
    }

    for bit in 0..8 {
      invariant @groups == groups_in(block) and is_sliced(@words, block, at)

      store_row(edit @words, bit * slice_size + lanes + at, rows[bit])
    }
  }
}

inline fn store_row(edit words: [u16], at: Int, row: Row) {
  require 0 <= at <= words.size - lanes

  claim every i in 0..words.size {
    words[i] == if at <= i < at + lanes { row[i - at] } else { (old words)[i] }
  }

  for k in 0..lanes { words[at + k] = row[k] }
}

// Transposes the 8 by 8 bits in each byte of a lane.
inline fn transpose(edit rows: [Row; 8]) {
  claim every k in 0..lanes {
    every j in 0..8 {
      every i in 0..16 {
        has_bit(rows[j][k], i) == has_bit((old rows)[i % 8][k], i / 8 * 8 + j)
      }
    }
  }

  exchange_all<4>(edit rows, 0x0f0f)
  exchange_all<2>(edit rows, 0x3333)
  exchange_all<1>(edit rows, 0x5555)
}

inline fn exchange_all<distance>(edit rows: [Row; 8], mask: u16) {
  proved require mask == 0xffff / ((1 << distance) + 1)

  claim every j in 0..8 { is_exchanged(rows, old rows, j, distance) }

  for pair in 0..4 {
    invariant every j in 0..8 {
      if j / (2 * distance) * distance + j % distance < pair {
        is_exchanged(rows, old rows, j, distance)
      } else {
        rows[j] == (old rows)[j]
      }
    }

    exchange<distance>(edit rows, pair / distance * 2 * distance + pair % distance, mask)
  }
}

// Swaps the bits of one row that are outside `mask` with those inside it in a later row.
inline fn exchange<distance>(edit rows: [Row; 8], first: Int, mask: u16) {
  require 0 <= first < 8 - distance
  proved require mask == 0xffff / ((1 << distance) + 1) and first / distance % 2 == 0

  claim is_exchanged(rows, old rows, first, distance)
  claim is_exchanged(rows, old rows, first + distance, distance)
  claim every j in 0..8 {
    j == first or j == first + distance or rows[j] == (old rows)[j]
  }

  (low, high) = (rows[first], rows[first + distance])
  var new_low = [u16(0); lanes], new_high = [u16(0); lanes]
  for k in 0..lanes {
    new_low[k] = (low[k] & mask) | ((high[k] <<% distance) & ~mask)
  }

  for k in 0..lanes {
    new_high[k] = ((low[k] >> distance) & mask) | (high[k] & ~mask)
  }

  rows[first] = new_low
  rows[first + distance] = new_high
}

pub fn Slices.stages(self) -> Int { max(@groups.ceil_div(groups_per_stage), 1) }

// Whether the tally has the changes in the first few stages.
pub spec fn Tally.has_counted(self, block: [u8], width: Int, stages: Int) -> Bool {
  0 < width <= 24 and every row in 0..tally_rows {
    every lane in 0..lanes {
      @rows[row][lane] <= most_after(stages)
        and (lane >= width or @rows[row][lane] == counted(block, width, lane, row, stages))
    }
  }
}

// The stages never count too many changes, and between them they count every one.
pub proof fn stages_add_up(tally: Tally, slices: Slices, block: [u8], width: Width, stages: Int) {
  require slices.holds(block), tally.has_counted(block, width.bytes, stages)

  claim every row in 0..tally_rows {
    every position in 0..width.bytes {
      exact = changes_in(block, width.bytes, position, row)
      tally.rows[row][position] <= exact
        and (stages < slices.stages() or tally.rows[row][position] == exact)
    }
  } by {
    counted_adds_up(block, width, position, row, stages)
  }
}

// Adds one stage's changes to the tally. `block` is the one that was loaded.
pub fn Slices.count_stage(edit self, block: [u8], width: Width, stage: Int, edit tally: Tally) {
  require 0 <= stage < @stages()
  proved require @holds(block) and tally.has_counted(block, width.bytes, stage)

  claim @holds(block) and tally.has_counted(block, width.bytes, stage + 1)
  claim never panics

  first = stage * groups_per_stage
  end = min(first + groups_per_stage, @groups)
  match width {
    :one => count_groups<1>(edit self, proof_only(block), first, end, edit tally)
    :two => count_groups<2>(edit self, proof_only(block), first, end, edit tally)
    :three => count_groups<3>(edit self, proof_only(block), first, end, edit tally)
    :four => count_groups<4>(edit self, proof_only(block), first, end, edit tally)
    :six => count_groups<6>(edit self, proof_only(block), first, end, edit tally)
    :eight => count_groups<8>(edit self, proof_only(block), first, end, edit tally)
    :twelve => count_groups<12>(edit self, proof_only(block), first, end, edit tally)
    :sixteen => count_groups<16>(edit self, proof_only(block), first, end, edit tally)
    :twenty_four => count_groups<24>(edit self, proof_only(block), first, end, edit tally)
  }

  prove every row in 0..tally_rows {
    every position in 0..width.bytes {
      tally.rows[row][position]
        == (old tally).rows[row][position]
          + in_groups(block, width.bytes, position, row, end)
          - in_groups(block, width.bytes, position, row, first)
    }
  }

  sliced = @groups * segments * group_size
  if stage == 0 and sliced < block.size { count_rest(block, sliced, width, edit tally) }
}

// Counts the end of a short block, which wasn't sliced.
fn count_rest(block: [u8], sliced: Size, width: Width, edit tally: Tally) {
  proved require block.size <= max_size and sliced == segments * segment_size(block)
  proved require is_at_most(tally.rows, most_per_stage)

  claim has_rest(tally, old tally, block, width.bytes, 0, block.size / width.bytes)
  claim never panics

  for element in max(sliced / width.bytes, 1)..block.size / width.bytes {
    invariant has_rest(tally, old tally, block, width.bytes, 0, element)

    for position in 0..width.bytes {
      invariant has_rest(tally, old tally, block, width.bytes, position, element)

      at = element * width.bytes + position
      proof rest_grows(block, width, position, element)
      count_flips(block[at] ^ block[at - width.bytes], position, edit tally)
    }
  }
}

inline fn count_flips(flipped: u8, position: Int, edit tally: Tally) {
  require 0 <= position < lanes
  proved require every row in 0..tally_rows { tally.rows[row][position] < u16.max_value() }

  claim never panics
  claim every row in 0..tally_rows {
    every lane in 0..lanes {
      tally.rows[row][lane]
        == (old tally).rows[row][lane] + Int(lane == position and flipped & mask_of(row) != 0)
    }
  }

  for bit in 0..8 { tally.rows[bit][position] += (flipped >> bit) & 1 }
  tally.rows[whole_row][position] += min(flipped, 1)
}

simd fn count_groups<width>(
  edit slices: Slices,
  block: ProofOnly<List<u8>>,
  first: Groups,
  end: Groups,
  edit tally: Tally,
) {
  require first <= end <= first + groups_per_stage
  proved require slices.holds(block) and end <= slices.groups
  proved require is_at_most(tally.rows, most_after(3))

  claim slices.holds(block)
  claim has_groups(tally, old tally, block, width, first, end, tally_rows)
  claim never panics

  if first == 0 { link_segments<width>(edit slices, block) }
  left = count_third<width>(slices, block, first, end, 0)
  middle = count_third<width>(slices, block, first, end, 1)
  right = count_third<width>(slices, block, first, end, 2)
  for kind in 0..tally_rows {
    spec group = left[kind] + middle[kind] + right[kind]
    proof group_has_changes(group, block, width, kind, first, end)
    add_group<width>(left[kind], middle[kind], right[kind], edit tally.rows[kind])
  }
}

// Each segment comes after the end of the one before. The first has nothing before it, so it's
// compared with itself.
inline fn link_segments<width>(edit slices: Slices, block: ProofOnly<List<u8>>) {
  proved require slices.holds(block)

  claim slices.holds(block) and is_linked(slices.words, block, width, 8)
  claim never panics

  size = slices.groups * group_size
  for bit in 0..8 {
    invariant slices.groups == groups_in(block) and is_sliced(slices.words, block, size)
    invariant is_linked(slices.words, block, width, bit)

    var before = [u16(0); lanes]
    for k in 0..lanes {
      before[k] = (slices.words[bit * slice_size + size + k] <<% 1)
        | (slices.words[bit * slice_size + width + k] & 1)
    }

    prove every column in 0..min(width, size) {
      precedes(before[lanes - width + column], block, width, bit, column)
    } by {
      last = word_at(slices.words, bit, size - width + column)
      links(last, word_at(slices.words, bit, column), block, width, bit, column)
    }

    store_row(edit slices.words, bit * slice_size, before)
  }
}

// Counts the changes in one of the three rows of each group.
inline fn count_third<width>(
  slices: Slices,
  block: ProofOnly<List<u8>>,
  first: Groups,
  end: Groups,
  third: Int,
) -> [Row; tally_rows] {
  require first <= end <= first + groups_per_stage, 0 <= third < 3
  proved require slices.holds(block) and end <= slices.groups
  proved require first > 0 or is_linked(slices.words, block, width, 8)

  spec start = first * group_size + third * lanes
  claim every row in 0..tally_rows {
    has_columns(result[row], block, width, row, start, end - first)
  }

  var counts = [[u16(0); lanes]; tally_rows]
  for group in first..end {
    // Each lane has its column's changes in the groups so far.
    invariant every row in 0..tally_rows {
      has_columns(counts[row], block, width, row, start, group - first)
    }

    at = lanes + group * group_size + third * lanes
    var any = [u16(0); lanes]
    for bit in 0..8 {
      invariant every row in 0..tally_rows {
        has_columns(counts[row], block, width, row, start, group - first + Int(row < bit))
      }

      invariant every k in 0..lanes {
        has_flips(any[k], block, width, u8((1 << bit) - 1), at - lanes + k)
      }

      words = slices.words[bit * slice_size..(bit + 1) * slice_size]
      var flipped = [u16(0); lanes]
      for k in 0..lanes { flipped[k] = words[at + k] ^ words[at + k - width] }
      prove every k in 0..lanes {
        has_flips(flipped[k], block, width, mask_of(bit), at - lanes + k)
      } by {
        words_differ(slices, block, width, bit, at - lanes + k)
      }

      proof ones_are_changes(flipped, block, width, bit, at - lanes)
      add_ones(flipped, edit counts[bit])
      spec before = any
      for k in 0..lanes { any[k] |= flipped[k] }
      prove every k in 0..lanes {
        has_flips(any[k], block, width, u8((1 << (bit + 1)) - 1), at - lanes + k)
      } by {
        flips_join(before[k], flipped[k], block, width, bit, at - lanes + k)
      }
    }

    proof ones_are_changes(any, block, width, whole_row, at - lanes)
    add_ones(any, edit counts[whole_row])
  }

  counts
}

inline fn add_ones(words: Row, edit counts: Row) {
  proved require is_within(counts, groups_per_stage * segments)

  claim never panics
  claim every k in 0..lanes { counts[k] == (old counts)[k] + words[k].count_ones() }

  for k in 0..lanes { counts[k] += u16(words[k].count_ones()) }
}

// Adds up a group's three rows of counts by their byte position.
inline fn add_group<width>(left: Row, middle: Row, right: Row, edit total: Row) {
  proved require are_of_one_stage(left, middle, right)
  proved require is_within(total, most_after(3))

  spec group = left + middle + right
  claim every k in 0..lanes { total[k] <= (old total)[k] + most_per_stage }
  claim every k in 0..width {
    total[k] == (old total)[k] + strided(group, k, width, group_size / width)
  }

  claim never panics

  columns = if lanes % width == 0 { lanes } else { 24 }
  counts = if columns == lanes {
    fold_to_32(left, middle, right)
  } else {
    fold_to_24(left, middle, right)
  }

  proof sums.folding_keeps_totals(counts, group, 0, width, columns / width, group_size / columns)

  spec most = groups_per_stage * segments * group_size / columns
  halves = fold<width>(counts, columns / 2)
  prove is_within(halves, 2 * most)
  quarters = fold<width>(halves, columns / 4)
  prove is_within(quarters, 4 * most)
  eighths = fold<width>(quarters, columns / 8)
  prove is_within(eighths, 8 * most)
  sixteenths = fold<width>(eighths, columns / 16)
  folded = fold<width>(sixteenths, columns / 32)
  for k in 0..lanes { total[k] += folded[k] }
}

inline fn fold_to_32(left: Row, middle: Row, right: Row) -> Row {
  proved require are_of_one_stage(left, middle, right)

  claim sums.is_folded(result, left + middle + right, 0, lanes, 3)
  claim is_within(result, 3 * groups_per_stage * segments)
  claim never panics

  var folded = [u16(0); lanes]
  for k in 0..lanes { folded[k] = left[k] + middle[k] + right[k] }

  folded
}

// Adds up the columns of a group that are 24 apart, in the first 24 lanes.
inline fn fold_to_24(left: Row, middle: Row, right: Row) -> Row {
  proved require are_of_one_stage(left, middle, right)

  claim sums.is_folded(result, left + middle + right, 0, 24, 4)
  claim is_within(result, 4 * groups_per_stage * segments)
  claim never panics

  (second, third, fourth) =
    (window(left, middle, 24), window(middle, right, 16), window(right, right, 8))
  var folded = [u16(0); lanes]
  for k in 0..lanes { folded[k] = left[k] + second[k] + third[k] + fourth[k] }

  folded
}

// The row that begins at lane `start` of one row, and runs on into the next.
inline fn window(first: Row, next: Row, start: Int) -> Row {
  require 0 <= start <= lanes

  claim every k in 0..lanes {
    result[k] == if start + k < lanes { first[start + k] } else { next[start + k - lanes] }
  }

  var both = [u16(0); 2 * lanes], row = [u16(0); lanes]
  for k in 0..lanes { both[k] = first[k] }
  for k in 0..lanes { both[lanes + k] = next[k] }
  for k in 0..lanes { row[k] = both[start + k] }
  row
}

// Adds the columns from `half` on to those before it, unless they're at different positions.
inline fn fold<width>(counts: Row, half: Int) -> Row {
  proved require 0 <= half <= lanes / 2 and (2 * half <= width or half % width == 0)
  proved require is_within(counts, most_per_stage)

  claim every k in 0..lanes {
    result[k] == counts[k] + if half < width { 0 } else { counts[(k + half) % lanes] }
  }

  claim never panics
  claim every k in 0..width {
    strided(result, k, width, max(half / width, 1))
      == strided(counts, k, width, max(2 * half / width, 1))
  }

  if half < width { return counts }

  other = window(counts, counts, half)
  var folded = [u16(0); lanes]
  for k in 0..lanes { folded[k] = counts[k] + other[k] }
  proof sums.folding_keeps_totals(folded, counts, 0, width, half / width, 2)
  folded
}
