part of plan

// The size of a plane's smallest form.
pub spec fn plane_price(unit: Unit, elements: Int, changes: Int) -> Int {
  list = 4 + changes + (changes + elements / 256 + 7) / 8 + if unit is :byte { changes } else { 0 }
  raw = 1 + if unit is :byte { elements } else { (elements + 7) / 8 }
  min(if changes == 0 { 2 } else { list }, raw)
}

// A tag, and then the first few bit planes. `counts` has the changes for each row of a tally.
pub spec fn split_price(elements: Int, counts: [Int], bits: Int) -> Int {
  require bits <= counts.size
  decreases bits

  if bits <= 0 { return 1 }
  split_price(elements, counts, bits - 1) + plane_price(:bit, elements, counts[bits - 1])
}

pub spec fn position_price(elements: Int, counts: [Int]) -> Int {
  require counts.size == tally_rows

  min(split_price(elements, counts, 8), plane_price(:byte, elements, counts[whole_row]))
}

spec fn in_lane(tally: Tally, lane: Int) -> [Int] {
  opaque

  require 0 <= lane < lanes

  claim result.size == tally_rows
    and every row in 0..tally_rows { result[row] == tally.rows[row][lane] }

  range_list(0, tally_rows).map(row => Int(tally.rows[row][lane]))
}

pub spec fn in_block(block: [u8], width: Int, position: Int) -> [Int] {
  opaque

  require 0 <= position < width

  claim result.size == tally_rows
  claim every row in 0..tally_rows {
    result[row] == census.changes_in(block, width, position, row)
  }

  range_list(0, tally_rows).map(row => census.changes_in(block, width, position, row))
}

// The size of the first few positions, by the changes that have been counted.
spec fn tally_price(tally: Tally, elements: Int, positions: Int) -> Int {
  require positions <= lanes
  decreases positions

  if positions <= 0 { return 0 }
  tally_price(tally, elements, positions - 1)
    + position_price(elements, in_lane(tally, positions - 1))
}

// The same, by the changes that the block has.
pub spec fn block_price(block: [u8], width: Int, positions: Int) -> Int {
  require positions <= width
  decreases positions

  if positions <= 0 { return 0 }
  block_price(block, width, positions - 1)
    + position_price(block.size / width, in_block(block, width, positions - 1))
}

// Whether the trial's size is a lower bound, which is exact after the last of the stages.
spec fn Trial.follows(self, tally: Tally, stages: Int, block: [u8], width: Width) -> Bool {
  0 <= @stages <= stages
    and tally.has_counted(block, width.bytes, @stages)
    and 0 <= @size < 1 << 32
    and @size <= arranged_size(block, width.bytes)
    and (@stages < stages or @size == arranged_size(block, width.bytes))
}

proof fn split_grows(elements: Int, fewer: [Int], more: [Int], bits: Int) {
  require elements >= 0, bits <= 8, fewer.size == tally_rows, more.size == tally_rows
  require every row in 0..tally_rows { 0 <= fewer[row] <= more[row] }
  decreases bits

  claim 1 <= split_price(elements, fewer, bits) <= split_price(elements, more, bits)

  if bits > 0 { split_grows(elements, fewer, more, bits - 1) }
}

// A tally that has missed some changes never prices a block too high.
proof fn tally_is_a_bound(tally: Tally, block: [u8], width: Int, positions: Int) {
  require positions <= width, 0 < width <= lanes
  require every row in 0..tally_rows {
    every at in 0..width {
      tally.rows[row][at] <= census.changes_in(block, width, at, row)
    }
  }

  decreases positions

  spec price = tally_price(tally, block.size / width, positions)
  claim price <= block_price(block, width, positions)
  claim if every row in 0..tally_rows {
    every at in 0..width {
      tally.rows[row][at] == census.changes_in(block, width, at, row)
    }
  } {
    price == block_price(block, width, positions)
  }

  if positions > 0 {
    tally_is_a_bound(tally, block, width, positions - 1)
    (counted, exact) = (in_lane(tally, positions - 1), in_block(block, width, positions - 1))
    more_changes_never_cost_less(block.size / width, counted, exact)
  }
}

proof fn costs_a_tag_each(block: [u8], width: Int, positions: Int) {
  require 0 <= positions <= width
  decreases positions

  claim block_price(block, width, positions) >= positions

  if positions > 0 {
    costs_a_tag_each(block, width, positions - 1)
    counts = in_block(block, width, positions - 1)
    split_grows(block.size / width, counts, counts, 8)
  }
}

// The sizes that the code works out for one position are these prices.
pub proof fn changes_are_priced(changes: Changes, block: [u8], width: Int, position: Int) {
  require 0 <= position < width, block.size <= u16.max_value()
  require changes.are_in(block, width, position)

  spec elements = u16(block.size / width)
  spec counts = in_block(block, width, position)
  claim position_size(elements, changes) == position_price(elements, counts)
  claim splits_into_bits(elements, changes)
    == (split_price(elements, counts, 8) < plane_price(:byte, elements, counts[whole_row]))

  prove every bits in 0..=8 {
    1 + changes.bits[..bits].sum(count => smallest_size(:bit, elements, count))
      == split_price(elements, counts, bits)
  }
}

// The prices are the sizes of what the format has.
pub proof fn position_is_priced(block: [u8], width: Int, position: Int) {
  require 0 <= position < width

  spec plane = regroup.plane_of(block, width, position)
  spec counts = in_block(block, width, position)
  claim format.byte_plane(plane).size == plane_price(:byte, plane.size, counts[whole_row])
  claim 1 + format.from_bit(plane, 0).size == split_price(plane.size, counts, 8)

  bits_are_priced(block, width, position, 8)
}

proof fn bits_are_priced(block: [u8], width: Int, position: Int, bits: Int) {
  require 0 <= position < width, 0 <= bits <= 8
  decreases bits

  spec plane = regroup.plane_of(block, width, position)
  claim split_price(plane.size, in_block(block, width, position), bits)
      + format.from_bit(plane, bits).size
    == 1 + format.from_bit(plane, 0).size

  if bits > 0 { bits_are_priced(block, width, position, bits - 1) }
}

proof fn positions_are_priced(block: [u8], width: Int, done: Int) {
  require 0 <= done <= width, width > 0
  decreases done

  claim block_price(block, width, done) + format.from_position(block, width, done).size
    == format.body(block, width).size

  if done > 0 {
    positions_are_priced(block, width, done - 1)
    position_is_priced(block, width, done - 1)
  }
}

// A plane by itself is priced as a block of one-byte elements.
pub proof fn plane_is_priced(changes: Changes, plane: [u8]) {
  require plane.size <= u16.max_value(), changes.are_of(plane)

  spec elements = u16(plane.size)
  claim position_size(elements, changes) == format.whole_or_split(plane).size
  claim format.whole_or_split(plane)
    == if splits_into_bits(elements, changes) {
      [3] + format.from_bit(plane, 0)
    } else {
      format.byte_plane(plane)
    }

  claim plane.size > 0 or not splits_into_bits(elements, changes)

  changes_are_priced(changes, plane, 1, 0)
  position_is_priced(plane, 1, 0)
}
