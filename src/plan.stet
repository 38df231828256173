// Works out the exact size of every arrangement of a block, and picks the smallest.

part proofs/plan

import ./census { Changes, Slices, Tally, lanes, tally_rows, whole_row }
import ./format
import ./positions
import ./regroup { Width }

const width_count = Width.all.size

// How much of each element a plane holds.
pub type Unit = byte | bit

// How a plane is written, after a tag of one byte:
//
//   raw       every element's byte or bit
//   constant  1 byte, the value
//   changes   1 byte for the first value, 2 for the number of changes, and then their positions.
//             A byte plane ends with the new value at each, while a bit can only flip
pub type Form = raw | constant | changes

// A block as planes of `width`, which takes `size` bytes. There's a `changes` for each byte
// position.
pub data Arrangement { width: Width, changes: List<Changes>, size: Int }

// Whether the arrangement has the block's true changes, and the size that they give.
pub spec fn Arrangement.describes(self, block: [u8]) -> Bool {
  @size == arranged_size(block, @width.bytes)
    and @changes.size == @width.bytes
    and every position in 0..@width.bytes {
      @changes[position].are_in(block, @width.bytes, position)
    }
}

// The size of a block as planes of this width.
pub spec fn arranged_size(block: [u8], width: Int) -> Int {
  require width > 0

  claim result == format.body(block, width).size by { positions_are_priced(block, width, width) }

  block_price(block, width, width) + block.size % width
}

// One width's progress. Its arrangement takes at least `size` bytes, and exactly that many once
// every stage has been counted.
data Trial { stages: Int = 0, size: Int }

// Returns the smallest arrangement of the block, or none if it's no larger as it is.
//
// More changes never make a plane smaller. So this always counts another stage of the width that's
// smallest so far, and when that width has none left, no other can beat it.
pub fn choose(original: [u8], edit slices: Slices) -> Arrangement? {
  require original.size <= regroup.max_size

  claim if result is some(chosen) { chosen.size < original.size and chosen.describes(original) }
  claim every width: Width {
    (result?.size else original.size) <= arranged_size(original, width.bytes)
  }

  // A tie goes to the narrowest.
  claim every width: Width {
    if result is some(chosen) and width.bytes < chosen.width.bytes {
      chosen.size < arranged_size(original, width.bytes)
    }
  }

  claim never panics
  claim terminates

  slices.load(original)
  var tallies = [Tally {}; width_count], trials = [Trial { size: 0 }; width_count]
  for i, width in Width.all { trials[i].size = width.bytes }

  prove every i in 0..width_count {
    trials[i].follows(tallies[i], slices.stages(), original, Width.all[i])
  } by {
    costs_a_tag_each(original, Width.all[i].bytes, Width.all[i].bytes)
  }

  loop {
    invariant every i in 0..width_count {
      trials[i].follows(tallies[i], slices.stages(), original, Width.all[i])
    }

    decreases trials.sum(each => slices.stages() - each.stages)

    index = first_smallest(trials)
    width = Width.all[index]
    edit trial = trials[index]
    if trial.size >= original.size { return none }
    proof census.stages_add_up(tallies[index], slices, original, width, trial.stages)
    if trial.stages == slices.stages() {
      return Arrangement { width, changes: tallies[index].changes(width), size: trial.size }
    }

    slices.count_stage(original, width, trial.stages, edit tallies[index])
    trial.stages += 1
    elements = original.size / width.bytes
    trial.size = planes_size(tallies[index], width, elements) + original.size % width.bytes
    proof census.stages_add_up(tallies[index], slices, original, width, trial.stages)
    proof tally_is_a_bound(tallies[index], original, width.bytes, width.bytes)
  }
}

// A size is multiplied by this to leave room for an index below it. It's the first power of two
// that's above every index, so that takes just a shift.
const index_span = 16

// Each size is packed with its index, so one `min` finds both without a branch, and a tie goes to
// the first.
inline fn first_smallest(trials: [Trial; width_count]) -> Int {
  proved require every trial in trials { 0 <= trial.size < 1 << 32 }

  claim 0 <= result < width_count
  claim every i in 0..width_count { trials[result].size + Int(i < result) <= trials[i].size }
  claim never panics

  var least = Int.max_value()
  for index in 0..width_count {
    invariant if index == 0 {
      least == Int.max_value()
    } else {
      0 <= least
        and least % index_span < index
        and least / index_span == trials[least % index_span].size
    }

    least = min(least, trials[index].size * index_span + index)
  }

  least % index_span
}

// This is why `choose` may give up on a width before it has counted all of its changes.
pub proof fn more_changes_never_cost_less(elements: Int, fewer: [Int], more: [Int]) {
  require elements >= 0, fewer.size == tally_rows, more.size == tally_rows
  require every row in 0..tally_rows { 0 <= fewer[row] <= more[row] }

  claim position_price(elements, fewer) <= position_price(elements, more)
}

// Adds up `position_size` for all the positions at once, one in each lane.
simd fn planes_size(tally: Tally, width: Width, elements: Int) -> Int {
  require 0 <= elements <= regroup.max_size

  claim result == tally_price(tally, elements, width.bytes) and 0 <= result <= 1 << 24
  claim never panics

  (raw_byte, raw_bit) = (u16(1 + elements), u16(1 + (elements + 7) / 8))
  pages = u16(elements / 256)
  var split = [u16(1); lanes], whole = [u16(0); lanes]
  for bit in 0..8 {
    invariant every k in 0..lanes {
      split[k] == split_price(elements, in_lane(tally, k), bit) and split[k] <= 1 + bit * raw_bit
    }

    for k in 0..lanes {
      split[k] += min(listed_size(tally.rows[bit][k], pages, 1), raw_bit)
    }
  }

  for k in 0..lanes {
    whole[k] = min(listed_size(tally.rows[whole_row][k], pages, 2), raw_byte)
  }

  var size: u32 = 0, positions = u16(width.bytes)
  for k in 0..lanes {
    invariant size == tally_price(tally, elements, min(k, positions)) and size <= k << 16

    size += if u16(k) < positions { u32(min(split[k], whole[k])) } else { 0 }
  }

  size
}

// The size of a plane that isn't raw. A list of more changes than half a block is larger than any
// raw plane, so it needn't be priced exactly, and every size fits in 16 bits.
inline fn listed_size(changes: u16, pages: u16, bytes_each: u16) -> u16 {
  count = min(changes, regroup.max_size / 2)
  if changes == 0 { 2 } else { 4 + count * bytes_each + (count + (pages + 7)) / 8 }
}

// Whether a byte position is smaller as eight bit planes than as one byte plane.
pub fn splits_into_bits(elements: u16, changes: Changes) -> Bool {
  split_size(elements, changes) < smallest_size(:byte, elements, changes.whole)
}

pub fn position_size(elements: u16, changes: Changes) -> Int {
  claim result == min(split_size(elements, changes), smallest_size(:byte, elements, changes.whole))

  if splits_into_bits(elements, changes) {
    split_size(elements, changes)
  } else {
    smallest_size(:byte, elements, changes.whole)
  }
}

// A tag, and then the eight bit planes.
fn split_size(elements: u16, changes: Changes) -> Int {
  1 + changes.bits.sum(count => smallest_size(:bit, elements, count))
}

fn smallest_size(unit: Unit, elements: u16, changes: u16) -> Int {
  plane_size(unit, smallest_form(unit, elements, changes), elements, changes)
}

// A tie goes to `raw`, which is the quickest to write and read.
pub fn smallest_form(unit: Unit, elements: u16, changes: u16) -> Form {
  // A plane that changes is never flattened to one value.
  claim if result is :constant { changes == 0 }
  claim every other: Form {
    if other is not :constant or changes == 0 {
      plane_size(unit, result, elements, changes) <= plane_size(unit, other, elements, changes)
    }
  }

  form: Form = if changes == 0 { :constant } else { :changes }
  raw_size = plane_size(unit, :raw, elements, changes)
  if plane_size(unit, form, elements, changes) < raw_size { form } else { :raw }
}

table plane_size(unit: Unit, form: Form, elements: u16, changes: u16) -> Int {
  :byte | :raw      | _ | _ => 1 + Int(elements)
  :bit  | :raw      | _ | _ => 1 + (Int(elements) + 7) / 8
  _     | :constant | _ | _ => 2
  :byte | :changes  | _ | _ => 4 + positions.list_size(elements, changes) + changes
  :bit  | :changes  | _ | _ => 4 + positions.list_size(elements, changes)
}
