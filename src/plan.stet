// Works out the exact size of every arrangement of a block, and picks the smallest.

import ./census { Changes }
import ./positions
import ./regroup { Width }

// How much of each element a plane holds.
pub type Unit = byte | bit

// How a plane is written, after a tag of one byte:
//
//   raw       every element's byte or bit
//   constant  1 byte, the value
//   changes   1 byte for the first value, 2 for the number of changes, and then their positions.
//             A byte plane ends with the new value at each, while a bit can only flip
pub type Form = raw | constant | changes

// A block as planes of `width`, which takes `size` bytes. There's a `changes` for each byte
// position.
pub data Arrangement { width: Width, changes: List<Changes>, size: Int }

// Returns the smallest arrangement of the block, or none if it's no larger as it is.
pub fn choose(original: [u8]) -> Arrangement? {
  require original.size <= u16.max_value()

  claim if result is some(chosen) {
    chosen.size < original.size and chosen == arrange(original, chosen.width)
  }

  claim every width: Width {
    (result?.size else original.size) <= arrange(original, width).size
  }

  var best: Arrangement? = none
  for width in Width.all {
    tried = arrange(original, width)
    if tried.size < (best?.size else original.size) { best = tried }
  }

  best
}

// Bytes that don't make a whole element follow the planes as they are.
pub fn arrange(original: [u8], width: Width) -> Arrangement {
  require original.size <= u16.max_value()

  trailing = original.size % width.bytes
  elements = u16(original.size / width.bytes)
  changes = census.count(original[..original.size - trailing], width)
  size = changes.sum(position => position_size(elements, position)) + trailing
  Arrangement { width, changes, size }
}

// Whether a byte position is smaller as eight bit planes than as one byte plane.
pub fn splits_into_bits(elements: u16, changes: Changes) -> Bool {
  split_size(elements, changes) < smallest_size(:byte, elements, changes.whole)
}

fn position_size(elements: u16, changes: Changes) -> Int {
  claim result == min(split_size(elements, changes), smallest_size(:byte, elements, changes.whole))

  if splits_into_bits(elements, changes) {
    split_size(elements, changes)
  } else {
    smallest_size(:byte, elements, changes.whole)
  }
}

// A tag, and then the eight bit planes.
fn split_size(elements: u16, changes: Changes) -> Int {
  1 + changes.bits.sum(count => smallest_size(:bit, elements, count))
}

fn smallest_size(unit: Unit, elements: u16, changes: u16) -> Int {
  plane_size(unit, smallest_form(unit, elements, changes), elements, changes)
}

// A tie goes to `raw`, which is the quickest to write and read.
pub fn smallest_form(unit: Unit, elements: u16, changes: u16) -> Form {
  // A plane that changes is never flattened to one value.
  claim if result is :constant { changes == 0 }
  claim every other: Form {
    if other is not :constant or changes == 0 {
      plane_size(unit, result, elements, changes) <= plane_size(unit, other, elements, changes)
    }
  }

  form: Form = if changes == 0 { :constant } else { :changes }
  raw_size = plane_size(unit, :raw, elements, changes)
  if plane_size(unit, form, elements, changes) < raw_size { form } else { :raw }
}

table plane_size(unit: Unit, form: Form, elements: u16, changes: u16) -> Int {
  :byte | :raw      | _ | _ => 1 + Int(elements)
  :bit  | :raw      | _ | _ => 1 + (Int(elements) + 7) / 8
  _     | :constant | _ | _ => 2
  :byte | :changes  | _ | _ => 4 + positions.list_size(elements, changes) + changes
  :bit  | :changes  | _ | _ => 4 + positions.list_size(elements, changes)
}
