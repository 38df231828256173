part of body

// Whether the plane has that many elements, rounded up to whole rows.
spec fn is_padded(plane: [u8], elements: u16) -> Bool {
  elements <= regroup.max_size and plane.size == rows.rounded_up(elements)
}

// Whether the list has the places where the values change in the bits of `mask`.
spec fn ChangeList.is_of(self, values: [u8], elements: Int, mask: u8) -> Bool {
  marked = flips(values, mask)
  values.size == elements and @count == total(marked) and @positions == positions.encoded(marked)
}

spec fn ChangeList.is_of_bytes(self, values: [u8], elements: Int) -> Bool {
  @is_of(values, elements, 0xff)
    and @first == (values.first() else 0)
    and @values == format.new_values(values)
}

proof fn lists_are_sound(list: ChangeList, elements: Int, mask: u8) {
  claim every values: List<u8> {
    if list.is_of(values, elements, mask) {
      positions.is_sound(list.positions, elements, list.count) and every index in 0..list.count {
        positions.position_in(list.positions, list.count, index) == nth(flips(values, mask), index)
      }
    }
  } by {
    positions.reads_back(flips(values, mask))
  }
}

// Whether the plane says where the values change in the bits of `mask`, and what they start as.
spec fn Plane.has_changes(self, values: [u8], mask: u8, first: u8) -> Bool {
  match self {
    :raw(_) => false
    :constant(value) => value == first and total(flips(values, mask)) == 0
    :changes(list) => list.first == first and list.is_of(values, values.size, mask)
  }
}

spec fn Plane.holds_bytes(self, values: [u8]) -> Bool {
  if self is :raw(bytes) { return bytes == values }
  @has_changes(values, 0xff, values.first() else 0)
    and if self is :changes(list) { list.values == format.new_values(values) }
}

spec fn Plane.holds_bit(self, values: [u8], bit: Int) -> Bool {
  require 0 <= bit < 8

  if self is :raw(bytes) { return bytes == flags.packed(flags.bit_plane(values, bit)) }
  @has_changes(values, u8(1) << bit, ((values.first() else 0) >> bit) & 1)
}

// Whether these are the values' lowest few bit planes.
spec fn hold_bits(planes: [Plane], values: [u8]) -> Bool {
  planes.size <= 8 and every bit in 0..planes.size { planes[bit].holds_bit(values, bit) }
}

pub spec fn Position.holds(self, values: [u8]) -> Bool {
  match self {
    :whole(plane) => plane.holds_bytes(values)
    :split(planes) => hold_bits(planes, values)
  }
}

// Whether these are the block's first few byte positions.
spec fn hold_positions(found: [Position], block: [u8], width: Int) -> Bool {
  found.size <= width
    and every at in 0..found.size { found[at].holds(regroup.plane_of(block, width, at)) }
}

// The bits in which a value differs from the one before.
spec fn flip_at_element(values: [u8], i: Int) -> u8 {
  if 0 < i < values.size { values[i] ^ values[i - 1] } else { 0 }
}

// Whether the plane has, for each value, the bits of `mask` that flip there.
spec fn has_flips_of(plane: [u8], values: [u8], mask: u8) -> Bool {
  values.size <= plane.size
    and every i in 0..values.size { plane[i] == flip_at_element(values, i) & mask }
}

// Whether the plane has those bits of each value.
spec fn has_bits_of(plane: [u8], values: [u8], mask: u8) -> Bool {
  values.size <= plane.size and every i in 0..values.size { plane[i] == values[i] & mask }
}

// Whether the first few of the places where the values change have gained their flips.
spec fn has_gained(plane: [u8], before: [u8], values: [u8], mask: u8, changes: Int) -> Bool {
  values.size <= plane.size == before.size and every i in 0..values.size {
    is_done = flags.rank(flips(values, mask), i) < changes
    plane[i] == if is_done { before[i] | (flip_at_element(values, i) & mask) } else { before[i] }
  }
}

proof fn flips_give_values(plane: [u8], values: [u8], mask: u8, end: Int) {
  require has_flips_of(plane, values, mask), end <= values.size
  decreases end

  claim every i in 0..end {
    (values[0] & mask) ^ marks.running(plane, i) == values[i] & mask
  }

  if end > 0 {
    flips_give_values(plane, values, mask, end - 1)
    prove marks.running(plane, end - 1) == marks.running(plane, end - 2) ^ plane[end - 1]
  }
}

spec fn never_flips(values: [u8], mask: u8) -> Bool {
  every i in 0..values.size { flip_at_element(values, i) & mask == 0 }
}

proof fn has_no_changes(values: [u8], mask: u8) {
  require total(flips(values, mask)) == 0

  claim every i in 0..values.size { flip_at_element(values, i) & mask == 0 } by {
    flags.rank_is_within_total(flips(values, mask), i + 1)
  }
}

proof fn keeps_first(values: [u8], mask: u8, end: Int) {
  require never_flips(values, mask), end <= values.size
  decreases end

  claim every i in 0..end { values[i] & mask == values[0] & mask }

  if end > 0 { keeps_first(values, mask, end - 1) }
}

// The bits below `end` whose planes aren't raw.
spec fn not_raw(planes: [Plane], end: Int) -> u8 {
  require end <= planes.size <= 8
  decreases end

  claim every bit in 0..8 {
    has_bit(result, bit) == (bit < end and planes[bit] is not :raw(_))
  }

  if end <= 0 { return 0 }
  not_raw(planes, end - 1) | if planes[end - 1] is :raw(_) { 0 } else { u8(1) << (end - 1) }
}

// The value after some number of changes.
spec fn value_after(values: [u8], changes: Int) -> u8 {
  values.get(if changes <= 0 { 0 } else { nth(flips(values, 0xff), changes - 1) }) else 0
}

proof fn value_is_the_latest(values: [u8], i: Int) {
  require 0 <= i < values.size
  decreases i

  claim values[i] == value_after(values, flags.rank(flips(values, 0xff), i + 1))

  if flips(values, 0xff)[i] {
    flags.nth_of_rank(flips(values, 0xff), i)
  } else if i > 0 {
    value_is_the_latest(values, i - 1)
  }
}

// One more change has gained its flips if only its place has.
proof fn gains_one(plane: [u8], earlier: [u8], before: [u8], values: [u8], mask: u8, index: Int) {
  spec at = nth(flips(values, mask), index)

  require 0 <= index < total(flips(values, mask)), has_gained(earlier, before, values, mask, index)
  require plane == earlier.with_item_at(at, earlier[at] | (flip_at_element(values, at) & mask))

  claim has_gained(plane, before, values, mask, index + 1) by {
    prove every i in 0..values.size {
      if flips(values, mask)[i] {
        nth(flips(values, mask), flags.rank(flips(values, mask), i)) == i
      }
    } by {
      flags.nth_of_rank(flips(values, mask), i)
    }
  }
}

proof fn gains_all(plane: [u8], before: [u8], values: [u8], mask: u8) {
  require has_gained(plane, before, values, mask, total(flips(values, mask)))

  claim every i in 0..values.size {
    plane[i] == before[i] | (flip_at_element(values, i) & mask)
  } by {
    flags.rank_is_within_total(flips(values, mask), i + 1)
  }
}

proof fn constant_adds_no_flips(written: Plane, plane: [u8], lower: u8, bit: Int) {
  require written is :constant(_), 0 <= bit < 8

  spec both = lower | (u8(1) << bit)
  claim every values: List<u8> {
    if written.holds_bit(values, bit) {
      (if never_flips(values, lower) { never_flips(values, both) })
        and (if has_flips_of(plane, values, lower) { has_flips_of(plane, values, both) })
    }
  } by {
    has_no_changes(values, u8(1) << bit)
  }
}

proof fn flips_are_added(plane: [u8], earlier: [u8], values: [u8], lower: u8, mask: u8) {
  require has_flips_of(earlier, values, lower), plane.size == earlier.size
  require every i in 0..values.size { plane[i] == earlier[i] | (flip_at_element(values, i) & mask) }

  claim has_flips_of(plane, values, lower | mask)
}

proof fn raw_bit_is_added(
  written: Plane,
  plane: [u8],
  earlier: [u8],
  values: [u8],
  listed: u8,
  bit: Int,
) {
  require 0 <= bit < 8, written.holds_bit(values, bit)
  require has_bits_of(earlier, values, listed | u8((1 << bit) - 1))
  require if written is :raw(packed) {
    bits.has_merged(plane, earlier, packed, bit, 8 * packed.size)
  } else {
    plane == earlier and has_bit(listed, bit)
  }

  claim has_bits_of(plane, values, listed | u8((1 << (bit + 1)) - 1))

  if written is :raw(packed) {
    prove every i in 0..values.size { plane[i] == earlier[i] | (values[i] & (u8(1) << bit)) }
  }
}

// Whether a bit plane that isn't raw starts with a one.
spec fn Plane.starts_set(self) -> Bool {
  match self {
    :raw(_) => false
    :constant(value) => value != 0
    :changes(list) => list.first != 0
  }
}

proof fn starts_are_first_value(planes: [Plane], first: u8, values: [u8]) {
  require planes.size == 8, hold_bits(planes, values)
  require every bit in 0..8 { has_bit(first, bit) == planes[bit].starts_set() }

  claim first == (values.first() else 0) & not_raw(planes, 8)

  (value, listed) = (values.first() else 0, not_raw(planes, 8))

  flags.same_bits(first, value & listed)
}
