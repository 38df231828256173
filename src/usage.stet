// Adds up what the bytes of a shrunk file were spent on.

import ./block { Block, header_size }
import ./body { Body, Plane, Position }
import ./layout { FieldSize }
import ./plan { Unit }
import ./records
import ./regroup { Width }

pub table Kind | label: Str {
  raw_bytes    | "raw byte planes"
  raw_bits     | "raw bit planes"
  byte_changes | "byte change lists"
  bit_changes  | "bit change lists"
  constants    | "constant planes"
  stored       | "stored blocks"
  trailing     | "trailing bytes"
  headers      | "headers"
}

// `shrunk` bytes of the file stand for `original_bits` of the dump.
pub data Spent { original_bits: Int = 0, shrunk: Int = 0 }

// The blocks that chose one width. `bit_costs[position][bit]` is how many bits of the file went to
// that bit of the elements. A byte plane's cost is shared evenly among its eight bits.
pub data WidthUsage { blocks: Int = 0, elements: Int = 0, bit_costs: List<[Int; 8]> }

// The blocks that were kept as records with the same fields. `steps` counts the blocks that kept a
// field's steps, and `shrunk` is the size of its planes.
pub data RecordUsage { blocks: Int = 0, elements: Int = 0, fields: List<FieldUsage> }
pub data FieldUsage { steps: Int = 0, shrunk: Int = 0 }

// A file only has more than one layout if it was spliced from others.
pub type Usage {
  pub readonly by_kind: Map<Kind, Spent>,
  pub readonly by_width: Map<Width, WidthUsage>,
  pub readonly by_layout: Map<List<FieldSize>, RecordUsage>,
}

pub spec fn Usage.bits_kept(self) -> Int { @by_kind.values().sum(spent => spent.original_bits) }

pub spec fn Usage.bytes_spent(self) -> Int { @by_kind.values().sum(spent => spent.shrunk) }

// Whether the kinds add up to that much more than they did.
pub spec fn Usage.has_gained(self, before: Usage, original_bits: Int, shrunk: Int) -> Bool {
  @bits_kept() == before.bits_kept() + original_bits
    and @bytes_spent() == before.bytes_spent() + shrunk
}

pub fn Usage.new(signature_size: Size) -> Usage {
  claim result.bits_kept() == 0 and result.bytes_spent() == signature_size

  var usage = Usage { by_kind: Map(), by_width: Map(), by_layout: Map() }
  usage.spend(:headers, 0, signature_size)
  usage
}

pub fn Usage.original_size(self) -> Int {
  claim result == @bits_kept() / 8

  @by_kind.values().sum(spent => spent.original_bits) / 8
}

pub fn Usage.shrunk_size(self) -> Int {
  claim result == @bytes_spent()

  @by_kind.values().sum(spent => spent.shrunk)
}

pub fn Usage.add(edit self, shrunk: Block) {
  proved require shrunk.header.shape is not :unchanged
    or shrunk.body.size == shrunk.header.original_size

  // Every byte of the block is counted once, as it was and as it is.
  claim if succeeds {
    @has_gained(old self, 8 * shrunk.header.original_size, header_size + shrunk.body.size)
  }

  @spend(:headers, 0, header_size)
  match shrunk.contents() {
    :unchanged => @spend(:stored, shrunk.body.size * 8, shrunk.body.size)
    :elements(planes) => {
      @spend(:trailing, planes.trailing.size * 8, planes.trailing.size)
      @add_positions(planes.positions, planes.elements)
      @by_width.get_or_insert_by(planes.width, () => WidthUsage.new(planes.width)).add(planes)
    }
    :records(kept) => @add_records(kept)
  }
}

fn Usage.add_records(edit self, kept: records.Body) {
  claim @has_gained(old self, 8 * kept.original_size(), kept.written_size())

  unchanged = kept.leading.size + kept.trailing.size
  @spend(:headers, 0, 2 + kept.fields.size)
  @spend(:trailing, unchanged * 8, unchanged)

  spec before = self
  for index, field in kept.fields {
    invariant @has_gained(
      before,
      8 * kept.fields[..index].sum(each => Int(each.size)) * kept.elements,
      kept.fields[..index].sum(each => each.written_size()) - index,
    )

    @add_positions(field.positions, kept.elements)
  }

  sizes = kept.fields.map(field => field.size)
  @by_layout.get_or_insert_by(sizes, () => RecordUsage.new(sizes.size)).add(kept)
}

fn Usage.add_positions(edit self, positions: [Position], elements: u16) {
  proved require every position in positions { body.position_fits(position, elements) }

  claim @has_gained(
    old self,
    8 * positions.size * elements,
    positions.sum(each => each.written_size()),
  )

  for index, position in positions {
    invariant @has_gained(
      old self,
      8 * index * elements,
      positions[..index].sum(each => each.written_size()),
    )

    @add_position(position, elements)
  }
}

fn Usage.add_position(edit self, position: Position, elements: u16) {
  proved require body.position_fits(position, elements)

  claim @has_gained(old self, 8 * elements, position.written_size())

  match position {
    :whole(plane) => @spend(kind_of(:byte, plane), Int(elements) * 8, plane.size())
    :split(bits) => {
      @spend(:headers, 0, 1)  // This is the tag that says it's split.
      for bit, plane in bits {
        invariant @has_gained(
          old self,
          bit * elements,
          1 + bits[..bit].sum(each => each.written_size()),
        )

        @spend(kind_of(:bit, plane), elements, plane.size())
      }
    }
  }
}

// Adds what was counted for other blocks of the file.
pub fn Usage.add_all(edit self, other: Usage) {
  claim @has_gained(old self, other.bits_kept(), other.bytes_spent())

  for kind, spent in other.by_kind { @spend(kind, spent.original_bits, spent.shrunk) }
  for width, used in other.by_width {
    edit total = @by_width.get_or_insert_by(width, () => WidthUsage.new(width))
    total.blocks += used.blocks
    total.elements += used.elements
    for position, costs in used.bit_costs {
      for bit in 0..8 { total.bit_costs[position][bit] += costs[bit] }
    }
  }

  for sizes, used in other.by_layout {
    edit total = @by_layout.get_or_insert_by(sizes, () => RecordUsage.new(sizes.size))
    total.blocks += used.blocks
    total.elements += used.elements
    for index, field in used.fields {
      total.fields[index].steps += field.steps
      total.fields[index].shrunk += field.shrunk
    }
  }
}

fn WidthUsage.new(width: Width) -> WidthUsage {
  WidthUsage { bit_costs: List.filled(width.bytes, [0; 8]) }
}

fn WidthUsage.add(edit self, planes: Body) {
  @blocks += 1
  @elements += planes.elements
  for index, position in planes.positions {
    for bit in 0..8 {
      @bit_costs[index][bit] += match position {
        :whole(plane) => plane.size()
        :split(bits) => bits[bit].size() * 8
      }
    }
  }
}

fn RecordUsage.new(fields: Size) -> RecordUsage {
  RecordUsage { fields: List.filled(fields, FieldUsage {}) }
}

fn RecordUsage.add(edit self, kept: records.Body) {
  @blocks += 1
  @elements += kept.elements
  for index, field in kept.fields {
    @fields[index].steps += Int(field.has_steps)
    for position in field.positions {
      @fields[index].shrunk += match position {
        :whole(plane) => plane.size()
        :split(bits) => bits.sum(plane => plane.size())
      }
    }
  }
}

fn Usage.spend(edit self, kind: Kind, original_bits: Int, shrunk: Int) {
  claim @has_gained(old self, original_bits, shrunk)

  edit spent = @by_kind.get_or_insert(kind, Spent {})
  spent.original_bits += original_bits
  spent.shrunk += shrunk
}

table kind_of(unit: Unit, plane: Plane) -> Kind {
  :byte | :raw(_)      => :raw_bytes
  :bit  | :raw(_)      => :raw_bits
  :byte | :changes(_)  => :byte_changes
  :bit  | :changes(_)  => :bit_changes
  _     | :constant(_) => :constants
}
