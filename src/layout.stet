// The fields of a record, as `--fields` names them.

pub const max_field_size = 8
pub const max_record_size = 255

pub type FieldSize = Int where 1 <= it <= max_field_size
pub type RecordSize = Int where 1 <= it <= max_record_size

pub type Layout { pub readonly sizes: List<FieldSize>, pub readonly record_size: RecordSize }
  claim @record_size == @sizes.sum(size => Int(size))

// Where a field begins in the record.
pub spec fn Layout.start_of(self, index: Int) -> Int {
  require 0 <= index <= @sizes.size

  claim result >= 0
  claim if index < @sizes.size {
    result + @sizes[index] <= @record_size
  } else {
    result == @record_size
  }

  @sizes[..index].sum(size => Int(size))
}

// Returns none if there are no fields, or they're too large for a record.
pub fn Layout.of(take sizes: List<FieldSize>) -> Layout? {
  record_size = try RecordSize.of(sizes.sum(size => Int(size)))
  Layout { sizes, record_size }
}

// How far it is from byte `start` of the dump to where a record begins.
pub fn Layout.offset_at(self, start: Int) -> Size {
  require start >= 0

  claim result < @record_size and (start + result) % @record_size == 0

  (@record_size - start % @record_size) % @record_size
}

pub Layout is Shown {
  fn text(self) -> Text { @sizes.map(size => "{size}").join(",") }
}

pub Layout is FromText {
  misfit = "must be sizes from 1 to 8, as in 4,3x2, that add up to at most 255 bytes"

  fn read(text: Str) -> Layout? {
    var sizes = List<FieldSize>()
    for item in text.split(',') {
      (first, second) = item.cut('x')
      count = if second is none { 1 } else { try first.parse_digits(10) }
      size = try FieldSize.of(try (second else first).parse_digits(10))
      if not (1 <= count <= max_record_size - sizes.size) { return none }
      sizes.grow_by(count, size)
    }

    Layout.of(sizes)
  }
}
