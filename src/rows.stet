// A row is 64 bytes, which vector code keeps in one register, or in two without AVX-512.

pub const row_size = 64
pub type Row = [u8; row_size]

pub fn rounded_up(size: Size) -> Int { (size + row_size - 1) / row_size * row_size }

pub inline fn load(bytes: [u8], at: Int) -> Row {
  require 0 <= at <= bytes.size - row_size

  claim every k in 0..row_size { result[k] == bytes[at + k] }

  var row = [u8(0); row_size]
  for k in 0..row_size { row[k] = bytes[at + k] }
  row
}

pub inline fn store(edit bytes: [u8], at: Int, row: Row) {
  require 0 <= at <= bytes.size - row_size

  claim every i in 0..bytes.size {
    bytes[i] == if at <= i < at + row_size { row[i - at] } else { (old bytes)[i] }
  }

  for k in 0..row_size { bytes[at + k] = row[k] }
}

// The row that starts `distance` bytes before `row` does.
pub inline fn shifted(previous: Row, row: Row, distance: Int) -> Row {
  require 0 <= distance <= row_size

  claim every k in 0..row_size {
    result[k] == if k < distance { previous[row_size - distance + k] } else { row[k - distance] }
  }

  var both = [u8(0); 2 * row_size]
  for k in 0..row_size { both[k] = previous[k] }
  for k in 0..row_size { both[row_size + k] = row[k] }
  var earlier = [u8(0); row_size]
  for k in 0..row_size { earlier[k] = both[row_size - distance + k] }
  earlier
}
