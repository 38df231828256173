// Words for claims about a list of flags, such as a bit plane or the places where a plane changes.
// Nothing here is built into the program.

// Flag i is kept in bit i % 8 of byte i / 8.
pub spec fn bit_at(bytes: [u8], i: Int) -> Bool {
  0 <= i < 8 * bytes.size and (bytes[i / 8] >> (i % 8)) & 1 == 1
}

pub spec fn is_set(flags: [Bool], i: Int) -> Bool { 0 <= i < flags.size and flags[i] }

// The flags as bytes, whose spare bits are zero.
pub spec fn packed(flags: [Bool]) -> [u8] {
  opaque

  claim result.size == (flags.size + 7) / 8
  claim every i in 0..8 * result.size { bit_at(result, i) == is_set(flags, i) }

  range_list(0, (flags.size + 7) / 8).map(at => byte_of(flags, 8 * at))
}

spec fn byte_of(flags: [Bool], start: Int) -> u8 {
  opaque

  claim every k in 0..8 { ((result >> k) & 1 == 1) == is_set(flags, start + k) }

  var byte: u8 = 0
  for k in 0..8 {
    invariant every j in 0..8 {
      ((byte >> j) & 1 == 1) == (j < k and is_set(flags, start + j))
    }

    if is_set(flags, start + k) { byte |= u8(1) << k }
  }

  byte
}

pub proof fn is_packed(bytes: [u8], flags: [Bool]) {
  require bytes.size == (flags.size + 7) / 8
  require every i in 0..8 * bytes.size { bit_at(bytes, i) == is_set(flags, i) }

  claim bytes == packed(flags)

  prove every at in 0..bytes.size { bytes[at] == packed(flags)[at] } by {
    prove every k in 0..8 { (bytes[at] >> k) & 1 == (packed(flags)[at] >> k) & 1 } by {
      prove bit_at(bytes, 8 * at + k) == bit_at(packed(flags), 8 * at + k)
    }

    same_bits(bytes[at], packed(flags)[at])
  }
}

pub proof fn same_bits(a: u8, b: u8) {
  require every k in 0..8 { (a >> k) & 1 == (b >> k) & 1 }

  claim a == b by bits
}

// One bit of each byte.
pub spec fn bit_plane(plane: [u8], bit: Int) -> [Bool] {
  opaque

  require 0 <= bit < 8

  claim result.size == plane.size
  claim every i in 0..plane.size { result[i] == ((plane[i] >> bit) & 1 == 1) }

  plane.map(byte => (byte >> bit) & 1 == 1)
}

// The bits of a word are those of its eight bytes.
pub proof fn word_has_bits(bytes: [u8], at: Int) {
  require 0 <= at, at + 8 <= bytes.size, bytes.size <= 1 << 48

  claim every k in 0..64 {
    bit_at(bytes, 8 * at + k) == ((bytes.load_le64(at) >> k) & 1 == 1)
  } by {
    prove bytes[at + k / 8] == u8.wrap(bytes.load_le64(at) >> (8 * (k / 8))) by { cases k / 8 }
  }
}

// Flags each byte that differs from the one before it in a bit of `mask`.
pub spec fn flips(plane: [u8], mask: u8) -> [Bool] {
  opaque

  claim result.size == plane.size
  claim every i in 0..plane.size {
    result[i] == (i > 0 and (plane[i] ^ plane[i - 1]) & mask != 0)
  }

  range_list(0, plane.size).map(i => i > 0 and (plane[i] ^ plane[i - 1]) & mask != 0)
}
