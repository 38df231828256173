// Words for claims about a list of flags, such as a bit plane or the places where a plane changes.
// Nothing here is built into the program.

// Flag i is kept in bit i % 8 of byte i / 8.
pub spec fn bit_at(bytes: [u8], i: Int) -> Bool {
  0 <= i < 8 * bytes.size and (bytes[i / 8] >> (i % 8)) & 1 == 1
}

pub spec fn is_set(flags: [Bool], i: Int) -> Bool { 0 <= i < flags.size and flags[i] }

// The flags as bytes, whose spare bits are zero.
pub spec fn packed(flags: [Bool]) -> [u8] {
  opaque

  claim result.size == (flags.size + 7) / 8
  claim every i in 0..8 * result.size { bit_at(result, i) == is_set(flags, i) }

  range_list(0, (flags.size + 7) / 8).map(at => byte_of(flags, 8 * at))
}

spec fn byte_of(flags: [Bool], start: Int) -> u8 {
  opaque

  claim every k in 0..8 { ((result >> k) & 1 == 1) == is_set(flags, start + k) }

  var byte: u8 = 0
  for k in 0..8 {
    invariant every j in 0..8 {
      ((byte >> j) & 1 == 1) == (j < k and is_set(flags, start + j))
    }

    if is_set(flags, start + k) { byte |= u8(1) << k }
  }

  byte
}

pub proof fn is_packed(bytes: [u8], flags: [Bool]) {
  require bytes.size == (flags.size + 7) / 8
  require every i in 0..8 * bytes.size { bit_at(bytes, i) == is_set(flags, i) }

  claim bytes == packed(flags)
}

pub proof fn same_bits(a: u8, b: u8) {
  require every k in 0..8 { (a >> k) & 1 == (b >> k) & 1 }

  claim a == b by bits
}

// One bit of each byte.
pub spec fn bit_plane(plane: [u8], bit: Int) -> [Bool] {
  opaque

  require 0 <= bit < 8

  claim result.size == plane.size
  claim every i in 0..plane.size { result[i] == ((plane[i] >> bit) & 1 == 1) }

  plane.map(byte => (byte >> bit) & 1 == 1)
}

// The bits of a word are those of its eight bytes.
pub proof fn word_has_bits(bytes: [u8], at: Int) {
  require 0 <= at, at + 8 <= bytes.size, bytes.size <= 1 << 48

  claim every k in 0..64 {
    bit_at(bytes, 8 * at + k) == ((bytes.load_le64(at) >> k) & 1 == 1)
  }
}

// Flags each byte that differs from the one before it in a bit of `mask`.
pub spec fn flips(plane: [u8], mask: u8) -> [Bool] {
  opaque

  claim result.size == plane.size
  claim every i in 0..plane.size {
    result[i] == (i > 0 and (plane[i] ^ plane[i - 1]) & mask != 0)
  }

  range_list(0, plane.size).map(i => i > 0 and (plane[i] ^ plane[i - 1]) & mask != 0)
}

pub spec fn unpacked(bytes: [u8]) -> [Bool] {
  opaque

  claim result.size == 8 * bytes.size
  claim every i in 0..result.size { result[i] == bit_at(bytes, i) }

  range_list(0, 8 * bytes.size).map(i => bit_at(bytes, i))
}

// How many of the flags before `end` are set.
pub spec fn rank(flags: [Bool], end: Int) -> Int {
  decreases end

  claim 0 <= result <= max(end, 0)

  if end <= 0 { 0 } else { rank(flags, end - 1) + Int(is_set(flags, end - 1)) }
}

pub spec fn total(flags: [Bool]) -> Int { rank(flags, flags.size) }

// Where the set flag is that has `n` set flags before it.
pub spec fn nth(flags: [Bool], n: Int) -> Int {
  opaque

  claim if 0 <= n < total(flags) { is_set(flags, result) and rank(flags, result) == n }

  nth_before(flags, n, flags.size)
}

spec fn nth_before(flags: [Bool], n: Int, end: Int) -> Int {
  decreases end

  claim if 0 <= n < rank(flags, end) { is_set(flags, result) and rank(flags, result) == n }

  if end <= 0 or rank(flags, end - 1) <= n { end - 1 } else { nth_before(flags, n, end - 1) }
}

pub proof fn rank_grows(flags: [Bool], from: Int, to: Int) {
  require from <= to
  decreases to - from

  claim rank(flags, from) <= rank(flags, to) <= rank(flags, from) + to - from

  if from < to { rank_grows(flags, from, to - 1) }
}

pub proof fn rank_is_same(a: [Bool], b: [Bool], end: Int) {
  require every i in 0..end { is_set(a, i) == is_set(b, i) }
  decreases end

  claim rank(a, end) == rank(b, end)

  if end > 0 { rank_is_same(a, b, end - 1) }
}

pub proof fn rank_is_within_total(flags: [Bool], end: Int) {
  claim rank(flags, end) <= total(flags)
  claim if end >= flags.size { rank(flags, end) == total(flags) }
}

pub proof fn nth_is_before(flags: [Bool], n: Int, end: Int) {
  require 0 <= n < total(flags)

  claim (nth(flags, n) < end) == (n < rank(flags, end))
}

pub proof fn nth_of_rank(flags: [Bool], at: Int) {
  require is_set(flags, at)

  claim rank(flags, at) < total(flags) and nth(flags, rank(flags, at)) == at
}

// How many of the word's bits below `end` are set.
pub spec fn ones_below(word: u64, end: Int) -> Int {
  decreases end

  claim 0 <= result <= max(end, 0)

  if end <= 0 { 0 } else { ones_below(word, end - 1) + Int(has_bit(word, end - 1)) }
}

pub proof fn ones_are_counted(word: u64) { claim ones_below(word, 64) == word.count_ones() }

// A word that holds some of the flags counts them.
pub proof fn word_gives_rank(flags: [Bool], start: Int, word: u64, bits: Int) {
  require start >= 0, bits >= 0
  require every k in 0..bits { is_set(flags, start + k) == has_bit(word, k) }

  claim rank(flags, start + bits) == rank(flags, start) + ones_below(word, bits)

  if bits > 0 { word_gives_rank(flags, start, word, bits - 1) }
}

// The set flags that one byte holds are its set bits, in order.
pub proof fn byte_gives_flags(flags: [Bool], start: Int, byte: u8) {
  require start >= 0, every k in 0..8 { is_set(flags, start + k) == has_bit(byte, k) }

  claim rank(flags, start + 8) == rank(flags, start) + byte.count_ones() <= total(flags)
  claim every n in rank(flags, start)..rank(flags, start + 8) {
    bit = nth(flags, n) - start
    0 <= bit < 8 and has_bit(byte, bit) and ones_below(byte, bit) == n - rank(flags, start)
  } by {
    nth_is_before(flags, n, start)
    nth_is_before(flags, n, start + 8)
    word_gives_rank(flags, start, byte, nth(flags, n) - start)
  }

  word_gives_rank(flags, start, byte, 8)
}
