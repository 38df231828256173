// A bit for each element of a block. That's either a bit plane, or marks that say where a plane
// changes.

// Element i is bit i % 64 of word i / 64. The last word's spare bits are zero.
pub type Bitmap { pub readonly size: Size, pub readonly words: List<u64> }
  where words.size == (size + 63) / 64

pub type Bit = Int where 0 <= it < 8

pub fn Bitmap.filled(size: Size, is_set: Bool) -> Bitmap {
  trimmed(size, List.filled((size + 63) / 64, if is_set { ~u64(0) } else { 0 }))
}

pub fn Bitmap.set(edit self, element: Int) {
  require 0 <= element < @size

  @words[element / 64] |= u64(1) << (element % 64)
}

// Reads `size` bits, starting from the lowest of the first byte.
pub fn Bitmap.from_bytes(bytes: [u8], size: Size) -> Bitmap {
  require bytes.size == (size + 7) / 8

  var words = List.filled((size + 63) / 64, u64(0))
  for i in 0..bytes.size / 8 { words[i] = bytes.load_le64(i * 8) }
  for at in bytes.size / 8 * 8..bytes.size { words[at / 8] |= u64(bytes[at]) <<% (at % 8 * 8) }
  trimmed(size, words)
}

// Sets one bit in each byte whose element is set here.
pub simd fn Bitmap.merge_into(self, edit bytes: [u8], bit: Bit) {
  require bytes.size == @size

  mask = u8(1) << bit
  for i in 0..bytes.size / 64 {
    word = @words[i]
    edit row = bytes[i * 64..i * 64 + 64]
    for half in 0..2 {
      bits = u32.wrap(word >> (half * 32))
      for k in 0..32 {
        row[half * 32 + k] |= if (bits >> k) & 1 != 0 { mask } else { 0 }
      }
    }
  }

  for at in bytes.size / 64 * 64..bytes.size {
    if (@words[at / 64] >> (at % 64)) & 1 != 0 { bytes[at] |= mask }
  }
}

// Returns the bits that flip at each mark, given the first bit.
pub fn Bitmap.from_changes(take marks: Bitmap, starts_set: Bool) -> Bitmap {
  Bitmap { size, words: changes } = take marks
  var words = changes, previous = if starts_set { ~u64(0) } else { 0 }
  for edit word in words {
    word = running_parity(word) ^ previous
    previous = u64(0) -% (word >> 63)
  }

  trimmed(size, words)
}

// Each bit of the result is the exclusive or of the word's bits up to and including that one.
fn running_parity(word: u64) -> u64 {
  claim result ^ (result <<% 1) == word by bits

  var parity = word
  for step in 0..6 { parity ^= parity <<% (1 << step) }
  parity
}

// Clears the last word's spare bits.
fn trimmed(size: Size, take words: List<u64>) -> Bitmap {
  require words.size == (size + 63) / 64

  if size % 64 != 0 { words[size / 64] &= (u64(1) << (size % 64)) - 1 }
  Bitmap { size, words }
}
