part of census

spec fn groups_in(block: [u8]) -> Int { block.size / (segments * group_size) }

spec fn segment_size(block: [u8]) -> Int { groups_in(block) * group_size }

// The byte in one column of a segment. Column -1 is the last of the segment before.
spec fn byte_at(block: [u8], segment: Int, column: Int) -> u8 {
  block.get(segment * segment_size(block) + column) else 0
}

// A lane before it's transposed has a byte of two segments.
spec fn pair_at(block: [u8], segment: Int, column: Int) -> u16 {
  u16(byte_at(block, segment, column)) | (u16(byte_at(block, segment + 8, column)) << 8)
}

// Whether the word holds one bit of that column of each segment.
spec fn is_slice_of(word: u16, block: [u8], bit: Int, column: Int) -> Bool {
  every segment in 0..segments {
    has_bit(word, segment) == has_bit(byte_at(block, segment, column), bit)
  }
}

spec fn word_at(words: [u16], bit: Int, column: Int) -> u16 {
  words.get(bit * slice_size + lanes + column) else 0
}

// Whether the first few columns have been sliced.
spec fn is_sliced(words: [u16], block: [u8], columns: Int) -> Bool {
  every bit in 0..8 {
    every column in 0..columns { is_slice_of(word_at(words, bit, column), block, bit, column) }
  }
}

// Whether bit i of row j has come from where i and j have swapped their bit that's worth
// `distance`.
spec fn is_exchanged(rows: [Row; 8], before: [Row; 8], j: Int, distance: Int) -> Bool {
  require 0 <= j < 8, distance is 1 | 2 | 4

  every k in 0..lanes {
    every i in 0..16 {
      moved = (i / distance % 2 - j / distance % 2) * distance
      has_bit(rows[j][k], i) == has_bit(before[j + moved][k], i - moved)
    }
  }
}
