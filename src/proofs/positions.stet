part of positions

spec fn byte_in(word: u64, k: Int) -> Int {
  if 0 <= k < 8 { (word >> (8 * k)) & 0xff } else { 0 }
}

proof fn zeros_before_is_right(byte: u8) {
  claim zeros_before.size == 256 and zeros_before[byte] & 0xf8f8_f8f8_f8f8_f8f8 == 0
  claim every bit in 0..8 {
    k = flags.ones_below(byte, bit)
    if has_bit(byte, bit) { byte_in(zeros_before[byte], k) == bit - k }
  }
}

proof fn set_bits_is_right(byte: u8) {
  claim set_bits.size == 256 and set_bits[byte] & 0xf8f8_f8f8_f8f8_f8f8 == 0
  claim every bit in 0..8 {
    if has_bit(byte, bit) { byte_in(set_bits[byte], flags.ones_below(byte, bit)) == bit }
  }
}

spec fn has_low_bytes(list: [u8], marked: [Bool], count: Int) -> Bool {
  count <= list.size and every index in 0..count { list[index] == nth(marked, index) % page_size }
}

proof fn zeros_are_skipped(bytes: [u8], marked: [Bool], from: Int, to: Int) {
  require 0 <= from <= to <= bytes.size, every at in from..to { bytes[at] == 0 }
  require every i in 8 * from..8 * to { bit_at(bytes, i) == is_set(marked, i) }

  claim rank(marked, 8 * from) == rank(marked, 8 * to)
}

proof fn word_gives_marks(bytes: [u8], marked: [Bool], at: Int) {
  require 0 <= at, at + 8 <= bytes.size <= max_size
  require every i in 8 * at..8 * at + 64 { bit_at(bytes, i) == is_set(marked, i) }

  claim rank(marked, 8 * at + 64) == rank(marked, 8 * at) + bytes.load_le64(at).count_ones()

  flags.word_gives_rank(marked, 8 * at, bytes.load_le64(at), 64)
  flags.ones_are_counted(bytes.load_le64(at))
}

// A page's flags are all ones, and then a zero if it's full.
proof fn page_is_a_run(marked: [Bool], page: Int, end: Int) {
  require page >= 0, end >= page * page_size
  decreases end

  spec first = rank(marked, page * page_size) + page
  spec last = rank(marked, min(end, (page + 1) * page_size)) + page
  claim first <= last and every i in first..last { is_set(page_flags(marked, end), i) }
  claim if end >= (page + 1) * page_size {
    last < page_flags(marked, end).size and not page_flags(marked, end)[last]
  }

  if end > page * page_size { page_is_a_run(marked, page, end - 1) }
}

proof fn page_flags_are_counted(marked: [Bool], end: Int) {
  decreases end

  claim total(page_flags(marked, end)) == rank(marked, end)

  if end > 0 {
    page_flags_are_counted(marked, end - 1)
    (before, after) = (page_flags(marked, end - 1), page_flags(marked, end))
    flags.rank_is_same(before, after, before.size)
  }
}

proof fn has_page_flag(marked: [Bool], at: Int, end: Int) {
  require is_set(marked, at), at < end
  decreases end

  spec bit = rank(marked, at) + at / page_size
  claim is_set(page_flags(marked, end), bit)
  claim rank(page_flags(marked, end), bit) == rank(marked, at)

  if at + 1 < end { has_page_flag(marked, at, end - 1) } else { page_flags_are_counted(marked, at) }
  flags.rank_is_same(page_flags(marked, end - 1), page_flags(marked, end), bit)
}
