// Lists the positions at which a plane changes, in about nine bits each. This is Elias-Fano coding:
//
//   low bytes   the low byte of each position, in rising order of position
//   page bits   a bitmap in which the i-th position, counting from 0, sets bit i + position / 256
//
// Unlike a list of gaps, its size depends only on how many positions it has. That's what lets a
// block's arrangements be priced exactly without writing any of them.

part proofs/positions

import masks
import ./flags { bit_at, is_set, nth, rank, total }
import ./marks { Marks }
import ./regroup { max_size }
import ./rows { row_size }

const page_size = 256

pub type BadPositions {}

// The size in bytes of `count` positions among `elements`.
pub fn list_size(elements: u16, count: u16) -> Size {
  Int(count) + (Int(count) + Int(elements) / page_size + 7) / 8
}

// The list of the marked positions.
pub spec fn encoded(marked: [Bool]) -> [u8] {
  opaque

  claim result.size == total(marked) + (total(marked) + marked.size / page_size + 7) / 8

  range_list(0, total(marked)).map(index => u8(nth(marked, index).floor_mod(page_size)))
    + flags.packed(page_flags(marked, marked.size))
}

// The page bits for the elements before `end`: a one for each position, and a zero after each page.
spec fn page_flags(marked: [Bool], end: Int) -> [Bool] {
  decreases end

  claim result.size == rank(marked, end) + max(end, 0) / page_size

  if end <= 0 { return [] }
  page_flags(marked, end - 1)
    + (if is_set(marked, end - 1) { [true] } else { [] })
    + (if end % page_size == 0 { [false] } else { [] })
}

// Writers store whole words, so they may overwrite this many bytes after their end.
pub const overrun = 8

// For each byte, the numbers of its set bits, as the bytes of a word.
const set_bits: List<u64> = List.filled_by(256, byte => {
  var numbers: u64 = 0
  for bit in reverse 0..8 {
    if (byte >> bit) & 1 == 1 { numbers = (numbers <<% 8) | u64(bit) }
  }

  numbers
})

// Writes the positions of the `count` marks.
pub simd fn write(found: Marks, count: u16, edit list: [u8]) {
  require list.size == list_size(u16(found.elements), count) + overrun
  proved require found.holds(found.marked()) and count == total(found.marked())

  claim list[..list.size - overrun] == encoded(found.marked())
  claim never panics

  // Marks often come in bursts, so this takes a step for each byte that has any.
  spec marked = found.marked()
  var index = 0
  for row_index in 0..found.rows() {
    spec start = row_index * row_size

    invariant index == rank(marked, 8 * start) and has_low_bytes(list, marked, index)

    row = found.bytes[row_index * row_size..(row_index + 1) * row_size]
    var left = masks.bitmask_x64(k => row[k] != 0)
    spec var done = 0
    while left != 0 {
      invariant 0 <= done <= row_size
      invariant every j in 0..row_size { has_bit(left, j) == (j >= done and row[j] != 0) }
      invariant index == rank(marked, 8 * (start + done)) and has_low_bytes(list, marked, index)

      k = masks.first_set_bit(left)
      proof zeros_are_skipped(found.bytes, marked, start + done, start + k)

      proof flags.byte_gives_flags(marked, 8 * (start + k), row[k])
      store_low_bytes(row[k], k % 32, index, edit list)
      index += row[k].count_ones()
      left = masks.clear_first_set_bit(left)
      spec done = k + 1
    }

    proof zeros_are_skipped(found.bytes, marked, start + done, start + row_size)
  }

  if index != count { panic("the changes were miscounted") }
  write_page_bits(found, count, edit list[count..])
  proof unfold encoded(marked)
}

// Stores the low byte of the position of each of a byte's marks, from `at` on. `place` is where
// that byte is in its page.
inline fn store_low_bytes(byte: u8, place: Int, at: Int, edit list: [u8]) {
  require 0 <= place < page_size / 8, 0 <= at <= list.size - 8

  claim every i in 0..at { list[i] == (old list)[i] }
  claim every bit in 0..8 {
    if has_bit(byte, bit) { list[at + flags.ones_below(byte, bit)] == 8 * place + bit }
  }

  proof set_bits_is_right(byte)
  list.store_le64(at, set_bits[byte] | (u64(place) * 0x0808_0808_0808_0808))
}

// The page bits are a run of ones for each page's positions, with a zero after each full page.
inline fn write_page_bits(found: Marks, count: u16, edit page_bits: [u8]) {
  require page_bits.size == (count + found.elements / page_size + 7) / 8 + overrun
  proved require found.holds(found.marked()) and count == total(found.marked())

  spec marked = found.marked()
  spec expected = page_flags(marked, marked.size)
  claim page_bits[..page_bits.size - overrun] == flags.packed(expected)

  pages = found.elements / page_size
  size = count + pages
  page_bits[..size / 8].fill(0xff)
  page_bits[size / 8] = (u8(1) << (size % 8)) - 1
  var so_far = 0
  for page in 0..pages {
    invariant so_far == rank(marked, page * page_size)
    invariant every i in 0..(size + 7) / 8 * 8 {
      bit_at(page_bits, i) == if i < so_far + page { is_set(expected, i) } else { i < size }
    }

    for word in 0..4 {
      invariant so_far == rank(marked, page * page_size + word * 64)

      proof word_gives_marks(found.bytes, marked, page * 32 + word * 8)
      so_far += found.bytes.load_le64(page * 32 + word * 8).count_ones()
    }

    proof page_is_a_run(marked, page, marked.size)
    flip_bit(edit page_bits, so_far + page)
  }

  proof page_is_a_run(marked, pages, marked.size)
  proof flags.is_packed(page_bits[..page_bits.size - overrun], expected)
}

inline fn flip_bit(edit bits: [u8], at: Int) {
  require 0 <= at < 8 * bits.size

  claim every i in 0..8 * bits.size { bit_at(bits, i) == (bit_at(old bits, i) != (i == at)) }

  bits[at / 8] ^= u8(1) << (at % 8)
}

// For each byte, how many zeros come before each of its set bits, as the bytes of a word.
const zeros_before: List<u64> = List.filled_by(256, byte => {
  var counts: u64 = 0
  for bit in reverse 0..8 {
    zeros = (~byte & ((1 << bit) - 1)).count_ones()
    if (byte >> bit) & 1 == 1 { counts = (counts <<% 8) | u64(zeros) }
  }

  counts
})

// This many bytes of page bits are turned into pages at a time.
const batch_size = 128

// The position that has this index in the list.
pub spec fn position_in(list: [u8], count: Int, index: Int) -> Int {
  require 0 <= index < count <= list.size

  (nth(flags.unpacked(list[count..]), index) - index) * page_size + list[index]
}

// Whether the list has `count` positions, which rise from at least 1 to less than `elements`.
pub spec fn is_sound(list: [u8], elements: Int, count: Int) -> Bool {
  0 <= count <= list.size
    and total(flags.unpacked(list[count..])) == count
    and every index in 0..count {
      previous = if index == 0 { 0 } else { position_in(list, count, index - 1) }
      previous < position_in(list, count, index) < elements
    }
}

// Passes each position to `visit` with its index.
pub inline fn read(list: [u8], elements: u16, count: u16, visit: fn(Int, Int)) {
  require list.size == list_size(elements, count), elements <= max_size

  claim if is_sound(list, elements, count) { succeeds }

  (low_bytes, page_bits) = (list[..count], list[count..])
  spec bits = flags.unpacked(page_bits)
  var pages = [u8(0); batch_size * 8], page: Size = 0, index: Size = 0, previous = 0
  for batch in 0..page_bits.size.ceil_div(batch_size) {
    spec bits_read = 8 * min(batch * batch_size, page_bits.size)

    invariant index == rank(bits, bits_read) and page == bits_read - index and index <= count
    invariant previous == if index == 0 { 0 } else { position_in(list, count, index - 1) }

    // A position's page is the number of zeros before its page bit.
    start = batch * batch_size
    var found = 0
    for at, byte in page_bits[start..].first_items(batch_size) {
      invariant 0 <= found <= 8 * at and index + found == rank(bits, 8 * (start + at))
      invariant page == 8 * (start + at) - (index + found)
      invariant every k in 0..found { pages[k] == nth(bits, index + k) - (index + k) }

      proof flags.rank_grows(bits, 8 * (start + at), bits.size)
      if page >= max_size / page_size + 8 { fail BadPositions {} }
      proof flags.byte_gives_flags(bits, 8 * (start + at), byte)
      store_pages(byte, page, found, edit pages)
      found += byte.count_ones()
      page += 8 - byte.count_ones()
    }

    proof flags.rank_is_within_total(bits, 8 * min(start + batch_size, page_bits.size))
    if found > count - index { fail BadPositions {} }
    for k, low_byte in low_bytes[index..index + found] {
      invariant previous == if index + k == 0 { 0 } else { position_in(list, count, index + k - 1) }

      position = Int(pages[k]) * page_size + low_byte
      prove position == position_in(list, count, index + k)
      if not (previous < position < elements) { fail BadPositions {} }
      visit(index + k, position)
      previous = position
    }

    index += found
  }

  if index != count { fail BadPositions {} }
}

// Stores the page of each of a byte's set bits, from `at` on. `page` is the one that it starts in.
inline fn store_pages(byte: u8, page: Size, at: Int, edit pages: [u8]) {
  require page < max_size / page_size + 8, 0 <= at <= pages.size - 8

  claim every i in 0..at { pages[i] == (old pages)[i] }
  claim every bit in 0..8 {
    k = flags.ones_below(byte, bit)
    if has_bit(byte, bit) { pages[at + k] == page + bit - k }
  }

  proof zeros_before_is_right(byte)
  pages.store_le64(at, zeros_before[byte] + u64(page) * 0x0101_0101_0101_0101)
}

// A list reads back as the positions that were marked. No plane changes at its first element.
pub proof fn reads_back(marked: [Bool]) {
  require not is_set(marked, 0)

  claim is_sound(encoded(marked), marked.size, total(marked))
  claim every index in 0..total(marked) {
    position_in(encoded(marked), total(marked), index) == nth(marked, index)
  }

  (list, count) = (encoded(marked), total(marked))
  (written, bits) = (page_flags(marked, marked.size), flags.unpacked(list[count..]))
  flags.rank_is_same(bits, written, bits.size)
  flags.rank_is_within_total(written, bits.size)
  page_flags_are_counted(marked, marked.size)
  prove every index in 0..count { position_in(list, count, index) == nth(marked, index) } by {
    at = nth(marked, index)
    has_page_flag(marked, at, marked.size)
    flags.rank_is_same(bits, written, index + at / page_size)
    flags.nth_of_rank(bits, index + at / page_size)
  }

  prove every index in 1..count { nth(marked, index - 1) < nth(marked, index) }
}
