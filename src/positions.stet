// Lists the positions at which a plane changes, in about nine bits each. This is Elias-Fano coding:
//
//   low bytes   the low byte of each position, in rising order of position
//   page bits   a bitmap in which the i-th position, counting from 0, sets bit i + position / 256
//
// Unlike a list of gaps, its size depends only on how many positions it has. That's what lets a
// block's arrangements be priced exactly without writing any of them.

import masks
import ./marks { Marks }
import ./regroup { max_size }
import ./rows { row_size }

const page_size = 256

pub type BadPositions {}

// The size in bytes of `count` positions among `elements`.
pub fn list_size(elements: u16, count: u16) -> Size {
  Int(count) + (Int(count) + Int(elements) / page_size + 7) / 8
}

// Writers store whole words, so they may overwrite this many bytes after their end.
pub const overrun = 8

// For each byte, the numbers of its set bits, as the bytes of a word.
const set_bits: List<u64> = List.filled_by(256, byte => {
  var numbers: u64 = 0
  for bit in reverse 0..8 {
    if (byte >> bit) & 1 == 1 { numbers = (numbers <<% 8) | u64(bit) }
  }

  numbers
})

// Writes the positions of the `count` marks.
pub simd fn write(found: Marks, count: u16, edit list: [u8]) {
  require list.size == list_size(u16(found.elements), count) + overrun

  // Marks often come in bursts, so this takes a step for each byte that has any.
  var index = 0
  for row_index in 0..found.rows() {
    row = found.bytes[row_index * row_size..(row_index + 1) * row_size]
    var left = masks.bitmask_x64(k => row[k] != 0)
    while left != 0 {
      k = masks.first_set_bit(left)
      list.store_le64(index, set_bits[row[k]] | (u64(k % 32) * 0x0808_0808_0808_0808))
      index += row[k].count_ones()
      left = masks.clear_first_set_bit(left)
    }
  }

  if index != count { panic("the changes were miscounted") }
  write_page_bits(found, count, edit list[count..])
}

// The page bits are a run of ones for each page's positions, with a zero after each full page.
inline fn write_page_bits(found: Marks, count: u16, edit page_bits: [u8]) {
  pages = found.elements / page_size
  size = count + pages
  page_bits[..size / 8].fill(0xff)
  page_bits[size / 8] = (u8(1) << (size % 8)) - 1
  var so_far = 0
  for page in 0..pages {
    for word in 0..4 {
      so_far += found.bytes.load_le64(page * 32 + word * 8).count_ones()
    }

    page_bits[(so_far + page) / 8] ^= u8(1) << ((so_far + page) % 8)
  }
}

// For each byte, how many zeros come before each of its set bits, as the bytes of a word.
const zeros_before: List<u64> = List.filled_by(256, byte => {
  var counts: u64 = 0
  for bit in reverse 0..8 {
    zeros = (~byte & ((1 << bit) - 1)).count_ones()
    if (byte >> bit) & 1 == 1 { counts = (counts <<% 8) | u64(zeros) }
  }

  counts
})

// This many bytes of page bits are turned into pages at a time.
const batch_size = 128

// Passes each position to `visit` with its index. Fails unless there are `count` of them, which
// rise from at least 1 to less than `elements`.
pub inline fn read(list: [u8], elements: u16, count: u16, visit: fn(Int, Int)) {
  require list.size == list_size(elements, count), elements <= max_size

  (low_bytes, page_bits) = (list[..count], list[count..])
  var pages = [u8(0); batch_size * 8], page: Size = 0, index: Size = 0, previous = 0
  for start in 0..page_bits.size by batch_size {
    // A position's page is the number of zeros before its page bit.
    var found = 0
    for byte in page_bits[start..].first_items(batch_size) {
      if page >= max_size / page_size + 8 { fail BadPositions {} }
      pages.store_le64(found, zeros_before[byte] + u64(page) * 0x0101_0101_0101_0101)
      found += byte.count_ones()
      page += 8 - byte.count_ones()
    }

    if found > count - index { fail BadPositions {} }
    for k, low_byte in low_bytes[index..index + found] {
      position = Int(pages[k]) * page_size + low_byte
      if not (previous < position < elements) { fail BadPositions {} }
      visit(index + k, position)
      previous = position
    }

    index += found
  }

  if index != count { fail BadPositions {} }
}
