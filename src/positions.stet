// Lists the positions at which a plane changes, in about nine bits each. This is Elias-Fano coding:
//
//   low bytes   the low byte of each position, in rising order of position
//   page bits   a bitmap in which the i-th position, counting from 0, sets bit i + position / 256
//
// Unlike a list of gaps, its size depends only on how many positions it has. That's what lets a
// block's arrangements be priced exactly without writing any of them.

import masks
import ./bitmap { Bitmap }

const page_size = 256

pub type BadPositions {}

// The size in bytes of `count` positions among `elements`.
pub fn list_size(elements: u16, count: u16) -> Size {
  Int(count) + (Int(count) + Int(elements) / page_size + 7) / 8
}

// Appends the positions of the `count` bits that are set, and passes each to `visit` with its
// index.
pub inline fn write(marks: Bitmap, count: u16, edit out: List<u8>, visit: fn(Int, Int)) {
  start = out.size
  out.grow_by(list_size(u16(marks.size), count), 0)
  edit list = out[start..]
  var index = 0
  for word_index, word in marks.words {
    var left = word
    while left != 0 {
      position = word_index * 64 + masks.first_set_bit(left)
      page_bit = index + position / page_size
      list[index] = u8.wrap(position)
      list[count + page_bit / 8] |= u8(1) << (page_bit % 8)
      visit(index, position)
      index += 1
      left = masks.clear_first_set_bit(left)
    }
  }

  if index != count { panic("the changes were miscounted") }
}

// Passes each position to `visit` with its index. Fails unless there are `count` of them, which
// rise from at least 1 to less than `elements`.
pub inline fn read(list: [u8], elements: u16, count: u16, visit: fn(Int, Int)) {
  require list.size == list_size(elements, count)

  page_bits = Bitmap.from_bytes(list[count..], (list.size - count) * 8)
  var index = 0, previous = 0
  for word_index, word in page_bits.words {
    var left = word
    while left != 0 {
      if index == count { fail BadPositions {} }
      page = word_index * 64 + masks.first_set_bit(left) - index
      position = page * page_size + list[index]
      if not (previous < position < elements) { fail BadPositions {} }
      visit(index, position)
      previous = position
      index += 1
      left = masks.clear_first_set_bit(left)
    }
  }

  if index != count { fail BadPositions {} }
}
