// Joins CRC-32Cs, so that each core can work out its own blocks' before it knows the earlier ones.
//
// A CRC is a remainder of polynomials over bits. Here, as in the CRC, x^0 is the highest bit.

part proofs/checksum

import crc { Crc }

const polynomial: u32 = 0x82f6_3b78
const one: u32 = 0x8000_0000

// What a CRC is multiplied by when `size` more bytes follow it.
pub type Shift { pub readonly size: Size, factor: u32 }
  claim @factor == shifted(one, 8 * @size)

pub fn Shift.over(size: Size) -> Shift {
  claim result.size == size

  var factor = one, square = one >> 8, left = size
  spec var done = 0
  spec var step = 8
  while left > 0 {
    invariant done >= 0 and step > 0 and done + left * step == 8 * size
    invariant factor == shifted(one, done) and square == shifted(one, step)

    proof product_shifts(factor, step)
    proof product_shifts(square, step)
    proof crc.shift_bits_add(one, polynomial, done, step)
    proof crc.shift_bits_add(one, polynomial, step, step)
    if left % 2 == 1 {
      factor = multiply(factor, square)
      spec done += step
    }

    (square, left) = (multiply(square, square), left / 2)
    spec step += step
  }

  Shift { size, factor }
}

// Returns the CRC of two runs of bytes, given that of each. The shift is over the second's size.
pub fn Shift.join(self, first: u32, second: u32) -> u32 {
  claim every bytes: List<u8> {
    if bytes.size == @size and second == crc.crc32c_of(0, bytes) {
      result == crc.crc32c_of(first, bytes)
    }
  } by {
    product_shifts(first, 8 * @size)
    start_is_shifted(first, bytes, bytes.size)
  }

  multiply(first, @factor) ^ second
}

fn multiply(a: u32, b: u32) -> u32 {
  claim result == product_of(a, b, 32)

  var product: u32 = 0, term = b
  for power in 0..32 {
    invariant product == product_of(a, b, power) and term == shifted(b, power)

    product ^= term * ((a >> (31 - power)) & 1)
    term = (term >> 1) ^ (polynomial * (term & 1))
  }

  product
}

// `value` times x^power.
spec fn shifted(value: u32, power: Int) -> u32 { Crc.shift_bits(value, polynomial, power) }

// A CRC of some bytes can go on from that of the first few.
pub proof fn goes_on(first: u32, bytes: [u8], middle: Int, end: Int) {
  require 0 <= middle <= end <= bytes.size

  claim crc.crc32c_of(crc.crc32c_of(first, bytes[..middle]), bytes[middle..end])
    == crc.crc32c_of(first, bytes[..end])
}
