// Joins CRC-32Cs, so that each core can work out its own blocks' before it knows the earlier ones.
//
// A CRC is a remainder of polynomials over bits. Here, as in the CRC, x^0 is the highest bit.

const polynomial: u32 = 0x82f6_3b78
const one: u32 = 0x8000_0000

// What a CRC is multiplied by when more bytes follow it.
pub type Shift { factor: u32 }

pub fn Shift.over(size: Size) -> Shift {
  var factor = one, square = one >> 8, left = size
  while left > 0 {
    if left % 2 == 1 { factor = multiply(factor, square) }
    (square, left) = (multiply(square, square), left / 2)
  }

  Shift { factor }
}

// Returns the CRC of two runs of bytes, given that of each. The shift is over the second's size.
pub fn Shift.join(self, first: u32, second: u32) -> u32 { multiply(first, @factor) ^ second }

fn multiply(a: u32, b: u32) -> u32 {
  var product: u32 = 0, term = b
  for power in 0..32 {
    product ^= term * ((a >> (31 - power)) & 1)
    term = (term >> 1) ^ (polynomial * (term & 1))
  }

  product
}
