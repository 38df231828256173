part of checksum

// The first few terms of `a`, times `b`.
spec fn product_of(a: u32, b: u32, terms: Int) -> u32 {
  require terms <= 32
  decreases terms

  if terms <= 0 { return 0 }
  product_of(a, b, terms - 1) ^ if (a >> (32 - terms)) & 1 == 1 { shifted(b, terms - 1) } else { 0 }
}

proof fn one_shifts_down(power: Int) {
  require 0 <= power < 32
  claim shifted(one, power) == one >> power

  if power > 0 { one_shifts_down(power - 1) }
}

// Multiplying by x^power is shifting.
proof fn product_shifts(a: u32, power: Int) {
  require power >= 0
  claim product_of(a, shifted(one, power), 32) == shifted(a, power)

  terms_shift(a, power, 32)
}

proof fn terms_shift(a: u32, power: Int, terms: Int) {
  require power >= 0, 0 <= terms <= 32
  claim product_of(a, shifted(one, power), terms) == shifted(first_terms(a, terms), power)

  crc.shift_bits_zero(polynomial, power)
  if terms > 0 {
    terms_shift(a, power, terms - 1)
    one_shifts_down(terms - 1)
    crc.shift_bits_add(one, polynomial, power, terms - 1)
    crc.shift_bits_add(one, polynomial, terms - 1, power)
    crc.shift_bits_xor(first_terms(a, terms - 1), one >> (terms - 1), polynomial, power)
    prove first_terms(a, terms)
      == first_terms(a, terms - 1)
        ^ if (a >> (32 - terms)) & 1 == 1 { one >> (terms - 1) } else { 0 } by bits
  }
}

spec fn first_terms(a: u32, terms: Int) -> u32 {
  require 0 <= terms <= 32

  a & ~u32.wrap(u64(0xffff_ffff) >> terms)
}

// What a CRC starts from is shifted past the bytes, and added to theirs.
proof fn start_is_shifted(first: u32, bytes: [u8], size: Int) {
  require 0 <= size <= bytes.size
  claim Crc.register_after(~first, polynomial, bytes, size)
    == shifted(first, 8 * size) ^ Crc.register_after(~u32(0), polynomial, bytes, size)

  if size > 0 {
    start_is_shifted(first, bytes, size - 1)
    rest = Crc.register_after(~u32(0), polynomial, bytes, size - 1) ^ u32(bytes[size - 1])
    prove Crc.register_after(~first, polynomial, bytes, size - 1) ^ u32(bytes[size - 1])
      == shifted(first, 8 * (size - 1)) ^ rest
    prove Crc.register_after(~first, polynomial, bytes, size)
      == shifted(shifted(first, 8 * (size - 1)) ^ rest, 8)
    prove Crc.register_after(~u32(0), polynomial, bytes, size) == shifted(rest, 8)
    crc.shift_bits_add(first, polynomial, 8 * (size - 1), 8)
  }
}
