part of positions

spec fn byte_in(word: u64, k: Int) -> Int {
  if 0 <= k < 8 { (word >> (8 * k)) & 0xff } else { 0 }
}

proof fn zeros_before_is_right(byte: u8) {
  claim zeros_before.size == 256 and zeros_before[byte] & 0xf8f8_f8f8_f8f8_f8f8 == 0
  claim every bit in 0..8 {
    k = flags.ones_below(byte, bit)
    if has_bit(byte, bit) { byte_in(zeros_before[byte], k) == bit - k }
  }
}
