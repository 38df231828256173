import crc
import ./samples { noise }

test "joined checksums are that of all the bytes" (first: u32, size: u16, seed: u64) {
  bytes = noise(size % 5000, seed)
  expect Shift.over(bytes.size).join(first, crc.crc32c(0, bytes)) == crc.crc32c(first, bytes)
}

test "that holds for no bytes, and for a full block" {
  bytes = noise(each(0, 48 * 1024))
  expect Shift.over(bytes.size).join(7, crc.crc32c(0, bytes)) == crc.crc32c(7, bytes)
}
