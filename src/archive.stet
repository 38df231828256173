// Writes and reads a shrunk file, which is a signature and then blocks. The last block is the only
// short one, even if that makes it empty, so a file that was cut off never looks complete.

import crc
import io
import ./block { Block, Damage, block_size, header_size }

// The last byte is the format's version.
pub const signature: [u8] = ['B', 'P', 'S', 1]

// Each case's number is the offset of the problem in the shrunk file.
pub type Refusal = not_shrunk | cut_short(Int) | damaged(Int, Damage) | extra_data(Int)

Refusal is Shown {
  fn text(self) -> Text {
    match self {
      :not_shrunk => "this isn't a file that planes shrank"
      :cut_short(offset) => "the file is cut short, in the block at byte {offset}"
      :damaged(offset, damage) => "the block at byte {offset} {damage.message}"
      :extra_data(offset) => "there's more data after the last block, at byte {offset}"
    }
  }
}

pub fn shrink(edit input: io.Reader, write: fn([u8]) fails io.Error) {
  write(signature)
  var checksum: u32 = 0
  loop {
    size = min(input.fill(block_size), block_size)
    original = input.buffered()[..size]
    checksum = crc.crc32c(checksum, original)
    shrunk = block.shrink(original, checksum)
    write(shrunk.header.encode())
    write(shrunk.body)
    input.skip(size)
    if shrunk.header.is_last() { return }
  }
}

// Writes a block only once it has matched its checksum.
pub fn restore(edit input: io.Reader, write: fn([u8]) fails io.Error) {
  read_signature(edit input)
  var checksum: u32 = 0
  loop {
    offset = input.position()
    shrunk = read_block(edit input)
    original = shrunk.restore(checksum) catch damage { fail Refusal.damaged(offset, damage) }
    write(original)
    checksum = shrunk.header.checksum
    if shrunk.header.is_last() { break }
  }

  if input.fill(1) > 0 { fail Refusal.extra_data(input.position()) }
}

fn read_signature(edit input: io.Reader) {
  _ = input.fill(signature.size)
  if not input.buffered().starts_with(signature) { fail Refusal.not_shrunk }
  input.skip(signature.size)
}

fn read_block(edit input: io.Reader) -> Block {
  offset = input.position()
  if input.fill(header_size) < header_size { fail Refusal.cut_short(offset) }
  header = block.decode_header(input.buffered()[..header_size]) catch damage {
    fail Refusal.damaged(offset, damage)
  }

  size = header_size + header.body_size
  if input.fill(size) < size { fail Refusal.cut_short(offset) }
  body = copy input.buffered()[header_size..size]
  input.skip(size)
  Block { header, body }
}
