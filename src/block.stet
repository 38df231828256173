// Turns one block of the input into a header and a body, and back.

import crc

// Every block has this many bytes of the input, apart from the last, which has fewer.
pub const block_size = 48 * 1024
pub const header_size = 9

pub type BlockSize = Int where 0 <= it <= block_size

pub table Damage | message: Str {
  bad_header     | "has an impossible header"
  bad_checksum   | "doesn't match its checksum"
}

// `checksum` is the CRC-32C of the input from its start to the end of this block, so a block that's
// missing, repeated or out of order is noticed too.
pub data Header { original_size: BlockSize, body_size: BlockSize, checksum: u32 }

pub data Block { header: Header, body: List<u8> }

pub fn Header.is_last(self) -> Bool { @original_size < block_size }

pub fn Header.encode(self) -> List<u8> {
  var bytes: List<u8> = [0]
  bytes.put_le16(u16(@original_size))
  bytes.put_le16(u16(@body_size))
  bytes.put_le32(@checksum)
  bytes
}

pub fn decode_header(bytes: [u8]) -> Header {
  require bytes.size == header_size

  original_size = BlockSize.of(bytes.load_le16(1)) else fail Damage.bad_header
  body_size = BlockSize.of(bytes.load_le16(3)) else fail Damage.bad_header
  if bytes[0] != 0 or body_size != original_size { fail Damage.bad_header }
  Header { original_size, body_size, checksum: bytes.load_le32(5) }
}

pub fn shrink(original: [u8], checksum: u32) -> Block {
  require original.size <= block_size

  header = Header { original_size: original.size, body_size: original.size, checksum }
  Block { header, body: original }
}

// `previous_checksum` is the one in the block before, or 0 for the first block.
pub fn Block.restore(self, previous_checksum: u32) -> List<u8> {
  original = @body
  if crc.crc32c(previous_checksum, original) != @header.checksum { fail Damage.bad_checksum }
  original
}
