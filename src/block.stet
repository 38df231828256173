// Turns one block of the input into a header and a body, and back. The header's numbers are
// little-endian:
//
//   1 byte   the width of an element, or 0 if the body is the block as it was
//   2 bytes  the size of the block as it was
//   2 bytes  the size of the body
//   4 bytes  the checksum, exclusive-ored with `length_check`

import crc
import ./body
import ./census
import ./format
import ./layout { Layout }
import ./plan
import ./positions { overrun }
import ./regroup { Planes, Width }

// Every block has this many bytes of the input, apart from the last, which has fewer. Every width
// divides it, so elements keep their alignment from block to block.
pub const block_size = regroup.max_size
pub const header_size = 9

pub type BlockSize = Int where 0 <= it <= block_size

// How many bytes of the input come before a block.
pub type Start = Int where 0 <= it <= 1 << 62

// `two` adds a `length_check`, and `three` is written when fields are named.
pub table Version | number: u8 {
  one             | 1
  two             | 2
  three           | 3
}

pub fn version_for(fields: Layout?) -> Version {
  if fields is none { :two } else { :three }
}

pub table Damage | message: Str {
  bad_header     | "has an impossible header"
  bad_planes     | "has impossible planes"
  bad_checksum   | "doesn't match its checksum"
}

// `width` is none for a block that's stored unchanged. `checksum` is the CRC-32C of the input from
// its start to the end of this block.
pub data Header { width: Width?, original_size: BlockSize, body_size: BlockSize, checksum: u32 }

pub data Block { header: Header, body: [u8] }

pub fn Header.is_last(self) -> Bool { @original_size < block_size }

// Whether this header and the body after it stand for the original, apart from its checksum.
pub spec fn Header.keeps(self, bytes: [u8], original: [u8]) -> Bool {
  @original_size == original.size and @body_size == bytes.size and match @width {
    some(width) => bytes == format.body(original, width.bytes) and bytes.size < original.size
    none => bytes == original
  }
}

// The CRC-32C of the input's length up to the end of a block, as 8 bytes. After some inputs, such
// as four bytes of 0xff, no number of zeros changes the input's own CRC. That alone would let a
// size be damaged, or a block be lost or repeated.
//
// It's different in each version, so that damage to the signature is noticed.
fn length_check(start: Start, size: BlockSize, version: Version) -> u32 {
  check = crc.crc32c(0, u64(start + size).le_bytes())
  match version {
    :one => 0
    :two => check
    :three => ~check
  }
}

pub spec fn Header.encoded(self, start: Start, version: Version) -> [u8] {
  claim result.size == header_size

  [u8(@width?.bytes else 0)]
    + u16(@original_size).le_bytes()
    + u16(@body_size).le_bytes()
    + (@checksum ^ length_check(start, @original_size, version)).le_bytes()
}

pub fn Header.encode(self, start: Start, version: Version) -> List<u8> {
  claim result.size == header_size and result == @encoded(start, version)

  var bytes: List<u8> = [u8(@width?.bytes else 0)]
  bytes.put_le16(u16(@original_size))
  bytes.put_le16(u16(@body_size))
  bytes.put_le32(@checksum ^ length_check(start, @original_size, version))
  bytes
}

pub fn decode_header(bytes: [u8], start: Start, version: Version) -> Header {
  require bytes.size == header_size

  claim never panics

  width = Width.of_bytes(bytes[0])
  original_size = BlockSize.of(bytes.load_le16(1)) else fail Damage.bad_header
  body_size = BlockSize.of(bytes.load_le16(3)) else fail Damage.bad_header
  is_stored = bytes[0] == 0 and body_size == original_size
  is_shrunk = width is not none and body_size < original_size
  if not (is_stored or is_shrunk) { fail Damage.bad_header }

  check = length_check(start, original_size, version)
  Header { width, original_size, body_size, checksum: bytes.load_le32(5) ^ check }
}

// Every header that `shrink` can make reads back the same.
pub proof fn header_reads_back(header: Header, start: Start, version: Version) {
  require if header.width is none {
    header.body_size == header.original_size
  } else {
    header.body_size < header.original_size
  }

  claim decode_header(header.encode(start, version), start, version) == header

  check = length_check(start, header.original_size, version)
  check_comes_off(header.checksum, check)
}

proof fn check_comes_off(checksum: u32, check: u32) {
  claim (checksum ^ check) ^ check == checksum by bits
}

// Room to shrink a block, which is made once and used for many.
pub type Shrinker { slices: census.Slices, work: body.Workspace }

pub fn Shrinker.new() -> Shrinker {
  Shrinker { slices: census.Slices.new(), work: body.Workspace.new() }
}

// Writes the block's body at the start of `out`, and may overwrite the few bytes after it.
pub fn Shrinker.shrink(edit self, original: [u8], checksum: u32, edit out: [u8]) -> Header {
  require original.size <= block_size, out.size >= original.size + overrun

  // A block never grows, and one that isn't made smaller is unchanged.
  claim match result.width {
    some(_) => result.body_size < original.size
    none => out[..result.body_size] == original
  }

  // No arrangement is smaller, and a tie goes to the narrowest.
  claim every width: Width { result.body_size <= format.body(original, width.bytes).size }

  claim every width: Width {
    if result.width is some(chosen) and width.bytes < chosen.bytes {
      result.body_size < format.body(original, width.bytes).size
    }
  }

  // With those, this settles every byte, whatever was shrunk before.
  claim result.keeps(out[..result.body_size], original) and result.checksum == checksum
  claim never panics

  chosen = plan.choose(original, edit @slices)
  if chosen is some(arrangement) {
    body.write(original, arrangement, edit @work, edit out)
  } else {
    out[..original.size].copy_from(original)
  }

  Header {
    width: chosen?.width,
    original_size: original.size,
    body_size: chosen?.size else original.size,
    checksum,
  }
}

// `previous_checksum` is the one in the block before, or 0 for the first block.
pub fn Block.restore(self, previous_checksum: u32, edit room: Planes, edit original: [u8]) {
  require original.size == @header.original_size

  claim never panics
  claim if succeeds { crc.crc32c(previous_checksum, original) == @header.checksum }
  claim if succeeds { @header.width is not none or @body.size == original.size }

  // What `shrink` wrote comes back exactly.
  claim every block: List<u8> {
    if @header.keeps(@body, block) and @header.checksum == crc.crc32c_of(previous_checksum, block) {
      succeeds and original == block
    }
  }

  if @planes() is some(planes) {
    planes.restore(edit room, edit original) catch _ { fail Damage.bad_planes }
  } else {
    if @body.size != original.size { fail Damage.bad_header }
    original.copy_from(@body)
  }

  if crc.crc32c(previous_checksum, original) != @header.checksum { fail Damage.bad_checksum }
}

// Returns none for a block that's stored unchanged.
pub fn Block.planes(self) -> body.Body? {
  claim if succeeds {
    match result {
      some(planes) => planes.original_size() == @header.original_size
        and planes.positions.sum(each => each.size()) + planes.trailing.size == @body.size
      none => @header.width is none
    }
  }

  width = try @header.width
  body.read(@body, width, u16(@header.original_size)) catch _ { fail Damage.bad_planes }
}

// Shrinking a block and restoring it gives it back, whatever any of the room held before.
pub fn comes_back(
  original: [u8],
  edit shrinker: Shrinker,
  edit room: Planes,
  edit out: [u8],
  edit restored: [u8],
) {
  require original.size <= block_size, restored.size == original.size
  require out.size >= original.size + overrun

  claim succeeds and restored == original
  claim never panics
  claim terminates

  header = shrinker.shrink(original, crc.crc32c(0, original), edit out)
  proof header_reads_back(header, 0, :two)
  decoded = decode_header(header.encode(0, :two), 0, :two)
  read_back = Block { header: decoded, body: out[..header.body_size] }
  read_back.restore(0, edit room, edit restored)
}
