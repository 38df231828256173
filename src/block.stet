// Turns one block of the input into a header and a body, and back. The header's numbers are
// little-endian:
//
//   1 byte   the width of an element, 0 if the body is the block as it was, or 255 for records
//   2 bytes  the size of the block as it was
//   2 bytes  the size of the body
//   4 bytes  the checksum, exclusive-ored with `length_check`

import crc
import ./body
import ./census
import ./format
import ./layout { Layout }
import ./plan
import ./positions { overrun }
import ./records
import ./regroup { Planes, Width }

// Every block has this many bytes of the input, apart from the last, which has fewer. Every width
// divides it, so elements keep their alignment from block to block.
pub const block_size = regroup.max_size
pub const header_size = 9

pub type BlockSize = Int where 0 <= it <= block_size

// How many bytes of the input come before a block.
pub type Start = Int where 0 <= it <= 1 << 62

// `two` adds a `length_check`, and `three` is written when fields are named.
pub table Version | number: u8 {
  one             | 1
  two             | 2
  three           | 3
}

pub fn version_for(fields: Layout?) -> Version {
  if fields is none { :two } else { :three }
}

pub table Damage | message: Str {
  bad_header     | "has an impossible header"
  bad_planes     | "has impossible planes"
  bad_checksum   | "doesn't match its checksum"
}

// How a block is kept.
pub type Shape = unchanged | elements(Width) | records

const records_tag = 255

fn Shape.tag(self) -> u8 {
  match self {
    :unchanged => 0
    :elements(width) => u8(width.bytes)
    :records => records_tag
  }
}

fn Shape.of_tag(tag: u8, version: Version) -> Shape? {
  if tag == 0 { return :unchanged }
  if tag == records_tag and version is :three { return :records }
  :elements(try Width.of_bytes(tag))
}

// `checksum` is the CRC-32C of the input from its start to the end of this block.
pub data Header { shape: Shape, original_size: BlockSize, body_size: BlockSize, checksum: u32 }

pub data Block { header: Header, body: [u8] }

pub fn Header.is_last(self) -> Bool { @original_size < block_size }

// Whether this header and the body after it stand for the original, apart from its checksum.
pub spec fn Header.keeps(self, bytes: [u8], original: [u8]) -> Bool {
  @original_size == original.size and @body_size == bytes.size and match @shape {
    :unchanged => bytes == original
    :elements(width) => bytes == format.body(original, width.bytes) and bytes.size < original.size
    :records => records.is_body_of(bytes, original) and bytes.size < original.size
  }
}

// The CRC-32C of the input's length up to the end of a block, as 8 bytes. After some inputs, such
// as four bytes of 0xff, no number of zeros changes the input's own CRC. That alone would let a
// size be damaged, or a block be lost or repeated.
//
// It's different in each version, so that damage to the signature is noticed.
fn length_check(start: Start, size: BlockSize, version: Version) -> u32 {
  check = crc.crc32c(0, u64(start + size).le_bytes())
  match version {
    :one => 0
    :two => check
    :three => ~check
  }
}

pub spec fn Header.encoded(self, start: Start, version: Version) -> [u8] {
  claim result.size == header_size

  [@shape.tag()]
    + u16(@original_size).le_bytes()
    + u16(@body_size).le_bytes()
    + (@checksum ^ length_check(start, @original_size, version)).le_bytes()
}

pub fn Header.encode(self, start: Start, version: Version) -> List<u8> {
  claim result.size == header_size and result == @encoded(start, version)

  var bytes: List<u8> = [@shape.tag()]
  bytes.put_le16(u16(@original_size))
  bytes.put_le16(u16(@body_size))
  bytes.put_le32(@checksum ^ length_check(start, @original_size, version))
  bytes
}

pub fn decode_header(bytes: [u8], start: Start, version: Version) -> Header {
  require bytes.size == header_size

  claim never panics

  shape = Shape.of_tag(bytes[0], version) else fail Damage.bad_header
  original_size = BlockSize.of(bytes.load_le16(1)) else fail Damage.bad_header
  body_size = BlockSize.of(bytes.load_le16(3)) else fail Damage.bad_header
  is_stored = shape is :unchanged and body_size == original_size
  is_shrunk = shape is not :unchanged and body_size < original_size
  if not (is_stored or is_shrunk) { fail Damage.bad_header }

  check = length_check(start, original_size, version)
  Header { shape, original_size, body_size, checksum: bytes.load_le32(5) ^ check }
}

// Every header that `shrink` can make reads back the same.
pub proof fn header_reads_back(header: Header, start: Start, version: Version) {
  require header.shape is not :records or version is :three
  require if header.shape is :unchanged {
    header.body_size == header.original_size
  } else {
    header.body_size < header.original_size
  }

  claim decode_header(header.encode(start, version), start, version) == header

  check = length_check(start, header.original_size, version)
  check_comes_off(header.checksum, check)
}

proof fn check_comes_off(checksum: u32, check: u32) {
  claim (checksum ^ check) ^ check == checksum by bits
}

// Room to shrink a block, which is made once and used for many.
pub type Shrinker { slices: census.Slices, elements: body.Room, records: records.Room }

pub fn Shrinker.new() -> Shrinker {
  Shrinker { slices: census.Slices.new(), elements: body.Room.new(), records: records.Room.new() }
}

// Writes the block's body at the start of `out`, and may overwrite the bytes after it. Records are
// only tried if there are `fields`.
pub fn Shrinker.shrink(
  edit self,
  original: [u8],
  start: Start,
  fields: Layout?,
  checksum: u32,
  edit out: [u8],
) -> Header {
  require original.size <= block_size, out.size >= original.size + overrun

  // A block never grows, and one that isn't made smaller is unchanged.
  claim match result.shape {
    :unchanged => out[..result.body_size] == original
    :elements(_) | :records => result.body_size < original.size
  }

  // No arrangement is smaller, and a tie goes to the narrowest.
  claim every width: Width { result.body_size <= format.body(original, width.bytes).size }

  claim every width: Width {
    if result.shape is :elements(chosen) and width.bytes < chosen.bytes {
      result.body_size < format.body(original, width.bytes).size
    }
  }

  // Nor are the records smaller, and they're only used if they beat every width. So naming fields
  // never makes a block larger.
  claim if fields is some(layout) {
    offset = layout.offset_at(start)
    if format.has_records(original, layout.record_size, offset) {
      result.body_size <= format.records(original, layout, offset).size
    }
  }

  claim if result.shape is :records {
    fields is some(layout)
      and format.has_records(original, layout.record_size, layout.offset_at(start))
      and out[..result.body_size] == format.records(original, layout, layout.offset_at(start))
      and every width: Width { result.body_size < format.body(original, width.bytes).size }
  }

  // With those, this settles every byte, whatever was shrunk before.
  claim result.keeps(out[..result.body_size], original) and result.checksum == checksum
  claim never panics

  as_records = if fields is some(layout) {
    records.write(original, layout, layout.offset_at(start), edit @records, edit out)
  } else {
    none
  }

  // A width that does as well as the records is written over them.
  chosen = plan.choose(original, edit @slices)
  original_size = original.size
  if chosen is some(arrangement) and arrangement.size <= (as_records else original_size) {
    body.write(original, arrangement, edit @elements, edit out)
    Header {
      shape: :elements(arrangement.width),
      original_size,
      body_size: arrangement.size,
      checksum,
    }
  } else if as_records is some(body_size) {
    Header { shape: :records, original_size, body_size, checksum }
  } else {
    out[..original_size].copy_from(original)
    Header { shape: :unchanged, original_size, body_size: original_size, checksum }
  }
}

// Room to restore a block, which is made once and used for many.
pub data Room { planes: Planes, records: records.Room }

pub fn Room.new() -> Room { Room { planes: Planes.new(), records: records.Room.new() } }

// `previous_checksum` is the one in the block before, or 0 for the first block.
pub fn Block.restore(self, previous_checksum: u32, edit room: Room, edit original: [u8]) {
  require original.size == @header.original_size

  claim never panics
  claim if succeeds { crc.crc32c(previous_checksum, original) == @header.checksum }
  claim if succeeds {
    @header.shape is not :unchanged or @body.size == original.size
  }

  // What `shrink` wrote comes back exactly.
  claim every block: List<u8> {
    if @header.keeps(@body, block) and @header.checksum == crc.crc32c_of(previous_checksum, block) {
      succeeds and original == block
    }
  }

  match @contents() {
    :unchanged => {
      if @body.size != original.size { fail Damage.bad_header }
      original.copy_from(@body)
    }
    :elements(planes) => {
      planes.restore(edit room.planes, edit original) catch _ { fail Damage.bad_planes }
    }
    :records(fields) => {
      fields.restore(edit room.records, edit original) catch _ { fail Damage.bad_planes }
    }
  }

  if crc.crc32c(previous_checksum, original) != @header.checksum { fail Damage.bad_checksum }
}

// A block's planes, which are found but not yet restored.
pub type Contents = unchanged | elements(body.Body) | records(records.Body)

pub fn Block.contents(self) -> Contents {
  claim if succeeds {
    match result {
      :unchanged => @header.shape is :unchanged
      :elements(planes) => planes.original_size() == @header.original_size
        and planes.positions.sum(each => each.written_size()) + planes.trailing.size == @body.size
      :records(fields) =>
        fields.original_size() == @header.original_size and fields.written_size() == @body.size
    }
  }

  size = u16(@header.original_size)
  match @header.shape {
    :unchanged => :unchanged
    :elements(width) => :elements(body.read(@body, width, size) catch _ { fail Damage.bad_planes })
    :records => :records(records.read(@body, size) catch _ { fail Damage.bad_planes })
  }
}

// Shrinking a block and restoring it gives it back, whatever any of the room held before.
pub fn comes_back(
  original: [u8],
  start: Start,
  fields: Layout?,
  edit shrinker: Shrinker,
  edit room: Room,
  edit out: [u8],
  edit restored: [u8],
) {
  require original.size <= block_size, restored.size == original.size
  require out.size >= original.size + overrun

  claim succeeds and restored == original
  claim never panics
  claim terminates

  header = shrinker.shrink(original, start, fields, crc.crc32c(0, original), edit out)
  version = version_for(fields)
  proof header_reads_back(header, start, version)
  decoded = decode_header(header.encode(start, version), start, version)
  read_back = Block { header: decoded, body: out[..header.body_size] }
  read_back.restore(0, edit room, edit restored)
}
