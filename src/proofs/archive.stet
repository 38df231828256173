part of archive

// Where a block starts among a piece's shrunk bytes.
spec fn offset_of(headers: [Header], index: Int) -> Int {
  require index <= headers.size
  decreases index

  claim 0 <= result <= max(index, 0) * (header_size + block_size)

  if index <= 0 {
    0
  } else {
    offset_of(headers, index - 1) + header_size + headers[index - 1].body_size
  }
}

spec fn shrunk_size(headers: [Header]) -> Int { offset_of(headers, headers.size) }

// Where a block starts in a piece of the original.
spec fn start_of(original: [u8], index: Int) -> Int {
  min(max(index, 0) * block_size, original.size)
}

spec fn block_of(original: [u8], index: Int) -> [u8] {
  original[start_of(original, index)..start_of(original, index + 1)]
}

// Whether there's a header for each block of the piece. Only a piece that isn't full has a short
// block, which may be empty.
spec fn is_cut(headers: [Header], original: [u8]) -> Bool {
  original.size <= piece_size and headers.size == min(original.size / block_size + 1, piece_blocks)
}

// Whether the bytes have the body of each block that has a header.
spec fn has_bodies(bytes: [u8], headers: [Header], original: [u8]) -> Bool {
  every i in 0..headers.size {
    start = offset_of(headers, i) + header_size
    end = start + headers[i].body_size
    end <= bytes.size and headers[i].keeps(bytes[start..end], block_of(original, i))
  }
}

// Whether the bytes have the first few headers, each before its body. The piece comes after `start`
// bytes of the input.
spec fn has_headers(
  bytes: [u8],
  headers: [Header],
  start: Size,
  version: Version,
  count: Int,
) -> Bool {
  count <= headers.size <= piece_blocks and every i in 0..count {
    at = offset_of(headers, i)
    at + header_size <= bytes.size
      and bytes[at..at + header_size] == headers[i].encoded(start + i * block_size, version)
  }
}

// Whether the headers from `first` on have the checksum of just their own block.
spec fn has_own_checksums(headers: [Header], original: [u8], first: Int) -> Bool {
  first >= 0 and every i in first..headers.size {
    headers[i].checksum == crc.crc32c_of(0, block_of(original, i))
  }
}

// Whether the first few headers have the checksum of the input so far.
spec fn has_running_checksums(
  headers: [Header],
  original: [u8],
  previous: u32,
  count: Int,
) -> Bool {
  count <= headers.size and every i in 0..count {
    headers[i].checksum == crc.crc32c_of(previous, original[..start_of(original, i + 1)])
  }
}

// Whether these blocks stand for that piece of the input, after what has the `previous` checksum.
spec fn is_piece(bytes: [u8], headers: [Header], original: [u8], previous: u32) -> Bool {
  is_cut(headers, original)
    and has_bodies(bytes, headers, original)
    and has_running_checksums(headers, original, previous, headers.size)
}

// Offsets depend only on the sizes of the bodies before them.
proof fn same_offsets(a: [Header], b: [Header], count: Int) {
  require count <= a.size, count <= b.size, every i in 0..count { a[i].body_size == b[i].body_size }
  decreases count

  claim every i in 0..count + 1 { offset_of(a, i) == offset_of(b, i) }

  if count > 0 { same_offsets(a, b, count - 1) }
}

proof fn offsets_rise(headers: [Header], count: Int) {
  require count <= headers.size
  decreases count

  claim every j in 0..count + 1 {
    every i in 0..j {
      offset_of(headers, i) + header_size + headers[i].body_size <= offset_of(headers, j)
    }
  }

  if count > 0 { offsets_rise(headers, count - 1) }
}

proof fn gains_a_header(
  bytes: [u8],
  headers: [Header],
  written: [u8],
  earlier: [Header],
  original: [u8],
  start: Size,
  version: Version,
  index: Int,
) {
  require 0 <= index < earlier.size == headers.size, bytes.size == written.size
  require headers
    == earlier.with_item_at(index, Header { ..earlier[index], checksum: headers[index].checksum })
  require has_bodies(written, earlier, original)
  require has_headers(written, earlier, start, version, index)

  spec at = offset_of(earlier, index)

  require bytes
    == written[..at]
      + headers[index].encoded(start + index * block_size, version)
      + written[at + header_size..]

  claim has_bodies(bytes, headers, original)
  claim has_headers(bytes, headers, start, version, index + 1)
  claim every i in 0..headers.size + 1 { offset_of(headers, i) == offset_of(earlier, i) }

  same_offsets(headers, earlier, earlier.size)
  offsets_rise(earlier, earlier.size)
}

// Whether these could be a piece's blocks. Only the last can be short.
spec fn are_in_order(headers: [Header]) -> Bool {
  headers.size <= piece_blocks and every i in 0..headers.size - 1 { not headers[i].is_last() }
}

// Whether the bytes have room for the piece, and it has all its blocks unless it's the last.
spec fn Piece.is_in(self, bytes: [u8]) -> Bool {
  bytes.size == shrunk_piece_size
    and are_in_order(@headers)
    and (@is_last() or @headers.size == piece_blocks)
}

spec fn Piece.checksum_before(self, index: Int) -> u32 {
  require 0 <= index <= @headers.size

  if index == 0 { @start.checksum } else { @headers[index - 1].checksum }
}

spec fn Piece.original_before(self, index: Int) -> Int {
  require 0 <= index <= @headers.size

  if index == 0 { 0 } else { (index - 1) * block_size + @headers[index - 1].original_size }
}

// A piece that `shrink` wrote gives `Block.restore` what it needs for each block.
proof fn block_is_kept(piece: Piece, bytes: [u8], index: Int, body: [u8]) {
  require 0 <= index < piece.headers.size <= piece_blocks, bytes.size == shrunk_piece_size
  require body
    == bytes[offset_of(piece.headers, index) + header_size..offset_of(piece.headers, index + 1)]

  claim every input: List<u8> {
    if is_piece(bytes, piece.headers, input, piece.start.checksum) {
      own = block_of(input, index)
      piece.headers[index].keeps(body, own)
        and piece.headers[index].checksum == crc.crc32c_of(piece.checksum_before(index), own)
    }
  }
}
