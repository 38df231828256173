// Shrinks a dump, a piece at a time on each core.

part of archive

// The number of the next piece to shrink.
locked port NextOriginal = turns.Baton<Size>

// Where the next piece goes.
locked port NextOutput = turns.Baton<Boundary>

const over_block = Shift.over(block_size)

pub fn shrink(input: Source, output: Output, fields: Layout?) {
  is_small = input.is_smaller_than(4 * piece_size)
  with NextOriginal = turns.baton<Size>(0),
      NextOutput = turns.baton(Boundary {}),
      Finished = turns.order(),
      sink.Helper = sink.new_helper() {
    sink.fill(output, is_small, out => shrink_pieces(input, out, fields))
  }
}

fn shrink_pieces(input: Source, out: Sink, fields: Layout?) {
  version = block.version_for(fields)
  var shrinker = Shrinker.new(), headers = List<Header>()
  var original = List.filled(piece_size, u8(0)), shrunk = List.filled(shrunk_piece_size, u8(0))
  while turns.take_baton(NextOriginal) is some(piece) {
    at = piece * piece_size
    size = input.pass(at, edit original)
    if size < piece_size { NextOriginal.retire() } else { NextOriginal.give_back(piece + 1) }
    input.catch_up(at, edit original[..size])

    start = if piece == 0 { signature_size } else { 0 }
    shrunk[..start].copy_from(signature(version)[..start])
    end = start + write_bodies(
      original[..size],
      at,
      fields,
      edit shrinker,
      edit headers,
      edit shrunk[start..],
    )

    turns.wait_for_earlier(Finished, piece)
    before = turns.take_baton(NextOutput) else panic("the output's baton is never retired")
    sum = write_headers(
      edit headers,
      proof_only(original[..size]),
      at,
      version,
      before.checksum,
      edit shrunk[start..end],
    )
    NextOutput.give_back(Boundary { offset: before.offset + end, checksum: sum })
    if not out.is_ordered() { Finished.finish(piece) }
    out.write(before.offset, shrunk[..end])
    if out.is_ordered() { Finished.finish(piece) }
    if size < piece_size { out.end() }
  }
}

// Cuts a piece of the input into blocks, and writes their bodies with a gap for a header before
// each. Returns how many bytes that takes. The piece comes after `start` bytes of the input.
fn write_bodies(
  original: [u8],
  start: Size,
  fields: Layout?,
  edit shrinker: Shrinker,
  edit headers: List<Header>,
  edit blocks: [u8],
) -> Int {
  require original.size <= piece_size
  require blocks.size >= piece_size + piece_blocks * header_size + overrun

  claim result == shrunk_size(headers) and result <= blocks.size
  claim is_cut(headers, original) and has_bodies(blocks[..result], headers, original)
  claim has_own_checksums(headers, original, 0)
  claim never panics

  var end = 0
  headers.clear()
  for i in 0..min(original.size / block_size + 1, piece_blocks) {
    invariant headers.size == i and end == shrunk_size(headers)

    // A writer's overrun only reaches what comes after these bodies.
    invariant has_bodies(blocks[..end], headers, original)

    bytes = original[i * block_size..].first_items(block_size)
    (at, sum) = (start + i * block_size, crc.crc32c(0, bytes))
    header = shrinker.shrink(bytes, at, fields, sum, edit blocks[end + header_size..])
    headers.push(header)
    end += header_size + header.body_size
  }

  end
}

// Each header comes with the checksum of its own block, and is written with that of the input so
// far. Returns the last of those. The piece comes after `start` bytes of the input.
fn write_headers(
  edit headers: [Header],
  original: ProofOnly<List<u8>>,
  start: Size,
  version: Version,
  previous_checksum: u32,
  edit blocks: [u8],
) -> u32 {
  proved require is_cut(headers, original) and has_bodies(blocks, headers, original)
  proved require has_own_checksums(headers, original, 0) and blocks.size == shrunk_size(headers)

  claim is_piece(blocks, headers, original, previous_checksum)
  claim has_headers(blocks, headers, start, version, headers.size)
  claim blocks.size == shrunk_size(headers)
  claim result == crc.crc32c_of(previous_checksum, original)
  claim never panics

  var sum = previous_checksum, at = 0
  for i in 0..headers.size {
    invariant at == offset_of(headers, i) and blocks.size == shrunk_size(headers)
    invariant sum == crc.crc32c_of(previous_checksum, original[..start_of(original, i)])
    invariant has_running_checksums(headers, original, previous_checksum, i)
    invariant has_own_checksums(headers, original, i)

    // A header only fills its gap.
    invariant has_bodies(blocks, headers, original)
    invariant has_headers(blocks, headers, start, version, i)

    spec (earlier, written) = (headers, blocks)
    header = headers[i]
    shift = if header.is_last() { Shift.over(header.original_size) } else { over_block }
    prove shift.size == block_of(original, i).size
    proof checksum.goes_on(
      previous_checksum,
      original,
      start_of(original, i),
      start_of(original, i + 1),
    )
    sum = shift.join(sum, header.checksum)
    headers[i].checksum = sum
    blocks[at..at + header_size].copy_from(headers[i].encode(start + i * block_size, version))
    proof gains_a_header(blocks, headers, written, earlier, original, start, version, i)
    at += header_size + header.body_size
  }

  sum
}
