// Restores a dump, a piece at a time on each core.

part of archive

pub fn restore(input: Source, output: Output) {
  with NextShrunk = turns.baton(Turn.first),
      Finished = turns.order(),
      sink.Helper = sink.new_helper() {
    sink.fill(output, is_one_block(input), out => restore_pieces(input, out))
  }
}

fn restore_pieces(input: Source, out: Sink) {
  var room = Room.new()
  var shrunk = List.filled(shrunk_piece_size, u8(0)), original = List.filled(piece_size, u8(0))
  while read_piece(input, edit shrunk) is some(piece) {
    size = restore_blocks(piece, shrunk, edit room, edit original)
    if out.is_ordered() { turns.wait_for_earlier(Finished, piece.number) }
    out.write(piece.number * piece_size, original[..size])
    Finished.finish(piece.number)
    if piece.is_last() { out.end() }
  }
}

// Restores the piece into the start of `original`, and returns its size.
fn restore_blocks(piece: Piece, bytes: [u8], edit room: Room, edit original: [u8]) -> Size {
  require original.size == piece_size
  proved require piece.is_in(bytes)

  // What `shrink` wrote for a piece comes back exactly.
  claim every input: List<u8> {
    if piece.problem is none and is_piece(bytes, piece.headers, input, piece.start.checksum) {
      succeeds and original[..result] == input
    }
  }

  // Whatever the file holds, a piece is only accepted whole, and if it has the right checksum.
  claim if succeeds {
    piece.problem is none
      and result <= piece_size
      and (result < piece_size) == piece.is_last()
      and crc.crc32c_of(piece.start.checksum, original[..result])
        == piece.checksum_before(piece.headers.size)
  }

  claim never panics

  var size = 0
  spec var done = 0
  each_block(piece, bytes, (shrunk_block, previous_checksum) => {
    invariant 0 <= done <= piece.headers.size and size == piece.original_before(done)
    invariant crc.crc32c_of(piece.start.checksum, original[..size]) == piece.checksum_before(done)
    invariant every input: List<u8> {
      if is_piece(bytes, piece.headers, input, piece.start.checksum) {
        original[..size] == input[..start_of(input, done)]
      }
    }

    prove shrunk_block.header == piece.headers[done]
    prove previous_checksum == piece.checksum_before(done)
    proof block_is_kept(piece, bytes, done, shrunk_block.body)
    end = size + shrunk_block.header.original_size
    shrunk_block.restore(previous_checksum, edit room, edit original[size..end])
    size = end
    spec done += 1
  })

  size
}
