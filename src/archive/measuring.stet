// Adds up where a shrunk file's space went, for the chart.

part of archive

// Refuses the same files as `restore` does.
pub fn measure(input: Source) -> Usage {
  workers = List.filled_by(turns.core_count(is_one_block(input)), core => core)
  var total = Usage.new(signature_size)
  with NextShrunk = turns.baton(Turn.first), Finished = turns.order() {
    for part in cores.map(workers, _ => measure_pieces(input)) { total.add_all(part) }
  }

  total
}

fn measure_pieces(input: Source) -> Usage {
  var usage = Usage.new(0), room = Room.new()
  var shrunk = List.filled(shrunk_piece_size, u8(0)), original = List.filled(block_size, u8(0))
  while read_piece(input, edit shrunk) is some(piece) {
    measure_blocks(piece, shrunk, edit room, edit original, edit usage)
    Finished.finish(piece.number)
  }

  usage
}

// `original` is room for one block.
fn measure_blocks(
  piece: Piece,
  bytes: [u8],
  edit room: Room,
  edit original: [u8],
  edit usage: Usage,
) {
  proved require piece.is_in(bytes)

  // Every byte of the piece is counted once, as it was and as it is.
  claim if succeeds {
    original_size = piece.original_before(piece.headers.size)
    usage.has_gained(old usage, 8 * original_size, shrunk_size(piece.headers))
  }

  spec var done = 0
  each_block(piece, bytes, (shrunk_block, previous_checksum) => {
    invariant 0 <= done <= piece.headers.size
    invariant usage.has_gained(
      old usage,
      8 * piece.original_before(done),
      offset_of(piece.headers, done),
    )

    prove shrunk_block.header == piece.headers[done]
    size = shrunk_block.header.original_size
    shrunk_block.restore(previous_checksum, edit room, edit original[..size])
    usage.add(shrunk_block)
    spec done += 1
  })

  prove done == piece.headers.size
}
