// Reads a shrunk file in pieces, for restoring and measuring, and reports its first problem.

part of archive

// `problem` is what's wrong with the file after the blocks that have `headers`.
data Piece { number: Size, start: Boundary, headers: List<Header> = [], problem: Refusal? = none }

fn Piece.is_last(self) -> Bool {
  @problem is not none or @headers.any(header => header.is_last())
}

// A place in the shrunk file that the reading has reached, after that many `blocks`. The `header`
// that comes next has been read, or as much of it as there is.
data Ahead { version: Version, place: Boundary, blocks: Size = 0, header: List<u8> }

// The first turn reads the signature too, and each hands on where it stopped.
type Turn = first | later(Ahead)

locked port NextShrunk = turns.Baton<Turn>

// A shrunk file's size doesn't say how much work it is, but its first header may.
fn is_one_block(input: Source) -> Bool {
  var bytes = [u8(0); header_size]
  if input.peek(signature_size, edit bytes) is none { return false }

  // The latest version accepts every header that an earlier one does.
  block.decode_header(bytes, 0, :three).is_last() catch _ { true }
}

// Reads the next piece's blocks into the start of `bytes`, or returns none after the last.
fn read_piece(input: Source, edit bytes: [u8]) -> Piece? {
  require bytes.size == shrunk_piece_size

  claim if succeeds and result is some(piece) { piece.is_in(bytes) }

  turn = try turns.take_baton(NextShrunk)
  var ahead = match turn {
    :first => read_start(input)
    :later(reached) => reached
  }

  piece = ahead.pass_piece(input, edit bytes)
  size = ahead.place.offset - piece.start.offset
  if piece.is_last() { NextShrunk.retire() } else { NextShrunk.give_back(:later(ahead)) }
  input.catch_up(piece.start.offset, edit bytes[..size])
  piece
}

fn read_start(input: Source) -> Ahead {
  var bytes = [u8(0); signature_size + header_size]
  size = input.read(0, edit bytes)
  version = version_of(bytes[..size]) else fail Refusal.not_shrunk
  Ahead { version, place: Boundary { offset: signature_size }, header: bytes[signature_size..size] }
}

// Goes past a piece's blocks. A problem ends the piece, and isn't reported until the blocks before
// it have been checked.
fn Ahead.pass_piece(edit self, input: Source, edit bytes: [u8]) -> Piece {
  require bytes.size == shrunk_piece_size

  claim if succeeds { result.is_in(bytes) }

  var piece = Piece { number: @blocks / piece_blocks, start: @place }
  {
    while piece.headers.size < piece_blocks and not piece.is_last() {
      piece.headers.push(@pass_block(input, edit bytes[@place.offset - piece.start.offset..]))
    }

    if piece.is_last() and not @header.is_empty() { fail Refusal.extra_data(@place.offset) }
  } catch Refusal(refusal) {
    piece.problem = refusal
  }

  piece
}

// Goes past one block, whose place is the start of `bytes`, and returns its header. The next header
// is read along with the body, so that a stream takes one read for each block.
fn Ahead.pass_block(edit self, input: Source, edit bytes: [u8]) -> Header {
  header = @decode_header()
  edit body_and_next = bytes[header_size..2 * header_size + header.body_size]
  found = input.pass(@place.offset + header_size, edit body_and_next, needed_now: header_size)
  if found < header.body_size { fail Refusal.cut_short(@place.offset) }

  @place = Boundary {
    offset: @place.offset + header_size + header.body_size,
    checksum: header.checksum,
  }

  @blocks += 1
  @header.clear()
  @header.extend(body_and_next[header.body_size..found])
  header
}

fn Ahead.decode_header(self) -> Header {
  if @header.size < header_size { fail Refusal.cut_short(@place.offset) }
  block.decode_header(@header, @blocks * block_size, @version) catch damage {
    fail Refusal.damaged(@place.offset, damage)
  }
}

// Passes each block to `visit`, with the checksum before it.
fn each_block(piece: Piece, bytes: [u8], visit: fn(Block, u32) fails Damage) {
  proved require piece.is_in(bytes)

  var at = 0, sum = piece.start.checksum
  for i, header in piece.headers {
    invariant at == offset_of(piece.headers, i) and sum == piece.checksum_before(i)

    end = at + header_size + header.body_size
    visit(Block { header, body: bytes[at + header_size..end] }, sum) catch damage {
      refuse(piece, :damaged(piece.start.offset + at, damage))
    }

    (at, sum) = (end, header.checksum)
  }

  if piece.problem is some(refusal) { refuse(piece, refusal) }
}

// The file's first problem is the one to report, so this waits until the earlier pieces have
// passed.
fn refuse(piece: Piece, refusal: Refusal) {
  NextShrunk.retire()
  turns.wait_for_earlier(Finished, piece.number)
  fail refusal
}
