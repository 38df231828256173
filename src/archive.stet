// Writes and reads a shrunk file, which is a signature and then blocks. The last block is the only
// short one, even if that makes it empty, so a file that was cut off never looks complete.
//
// Each core takes the next *piece*, which is a few blocks, and reads it, works on it and writes it
// while it's still in that core's cache.

part archive/shrinking, proofs/archive

import cores
import crc
import ./block { Block, Damage, Header, Room, Shrinker, Version, block_size, header_size }
import ./checksum { Shift }
import ./layout { Layout }
import ./positions { overrun }
import ./sink { Output, Sink }
import ./source { Source }
import ./turns
import ./usage { Usage }

const signature_size = 4

fn signature(version: Version) -> [u8; signature_size] { ['B', 'P', 'S', version.number] }

// Each core holds one piece, which bounds the memory that a file of any size takes.
pub const piece_blocks = 4
const piece_size = piece_blocks * block_size

// This has room for the signature, and for one more header or a writer's overrun.
const shrunk_piece_size =
  signature_size + piece_size + piece_blocks * header_size + max(header_size, overrun)

// Each case's number is the offset of the problem in the shrunk file.
pub type Refusal = not_shrunk | cut_short(Int) | damaged(Int, Damage) | extra_data(Int)

Refusal is Shown {
  fn text(self) -> Text {
    match self {
      :not_shrunk => "this isn't a file that planes shrank"
      :cut_short(offset) => "the file is cut short, in the block at byte {offset}"
      :damaged(offset, damage) => "the block at byte {offset} {damage.message}"
      :extra_data(offset) => "there's more data after the last block, at byte {offset}"
    }
  }
}

// A place between two blocks of the shrunk file, with the checksum of all that comes before it.
data Boundary { offset: Size = 0, checksum: u32 = 0 }

locked port Finished = turns.Order

// A place in the shrunk file that the reading has reached, after that many `blocks`. The `header`
// that comes next has been read, or as much of it as there is.
data Ahead { version: Version, place: Boundary, blocks: Size = 0, header: List<u8> }

// The first turn reads the signature too, and each hands on where it stopped.
type Turn = first | later(Ahead)

locked port NextShrunk = turns.Baton<Turn>

// `problem` is what's wrong with the file after the blocks that have `headers`.
data Piece { number: Size, start: Boundary, headers: List<Header> = [], problem: Refusal? = none }

fn Piece.is_last(self) -> Bool {
  @problem is not none or @headers.any(header => header.is_last())
}

pub fn restore(input: Source, output: Output) {
  with NextShrunk = turns.baton(Turn.first),
      Finished = turns.order(),
      sink.Helper = sink.new_helper() {
    sink.fill(output, is_one_block(input), out => restore_pieces(input, out))
  }
}

// A shrunk file's size doesn't say how much work it is, but its first header may.
fn is_one_block(input: Source) -> Bool {
  var bytes = [u8(0); header_size]
  if input.peek(signature_size, edit bytes) is none { return false }

  // The latest version accepts every header that an earlier one does.
  block.decode_header(bytes, 0, :three).is_last() catch _ { true }
}

fn restore_pieces(input: Source, out: Sink) {
  var room = Room.new()
  var shrunk = List.filled(shrunk_piece_size, u8(0)), original = List.filled(piece_size, u8(0))
  while read_piece(input, edit shrunk) is some(piece) {
    size = restore_blocks(piece, shrunk, edit room, edit original)
    if out.is_ordered() { turns.wait_for_earlier(Finished, piece.number) }
    out.write(piece.number * piece_size, original[..size])
    Finished.finish(piece.number)
    if piece.is_last() { out.end() }
  }
}

// Restores the piece into the start of `original`, and returns its size.
fn restore_blocks(piece: Piece, bytes: [u8], edit room: Room, edit original: [u8]) -> Size {
  require original.size == piece_size
  proved require piece.is_in(bytes)

  // What `shrink` wrote for a piece comes back exactly.
  claim every input: List<u8> {
    if piece.problem is none and is_piece(bytes, piece.headers, input, piece.start.checksum) {
      succeeds and original[..result] == input
    }
  }

  // Whatever the file holds, a piece is only accepted whole, and if it has the right checksum.
  claim if succeeds {
    piece.problem is none
      and result <= piece_size
      and (result < piece_size) == piece.is_last()
      and crc.crc32c_of(piece.start.checksum, original[..result])
        == piece.checksum_before(piece.headers.size)
  }

  claim never panics

  var size = 0
  spec var done = 0
  each_block(piece, bytes, (shrunk_block, previous_checksum) => {
    invariant 0 <= done <= piece.headers.size and size == piece.original_before(done)
    invariant crc.crc32c_of(piece.start.checksum, original[..size]) == piece.checksum_before(done)
    invariant every input: List<u8> {
      if is_piece(bytes, piece.headers, input, piece.start.checksum) {
        original[..size] == input[..start_of(input, done)]
      }
    }

    prove shrunk_block.header == piece.headers[done]
    prove previous_checksum == piece.checksum_before(done)
    proof block_is_kept(piece, bytes, done, shrunk_block.body)
    end = size + shrunk_block.header.original_size
    shrunk_block.restore(previous_checksum, edit room, edit original[size..end])
    size = end
    spec done += 1
  })

  size
}

// Refuses the same files as `restore` does.
pub fn measure(input: Source) -> Usage {
  workers = List.filled_by(turns.core_count(is_one_block(input)), core => core)
  var total = Usage.new(signature_size)
  with NextShrunk = turns.baton(Turn.first), Finished = turns.order() {
    for part in cores.map(workers, _ => measure_pieces(input)) { total.add_all(part) }
  }

  total
}

fn measure_pieces(input: Source) -> Usage {
  var usage = Usage.new(0), room = Room.new()
  var shrunk = List.filled(shrunk_piece_size, u8(0)), original = List.filled(block_size, u8(0))
  while read_piece(input, edit shrunk) is some(piece) {
    measure_blocks(piece, shrunk, edit room, edit original, edit usage)
    Finished.finish(piece.number)
  }

  usage
}

// `original` is room for one block.
fn measure_blocks(
  piece: Piece,
  bytes: [u8],
  edit room: Room,
  edit original: [u8],
  edit usage: Usage,
) {
  proved require piece.is_in(bytes)

  // Every byte of the piece is counted once, as it was and as it is.
  claim if succeeds {
    original_size = piece.original_before(piece.headers.size)
    usage.has_gained(old usage, 8 * original_size, shrunk_size(piece.headers))
  }

  spec var done = 0
  each_block(piece, bytes, (shrunk_block, previous_checksum) => {
    invariant 0 <= done <= piece.headers.size
    invariant usage.has_gained(
      old usage,
      8 * piece.original_before(done),
      offset_of(piece.headers, done),
    )

    prove shrunk_block.header == piece.headers[done]
    size = shrunk_block.header.original_size
    shrunk_block.restore(previous_checksum, edit room, edit original[..size])
    usage.add(shrunk_block)
    spec done += 1
  })

  prove done == piece.headers.size
}

// Passes each block to `visit`, with the checksum before it.
fn each_block(piece: Piece, bytes: [u8], visit: fn(Block, u32) fails Damage) {
  proved require piece.is_in(bytes)

  var at = 0, sum = piece.start.checksum
  for i, header in piece.headers {
    invariant at == offset_of(piece.headers, i) and sum == piece.checksum_before(i)

    end = at + header_size + header.body_size
    visit(Block { header, body: bytes[at + header_size..end] }, sum) catch damage {
      refuse(piece, :damaged(piece.start.offset + at, damage))
    }

    (at, sum) = (end, header.checksum)
  }

  if piece.problem is some(refusal) { refuse(piece, refusal) }
}

// The file's first problem is the one to report, so this waits until the earlier pieces have
// passed.
fn refuse(piece: Piece, refusal: Refusal) {
  NextShrunk.retire()
  turns.wait_for_earlier(Finished, piece.number)
  fail refusal
}

fn read_start(input: Source) -> Ahead {
  var bytes = [u8(0); signature_size + header_size]
  size = input.read(0, edit bytes)
  version = version_of(bytes[..size]) else fail Refusal.not_shrunk
  Ahead { version, place: Boundary { offset: signature_size }, header: bytes[signature_size..size] }
}

fn version_of(file: [u8]) -> Version? {
  Version.all.first_where(version => file.starts_with(signature(version)))
}

// Reads the next piece's blocks into the start of `bytes`, or returns none after the last.
fn read_piece(input: Source, edit bytes: [u8]) -> Piece? {
  require bytes.size == shrunk_piece_size

  claim if succeeds and result is some(piece) { piece.is_in(bytes) }

  turn = try turns.take_baton(NextShrunk)
  var ahead = match turn {
    :first => read_start(input)
    :later(reached) => reached
  }

  piece = ahead.pass_piece(input, edit bytes)
  size = ahead.place.offset - piece.start.offset
  if piece.is_last() { NextShrunk.retire() } else { NextShrunk.give_back(:later(ahead)) }
  input.catch_up(piece.start.offset, edit bytes[..size])
  piece
}

// Goes past a piece's blocks. A problem ends the piece, and isn't reported until the blocks before
// it have been checked.
fn Ahead.pass_piece(edit self, input: Source, edit bytes: [u8]) -> Piece {
  require bytes.size == shrunk_piece_size

  claim if succeeds { result.is_in(bytes) }

  var piece = Piece { number: @blocks / piece_blocks, start: @place }
  {
    while piece.headers.size < piece_blocks and not piece.is_last() {
      invariant piece.problem is none and are_in_order(piece.headers)

      piece.headers.push(@pass_block(input, edit bytes[@place.offset - piece.start.offset..]))
    }

    if piece.is_last() and not @header.is_empty() { fail Refusal.extra_data(@place.offset) }
  } catch Refusal(refusal) {
    piece.problem = refusal
  }

  piece
}

// Goes past one block, whose place is the start of `bytes`, and returns its header. The next header
// is read along with the body, so that a stream takes one read for each block.
fn Ahead.pass_block(edit self, input: Source, edit bytes: [u8]) -> Header {
  header = @decode_header()
  edit body_and_next = bytes[header_size..2 * header_size + header.body_size]
  found = input.pass(@place.offset + header_size, edit body_and_next, needed_now: header_size)
  if found < header.body_size { fail Refusal.cut_short(@place.offset) }

  @place = Boundary {
    offset: @place.offset + header_size + header.body_size,
    checksum: header.checksum,
  }

  @blocks += 1
  @header.clear()
  @header.extend(body_and_next[header.body_size..found])
  header
}

fn Ahead.decode_header(self) -> Header {
  if @header.size < header_size { fail Refusal.cut_short(@place.offset) }
  block.decode_header(@header, @blocks * block_size, @version) catch damage {
    fail Refusal.damaged(@place.offset, damage)
  }
}
