// Writes and reads a shrunk file, which is a signature and then blocks. The last block is the only
// short one, even if that makes it empty, so a file that was cut off never looks complete.

import crc
import io
import ./block { Block, Damage, block_size, header_size }
import ./positions
import ./regroup { Planes }
import ./usage { Usage }

// The last byte is the format's version.
pub const signature: [u8] = ['B', 'P', 'S', 1]

// The cores share this many blocks at a time, which also bounds the memory that a file of any size
// takes.
pub const batch_blocks = 32

// Each case's number is the offset of the problem in the shrunk file.
pub type Refusal = not_shrunk | cut_short(Int) | damaged(Int, Damage) | extra_data(Int)

Refusal is Shown {
  fn text(self) -> Text {
    match self {
      :not_shrunk => "this isn't a file that planes shrank"
      :cut_short(offset) => "the file is cut short, in the block at byte {offset}"
      :damaged(offset, damage) => "the block at byte {offset} {damage.message}"
      :extra_data(offset) => "there's more data after the last block, at byte {offset}"
    }
  }
}

// A block with what's needed to restore it apart from the others, and to say where it's damaged.
data Located { block: Block, offset: Int, previous_checksum: u32 }

// Shrinks eight blocks of each batch.
data Shrinker {
  blocks: block.Shrinker = block.Shrinker.new(),
  body: List<u8> = List.filled(block_size + positions.overrun, u8(0)),
  out: List<u8> = [],
}

pub fn shrink(edit input: io.Reader, write: fn([u8]) fails io.Error) {
  write(signature)
  var checksum: u32 = 0
  var shrinkers = List.filled_by(batch_blocks / 8, _ => Shrinker {})
  loop {
    size = min(input.fill(batch_blocks * block_size), batch_blocks * block_size)
    batch = input.buffered()[..size]
    var originals = List<([u8], u32)>()
    for i in 0..min(size / block_size + 1, batch_blocks) {
      original = batch[i * block_size..].first_items(block_size)
      checksum = crc.crc32c(checksum, original)
      originals.push((original, checksum))
    }

    shrinkers.parallel_each((i, edit shrinker) => {
      shrinker.out.clear()
      for (original, sum) in originals[min(i * 8, originals.size)..].first_items(8) {
        header = shrinker.blocks.shrink(original, sum, edit shrinker.body)
        shrinker.out.extend(header.encode())
        shrinker.out.extend(shrinker.body[..header.body_size])
      }
    })

    for shrinker in shrinkers { write(shrinker.out) }
    if size < batch_blocks * block_size { return }
    input.skip(size)
  }
}

// Restores eight blocks of each batch.
data Restorer { room: Planes = Planes.new(), out: List<u8> = List.filled(8 * block_size, u8(0)) }

pub fn restore(edit input: io.Reader, write: fn([u8]) fails io.Error) {
  each_block(edit input, (_, original) => write(original))
}

// Refuses the same files as `restore` does.
pub fn measure(edit input: io.Reader) -> Usage {
  var usage = Usage.new(signature.size)
  each_block(edit input, (shrunk, _) => {
    usage.add(shrunk) catch _ {
      panic("a block that was restored has planes that can be read")
    }
  })

  usage
}

// Passes each block to `visit` with its original bytes, once those have matched their checksum.
fn each_block(edit input: io.Reader, visit: fn(Block, [u8]) fails io.Error) {
  read_signature(edit input)
  var checksum: u32 = 0, is_done = false
  var restorers = List.filled_by(batch_blocks / 8, _ => Restorer {})
  while not is_done {
    // If a block can't be read, the ones before it are still checked, to report the first problem.
    var batch = List<Located>(), unreadable: Refusal? = none
    while batch.size < batch_blocks and not is_done {
      offset = input.position()
      shrunk = read_block(edit input) catch Refusal(refusal) {
        unreadable = refusal
        break
      }

      header = shrunk.header
      batch.push(Located { block: shrunk, offset, previous_checksum: checksum })
      (checksum, is_done) = (header.checksum, header.is_last())
    }

    restorers.parallel_each((i, edit restorer) => {
      for k, located in batch[min(i * 8, batch.size)..].first_items(8) {
        edit original = restorer.out[k * block_size..][..located.block.header.original_size]
        located.restore(edit restorer.room, edit original)
      }
    })

    for i, located in batch {
      size = located.block.header.original_size
      visit(located.block, restorers[i / 8].out[i % 8 * block_size..][..size])
    }

    if unreadable is some(refusal) { fail refusal }
  }

  if input.fill(1) > 0 { fail Refusal.extra_data(input.position()) }
}

fn Located.restore(self, edit room: Planes, edit original: [u8]) {
  @block.restore(@previous_checksum, edit room, edit original) catch damage {
    fail Refusal.damaged(@offset, damage)
  }
}

fn read_signature(edit input: io.Reader) {
  _ = input.fill(signature.size)
  if not input.buffered().starts_with(signature) { fail Refusal.not_shrunk }
  input.skip(signature.size)
}

fn read_block(edit input: io.Reader) -> Block {
  offset = input.position()
  if input.fill(header_size) < header_size { fail Refusal.cut_short(offset) }
  header = block.decode_header(input.buffered()[..header_size]) catch damage {
    fail Refusal.damaged(offset, damage)
  }

  size = header_size + header.body_size
  if input.fill(size) < size { fail Refusal.cut_short(offset) }
  body = copy input.buffered()[header_size..size]
  input.skip(size)
  Block { header, body }
}
