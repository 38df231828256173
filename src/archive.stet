// Writes and reads a shrunk file, which is a signature and then blocks. The last block is the only
// short one, even if that makes it empty, so a file that was cut off never looks complete.
//
// Each core takes the next *piece*, which is a few blocks, and reads it, works on it and writes it
// while it's still in that core's cache. This file has what the commands share, and their work is
// in archive/.

part archive/shrinking, archive/reading, archive/restoring, archive/measuring, proofs/archive

import cores
import crc
import ./block { Block, Damage, Header, Room, Shrinker, Version, block_size, header_size }
import ./checksum { Shift }
import ./layout { Layout }
import ./positions { overrun }
import ./sink { Output, Sink }
import ./source { Source }
import ./turns
import ./usage { Usage }

const signature_size = 4

fn signature(version: Version) -> [u8; signature_size] { ['B', 'P', 'S', version.number] }

fn version_of(file: [u8]) -> Version? {
  Version.all.first_where(version => file.starts_with(signature(version)))
}

// Each core holds one piece, which bounds the memory that a file of any size takes.
pub const piece_blocks = 4
const piece_size = piece_blocks * block_size

// This has room for the signature, and for one more header or a writer's overrun.
const shrunk_piece_size =
  signature_size + piece_size + piece_blocks * header_size + max(header_size, overrun)

// Each case's number is the offset of the problem in the shrunk file.
pub type Refusal = not_shrunk | cut_short(Int) | damaged(Int, Damage) | extra_data(Int)

Refusal is Shown {
  fn text(self) -> Text {
    match self {
      :not_shrunk => "this isn't a file that planes shrank"
      :cut_short(offset) => "the file is cut short, in the block at byte {offset}"
      :damaged(offset, damage) => "the block at byte {offset} {damage.message}"
      :extra_data(offset) => "there's more data after the last block, at byte {offset}"
    }
  }
}

// A place between two blocks of the shrunk file, with the checksum of all that comes before it.
data Boundary { offset: Size = 0, checksum: u32 = 0 }

// Which pieces are finished, for the steps that have to wait for the earlier ones.
locked port Finished = turns.Order
