// Calls the code that works in room of its caller's, for tests that only want the answer. The room
// starts out dirty, and is no larger than it has to be.
import crc
import ./block { Block, Header, Shrinker }
import ./body
import ./layout { Layout }
import ./plan
import ./positions { overrun }
import ./regroup { Planes, Width }

// A block that owns its body.
pub data Shrunk { header: Header, body: List<u8> }

pub fn Shrunk.block(self) -> Block { Block { header: @header, body: @body } }

pub fn shrunk(original: [u8], fields: Layout? = none, start: block.Start = 0) -> Shrunk {
  var shrinker = Shrinker.new(), out = List.filled(original.size + overrun, u8(0x5a))
  header = shrinker.shrink(original, start, fields, crc.crc32c(0, original), edit out)
  Shrunk { header, body: out[..header.body_size] }
}

pub fn written(original: [u8], width: Width) -> List<u8> {
  arrangement = plan.arrange(original, width)
  var room = body.Room.new(), out = List.filled(arrangement.size + overrun, u8(0x5a))
  body.write(original, arrangement, edit room, edit out)
  out[..arrangement.size]
}

pub fn dirty_room() -> Planes {
  var room = Planes.new()
  room.plane(:one, 0, regroup.max_size).fill(0x5a)
  room
}

pub fn original_of(first: Block) -> List<u8> {
  var room = block.Room { ..block.Room.new(), planes: dirty_room() }
  var original = List.filled(first.header.original_size, u8(0x5a))
  first.restore(0, edit room, edit original)
  original
}

pub fn layout_of(list: Str) -> Layout { Layout.read(list) else panic("{list} is a list of fields") }
