// Regroups elements into byte planes and back. Plane p holds byte p of every element.

import ./rows { Row, row_size }

pub const max_size = 48 * 1024

pub table Width | bytes: Int {
  one           | 1
  two           | 2
  three         | 3
  four          | 4
  six           | 6
  eight         | 8
  twelve        | 12
  sixteen       | 16
  twenty_four   | 24
}

pub fn Width.of_bytes(bytes: Int) -> Width? { Width.all.first_where(width => width.bytes == bytes) }

// Byte `position` of every whole element.
pub spec fn plane_of(block: [u8], width: Int, position: Int) -> [u8] {
  opaque

  require 0 <= position < width

  claim result.size == block.size / width
  claim every i in 0..result.size { result[i] == block[i * width + position] }

  range_list(0, block.size / width).map(i => block[i * width + position])
}

const room_size = max_size + 24 * row_size

// Room for the planes of one block, which is used again for the next. It's a list because that
// starts on a line of the cache, and an array in a record doesn't.
pub type Planes { bytes: List<u8> } where bytes.size == room_size

pub fn Planes.new() -> Planes { Planes { bytes: List.filled(room_size, u8(0)) } }

// The spare row keeps the planes from all competing for the same few lines of the cache.
inline fn plane_start(width: Int, position: Int) -> Int { position * (max_size / width + row_size) }

// Byte `position` of element `i`, as the planes have it.
pub spec fn Planes.byte(self, width: Int, position: Int, i: Int) -> u8 {
  require width > 0

  @bytes.get(position * (max_size / width + row_size) + i) else 0
}

// Whether the planes hold the first `count` elements.
pub spec fn Planes.holds(self, elements: [u8], width: Int, count: Int) -> Bool {
  require width > 0, count * width <= elements.size

  every position in 0..width {
    every i in 0..count { @byte(width, position, i) == elements[i * width + position] }
  }
}

// Returns a plane of `count` elements, rounded up to whole rows. The bytes that are added may hold
// anything.
pub inline fn Planes.plane(self, width: Width, position: Int, count: Size) -> edit [u8] {
  require 0 <= position < width.bytes, count * width.bytes <= max_size

  start = plane_start(width.bytes, position)
  @bytes[start..start + rows.rounded_up(count)]
}

pub proof fn holds_plane(planes: Planes, block: [u8], width: Width, position: Int) {
  require 0 <= position < width.bytes, block.size <= max_size
  require planes.holds(block, width.bytes, block.size / width.bytes)

  spec count = block.size / width.bytes
  claim planes.plane(width, position, count)[..count] == plane_of(block, width.bytes, position) by {
    prove every i in 0..count {
      planes.plane(width, position, count)[i] == planes.byte(width.bytes, position, i)
    }
  }
}

// Whether the first few planes are the block's.
pub spec fn Planes.has_planes(self, block: [u8], width: Int, planes: Int) -> Bool {
  require planes <= width, width > 0

  every position in 0..planes {
    every i in 0..block.size / width { @byte(width, position, i) == block[i * width + position] }
  }
}

// Filling one plane leaves the others alone.
pub proof fn gains_a_plane(
  planes: Planes,
  before: Planes,
  block: [u8],
  width: Width,
  position: Int,
) {
  require 0 <= position < width.bytes, block.size <= max_size
  require before.has_planes(block, width.bytes, position)
  require every at in 0..plane_start(width.bytes, position) { planes.bytes[at] == before.bytes[at] }

  spec count = block.size / width.bytes

  require planes.plane(width, position, count)[..count] == plane_of(block, width.bytes, position)

  claim planes.has_planes(block, width.bytes, position + 1)
}

// Two blocks that have the same planes have the same elements.
pub proof fn planes_settle_elements(planes: Planes, joined: [u8], block: [u8], width: Width) {
  require joined.size == block.size, planes.has_planes(block, width.bytes, width.bytes)
  require planes.holds(joined, width.bytes, joined.size / width.bytes)

  claim every at in 0..block.size - block.size % width.bytes { joined[at] == block[at] } by {
    (position, i) = (at % width.bytes, at / width.bytes)
    prove planes.byte(width.bytes, position, i) == block[i * width.bytes + position]
  }
}

// Bytes that don't make a whole element are left out.
//
// Shuffles are only quick for a few small strides, so there are two rounds. The first deals pieces
// of each element into streams, and the second deals each stream's bytes into planes.
pub fn Planes.split(edit self, elements: [u8], width: Width) {
  require elements.size <= max_size

  claim @holds(elements, width.bytes, elements.size / width.bytes)

  match width {
    :one => split_by<1, 1>(elements, edit self)
    :two => split_by<1, 2>(elements, edit self)
    :three => split_by<3, 1>(elements, edit self)
    :four => split_by<1, 4>(elements, edit self)
    :six => split_by<3, 2>(elements, edit self)
    :eight => split_by<1, 8>(elements, edit self)
    :twelve => split_by<3, 4>(elements, edit self)
    :sixteen => split_by<4, 4>(elements, edit self)
    :twenty_four => split_by<3, 8>(elements, edit self)
  }
}

// Undoes `split`.
pub fn Planes.join(self, width: Width, edit elements: [u8]) {
  require elements.size <= max_size

  claim @holds(elements, width.bytes, elements.size / width.bytes)

  match width {
    :one => join_by<1, 1>(self, edit elements)
    :two => join_by<1, 2>(self, edit elements)
    :three => join_by<3, 1>(self, edit elements)
    :four => join_by<1, 4>(self, edit elements)
    :six => join_by<3, 2>(self, edit elements)
    :eight => join_by<1, 8>(self, edit elements)
    :twelve => join_by<3, 4>(self, edit elements)
    :sixteen => join_by<4, 4>(self, edit elements)
    :twenty_four => join_by<3, 8>(self, edit elements)
  }
}

// Where a byte of `halfway` is among 64 elements. It has one stream after another.
spec fn unmixed(streams: Int, parts: Int, at: Int) -> Int {
  require parts > 0

  (stream, offset) = (at / (parts * row_size), at % (parts * row_size))
  (offset / parts * streams + stream) * parts + offset % parts
}

// The rows go through `halfway`, since those of a wide element don't fit in AVX2's registers.
simd fn split_by<streams, parts>(elements: [u8], edit planes: Planes) {
  require elements.size <= max_size

  claim planes.holds(elements, streams * parts, elements.size / (streams * parts))

  width = streams * parts
  count = elements.size / width
  var halfway = [u8(0); 24 * row_size]
  for i in 0..count / row_size {
    invariant planes.holds(elements, width, i * row_size)

    spec chunk = elements[i * width * row_size..(i + 1) * width * row_size]
    for part in 0..parts {
      invariant every at in 0..width * row_size {
        if at / row_size % parts < part { halfway[at] == chunk[unmixed(streams, parts, at)] }
      }

      var mixed = [[u8(0); row_size]; streams]
      for j in 0..streams {
        invariant every at in 0..j * row_size {
          mixed[at / row_size][at % row_size] == chunk[part * streams * row_size + at]
        }

        mixed[j] = rows.load(elements, (i * width + part * streams + j) * row_size)
      }

      for stream in 0..streams {
        invariant every at in 0..width * row_size {
          if at / row_size % parts < part + Int(at / row_size / parts < stream) {
            halfway[at] == chunk[unmixed(streams, parts, at)]
          }
        }

        rows.store(
          edit halfway,
          (stream * parts + part) * row_size,
          dealt<streams, parts>(mixed, stream),
        )
      }
    }

    for stream in 0..streams {
      invariant planes.holds(elements, width, i * row_size)
      invariant planes.has_row(elements, width, i, stream * parts)

      var mixed = [[u8(0); row_size]; parts]
      for part in 0..parts {
        invariant every at in 0..part * row_size {
          mixed[at / row_size][at % row_size] == halfway[stream * parts * row_size + at]
        }

        mixed[part] = rows.load(halfway, (stream * parts + part) * row_size)
      }

      for part in 0..parts {
        invariant planes.holds(elements, width, i * row_size)
        invariant planes.has_row(elements, width, i, stream * parts + part)

        at = plane_start(width, stream * parts + part) + i * row_size
        rows.store(edit planes.bytes, at, dealt<parts, 1>(mixed, part))
      }
    }
  }

  for i in count / row_size * row_size..count {
    for position in 0..width {
      invariant planes.holds(elements, width, i)
      invariant every p in 0..position { planes.byte(width, p, i) == elements[i * width + p] }

      planes.bytes[plane_start(width, position) + i] = elements[i * width + position]
    }
  }
}

// Whether the first few planes hold one row of elements.
spec fn Planes.has_row(self, elements: [u8], width: Int, row: Int, planes: Int) -> Bool {
  require 0 <= planes <= width, width > 0, row >= 0, (row + 1) * row_size * width <= elements.size

  every position in 0..planes {
    every i in row * row_size..(row + 1) * row_size {
      @byte(width, position, i) == elements[i * width + position]
    }
  }
}

simd fn join_by<streams, parts>(planes: Planes, edit elements: [u8]) {
  require elements.size <= max_size

  claim planes.holds(elements, streams * parts, elements.size / (streams * parts))

  width = streams * parts
  count = elements.size / width
  spec joined = range_list(0, count * width).map(at => planes.byte(width, at % width, at / width))
  var halfway = [u8(0); 24 * row_size]
  for i in 0..count / row_size {
    spec chunk = joined[i * width * row_size..(i + 1) * width * row_size]
    for stream in 0..streams {
      invariant every at in 0..stream * parts * row_size {
        halfway[at] == chunk[unmixed(streams, parts, at)]
      }

      var apart = [[u8(0); row_size]; parts]
      for part in 0..parts {
        invariant every p in 0..part {
          every k in 0..row_size { apart[p][k] == chunk[k * width + stream * parts + p] }
        }

        at = plane_start(width, stream * parts + part) + i * row_size
        apart[part] = rows.load(planes.bytes, at)
      }

      for part in 0..parts {
        invariant every at in 0..(stream * parts + part) * row_size {
          halfway[at] == chunk[unmixed(streams, parts, at)]
        }

        rows.store(
          edit halfway,
          (stream * parts + part) * row_size,
          interleaved<parts, 1>(apart, part),
        )
      }
    }

    for part in 0..parts {
      invariant every at in 0..(i * width + part * streams) * row_size {
        elements[at] == joined[at]
      }

      var apart = [[u8(0); row_size]; streams]
      for stream in 0..streams {
        invariant every s in 0..stream {
          every k in 0..row_size { apart[s][k] == halfway[(s * parts + part) * row_size + k] }
        }

        apart[stream] = rows.load(halfway, (stream * parts + part) * row_size)
      }

      for j in 0..streams {
        invariant every done in 0..(i * width + part * streams + j) * row_size {
          elements[done] == joined[done]
        }

        at = (i * width + part * streams + j) * row_size
        rows.store(edit elements, at, interleaved<streams, parts>(apart, j))
      }
    }
  }

  for i in count / row_size * row_size..count {
    invariant every at in 0..i * width { elements[at] == joined[at] }

    for position in 0..width {
      elements[i * width + position] = planes.bytes[plane_start(width, position) + i]
    }
  }
}

// Returns every n-th piece of the rows, from piece `first` on.
inline fn dealt<n, piece_size>(mixed: [Row; n], first: Int) -> Row {
  require 0 <= first < n

  claim every k in 0..row_size {
    at = (k / piece_size * n + first) * piece_size + k % piece_size
    result[k] == mixed[at / row_size][at % row_size]
  }

  var row = [u8(0); row_size]
  for k in 0..row_size {
    at = (k / piece_size * n + first) * piece_size + k % piece_size
    row[k] = mixed[at / row_size][at % row_size]
  }

  row
}

// Takes a piece from each row in turn, and returns one row of the result.
inline fn interleaved<n, piece_size>(apart: [Row; n], index: Int) -> Row {
  require 0 <= index < n

  claim every k in 0..row_size {
    piece = (index * row_size + k) / piece_size
    result[k] == apart[piece % n][piece / n * piece_size + k % piece_size]
  }

  var row = [u8(0); row_size]
  for k in 0..row_size {
    piece = (index * row_size + k) / piece_size
    row[k] = apart[piece % n][piece / n * piece_size + k % piece_size]
  }

  row
}
