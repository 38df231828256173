// Regroups elements into byte planes and back. Plane p holds byte p of every element.

// The compiler makes vector shuffles of a stride of up to 8 bytes, and is ten times slower on a
// longer one. So a wider element takes two passes: the first deals its bytes into `streams`, and
// the second deals each of those into planes.
pub table Width | bytes: Int | streams: Int {
  one           | 1          | 1
  two           | 2          | 1
  three         | 3          | 1
  four          | 4          | 1
  six           | 6          | 1
  eight         | 8          | 1
  twelve        | 12         | 4
  sixteen       | 16         | 4
  twenty_four   | 24         | 4
}

pub fn Width.of_bytes(bytes: Int) -> Width? { Width.all.first_where(width => width.bytes == bytes) }

// The planes of `count` elements, one after another in the order that the passes leave them.
pub type Planes { pub readonly width: Width, pub readonly count: Size, bytes: List<u8> }
  where bytes.size == count * width.bytes

pub fn Planes.zeros(width: Width, count: Size) -> Planes {
  Planes { width, count, bytes: List.filled(count * width.bytes, u8(0)) }
}

pub fn Planes.plane(self, position: Int) -> edit [u8] {
  require 0 <= position < @width.bytes

  planes_per_stream = @width.bytes / @width.streams
  start = (position % @width.streams * planes_per_stream + position / @width.streams) * @count
  @bytes[start..start + @count]
}

pub fn split(elements: [u8], width: Width) -> Planes {
  require elements.size % width.bytes == 0

  var planes = Planes.zeros(width, elements.size / width.bytes)
  if width.streams == 1 {
    deal(elements, width.bytes, edit planes.bytes)
    return planes
  }

  var streams = List.filled(elements.size, u8(0))
  deal(elements, width.streams, edit streams)
  size = elements.size / width.streams
  for stream in 0..width.streams {
    (start, end) = (stream * size, (stream + 1) * size)
    deal(streams[start..end], width.bytes / width.streams, edit planes.bytes[start..end])
  }

  planes
}

// Undoes `split`.
pub fn Planes.join(self, edit elements: [u8]) {
  require elements.size == @bytes.size

  if @width.streams == 1 {
    interleave(@bytes, @width.bytes, edit elements)
    return
  }

  var streams = List.filled(elements.size, u8(0))
  size = elements.size / @width.streams
  for stream in 0..@width.streams {
    (start, end) = (stream * size, (stream + 1) * size)
    interleave(@bytes[start..end], @width.bytes / @width.streams, edit streams[start..end])
  }

  interleave(streams, @width.streams, edit elements)
}

// A loop only gets shuffles if its stride is a constant, so there's a copy for each.
fn deal(mixed: [u8], stride: Int, edit dealt: [u8]) {
  match stride {
    1 => dealt.copy_from(mixed)
    2 => deal_by<2>(mixed, edit dealt)
    3 => deal_by<3>(mixed, edit dealt)
    4 => deal_by<4>(mixed, edit dealt)
    6 => deal_by<6>(mixed, edit dealt)
    8 => deal_by<8>(mixed, edit dealt)
    else => panic("no width has this stride")
  }
}

fn interleave(dealt: [u8], stride: Int, edit mixed: [u8]) {
  match stride {
    1 => mixed.copy_from(dealt)
    2 => interleave_by<2>(dealt, edit mixed)
    3 => interleave_by<3>(dealt, edit mixed)
    4 => interleave_by<4>(dealt, edit mixed)
    6 => interleave_by<6>(dealt, edit mixed)
    8 => interleave_by<8>(dealt, edit mixed)
    else => panic("no width has this stride")
  }
}

simd fn deal_by<stride>(mixed: [u8], edit dealt: [u8]) {
  require mixed.size == dealt.size

  count = mixed.size / stride
  for i in 0..count {
    for part in 0..stride { dealt[part * count + i] = mixed[i * stride + part] }
  }
}

simd fn interleave_by<stride>(dealt: [u8], edit mixed: [u8]) {
  require mixed.size == dealt.size

  count = mixed.size / stride
  for i in 0..count {
    for part in 0..stride { mixed[i * stride + part] = dealt[part * count + i] }
  }
}
