// Regroups records of any size into byte planes and back. Plane p holds byte p of every record.
//
// `regroup` only has code for a few widths. A record of another size goes through it in *strips* of
// 4 or 8 bytes, the last of which may overlap the one before.

part proofs/columns

import ./layout { RecordSize }
import ./regroup { Planes, Width, max_size, plane_of }
import ./rows

// Room to regroup a block, which is made once and used for many.
pub type Room { regrouped: Planes, strip: List<u8> } where strip.size == max_size

pub fn Room.new() -> Room {
  Room { regrouped: Planes.new(), strip: List.filled(max_size, u8(0)) }
}

pub spec fn are_sized(planes: [List<u8>], size: Int, count: Size) -> Bool {
  planes.size == size and every p in 0..size { planes[p].size == rows.rounded_up(count) }
}

// Whether the planes from `start` to `end` are those of the records.
pub spec fn have(planes: [List<u8>], records: [u8], start: Int, end: Int) -> Bool {
  0 <= start and end <= planes.size and every p in start..end {
    plane_of(records, planes.size, p).size <= planes[p].size
      and every i in 0..plane_of(records, planes.size, p).size {
        planes[p][i] == plane_of(records, planes.size, p)[i]
      }
  }
}

// Makes that many planes of `count` elements, rounded up to whole rows. They may hold anything.
pub fn resize(edit planes: List<List<u8>>, size: RecordSize, count: Size) {
  require count <= max_size

  claim are_sized(planes, size, count)
  claim never panics

  planes.truncate(size)
  planes.grow_to(size, [])
  for edit plane in planes {
    plane.truncate(rows.rounded_up(count))
    plane.grow_to(rows.rounded_up(count), 0)
  }
}

// Bytes that don't make a whole record are left out.
pub fn Room.split(edit self, records: [u8], size: RecordSize, edit planes: List<List<u8>>) {
  require records.size <= max_size

  claim are_sized(planes, size, records.size / size) and have(planes, records, 0, size)
  claim never panics

  (count, width) = (records.size / size, strip_width(size))
  resize(edit planes, size, count)
  proof strips_fit(records.size, size, width)
  for strip in 0..size.ceil_div(width.bytes) {
    invariant are_sized(planes, size, count)
    invariant have(planes, records, 0, min(strip * width.bytes, size))

    at = min(strip * width.bytes, size - width.bytes)
    if width.bytes == size {
      @regrouped.split(records, width)
    } else {
      if width is :four {
        gather<4>(records, size, at, edit @strip)
      } else {
        gather<8>(records, size, at, edit @strip)
      }

      // Only whole rows are regrouped by vector code, and large records make few rows.
      @regrouped.split(@strip[..rows.rounded_up(count) * width.bytes], width)
    }

    prove has_strip(@regrouped, records, size, at, width.bytes, width.bytes)
    for position in 0..width.bytes {
      invariant are_sized(planes, size, count) and have(planes, records, 0, at + position)

      planes[at + position].copy_from(@regrouped.plane(width, position, count))
      prove every i in 0..count {
        planes[at + position][i] == @regrouped.byte(width.bytes, position, i)
      }
    }
  }
}

// Undoes `split`.
pub fn Room.join(edit self, planes: [List<u8>], size: RecordSize, edit records: [u8]) {
  require records.size <= max_size, planes.size == size
  proved require are_sized(planes, size, records.size / size)

  spec whole = records.size - records.size % size
  claim every original: List<u8> {
    if original.size == records.size and have(planes, original, 0, size) {
      every at in 0..whole { records[at] == original[at] }
    }
  } by {
    agree_everywhere(records, original, size)
  }

  claim never panics

  (count, width) = (records.size / size, strip_width(size))
  proof strips_fit(records.size, size, width)
  for strip in 0..size.ceil_div(width.bytes) {
    invariant every original: List<u8> {
      if original.size == records.size and have(planes, original, 0, size) {
        agree(records, original, size, 0, min(strip * width.bytes, size), count)
      }
    }

    at = min(strip * width.bytes, size - width.bytes)
    for position in 0..width.bytes {
      invariant every p in 0..position {
        every i in 0..count { @regrouped.byte(width.bytes, p, i) == planes[at + p][i] }
      }

      @regrouped.plane(width, position, count).copy_from(planes[at + position])
    }

    if width.bytes == size {
      @regrouped.join(width, edit records)
    } else {
      @regrouped.join(width, edit @strip[..rows.rounded_up(count) * width.bytes])
      prove every original: List<u8> {
        if original.size == records.size and have(planes, original, 0, size) {
          is_strip(@strip, original, size, at, width.bytes, count)
        }
      }

      if width is :four {
        scatter<4>(@strip, size, at, edit records)
      } else {
        scatter<8>(@strip, size, at, edit records)
      }
    }
  }
}

fn strip_width(size: RecordSize) -> Width {
  claim result.bytes == size or (result is :four | :eight and result.bytes < size)

  Width.of_bytes(size) else if size < 8 { :four } else { :eight }
}

// Copies the `width` bytes at `at` in each record into the strip.
fn gather<width>(records: [u8], size: RecordSize, at: Size, edit strip: [u8]) {
  require at + width <= size, records.size <= strip.size

  claim is_strip(strip, records, size, at, width, records.size / size)
  claim never panics

  for i in 0..records.size / size {
    from = i * size + at
    strip[i * width..(i + 1) * width].copy_from(records[from..from + width])
  }
}

fn scatter<width>(strip: [u8], size: RecordSize, at: Size, edit records: [u8]) {
  require at + width <= size, records.size <= strip.size

  spec count = records.size / size
  claim every original: List<u8> {
    if original.size == records.size and is_strip(strip, original, size, at, width, count) {
      agree(records, original, size, at, at + width, count)
        and is_closer(records, old records, original)
    }
  }

  claim never panics

  for i in 0..records.size / size {
    invariant every original: List<u8> {
      if original.size == records.size and is_strip(strip, original, size, at, width, count) {
        agree(records, original, size, at, at + width, i)
          and is_closer(records, old records, original)
      }
    }

    to = i * size + at
    records[to..to + width].copy_from(strip[i * width..(i + 1) * width])
  }
}
