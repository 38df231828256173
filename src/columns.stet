// Regroups records of any size into byte planes and back. Plane p holds byte p of every record.
//
// `regroup` only has code for a few widths. A record of another size goes through it in *strips* of
// 4 or 8 bytes, the last of which may overlap the one before.

import ./layout { RecordSize }
import ./regroup { Planes, Width, max_size }
import ./rows

// Room to regroup a block, which is made once and used for many.
pub type Room { regrouped: Planes, strip: List<u8> } where strip.size == max_size

pub fn Room.new() -> Room {
  Room { regrouped: Planes.new(), strip: List.filled(max_size, u8(0)) }
}

// Makes that many planes of `count` elements, rounded up to whole rows. They may hold anything.
pub fn resize(edit planes: List<List<u8>>, size: RecordSize, count: Size) {
  planes.truncate(size)
  planes.grow_to(size, [])
  for edit plane in planes {
    plane.truncate(rows.rounded_up(count))
    plane.grow_to(rows.rounded_up(count), 0)
  }
}

// Bytes that don't make a whole record are left out.
pub fn Room.split(edit self, records: [u8], size: RecordSize, edit planes: List<List<u8>>) {
  require records.size <= max_size

  (count, width) = (records.size / size, strip_width(size))
  resize(edit planes, size, count)
  for strip in 0..size.ceil_div(width.bytes) {
    at = min(strip * width.bytes, size - width.bytes)
    if width.bytes == size {
      @regrouped.split(records, width)
    } else {
      if width is :four {
        gather<4>(records, size, at, edit @strip)
      } else {
        gather<8>(records, size, at, edit @strip)
      }

      // Only whole rows are regrouped by vector code, and large records make few rows.
      @regrouped.split(@strip[..rows.rounded_up(count) * width.bytes], width)
    }

    for position in 0..width.bytes {
      planes[at + position].copy_from(@regrouped.plane(width, position, count))
    }
  }
}

// Undoes `split`.
pub fn Room.join(edit self, planes: [List<u8>], size: RecordSize, edit records: [u8]) {
  require records.size <= max_size, planes.size == size

  (count, width) = (records.size / size, strip_width(size))
  for strip in 0..size.ceil_div(width.bytes) {
    at = min(strip * width.bytes, size - width.bytes)
    for position in 0..width.bytes {
      @regrouped.plane(width, position, count).copy_from(planes[at + position])
    }

    if width.bytes == size {
      @regrouped.join(width, edit records)
    } else {
      @regrouped.join(width, edit @strip[..rows.rounded_up(count) * width.bytes])
      if width is :four {
        scatter<4>(@strip, size, at, edit records)
      } else {
        scatter<8>(@strip, size, at, edit records)
      }
    }
  }
}

fn strip_width(size: RecordSize) -> Width {
  Width.of_bytes(size) else if size < 8 { :four } else { :eight }
}

// Copies the `width` bytes at `at` in each record into the strip.
fn gather<width>(records: [u8], size: RecordSize, at: Size, edit strip: [u8]) {
  require at + width <= size, records.size <= strip.size

  for i in 0..records.size / size {
    from = i * size + at
    strip[i * width..(i + 1) * width].copy_from(records[from..from + width])
  }
}

fn scatter<width>(strip: [u8], size: RecordSize, at: Size, edit records: [u8]) {
  require at + width <= size, records.size <= strip.size

  for i in 0..records.size / size {
    to = i * size + at
    records[to..to + width].copy_from(strip[i * width..(i + 1) * width])
  }
}
