// A shrunk file, written and read one element at a time, straight from the format. The fast code is
// compared with this, so it shares nothing with that code.
import crc

const widths = [1, 2, 3, 4, 6, 8, 12, 16, 24]

pub type Refused {}

// `fields` is empty if none are named.
pub fn file(original: [u8], fields: [Int] = []) -> List<u8> {
  var out: List<u8> = ['B', 'P', 'S', if fields.is_empty() { 2 } else { 3 }]
  for start in 0..=original.size by 49_152 {
    block = original[start..].first_items(49_152)
    (width, body) = shrink(block, fields, start)
    out.push(u8(width))
    out.put_le16(u16(block.size))
    out.put_le16(u16(body.size))
    end = start + block.size
    check = crc.crc32c(0, original[..end]) ^ crc.crc32c(0, u64(end).le_bytes())
    out.put_le32(if fields.is_empty() { check } else { ~check })
    out.extend(body)
  }

  out
}

// Returns the best width and its body, or 0 and the block if none is smaller. Records count as 255.
pub fn shrink(original: [u8], fields: [Int] = [], start: Int = 0) -> (Int, List<u8>) {
  var best = (0, copy original)
  for width in widths {
    tried = write(original, width)
    if tried.size < best.1.size { best = (width, tried) }
  }

  if fields.is_empty() { return best }

  var offset = 0
  while (start + offset) % fields.sum() != 0 { offset += 1 }
  if write_records(original, fields, offset) is some(tried) and tried.size < best.1.size {
    best = (255, tried)
  }

  best
}

pub fn write(original: [u8], width: Int) -> List<u8> {
  elements = original.size / width
  var out = List<u8>()
  for position in 0..width {
    bytes = List.filled_by(elements, i => original[i * width + position])
    whole = write_plane(bytes, 8)
    var split: List<u8> = [3]
    for bit in 0..8 {
      split.extend(write_plane(bytes.map(byte => (byte >> bit) & 1), 1))
    }

    out.extend(if split.size < whole.size { split } else { whole })
  }

  out.extend(original[elements * width..])
  out
}

// Returns none unless there are two whole records after `offset`.
pub fn write_records(original: [u8], fields: [Int], offset: Int) -> List<u8>? {
  record_size = fields.sum()
  count = (original.size - offset) / record_size
  if count < 2 { return none }

  var out = concat([[u8(record_size), u8(offset)], original[..offset + record_size]]), at = offset
  for size in fields {
    var values = List<u8>()
    for i in 0..count { values.extend(original[at + i * record_size..][..size]) }
    (as_values, as_steps) = (write(values[size..], size), write(steps(values, size), size))
    has_steps = as_steps.size < as_values.size
    out.push(u8(size + if has_steps { 0xf0 } else { 0 }))
    out.extend(if has_steps { as_steps } else { as_values })
    at += size
  }

  out.extend(original[offset + count * record_size..])
  out
}

// The step to each of the values but the first, which are numbers of `size` bytes.
pub fn steps(values: [u8], size: Int) -> List<u8> {
  var out = List<u8>(), span = i128(1)
  for _ in 0..size { span *= 256 }
  for at in size..values.size by size {
    var step = number(values[at..at + size]) - number(values[at - size..at])
    if step >= span / 2 { step -= span }
    if step < -span / 2 { step += span }
    var folded = if step >= 0 { 2 * step } else { -2 * step - 1 }
    for _ in 0..size {
      out.push(u8(folded % 256))
      folded /= 256
    }
  }

  out
}

fn number(bytes: [u8]) -> i128 {
  var total = i128(0)
  for byte in bytes.reversed() { total = total * 256 + i128(byte) }
  total
}

fn write_plane(values: [u8], bits_each: Int) -> List<u8> {
  var raw = List.filled(1 + (values.size * bits_each).ceil_div(8), u8(0)), changes = List<Int>()
  for i, value in values {
    raw[1 + i * bits_each / 8] |= value << (i * bits_each % 8)
    if i > 0 and value != values[i - 1] { changes.push(i) }
  }

  if changes.is_empty() {
    return if raw.size > 2 { [1, values[0]] } else { raw }
  }

  var listed: List<u8> = [2, values[0]]
  listed.put_le16(u16(changes.size))
  var page_bits = List.filled((changes.size + values.size / 256).ceil_div(8), u8(0))
  for index, position in changes {
    listed.push(u8(position % 256))
    page_bit = index + position / 256
    page_bits[page_bit / 8] |= u8(1) << (page_bit % 8)
  }

  listed.extend(page_bits)
  if bits_each == 8 { listed.extend(changes.map(position => values[position])) }
  if listed.size < raw.size { listed } else { raw }
}

pub fn restore(body: [u8], width: Int, original_size: Int) -> List<u8> {
  elements = original_size / width
  var original = List.filled(elements * width, u8(0)), rest = Rest { bytes: body }
  for position in 0..width {
    is_split = rest.bytes.first() == 3
    if is_split { _ = rest.next(1) }
    for bit in 0..(if is_split { 8 } else { 1 }) {
      for i, value in read_plane(edit rest, elements, if is_split { 1 } else { 8 }) {
        original[i * width + position] |= value << bit
      }
    }
  }

  if rest.bytes.size != original_size % width { fail Refused {} }
  original.extend(rest.bytes)
  original
}

type Rest { bytes: [u8] }

fn Rest.next(edit self, size: Int) -> List<u8> {
  if size > @bytes.size { fail Refused {} }
  taken = copy @bytes[..size]
  @bytes = @bytes[size..]
  taken
}

fn read_plane(edit rest: Rest, elements: Int, bits_each: Int) -> List<u8> {
  tag = rest.next(1)[0]
  if tag == 0 {
    raw = rest.next((elements * bits_each).ceil_div(8))
    if bits_each == 8 { return raw }
    return List.filled_by(elements, i => (raw[i / 8] >> (i % 8)) & 1)
  }

  first = rest.next(1)[0]
  if tag > 2 or (bits_each == 1 and first > 1) { fail Refused {} }
  if tag == 1 { return List.filled(elements, first) }

  count = Int(rest.next(2).load_le16(0))
  low_bytes = rest.next(count)
  page_bits = rest.next((count + elements / 256).ceil_div(8))
  new_values = rest.next(if bits_each == 8 { count } else { 0 })
  var values = List<u8>(), value = first, index = 0
  for page_bit in 0..page_bits.size * 8 {
    if (page_bits[page_bit / 8] >> (page_bit % 8)) & 1 == 0 { continue }
    if index == count { fail Refused {} }
    position = (page_bit - index) * 256 + low_bytes[index]
    if position <= values.size or position >= elements { fail Refused {} }
    values.grow_to(position, value)
    value = if bits_each == 8 { new_values[index] } else { value ^ 1 }
    index += 1
  }

  if index != count { fail Refused {} }
  values.grow_to(elements, value)
  values
}
