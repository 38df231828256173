// Draws where a shrunk file's space went, as text for a terminal.

import unicode
import ./layout { FieldSize }
import ./regroup { Width }
import ./usage { Kind, RecordUsage, Usage, WidthUsage }

// Some blocks do a little better at a multiple of the real width, and drawing every such width's
// planes would only repeat the picture.
const detailed_widths = 2

const bar_cells = 24
const partial_cells: [Str] = ["", "▏", "▎", "▍", "▌", "▋", "▊", "▉"]
const levels: [Str] = ["·", "▁", "▂", "▃", "▄", "▅", "▆", "▇", "█"]

pub fn draw(usage: Usage) -> Text {
  (original, shrunk) = (usage.original_size(), usage.shrunk_size())
  var text = "{original.with_commas()} bytes are kept in {shrunk.with_commas()}"
  if original > 0 { text.add(" ({percent(shrunk, original)})") }
  text.add("\n\n{kinds_table(usage)}")
  if usage.by_width.is_empty() and usage.by_layout.is_empty() { return text }

  widths = usage.by_width.entry_list().sorted_by(entry => (-entry.value.blocks, entry.key.bytes))
  layouts = usage.by_layout.entry_list().sorted_by(entry => (-entry.value.blocks, entry.key[..]))
  text.add("\n{blocks_table(widths, layouts.sum(entry => entry.value.blocks))}")
  for entry in layouts { text.add("\n{fields_table(entry.key, entry.value)}") }
  if widths.is_empty() { return text }

  for entry in widths.first_items(detailed_widths) {
    text.add("\n{planes_table(entry.key, entry.value)}")
  }

  text + "\nEach bit is drawn by how much of it is kept, from · (almost none) to █ (all).\n"
}

fn kinds_table(usage: Usage) -> Text {
  total = usage.shrunk_size()
  var rows: List<List<Text>> = [["kept as", "original", "shrunk", "share"]]
  for kind in Kind.all {
    if usage.by_kind.get(kind) is some(spent) and spent.shrunk > 0 {
      rows.push([
        kind.label,
        scaled(spent.original_bits, 8, 1).with_commas(),
        spent.shrunk.with_commas(),
        percent(spent.shrunk, total),
        bar(spent.shrunk, total),
      ])
    }
  }

  unicode.format_table(rows, [:left, :right, :right, :right])
}

// Has a row for the blocks of each width, and one for those that are kept as records.
fn blocks_table(widths: [MapEntry<Width, WidthUsage>], record_blocks: Int) -> Text {
  var counts = widths.map(entry => (entry.key.bytes.with_noun("byte", "bytes"), entry.value.blocks))
  if record_blocks > 0 {
    counts.insert(
      widths.count(entry => entry.value.blocks >= record_blocks),
      ("records", record_blocks),
    )
  }

  total = counts.sum(count => count.1)
  var rows: List<List<Text>> = [["element", "blocks"]]
  for (name, blocks) in counts { rows.push([name, blocks.with_commas(), bar(blocks, total)]) }
  unicode.format_table(rows, [:right, :right])
}

// Has a row for each field of a record, which shows how much of that field is kept.
fn fields_table(sizes: [FieldSize], used: RecordUsage) -> Text {
  var rows: List<List<Text>> = [["field", "bytes", "steps", "shrunk", "kept"]]
  for index, field in used.fields {
    original = used.elements * sizes[index]
    rows.push([
      "{index + 1}",
      "{sizes[index]}",
      field.steps.with_commas(),
      field.shrunk.with_commas(),
      percent(field.shrunk, original),
      bar(field.shrunk, original),
    ])
  }

  "Inside the {sizes.sum(size => Int(size))}-byte records\n"
    + unicode.format_table(rows, [:right, :right, :right, :right, :right])
}

// Has a row for each byte of an element, which shows how much of that byte is kept.
fn planes_table(width: Width, used: WidthUsage) -> Text {
  var rows: List<List<Text>> = [["byte", "bits 7-0", "shrunk", "kept"]]
  for position, costs in used.bit_costs {
    size = costs.sum() / 8
    rows.push([
      "{position}",
      costs.reversed().map(cost => level(cost, used.elements)).join(""),
      size.with_commas(),
      percent(size, used.elements),
      bar(size, used.elements),
    ])
  }

  "Inside the {width.bytes}-byte elements\n"
    + unicode.format_table(rows, [:right, :left, :right, :right])
}

// A plane's tag can make it larger than the original, which is drawn as full, here and in `bar`.
fn level(part: Int, whole: Int) -> Str { levels[scaled(min(part, whole), whole, 8)] }

fn bar(part: Int, whole: Int) -> Text {
  eighths = scaled(min(part, whole), whole, bar_cells * 8)
  "█".repeat(eighths / 8) + partial_cells[eighths % 8]
}

fn percent(part: Int, whole: Int) -> Text {
  tenths = scaled(part, whole, 1000)
  "{tenths / 10}.{tenths % 10}%"
}

// Returns `part / whole` of `scale`, to the nearest whole number.
fn scaled(part: Int, whole: Int, scale: Int) -> Int {
  part.mul_div(scale, whole, :half_even) else panic("every total in a chart is above zero")
}
