// Draws where a shrunk file's space went, as text for a terminal.

import unicode
import ./regroup { Width }
import ./usage { Kind, Usage, WidthUsage }

// Some blocks do a little better at a multiple of the real width, and drawing every such width's
// planes would only repeat the picture.
const detailed_widths = 2

const bar_cells = 24
const partial_cells: [Str] = ["", "▏", "▎", "▍", "▌", "▋", "▊", "▉"]
const levels: [Str] = ["·", "▁", "▂", "▃", "▄", "▅", "▆", "▇", "█"]

pub fn draw(usage: Usage) -> Text {
  (original, shrunk) = (usage.original_size(), usage.shrunk_size())
  var text = "{original.with_commas()} bytes are kept in {shrunk.with_commas()}"
  if original > 0 { text.add(" ({percent(shrunk, original)})") }
  text.add("\n\n{kinds_table(usage)}")
  if usage.by_width.is_empty() { return text }

  widths = usage.by_width.entry_list().sorted_by(entry => (-entry.value.blocks, entry.key.bytes))
  text.add("\n{widths_table(widths)}")
  for entry in widths.first_items(detailed_widths) {
    text.add("\n{planes_table(entry.key, entry.value)}")
  }

  text + "\nEach bit is drawn by how much of it is kept, from · (almost none) to █ (all).\n"
}

fn kinds_table(usage: Usage) -> Text {
  total = usage.shrunk_size()
  var rows: List<List<Text>> = [["kept as", "original", "shrunk", "share"]]
  for kind in Kind.all {
    if usage.by_kind.get(kind) is some(spent) and spent.shrunk > 0 {
      rows.push([
        kind.label,
        scaled(spent.original_bits, 8, 1).with_commas(),
        spent.shrunk.with_commas(),
        percent(spent.shrunk, total),
        bar(spent.shrunk, total),
      ])
    }
  }

  unicode.format_table(rows, [:left, :right, :right, :right])
}

fn widths_table(widths: [MapEntry<Width, WidthUsage>]) -> Text {
  total = widths.sum(entry => entry.value.blocks)
  var rows: List<List<Text>> = [["element", "blocks"]]
  for entry in widths {
    blocks = entry.value.blocks
    rows.push([
      entry.key.bytes.with_noun("byte", "bytes"),
      blocks.with_commas(),
      bar(blocks, total),
    ])
  }

  unicode.format_table(rows, [:right, :right])
}

// Has a row for each byte of an element, which shows how much of that byte is kept.
fn planes_table(width: Width, used: WidthUsage) -> Text {
  var rows: List<List<Text>> = [["byte", "bits 7-0", "shrunk", "kept"]]
  for position, costs in used.bit_costs {
    size = costs.sum() / 8
    rows.push([
      "{position}",
      costs.reversed().map(cost => level(cost, used.elements)).join(""),
      size.with_commas(),
      percent(size, used.elements),
      bar(size, used.elements),
    ])
  }

  "Inside the {width.bytes}-byte elements\n"
    + unicode.format_table(rows, [:right, :left, :right, :right])
}

// A plane's tag can make it larger than the original, which is drawn as full, here and in `bar`.
fn level(part: Int, whole: Int) -> Str { levels[scaled(min(part, whole), whole, 8)] }

fn bar(part: Int, whole: Int) -> Text {
  eighths = scaled(min(part, whole), whole, bar_cells * 8)
  "█".repeat(eighths / 8) + partial_cells[eighths % 8]
}

fn percent(part: Int, whole: Int) -> Text {
  tenths = scaled(part, whole, 1000)
  "{tenths / 10}.{tenths % 10}%"
}

// Returns `part / whole` of `scale`, to the nearest whole number.
fn scaled(part: Int, whole: Int, scale: Int) -> Int {
  part.mul_div(scale, whole, :half_even) else panic("every total in a chart is above zero")
}
