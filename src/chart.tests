import ./helpers { layout_of }
import ./samples { Habit, dump, readings }

test "shares are rounded, and a bar never runs over" {
  expect percent(2, 3) == "66.7%" and percent(13, 1) == "1300.0%"
  expect bar(0, 9) == "" and bar(1, 16) == "█▌" and bar(10, 9) == "█".repeat(bar_cells)
  expect level(1, 100) == "·" and level(50, 100) == "▄" and level(200, 100) == "█"
}

test "every width is listed, commonest first, and the first two are drawn in full" {
  var usage = Usage.new(4)
  for width in [3, 2, 8, 8] {
    habits = List.filled_by(width, i => if i == 0 { Habit.noise } else { :constant })
    usage.add(helpers.shrunk(dump(habits, 480)).block())
  }

  lines = draw(usage).lines().map(line => "{line}")
  expect lines.filter(line => line.starts_with("Inside") or line.contains(" bytes   ")) == [
    "8 bytes       2  ████████████",
    "2 bytes       1  ██████",
    "3 bytes       1  ██████",
    "Inside the 8-byte elements",
    "Inside the 2-byte elements",
  ]
}

// The lines that name an element, head a table or close the chart, up to any column of numbers.
fn outline(usage: Usage) -> List<Text> {
  text = draw(usage)
  after_kinds = text.cut_text("element  blocks").1 else panic("there's a table of elements")
  after_kinds.lines()
    .filter(line => ["Inside", "Each", "records", " bytes   "].any(word => line.contains(word)))
    .map(line => "{line.cut_text("  ").0}")
}

fn add_records(edit usage: Usage, fields: Str, blocks: Int) {
  layout = layout_of(fields)
  original = readings(layout.sizes.map(size => (size, samples.Motion.falling)), 700)
  for _ in 0..blocks { usage.add(helpers.shrunk(original, layout).block()) }
}

test "records come after any width with as many blocks, and are drawn before the widths" {
  var usage = Usage.new(4)
  for width in [3, 2, 2, 8, 8, 8] {
    habits = List.filled_by(width, i => if i == 0 { Habit.noise } else { :constant })
    usage.add(helpers.shrunk(dump(habits, 480)).block())
  }

  (blocks, place) = each((1, 3), (2, 2), (3, 1), (4, 0))
  add_records(edit usage, "5,2", blocks)
  var elements: List<Text> = ["8 bytes", "2 bytes", "3 bytes"]
  elements.insert(place, "records")
  expect outline(usage)
    == elements + [
      "Inside the 7-byte records",
      "Inside the 8-byte elements",
      "Inside the 2-byte elements",
      "Each bit is drawn by how much of it is kept, from · (almost none) to █ (all).",
    ]
}

test "a spliced file has one row for its records, and a table for each list of fields" {
  var usage = Usage.new(4)
  add_records(edit usage, "5,2", 1)
  add_records(edit usage, "2x1", 1)
  add_records(edit usage, "3x3", 2)
  expect outline(usage) == [
    "records",
    "Inside the 9-byte records",
    "Inside the 2-byte records",
    "Inside the 7-byte records",
  ]

  expect draw(usage).contains("records       4  ")
}
