import ./helpers
import ./samples { Habit, dump }

test "shares are rounded, and a bar never runs over" {
  expect percent(2, 3) == "66.7%" and percent(13, 1) == "1300.0%"
  expect bar(0, 9) == "" and bar(1, 16) == "█▌" and bar(10, 9) == "█".repeat(bar_cells)
  expect level(1, 100) == "·" and level(50, 100) == "▄" and level(200, 100) == "█"
}

test "every width is listed, commonest first, and the first two are drawn in full" {
  var usage = Usage.new(4)
  for width in [3, 2, 8, 8] {
    habits = List.filled_by(width, i => if i == 0 { Habit.noise } else { :constant })
    usage.add(helpers.shrunk(dump(habits, 480)).block())
  }

  lines = draw(usage).lines().map(line => "{line}")
  expect lines.filter(line => line.starts_with("Inside") or line.contains(" bytes   ")) == [
    "8 bytes       2  ████████████",
    "2 bytes       1  ██████",
    "3 bytes       1  ██████",
    "Inside the 8-byte elements",
    "Inside the 2-byte elements",
  ]
}
