// A Session runs the view with no terminal.
import ./player { Player }

test "the map fills a terminal of any size" {
  (columns, rows) = each((80, 24), (133, 41), (250, 70))
  screen = Player.new(Descent.new(1), (columns, rows)).screen().lines().map(line => Text(line))
  expect screen[0].starts_with("1/8 The Cellars  Health 20  Castings 6")
  expect screen[1] == "#".repeat(columns)
  expect screen.count(line => line.starts_with("#") and line.char_count() == columns) * 4
    >= rows * 3
}

test "a small terminal scrolls to keep the explorer in view" (seed: Int) {
  expect Player.new(Descent.new(seed), (30, 10)).screen().contains("@")
}

test "no terminal is too small" {
  rows = each(0..5)
  expect Player.new(Descent.new(1), (each(0..3), rows)).screen().lines().size <= max(rows, 1)
}

test "a step takes a turn, and a step into a wall is refused with a reason" {
  var player = Player.new(Descent.new(1))
  expect not player.press(".").contains("too heavy")
  expect player.app.descent.play.world.turn == 1
  expect player.press("kkkkkkkkkk").contains("too heavy for you to move")
}
