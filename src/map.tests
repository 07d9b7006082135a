import extra/tui { Run }
import ./scenes { go, scene }

// Returns the two characters that show a cell of the first row.
fn shown(game: Play, x: Int) -> List<Run> {
  row = draw(game, Pointer {}, (2 * grid.columns, grid.rows)).runs()[0]
  characters = row.flat_map(run => run.text.char_list().map(char => Run { ..run, text: "{char}" }))
  characters[2 * x..2 * x + 2].list()
}

test "an imp or a wraith that has noticed me is marked as a goblin is" {
  var goblin = scene("@:g"), other = scene(each("@:i", "@:W"))
  go(edit goblin, ".")
  go(edit other, ".")
  (expected, found) = (shown(goblin, 2)[0].style, shown(other, 2)[0].style)
  expect (found.underline, found.background) == (true, expected.background)
}
