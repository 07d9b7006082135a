import ./scenes { scene }

test "the cursor visits obstacles, loose things, the player and the ground, and nothing hidden" {
  game = scene("=*@..!G#r")
  var cursor = Aim.new(game, :first_thing), visited = ""
  for _ in 0..6 {
    visited.push_char(
      game.world.things[cursor.thing(game) else panic("it's on nothing")].kind.glyph
    )
    cursor.cycle(game, 1)
  }

  expect visited == "G*!@=G"
}
