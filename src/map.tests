import extra/tui { Run }
import ./crowds
import ./kinds { Kind }
import ./scenes { at, go, scene, the }
import ./sketch
import ./traits { Heat }
import ./world { Chase }

// Returns the two characters that show a cell of the first row.
fn shown(game: Play, x: Int) -> List<Run> {
  row = draw(game, Pointer {}, (2 * grid.columns, grid.rows)).runs()[0]
  characters = row.flat_map(run => run.text.char_list().map(char => Run { ..run, text: "{char}" }))
  characters[2 * x..2 * x + 2].list()
}

test "an imp or a wraith that has noticed me is marked as a goblin is" {
  var goblin = scene("@:g"), other = scene(each("@:i", "@:W"))
  go(edit goblin, ".")
  go(edit other, ".")
  (expected, found) = (shown(goblin, 2)[0].style, shown(other, 2)[0].style)
  expect (found.underline, found.background) == (true, expected.background)
}

type Mood = inert | unaware | alert

// Puts a thing two cells from me, behind a gate or else a wall, and returns how it's shown.
fn look_of(kind: Kind, heat: Heat, mood: Mood, is_in_sight: Bool, is_wet: Bool) -> List<Run> {
  var world = sketch.world_from("@{if is_in_sight { "H" } else { "#" }}{kind.glyph}")
  id = world.things_at(at(2))[0]
  world.things[id].traits.heat = heat
  world.things[id].traits.mind = if mood == :inert { :mindless } else { :hunting }
  if mood == :alert {
    world.things[id].chase = Box.of(Chase { goal: at(0), began_at: 0, seen_at: 0, motives: [] })
  }

  if is_wet {
    world.tiles[at(2).index()].wet_by = world.log("it rains", :plain, [])
  }

  me = the(world, :explorer)
  shown(Play.new(world, me, 0), 2)
}

test "nothing that the legend tells apart ever looks the same" {
  kind = each(Kind.all)
  is_ground = kind.shape == :flat
  moods: List<Mood> = if is_ground { [:inert] } else { Mood.all.list() }
  var looks = List<List<Run>>()
  for is_in_sight in [true, false] {
    if is_ground {
      looks.push(look_of(kind, :mild, :inert, is_in_sight, is_wet: true))
    }

    for heat in [Heat.mild, :blazing, :freezing] {
      for mood in moods {
        looks.push(look_of(kind, heat, mood, is_in_sight, is_wet: false))
      }
    }
  }

  expect looks.filter(look => looks.count(other => other == look) > 1) == []
}

// Returns the characters that a terminal with 16 colors would draw in their background's color.
fn lost_in_16_colors(runs: [Run]) -> List<Text> {
  var pane = tui.Pane.new(2 * grid.columns, 1, 0)
  _ = pane.push(tui.format_runs(runs, :ansi16).bytes)
  pane.frame(0)
    .runs()[0]
    .filter(run => not run.text.is_blank() and run.style.color == run.style.background)
    .map(run => run.text)
}

test "walls, floors and chasms that are out of sight still show in a terminal with 16 colors" {
  expect lost_in_16_colors(shown(scene(each("@##", "@#.", "@#:")), 2)) == []
}

test "nothing on the map is lost in a terminal with 16 colors" {
  (kind, is_in_sight) = (each(Kind.all), each(true, false))
  for heat in Heat.all {
    for mood in Mood.all {
      for is_wet in [false, true] {
        expect lost_in_16_colors(look_of(kind, heat, mood, is_in_sight, is_wet)) == []
      }
    }
  }
}

test "nor is what has no thing in it" {
  (screen, place) = (each("H", "#"), each(":", "~", ".&"))
  expect lost_in_16_colors(shown(scene("@{screen}{place}"), 2)) == []
}

test "dead or alive, I see what's beside me, and the cursor doesn't change what I see" (seed: Int) {
  var last: Play? = none
  crowds.play_at_random(seed, (_, _, after) => { last = after })
  game = last else return
  for cell in game.world.last_cell(game.you).with_neighbors() {
    expect game.world.things_at(cell).all(id => game.is_in_sight(Int(id)))
  }

  // The cursor is below the room, and only the room's rows are compared.
  size = (2 * grid.columns, grid.rows)
  pointing = draw(game, Pointer { cursor: at(0, crowds.side) }, size).runs()
  expect pointing[..crowds.side] == draw(game, Pointer {}, size).runs()[..crowds.side]
}
