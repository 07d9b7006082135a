// What a load does once it's too heavy for its holder.
import ./kinds { Kind }
import ./play { Play }
import ./scenes { at, cast, go, row, scene, the, why, why_gone }

// I hold the load and am shut in, with a boulder and a balloon in sight through a gate. `west` is
// the two cells on that side of me.
fn shut_in(load: Kind, west: Str = "##", castings: Size = 3) -> Play {
  drawn = scene("..#\n{west}@H0o\n..#")
  var world = drawn.world
  _ = world.add(load, :held(drawn.you))
  Play.new(world, drawn.you, castings)
}

fn health(game: Play) -> Size { game.world.things[game.you].health }

fn held(game: Play) -> Kind? {
  game.world.things[game.you].holding.map(load => game.world.things[load].kind)
}

test "a feather that I can neither lift nor drop does me no harm, and can't be thrown" {
  var game = shut_in(:feather)
  cast(edit game, :weight, :explorer, :balloon)
  expect game.outcome() == :playing and held(game) == :feather and health(game) == 20
  go(edit game, ".....")
  expect held(game) == :feather and health(game) == 20

  before = game
  expect game.refusal(:throw(at(4, 1))) is some(reason) and reason.message.contains("too heavy")
  expect game.act(:throw(at(4, 1))) fails _
  expect game == before
}

test "a massive load that I can't drop hits me every turn, and my death leads back to the swap" {
  var game = shut_in(:rock)
  cast(edit game, :weight, :rock, :boulder)
  for left in [15, 10, 5] {
    expect game.outcome() == :playing and health(game) == left
    go(edit game, ".")
  }

  expect game.outcome() is :dead(_)
  expect why_gone(game.world, :explorer)[..3] == [
    "You die.",
    ">The rock (massive) hits you (soft) for 5.",
    ">>You swap weight between the rock (light) and the boulder (massive).",
  ]
}

test "swapping the weights back ends the blows" {
  var game = shut_in(:rock)
  cast(edit game, :weight, :rock, :boulder)
  cast(edit game, :weight, :rock, :boulder)
  go(edit game, ".")
  expect held(game) == :rock and health(game) == 15 and game.refusal(:throw(at(4, 1))) is none
}

test "being tough saves me from a massive load" {
  var game = shut_in(:rock)
  cast(edit game, :brittleness, :explorer, :boulder)
  cast(edit game, :weight, :rock, :boulder)
  go(edit game, ".....")
  expect held(game) == :rock and health(game) == 20
}

test "a massive bottle hits me once, and breaks" {
  var game = shut_in(:bottle)
  cast(edit game, :weight, :bottle, :boulder)
  expect held(game) is none and health(game) == 15
  expect why_gone(game.world, :bottle)[..3] == [
    "The bottle shatters.",
    ">The impact jars the bottle (fragile) for 1.",
    ">>The bottle (massive) hits you (soft) for 5.",
  ]
}

test "a load drops at the end of the turn in which I make room for it" {
  var game = shut_in(:rock, west: "#u")
  cast(edit game, :weight, :rock, :boulder)
  go(edit game, "w")
  expect row(game.world, 4, y: 1) == "#*@H" and held(game) is none and health(game) == 15
  expect why(game.world, game.world.journal.entries.size - 1) == [
    "You lose hold of the rock (massive).",
    ">You swap weight between the rock (light) and the boulder (massive).",
    ">The clay urn shatters.",
    ">>You (stout) hit the clay urn (brittle) for 6.",
  ]
}
