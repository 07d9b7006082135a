import ./games { arrival }
import ./kinds { Kind }
import ./player { Player }
import ./scenes { altered, at, cast, go, log_of, row, scene, the, why, why_gone }
import ./sketch

test "a brazier's heat melts an ice wall and the ice beside it" {
  var game = scene("&.@.%%%")
  cast(edit game, :heat, :brazier, :ice_wall)
  expect row(game.world, 7) == "&.@...%"
  expect why_gone(game.world, :ice_wall) == [
    "Being blazing melts the ice wall (meltable).",
    ">You swap heat between the brazier (blazing) and the ice wall (cold).",
  ]
}

test "fire crosses a cell a turn, and the log follows it back to the torch" {
  var game = scene("@/.\"\"k\n......\n:::::=")
  go(edit game, "e")
  game.act(:throw(at(3)))
  expect game.world.traits(the(game.world, :hay)).heat == :blazing
  expect not game.world.is_gone(the(game.world, :keg))
  go(edit game, ".")
  expect why_gone(game.world, :keg)[..6] == [
    "The powder keg (explosive) explodes.",
    ">The hay bale (blazing) sets off the powder keg (explosive).",
    ">>The hay bale (blazing) ignites the hay bale (flammable).",
    ">>>The torch (hot) ignites the hay bale (flammable).",
    ">>>>The torch (light) hits the hay bale (soft) for 3.",
    ">>>>>You throw the torch (light).",
  ]

  // The blast has set the bridge alight.
  go(edit game, "..")
  expect row(game.world, 6, y: 2) == "::::::"
}

test "one keg sets off the next, whose blast throws the explorer into the chasm" {
  var game = scene("&..k.k@::")
  cast(edit game, :heat, :brazier, :keg)
  story = why_gone(game.world, :explorer)
  expect story[0] == "You (stout) fall into the chasm."
  expect story.count(line => line.ends_with("explodes.")) == 2
  expect story.any(line => line.contains("You swap heat"))
}

test "a gate shelters what's behind it from a blast" {
  var game = scene("&.kH@")
  cast(edit game, :heat, :brazier, :keg)
  expect game.world.things[game.you].health == 20
}

test "a thrown flask explodes, and takes an oak door with it" {
  var game = scene("@f....+")
  go(edit game, "e")
  game.act(:throw(at(6)))
  expect row(game.world, 7) == ".@....."
}

test "heat hurts the explorer as it would anything tender, until that's traded away" {
  var game = scene("@&*")
  go(edit game, ".")
  expect log_of(game.world) == ["The brazier (blazing) scorches you (tender) for 2."]
  cast(edit game, :volatility, :explorer, :rock)
  expect log_of(game.world).last() == "The brazier (blazing) scorches the rock (tender) for 2."
  expect game.world.things[game.you].health == 18
}

test "a held torch is harmless, and a held blazing rock isn't" {
  var game = scene("@/..&")
  go(edit game, "e.")
  expect game.world.things[game.you].health == 20
  cast(edit game, :heat, :torch, :brazier)
  expect game.world.things[game.you].health == 18
}

test "a blast shows on the map until the next action" {
  var game = scene("&@...k..")
  cast(edit game, :heat, :brazier, :keg)
  expect game.world.flashes.get(at(3)) == :blast and game.world.flashes.get(at(2)) is none
  go(edit game, ".")
  expect game.world.flashes.is_empty()
}

test "a death in a borrowed body is traced to the swap of minds" {
  var game = scene("@.;.&")
  cast(edit game, :mind, :explorer, :candle)
  go(edit game, "e")
  expect why_gone(game.world, :candle) == [
    "The brazier (blazing) melts you (meltable).",
    ">You swap mind between you (yours) and the wax candle (mindless).",
  ]
}

test "fire crosses freezing hay a cell a turn, eastward as well as westward" {
  var game = altered(
    scene(each("&\"\"\"..@", "@..\"\"\"&")),
    (edit world) => for edit thing in world.things {
      if thing.kind == :hay { thing.traits.heat = :freezing }
    },
  )

  go(edit game, ".")
  expect log_of(game.world) == ["The brazier (blazing) ignites the hay bale (flammable)."]
}

data Bale { heat: Heat, is_flammable: Bool }

test "a thing catches fire just if it's hot or was beside a blaze, and burns from the next turn" (
  bales: [Bale; 9],
) {
  var world = sketch.world_from("...\n...\n...")
  cells = List.filled_by(bales.size, i => at(i % 3, i / 3))
  ids = cells.map(cell => world.add(:hay, :standing(cell)))
  for i, bale in bales {
    world.things[ids[i]].traits.heat = bale.heat
    if not bale.is_flammable { world.things[ids[i]].traits.volatility = :fireproof }
  }

  spread(edit world)
  for i, bale in bales {
    is_by_a_blaze = cells[i].with_neighbors()
      .any(near => cells.find(near) is some(other) and bales[other].heat == :blazing)
    catches = bale.is_flammable and (bale.heat == :hot or is_by_a_blaze)
    burns = bale.is_flammable and bale.heat == :blazing
    expect world.traits(ids[i]).heat == if catches { :blazing } else { bale.heat }
    expect (world.things[ids[i]].health < Kind.hay.health) == burns
  }
}

test "a fire that a blast starts leads back to my throw" {
  var player = Player.new(arrival(921, 4))
  _ = player.press(
    "chhhhhhhhjckhkhkchkkkkkhkkkkclljljclllklklkcwkkkkklthhhhhhhhhhktjchhhhhhhhhhhhkccm..."
  )
  world = player.app.descent.play.world
  fire = log_of(world).find("The blast ignites the driftwood (flammable).") else panic("it didn't")
  for cause in ["You throw the driftwood (light).", "The oil flask (explosive) explodes."] {
    expect why(world, fire).any(line => line.ends_with(cause))
  }
}
