import ./play { Play }
import ./scenes { cast, go, log_of, row, scene, the, why_gone }

test "give a boulder's weight to a troll crossing a wooden bridge" {
  var game = scene("0@.===T")
  go(edit game, "...")
  expect row(game.world, 7) == "0@.=T=."
  cast(edit game, :weight, :boulder, :troll)
  expect why_gone(game.world, :troll) == [
    "The troll (massive) falls into the chasm.",
    ">The wooden bridge (sturdy) gives way under the troll (massive).",
    ">>You swap weight between the boulder (massive) and the troll (heavy).",
    ">>The troll (hunting) notices you.",
  ]
}

test "a hunter goes around a wall, and never over an edge" {
  var game = scene("@:g\n.:.\n...")
  go(edit game, ".......")
  expect log_of(game.world).last() == "The goblin (hefty) hits you (soft) for 2."

  game = scene("@:g")
  go(edit game, ".....")
  expect row(game.world, 3) == "@:g"
}

test "a guard stays put, and strikes every second turn because it's massive" {
  var game = scene("#@.G")
  go(edit game, "....e..")
  expect log_of(game.world) == [
    "The iron golem (guarding) notices you.",
    "The iron golem (massive) hits you (soft) for 5.",
    "You (stout) are knocked back.",
  ]
  go(edit game, "....")
  expect row(game.world, 4) == "#@.G"
}

test "a clear explorer isn't noticed from across the room" {
  var game = scene("!@....T")
  cast(edit game, :clarity, :explorer, :bottle)
  go(edit game, "...")
  expect row(game.world, 7) == "!@....T"
}

test "a boulder with a goblin's mind hunts, and the goblin is left standing" {
  var game = scene("g.@...0")
  cast(edit game, :mind, :goblin, :boulder)
  go(edit game, "....")
  expect row(game.world, 7) == "g.@.0.."
}

test "an imp sets off the keg that it walks past, and the log says who moved" {
  var game = scene("@.....i\n::::k::")
  go(edit game, "...")
  expect why_gone(game.world, :keg) == [
    "The powder keg (explosive) explodes.",
    ">The fire imp (blazing) sets off the powder keg (explosive).",
    ">>The fire imp (hunting) notices you.",
  ]
}

test "a troll picks up what's in its way" {
  var game = scene("@.k.T")
  go(edit game, "...")
  expect game.world.things[the(game.world, :troll)].holding == the(game.world, :keg)
}

test "an imp doesn't keep beating at a gate that it can't burn" {
  var game = scene("@.Hi")
  go(edit game, "...")
  expect log_of(game.world) == ["The fire imp (hunting) notices you."]
}

test "a wraith that's struck dead doesn't chill its killer afterward" {
  var game = scene("@W")
  go(edit game, "e")
  expect log_of(game.world).last() == "The frost wraith dies."
}

fn is_after_me(game: Play) -> Bool {
  game.world.things[the(game.world, :goblin)].chase is not none
}

test "a hunter notices me from seven cells away, and not from eight" {
  (lane, is_noticed) = each(("@......g", true), ("@.......g", false))
  var game = scene(lane)
  go(edit game, ".")
  expect is_after_me(game) == is_noticed
}

test "a hunter looks for me for ten turns, and then gives up" {
  var game = scene("!@:g")
  go(edit game, "..")
  cast(edit game, :clarity, :explorer, :bottle)  // the first turn in which it can't see me
  go(edit game, ".".repeat(9))
  expect is_after_me(game)
  go(edit game, ".")
  expect not is_after_me(game)
}

test "a hunter gives up sooner if it reaches the place where it last saw me" {
  var game = scene("...@...g\n:::!::::")
  go(edit game, ".")
  cast(edit game, :clarity, :explorer, :bottle)
  go(edit game, "ww")
  expect row(game.world, 8) == ".@..g..." and is_after_me(game)
  go(edit game, "w.")
  expect row(game.world, 8) == "@..g...." and not is_after_me(game)
}
