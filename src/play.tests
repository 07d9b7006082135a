import ./scenes { altered, at, cast, go, row, scene, the, why_gone, with_added }
import ./traits { Weight }

test "trade brittleness between a bottle and an iron golem, then throw a rock" {
  var game = scene("!@*...G")
  cast(edit game, :brittleness, :bottle, :golem)
  go(edit game, "e")
  game.act(:throw(at(6)))
  expect row(game.world, 7) == "!.@..*." and game.castings == 2
  expect why_gone(game.world, :golem) == [
    "The iron golem shatters.",
    ">The rock (light) hits the iron golem (fragile) for 30.",
    ">>You throw the rock (light).",
    ">>You swap brittleness between the bottle (fragile) and the iron golem (tough).",
  ]
}

test "the explorer floats over a chasm, and falls if the weight comes back too soon" {
  var game = scene("o@::.")
  cast(edit game, :weight, :explorer, :balloon)
  go(edit game, "ee")
  expect row(game.world, 5) == "o.:@."
  cast(edit game, :weight, :explorer, :balloon)
  expect game.outcome() is :dead(_) and game.act(:wait) fails :over
}

test "a wall with a feather's weight can be carried off" {
  var game = scene("`@#.")
  expect game.act(:step(:east)) fails :futile
  cast(edit game, :weight, :feather, :wall)
  go(edit game, "ee")
  expect game.world.things[game.you].holding == the(game.world, :wall)
}

test "a fragile floor drops what stands on it" {
  var game = scene("0.@!")
  cast(edit game, :brittleness, :bottle, :flagstone)
  expect row(game.world, 4) == ":.@!"
}

test "picking up a second thing leaves the first behind, and a keg is pushed" {
  var game = scene("@*!k.:")
  go(edit game, "eee")
  expect row(game.world, 6) == ".*.@k:"
  go(edit game, "e")
  expect row(game.world, 6) == ".*..@:"
}

test "a load that turns heavy is dropped at once" {
  var game = scene("@*0")
  go(edit game, "e")
  cast(edit game, :weight, :rock, :boulder)
  expect row(game.world, 3) == "*@0"
}

test "a holder who is explosive blows up when its load breaks it" {
  var game = scene("@*0\nk#.")
  go(edit game, "e")
  game = with_added(game, :wall, :standing(at(0)))
  cast(edit game, :volatility, :explorer, :keg)
  cast(edit game, :weight, :rock, :boulder)
  go(edit game, "...")
  expect why_gone(game.world, :explorer)[..2]
    == ["You (explosive) explode.", ">The rock (massive) hits you (soft) for 5."]
}

test "a borrowed body is slow if it's massive, and can't take the stairs" {
  var game = scene("@S>")
  cast(edit game, :mind, :explorer, :statue)
  go(edit game, "e")
  expect row(game.world, 3) == "@.S" and game.world.turn == 4 and game.outcome() == :playing
  go(edit game, "w")
  go(edit game, "w")
  expect game.world.things[game.you].holding == game.explorer
}

test "a step into the chasm is logged as the cause of the fall" {
  var game = scene("@:")
  go(edit game, "e")
  expect why_gone(game.world, :explorer)
    == ["You (stout) fall into the chasm.", ">You step off the edge."]
}

test "the stairs end the floor" {
  var game = scene("@>")
  go(edit game, "e")
  expect game.outcome() == :through
}

test "where there's a prize, the stairs only take an explorer who carries it" {
  drawn = scene("@>*")
  var game = Play.new(drawn.world, drawn.explorer, 0, the(drawn.world, :rock))
  go(edit game, "e")
  expect game.outcome() == :playing
  go(edit game, "ew")
  expect game.outcome() == :through
}

test "something else in hand won't do for the prize" {
  drawn = scene("@!>*")
  var game = Play.new(drawn.world, drawn.explorer, 0, the(drawn.world, :rock))
  go(edit game, "ee")
  expect row(game.world, 4) == "..@*" and game.outcome() == :playing
}

test "my body waits on the stairs until my mind is back in it" {
  var game = scene("A@>")
  cast(edit game, :mind, :explorer, :crystal)
  go(edit game, "e")
  expect row(game.world, 3) == ".A@" and game.outcome() == :playing
  cast(edit game, :mind, :explorer, :crystal)
  expect game.outcome() == :through
}

test "I die with my own body, even while I'm in another" {
  var game = scene("A@:")
  cast(edit game, :mind, :explorer, :crystal)
  go(edit game, "e")
  expect game.outcome() is :dead(entry)
    and game.world.journal.entries[entry].text == "Your body (stout) falls into the chasm."
}

test "the spell needs a casting, and two different things in sight that differ" {
  var game = scene("*!@#0", castings: 1)
  expect cast(edit game, :weight, :rock, :boulder) fails :out_of_sight
  expect cast(edit game, :weight, :rock, :rock) fails :same_thing
  expect cast(edit game, :weight, :rock, :bottle) fails :no_difference
  expect game.act(:swap(:weight, -1, 9999)) fails :out_of_sight
  cast(edit game, :brittleness, :rock, :bottle)
  expect cast(edit game, :brittleness, :rock, :bottle) fails :no_castings
}

test "a throw needs something in hand and a place in sight" {
  var game = scene("@*#.")
  expect game.act(:throw(at(2))) fails :empty_handed
  go(edit game, "e")
  expect game.act(:throw(at(1))) fails :at_yourself
  expect game.act(:throw(each(at(3), at(-1), at(Int.max_value())))) fails :out_of_sight
}

test "a keg that's against a wall isn't called too heavy" {
  expect scene("@k#").refusal(:step(:east)) is some(reason)
    and not reason.message.contains("too heavy")
}

test "a thing is called too heavy just if I couldn't move it with room to spare" {
  (mine, its) = (each(Weight.all), each(Weight.all))
  games = ["@0.", "@0#"].map(lane => altered(scene(lane), (edit world) => {
    world.things[the(world, :explorer)].traits.weight = mine
    world.things[the(world, :boulder)].traits.weight = its
  }))

  is_too_heavy = games[0].refusal(:step(:east)) is not none
  for game in games {
    if game.refusal(:step(:east)) is some(reason) {
      expect reason.message.contains("too heavy") == is_too_heavy
    }
  }
}
