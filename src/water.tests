import ./scenes { at, cast, go, log_of, row, scene, the, why, why_gone, with_added }

fn puddles(world: World) -> Int { world.tiles.count(tile => tile.wet_by is not none) }

const hall = """
  ############
  #&.@.%.....#
  #..........#
  #..........#
  ############
  """

test "move a brazier's heat into an ice wall and flood the hall" {
  var game = scene(hall)
  cast(edit game, :heat, :brazier, :ice_wall)
  expect puddles(game.world) == 1
  go(edit game, "..........")
  expect puddles(game.world) == 25 and game.world.floods.is_empty()
}

test "a flood puts out a fire, and the log traces that to the spell" {
  var game = scene("#######\n#/@%.&#\n#######")
  cast(edit game, :heat, :torch, :ice_wall)
  go(edit game, "....")
  quenched = game.world.origin(the(game.world, :brazier), :heat) else panic("it's still alight")
  expect why(game.world, quenched) == [
    "The water quenches the brazier (blazing).",
    ">The meltwater spreads, enough for 25 cells.",
    ">>Being hot melts the ice wall (meltable).",
    ">>>You swap heat between the torch (hot) and the ice wall (cold).",
  ]
}

test "a flood sweeps a light thing over the edge, and leaves a heavy one" {
  var game = scene("########\n/@%u*.:#\n########")
  cast(edit game, :heat, :torch, :ice_wall)
  go(edit game, "........")
  expect row(game.world, 8, y: 1) == "/@.u..:#"
  expect why_gone(game.world, :rock)[1] == ">The flood sweeps the rock (light) along."
}

test "a flood sweeps a light wall along, and a heavy one holds it back" {
  var game = scene("########\n/@%#..:#\n########")
  cast(edit game, :heat, :torch, :ice_wall)
  go(edit game, "......")
  expect row(game.world, 8, y: 1) == "/@.#..:#"
    and not game.world.tiles[at(4, 1).index()].has_water()

  game = scene("########\n/@%+..:#\n`#######")
  cast(edit game, :weight, :feather, :door)
  cast(edit game, :heat, :torch, :ice_wall)
  go(edit game, "........")
  expect why_gone(game.world, :door).has(">The flood sweeps the oak door (light) along.")
}

test "a flood puts out a burning gate, which still holds it back" {
  var game = scene("######\n/@%.H.\n&#####")
  cast(edit game, :heat, :brazier, :gate)
  cast(edit game, :heat, :torch, :ice_wall)
  go(edit game, "......")
  expect log_of(game.world).last() == "The water quenches the iron gate (blazing)."
  expect not game.world.tiles[at(5, 1).index()].has_water()
}

test "a freezing log makes a bridge of ice, which a flame takes away" {
  var game = with_added(scene("A.@~~~.&"), :driftwood, :standing(at(4)))
  cast(edit game, :heat, :crystal, :driftwood)
  expect row(game.world, 8) == "A.@_-_.&"
  go(edit game, "e")
  cast(edit game, :heat, :brazier, :driftwood)
  expect why_gone(game.world, :explorer)[..2] == [
    "You (stout) sink in the pool.",
    ">The driftwood (blazing) melts the sheet of ice (meltable).",
  ]
}

test "a freezing explorer walks on water, and is chilled by it" {
  var game = scene("A@~~~.")
  cast(edit game, :heat, :crystal, :explorer)
  go(edit game, "eeee")
  expect row(game.world, 6) == "A.___@" and game.world.things[game.you].health == 15
}

test "frost turns a puddle to ice" {
  var game = scene("#######\n/@%...A\n#######")
  cast(edit game, :heat, :torch, :ice_wall)
  go(edit game, "......")
  expect game.world.body_at(at(5, 1)) == the(game.world, :ice_lump)
}

test "a sweep leads back to what cleared its way after the flood began" {
  var game = scene("########\n/@%..*u#\n!#######")
  cast(edit game, :heat, :torch, :ice_wall)
  under_urn = game.world.ground_at(at(6, 1)) else panic("the urn is on a flagstone")
  game.act(:swap(:brittleness, Int(the(game.world, :bottle)), Int(under_urn)))
  go(edit game, "....")
  sweep =
    log_of(game.world).find("The flood sweeps the rock (light) along.") else panic("there was none")
  expect why(game.world, sweep).has(">The clay urn (hefty) falls into the chasm.")
}
