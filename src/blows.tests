import ./kinds { Kind }
import ./scenes { at, log_of, row, the, why_gone }
import ./sketch

fn punch(edit world: World, dealer: Kind, target: Kind) {
  strike(edit world, the(world, dealer), the(world, target), :by_hand, [])
}

test "a death is traced to every wound, the latest first" {
  var world = sketch.world_from("@g")
  punch(edit world, :explorer, :goblin)
  punch(edit world, :explorer, :goblin)
  expect row(world, 2) == "@."
  expect why_gone(world, :goblin) == [
    "The goblin dies.",
    ">You (stout) hit the goblin (soft) for 3.",
    ">You (stout) hit the goblin (soft) for 3.",
  ]
}

test "a golem knocks the explorer into a chasm" {
  var world = sketch.world_from("G@:")
  punch(edit world, :golem, :explorer)
  expect why_gone(world, :explorer) == [
    "You (stout) fall into the chasm.",
    ">You (stout) are knocked back.",
    ">>The iron golem (massive) hits you (soft) for 5.",
  ]
}

test "a thing that's knocked back flies over a gap, and hits what's beyond" {
  var world = sketch.world_from("G*:.!")
  punch(edit world, :golem, :rock)
  expect row(world, 5) == "G.:*."
}

test "a fragile golem shatters by its own punch" {
  var world = sketch.world_from("G#")
  world.things[the(world, :golem)].traits.brittleness = :fragile
  punch(edit world, :golem, :wall)
  expect log_of(world) == [
    "The iron golem (massive) hits the stone wall (tough) harmlessly.",
    "The impact jars the iron golem (fragile) for 30.",
    "The iron golem shatters.",
  ]
}

test "a boulder breaks a bridge, and what it held falls with it" {
  var world = sketch.world_from("=")
  boulder = world.add(:boulder, :standing(at(0)))
  rock = world.add(:rock, :held(boulder))
  settle(edit world, boulder)
  expect row(world, 1) == ":" and world.is_gone(rock)
  expect why_gone(world, :boulder) == [
    "The boulder (massive) falls into the chasm.",
    ">The wooden bridge (sturdy) gives way under the boulder (massive).",
  ]
}

test "only the weightless stay over a chasm, and only the light on a pool" {
  var world = sketch.world_from("::~~")
  for x, kind in [Kind.balloon, :feather, :driftwood, :keg] {
    settle(edit world, world.add(kind, :standing(at(x))))
  }

  expect row(world, 4) == "o:-~"
}

test "an explosive bridge blows up when a load breaks it" {
  var world = sketch.world_from("=.u")
  world.things[the(world, :bridge)].traits.volatility = :explosive
  settle(edit world, world.add(:boulder, :standing(at(0))))
  expect why_gone(world, :bridge) == [
    "The wooden bridge (explosive) explodes.",
    ">The wooden bridge (sturdy) gives way under the boulder (massive).",
  ]
  expect world.is_gone(the(world, :boulder)) and world.is_gone(the(world, :urn))
}
