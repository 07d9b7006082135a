// The obstacles that bar a room's exit. Each is built together with what it takes to get past, and
// with a plan that uses those things. The game itself knows nothing of these plans.
import ./layout { Room, near_side }
import ./scout { Task }
import ./site { Site }
import ./world { Depths, Id }

// `first_floor` is the shallowest floor that can have the puzzle.
pub table Puzzle     | first_floor: Int {
  golem_in_doorway   | 1
  troll_bridge       | 1
  ice_wall           | 1
  boulder_in_doorway | 2
  oak_door           | 2
  chasm              | 2
  pool               | 3
  magazine           | 3
  iron_gate          | 4
  frozen_door        | 4
  gate_by_brazier    | 5
  statue_in_doorway  | 5
}

pub fn build(edit site: Site, puzzle: Puzzle, room: Room, explorer: Id) -> List<Task> {
  match puzzle {
    :golem_in_doorway => golem_in_doorway(edit site, room)
    :troll_bridge => troll_bridge(edit site, room)
    :ice_wall => ice_wall(edit site, room)
    :boulder_in_doorway => boulder_in_doorway(edit site, room)
    :oak_door => oak_door(edit site, room)
    :chasm => chasm(edit site, room, explorer)
    :pool => pool(edit site, room)
    :magazine => magazine(edit site, room)
    :iron_gate => iron_gate(edit site, room)
    :frozen_door => frozen_door(edit site, room)
    :gate_by_brazier => gate_by_brazier(edit site, room)
    :statue_in_doorway => statue_in_doorway(edit site, room)
  }
}

fn golem_in_doorway(edit site: Site, room: Room) -> List<Task> {
  golem = site.stand(:golem, room.doorway())
  bottle = site.scatter(:bottle, room)
  rock = site.scatter(:rock, room)
  [:swap(:brittleness, bottle, golem), :fetch(rock), :throw_at(golem)]
}

// Leaves a ledge along the exit wall.
fn dig_across(edit site: Site, room: Room, depths: Depths) {
  for cell in room.band(1, near_side - 1) { site.dig(cell, depths) }
}

// The bridge is two planks wide, so it can still be crossed after the troll has gone through one.
fn troll_bridge(edit site: Site, room: Room) -> List<Task> {
  dig_across(edit site, room, :chasm)
  lane = site.rng.between(1, room.breadth() - 3)
  for back in 1..near_side {
    for plank in 0..2 { site.lay(:bridge, room.at(back, lane + plank)) }
  }

  troll = site.stand(:troll, room.at(0, room.exit_lane))
  boulder = site.scatter(:boulder, room, near_side)
  [:lure(troll), :swap(:weight, boulder, troll), :await_end(troll)]
}

fn ice_wall(edit site: Site, room: Room) -> List<Task> {
  middle = site.stand(:ice_wall, room.at(0, room.exit_lane))
  for side in [-1, 1] { _ = site.stand(:ice_wall, room.at(0, room.exit_lane + side)) }
  brazier = site.scatter(:brazier, room)
  [:swap(:heat, brazier, middle), :await_still_water]
}

fn boulder_in_doorway(edit site: Site, room: Room) -> List<Task> {
  boulder = site.stand(:boulder, room.doorway())
  [:swap(:weight, site.scatter(:feather, room), boulder)]
}

fn oak_door(edit site: Site, room: Room) -> List<Task> {
  door = site.stand(:door, room.doorway())
  [:swap_from_afar(:heat, site.scatter(:brazier, room), door), :await_end(door)]
}

// The plan pays for a second swap to get the explorer's weight back, since later rooms may need it.
fn chasm(edit site: Site, room: Room, explorer: Id) -> List<Task> {
  dig_across(edit site, room, :chasm)
  balloon = site.scatter(:balloon, room, near_side)
  [
    :swap(:weight, explorer, balloon),
    :go(room.at(0, room.exit_lane)),
    :swap(:weight, explorer, balloon),
  ]
}

fn pool(edit site: Site, room: Room) -> List<Task> {
  dig_across(edit site, room, :pool)
  driftwood = site.stand(:driftwood, room.at(2, site.rng.between(1, room.breadth() - 2)))
  [:swap(:heat, site.scatter(:crystal, room, near_side), driftwood)]
}

// A fuse of hay leads to kegs that are stacked by the door.
fn magazine(edit site: Site, room: Room) -> List<Task> {
  door = site.stand(:door, room.doorway())
  for side in [-1, 1] { _ = site.stand(:keg, room.at(0, room.exit_lane + side)) }
  fuse_lane = room.exit_lane + if site.rng.chance(0.5) { -1 } else { 1 }
  _ = site.stand(:hay, room.at(1, fuse_lane))
  fuse = site.stand(:hay, room.at(2, fuse_lane))
  _ = site.scatter(:goblin, room)
  [:swap_from_afar(:heat, site.scatter(:brazier, room, near_side), fuse), :await_end(door)]
}

fn iron_gate(edit site: Site, room: Room) -> List<Task> {
  gate = site.stand(:gate, room.doorway())
  keg = site.scatter(:keg, room)
  torch = site.scatter(:torch, room)
  [:swap(:volatility, keg, gate), :fetch(torch), :throw_at(gate)]
}

// A freezing door is weak enough to be punched through.
fn frozen_door(edit site: Site, room: Room) -> List<Task> {
  door = site.stand(:door, room.doorway())
  [:swap(:heat, site.scatter(:crystal, room), door)]
}

fn gate_by_brazier(edit site: Site, room: Room) -> List<Task> {
  gate = site.stand(:gate, room.doorway())
  _ = site.stand(:brazier, room.at(-1, room.exit_lane + 1))
  [:swap(:volatility, site.scatter(:candle, room), gate), :await_still_water]
}

// With a goblin's mind, the statue leaves the doorway to chase the player.
fn statue_in_doorway(edit site: Site, room: Room) -> List<Task> {
  statue = site.stand(:statue, room.doorway())
  goblin = site.scatter(:goblin, room)
  [:swap(:mind, goblin, statue), :lure(statue), :await_vacancy(room.doorway())]
}

// The Sunstone is too heavy to lift and too hot to hold. Returns it with the plan for taking it.
pub fn build_vault(edit site: Site, room: Room) -> (Id, List<Task>) {
  sunstone = site.scatter(:sunstone, room)
  rock = site.scatter(:rock, room)
  keeper = site.scatter(:goblin, room)
  (
    sunstone,
    [
      :swap(:heat, sunstone, keeper),
      :swap(:weight, sunstone, rock),
      :await_end(keeper),
      :fetch(sunstone),
    ],
  )
}
