// The obstacles that bar a room's exit. Each is built together with what it takes to get past, and
// with a plan that uses those things. The game itself knows nothing of these plans.
import ./layout { Room, near_side }
import ./scout { Task }
import ./site { Site }
import ./world { Depths }

// `first_floor` is the shallowest floor that can have the puzzle.
pub table Puzzle   | first_floor: Int {
  golem_in_doorway | 1
  troll_bridge     | 1
  ice_wall         | 1
}

pub fn build(edit site: Site, puzzle: Puzzle, room: Room) -> List<Task> {
  match puzzle {
    :golem_in_doorway => golem_in_doorway(edit site, room)
    :troll_bridge => troll_bridge(edit site, room)
    :ice_wall => ice_wall(edit site, room)
  }
}

fn golem_in_doorway(edit site: Site, room: Room) -> List<Task> {
  golem = site.stand(:golem, room.doorway())
  bottle = site.scatter(:bottle, room)
  rock = site.scatter(:rock, room)
  [:swap(:brittleness, bottle, golem), :fetch(rock), :throw_at(golem)]
}

// Leaves a ledge along the exit wall.
fn dig_across(edit site: Site, room: Room, depths: Depths) {
  for cell in room.band(1, near_side - 1) { site.dig(cell, depths) }
}

// The bridge is two planks wide, so it can still be crossed after the troll has gone through one.
fn troll_bridge(edit site: Site, room: Room) -> List<Task> {
  dig_across(edit site, room, :chasm)
  lane = site.rng.between(1, room.breadth() - 3)
  for back in 1..near_side {
    for plank in 0..2 { site.lay(:bridge, room.at(back, lane + plank)) }
  }

  troll = site.stand(:troll, room.at(0, room.exit_lane))
  boulder = site.scatter(:boulder, room, near_side)
  [:lure(troll), :swap(:weight, boulder, troll), :await_end(troll)]
}

fn ice_wall(edit site: Site, room: Room) -> List<Task> {
  middle = site.stand(:ice_wall, room.at(0, room.exit_lane))
  for side in [-1, 1] { _ = site.stand(:ice_wall, room.at(0, room.exit_lane + side)) }
  brazier = site.scatter(:brazier, room)
  [:swap(:heat, brazier, middle), :await_still_water]
}
