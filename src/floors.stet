// Makes floors. A floor is furnished at random, and is only kept if the scout gets through it.
import random { Rng }
import ./detours
import ./kinds { Kind }
import ./layout { Room }
import ./luggage { Luggage }
import ./play { Action, Play }
import ./puzzles { Puzzle }
import ./scout { Task }
import ./site { Crowded, Site }
import ./world { Id }

pub const last_depth = 8

pub type Depth = Int where 1 <= it <= last_depth

// `way` is one series of actions that gets through, from `start`. The scout found it by `plan`.
pub data Floor { start: Play, plan: List<Task>, way: List<Action> }

// A floor's castings are those that its plan uses, and `spare_castings` more.
pub data Design { title: Text, puzzles: Size, spare_castings: Size, monsters: List<Kind> }

table designs(depth: Depth) -> (Str, Size, Size, List<Kind>) {
  1 => ("The Cellars", 3, 3, [:rat])
  2 => ("The Stores", 3, 2, [:rat, :goblin])
  3 => ("The Cisterns", 4, 2, [:rat, :goblin, :goblin])
  4 => ("The Ossuary", 4, 2, [:skeleton, :skeleton, :skeleton, :wraith])
  5 => ("The Kilns", 5, 1, [:imp, :imp, :goblin, :rat])
  6 => ("The Cold Vaults", 5, 1, [:wraith, :wraith, :skeleton, :goblin])
  7 => ("The Warrens", 5, 1, [:goblin, :goblin, :goblin, :imp, :skeleton])
  8 => ("The Sunken Forge", 4, 1, [:imp, :wraith, :skeleton, :goblin])
}

pub fn design(depth: Depth) -> Design {
  (title, puzzles, spare_castings, monsters) = designs(depth)
  Design { title, puzzles, spare_castings, monsters }
}

const clutter: List<Kind> = [
  :rock,
  :rock,
  :bottle,
  :feather,
  :candle,
  :torch,
  :flask,
  :hay,
  :urn,
  :urn,
  :keg,
  :statue,
]

// A choice of puzzles is kept for many attempts, or those that fail most would seldom be seen.
const attempts_per_choice = 40

// The same seed and depth always give the same floor.
pub fn generate(seed: Int, depth: Depth) -> Floor {
  claim scout.is_way_through(result.start, result.way)

  var rng = random.stream(seed, depth)
  loop {
    known = Puzzle.all.filter(puzzle => puzzle.first_floor <= depth)
    chosen = rng.sample(known, design(depth).puzzles)
    for _ in 0..attempts_per_choice {
      floor = (attempt(edit rng, depth, chosen) catch Crowded { .. } { none }) else continue
      if scout.is_way_through(floor.start, floor.way) { return floor }
    }
  }
}

// Returns a floor as it's found by someone who held `luggage` on the stairs. That only stays behind
// if no way through can be found with it.
pub fn enter(seed: Int, depth: Depth, luggage: Luggage?) -> Floor {
  claim scout.is_way_through(result.start, result.way)

  // Whatever the luggage, the rest of the floor is the same.
  claim identical(result, generate(seed, depth))
    or (luggage is some(thing)
      and thing.is_all_that_differs(result.start, generate(seed, depth).start))

  bare = generate(seed, depth)
  bare.with_luggage(luggage else return bare) else bare
}

// Even a rock can spoil the way that was found without it, by lying where it has been put down.
pub fn Floor.with_luggage(self, luggage: Luggage) -> Floor? {
  claim if result is some(floor) { scout.is_way_through(floor.start, floor.way) }
  claim if result is some(floor) { luggage.is_all_that_differs(floor.start, @start) }

  start = luggage.unpack(@start)
  way = try detours.find(start, @plan, @way)
  if scout.is_way_through(start, way) { Floor { ..self, start, way } } else { none }
}

fn attempt(edit rng: Rng, depth: Depth, chosen: [Puzzle]) -> Floor? {
  rooms = layout.plan_rooms(edit rng)
  var site = Site { world: layout.carve(rooms), rng: random.new(rng.next()) }
  explorer = site.stand(:explorer, rooms[0].entrance)
  var plan = build_puzzles(edit site, rooms, chosen, explorer)

  last = rooms[rooms.size - 1]
  stairs = last.at(1, last.exit_lane)
  site.lay(:stairs, stairs)
  var prize: Id? = none
  if depth == last_depth {
    (sunstone, tasks) = puzzles.build_vault(edit site, last)
    prize = sunstone
    plan.append(tasks)
  }

  plan.push(:go(stairs))
  furnish(edit site, rooms, design(depth).monsters)

  swaps = plan.count(task => task is :swap(_, _, _) | :swap_from_afar(_, _, _))
  start = Play.new(site.world, explorer, swaps + design(depth).spare_castings, prize)
  if not is_calm(start) { return none }
  Floor { start, plan, way: try scout.follow(start, plan) }
}

fn build_puzzles(edit site: Site, rooms: [Room], chosen: [Puzzle], explorer: Id) -> List<Task> {
  var by_room = List<Puzzle?>(), plan = List<Task>()
  for i in 0..rooms.size - 1 { by_room.push(chosen.get(i)) }
  site.rng.shuffle(edit by_room)
  for i, puzzle in by_room {
    if puzzle is some(obstacle) {
      plan.append(puzzles.build(edit site, obstacle, rooms[i], explorer))
    }

    plan.push(:go(rooms[i + 1].entrance))
  }

  plan
}

// Adds monsters, and things that no plan needs but that a player may find a use for.
fn furnish(edit site: Site, rooms: [Room], monsters: [Kind]) {
  for monster in monsters {
    _ = site.scatter(monster, rooms[site.rng.between(1, rooms.size - 1)])
  }

  for room in rooms {
    for _ in 0..site.rng.between(2, 4) {
      kind = clutter[site.rng.below(clutter.size)]
      _ = site.scatter(kind, room) catch Crowded { .. } { break }
    }
  }
}

// Returns whether the player can stand and think on arrival, with nothing happening.
fn is_calm(take game: Play) -> Bool {
  game.act(:wait) catch _ { return false }
  game.world.journal.entries.is_empty()
}
