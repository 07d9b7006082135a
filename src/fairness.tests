// Gives me, a monster, an object, a wall and the ground the same properties, puts each in the same
// danger, and expects the same to become of them all.
import ./blows
import ./grid { Cell }
import ./kinds { Kind }
import ./laws { Manner }
import ./play { Play }
import ./scenes { at, log_of, the }
import ./sketch
import ./traits { Brittleness, Clarity, Heat, Traits, Volatility, Weight }
import ./world { Id }

// The thing on trial goes in the fourth cell of a lane. If there's a `blow`, its neighbor to the
// west deals that first.
table Danger     | lane: Str   | blow: Manner? {
  tap            | "#.*...:.#" | :by_hand
  hot_blow       | "#./..!..#" | :thrown
  freezing_blow  | "#.A.#...#" | :by_hand
  hardest_blow   | "#.0...:.#" | :thrown
  fire           | "#.&.....#" | none
  near_blast     | "#&k...~.#" | none
  far_blast      | "&k...:..#" | none
  flood          | "#&%...:.#" | none
  chasm          | "#..:....#" | none
  pool           | "#..~....#" | none
  thin_ice       | "#.._....#" | none
  burning_bridge | "#.&=....#" | none
}

const spot = at(3, 1)
const full_health = 20

// This is even, since my turns come in pairs while I'm massive.
const turns = 6

// Returns the game after a thing of this kind, shape and mind has been through the danger.
fn trial(danger: Danger, kind: Kind, given: Traits) -> (Play, Id) {
  var world = sketch.world_from("#########\n{danger.lane}\n#########")
  if kind.shape == :flat and world.ground_at(spot) is some(ground) { world.remove(ground) }
  id = world.add(kind, if kind.shape == :flat { :ground(spot) } else { :standing(spot) })
  world.things[id].traits = Traits { ..given, mind: kind.traits().mind }
  world.things[id].health = full_health

  // Unless I'm on trial, I wait where nothing can see me.
  _ = world.add(:flagstone, :ground(at(3, 3)))
  me = if kind == :explorer { id } else { world.add(:explorer, :standing(at(3, 3))) }

  blows.settle(edit world, id)
  if danger.blow is some(manner) and world.body_at(spot.step(:west)) is some(dealer) {
    blows.strike(edit world, dealer, id, manner, [])
  }

  var game = Play.new(world, me, 0)
  while game.world.turn < turns and not game.world.is_gone(id) {
    game.act(:wait) catch e { panic("waiting was refused: {e.name}") }
  }

  (game, id)
}

data Fate { health: Size, heat: Heat, cell: Cell, wounded_at: List<Size>, ended_at: Size? }

fn fate_of(game: Play, id: Id) -> Fate {
  (thing, entries) = (game.world.things[id], game.world.journal.entries)
  Fate {
    health: thing.health,
    heat: thing.traits.heat,
    cell: game.world.last_cell(id),
    wounded_at: thing.history.wounds.map(entry => entries[entry].turn),
    ended_at: thing.history.ended_by.map(entry => entries[entry].turn),
  }
}

fn fate(danger: Danger, kind: Kind, given: Traits) -> Fate {
  (game, id) = trial(danger, kind, given)
  fate_of(game, id)
}

// Clarity only has to do with sight, so it alternates, and doesn't double the count.
fn every_mix() -> List<Traits> {
  var mixes = List<Traits>()
  for weight in Weight.all {
    for heat in Heat.all {
      for brittleness in Brittleness.all {
        for volatility in Volatility.all {
          clarity = Clarity.all[mixes.size % 2]
          mixes.push(Traits { weight, heat, brittleness, volatility, clarity, mind: :mindless })
        }
      }
    }
  }

  mixes
}

test "the same danger does the same to me, a monster, an object and a wall" {
  set_time_limit(120s)
  danger = each(Danger.all)
  for given in every_mix() {
    as_object = fate(danger, :statue, given)
    for kind in [Kind.explorer, :goblin, :wall] {
      expect (kind, given, fate(danger, kind, given)) == (kind, given, as_object)
    }
  }
}

// Ground is fixed in place, has nothing under it and can have things on it. So this leaves out the
// trials in which the object is moved, or the ground breaks under a load.
test "the same danger does the same to the ground" {
  set_time_limit(120s)
  danger = each(Danger.all.filter(danger => danger.lane[spot.x] == '.'))
  var compared = 0
  for given in every_mix() {
    (game, id) = trial(danger, :statue, given)
    if log_of(game.world).any(line => line.contains("statue") and is_a_move(line)) { continue }
    (on_ground, ground) = trial(danger, :flagstone, given)
    if log_of(on_ground.world).any(line => line.contains("gives way")) { continue }
    expect (given, fate_of(on_ground, ground)) == (given, fate_of(game, id))
    compared += 1
  }

  expect compared > 0
}

fn is_a_move(line: Str) -> Bool { line.contains("knocked back") or line.contains("sweeps") }
