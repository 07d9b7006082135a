// What a load does once it's too heavy for its holder.
import random
import ./kinds { Kind }
import ./play { Play }
import ./scenes {
  altered, at, cast, go, holding, leads_back, log_of, row, scene, the, why, why_gone,
}
import ./sketch
import ./traits { Brittleness, Heat, Weight }

// I hold the load and am shut in, with a boulder and a balloon in sight through a gate. `west` is
// the two cells on that side of me.
fn shut_in(load: Kind, west: Str = "##") -> Play { holding(scene("..#\n{west}@H0o\n..#"), load) }

fn health(game: Play) -> Size { game.world.things[game.you].health }

fn held(game: Play) -> Kind? {
  game.world.things[game.you].holding.map(load => game.world.things[load].kind)
}

test "a feather that I can neither lift nor drop does me no harm, and can't be thrown" {
  var game = shut_in(:feather)
  cast(edit game, :weight, :explorer, :balloon)
  expect game.outcome() == :playing and held(game) == :feather and health(game) == 20
  go(edit game, ".....")
  expect held(game) == :feather and health(game) == 20

  before = game
  expect game.refusal(:throw(at(4, 1))) is some(reason) and reason.message.contains("too heavy")
  expect game.act(:throw(at(4, 1))) fails _
  expect game == before
}

test "a massive load that I can't drop hits me every turn, and my death leads back to the swap" {
  var game = shut_in(:rock)
  cast(edit game, :weight, :rock, :boulder)
  for left in [15, 10, 5] {
    expect game.outcome() == :playing and health(game) == left
    go(edit game, ".")
  }

  expect game.outcome() is :dead(_)
  expect why_gone(game.world, :explorer)[..3] == [
    "You die.",
    ">The rock (massive) hits you (soft) for 5.",
    ">>You swap weight between the rock (light) and the boulder (massive).",
  ]
}

test "swapping the weights back ends the blows" {
  var game = shut_in(:rock)
  cast(edit game, :weight, :rock, :boulder)
  cast(edit game, :weight, :rock, :boulder)
  go(edit game, ".")
  expect held(game) == :rock and health(game) == 15 and game.refusal(:throw(at(4, 1))) is none
}

test "being tough saves me from a massive load" {
  var game = shut_in(:rock)
  cast(edit game, :brittleness, :explorer, :boulder)
  cast(edit game, :weight, :rock, :boulder)
  go(edit game, ".....")
  expect held(game) == :rock and health(game) == 20
}

test "a massive bottle hits me once, and breaks" {
  var game = shut_in(:bottle)
  cast(edit game, :weight, :bottle, :boulder)
  expect held(game) is none and health(game) == 15
  expect why_gone(game.world, :bottle)[..3] == [
    "The bottle shatters.",
    ">The impact jars the bottle (fragile) for 1.",
    ">>The bottle (massive) hits you (soft) for 5.",
  ]
}

test "a load drops at the end of the turn in which I make room for it" {
  var game = shut_in(:rock, west: "#u")
  cast(edit game, :weight, :rock, :boulder)
  go(edit game, "w")
  expect row(game.world, 4, y: 1) == "#*@H" and held(game) is none and health(game) == 15
  expect why(game.world, game.world.journal.entries.size - 1) == [
    "You lose hold of the rock (massive).",
    ">You swap weight between the rock (light) and the boulder (massive).",
    ">The clay urn shatters.",
    ">>You (stout) hit the clay urn (brittle) for 6.",
  ]
}

const full_health = 20

// Shuts in a holder with a weightless load, which a swap then gives its weight. Returns the game
// after that, with the holder and the load. Unless I'm the holder, I watch from too far to notice.
fn burden(kind: Kind, holder_is: Traits, load_is: Traits) -> (Play, Id, Id) {
  var world = sketch.world_from(".#\n#.H.........0\n.#")
  holder = world.add(kind, :standing(at(1, 1)))
  load = world.add(:rock, :held(holder))
  world.things[holder].traits = Traits { ..holder_is, mind: kind.traits().mind }
  world.things[load].traits = Traits { ..load_is, weight: :weightless }
  for id in [holder, load] { world.things[id].health = full_health }
  world.things[the(world, :boulder)].traits.weight = load_is.weight
  me = if kind == :explorer { holder } else { world.add(:explorer, :standing(at(11, 1))) }

  var game = Play.new(world, me, 1)
  if load_is.weight == :weightless {
    go(edit game, ".")
  } else {
    cast(edit game, :weight, :rock, :boulder)
  }

  (game, holder, load)
}

fn stone(weight: Weight, brittleness: Brittleness, heat: Heat = :mild) -> Traits {
  Traits { ..Kind.rock.traits(), weight, brittleness, heat }
}

// Returns the health that a holder and its load have left, after the load has dealt it an ordinary
// blow from the next cell on each of these turns. The holder is laid as ground, so it stays put.
fn after_blows(holder_is: Traits, load_is: Traits, turns: Size) -> (Size, Size) {
  var world = sketch.world_from(".")
  (holder, load) = (world.add(:statue, :ground(at(1))), world.add(:rock, :standing(at(0))))
  (world.things[holder].traits, world.things[load].traits) = (holder_is, load_is)
  for id in [holder, load] { world.things[id].health = full_health }
  for _ in 0..turns { blows.strike(edit world, load, holder, :by_hand, []) }
  (world.things[holder].health, world.things[load].health)
}

test "a load that can't be lifted or dropped does to any holder just what its blow would" {
  set_time_limit(120s)
  (kind, weight) = (each(Kind.explorer, :goblin, :statue, :wall), each(Weight.all))
  for brittleness in Brittleness.all {
    for load_weight in Weight.all {
      for load_brittleness in Brittleness.all {
        holder_is =
          stone(weight, brittleness, if load_weight.rank % 2 == 0 { :mild } else { :freezing })
        load_is = stone(load_weight, load_brittleness)
        (game, holder, load) = burden(kind, holder_is, load_is)
        world = game.world
        strikes = if laws.can_lift(holder_is, load_is) { 0 } else { world.turn }
        left = after_blows(holder_is, load_is, strikes)
        expect (holder_is, load_is, world.things[holder].health, world.things[load].health)
          == (holder_is, load_is, left.0, left.1)
        expect (world.is_gone(holder), world.is_gone(load)) == (left.0 == 0, left.1 == 0)
        expect (world.things[holder].holding == load) == (left.0 > 0 and left.1 > 0)
        expect not log_of(world).any(line => line.contains("knocked back"))
      }
    }
  }
}

test "a load's blow carries its heat, and sets it off if it's explosive and breaks" {
  var game = shut_in(:torch)
  cast(edit game, :weight, :torch, :boulder)
  expect log_of(game.world)[1..] == [
    "The torch (massive) hits you (soft) for 5.",
    "The torch (hot) scorches you (tender) for 2.",
  ]

  game = shut_in(:flask)
  cast(edit game, :weight, :flask, :boulder)
  expect why_gone(game.world, :flask)[0] == "The oil flask (explosive) explodes."
}

// I'm tough, so I outlast any blows. The last swap takes away the ground under the statue beside
// me.
test "each blow and drop of a load leads back to the swap that made it too heavy" (seed: Int) {
  var rng = random.new(seed)
  var game = altered(holding(scene(".#\nS@H0oo`u!\n.#", castings: 100), :rock), (edit world) => {
    world.things[the(world, :explorer)].traits.brittleness = :tough
  })

  (me, load) = (game.you, the(game.world, :rock))
  others = game.world.ids_where(thing => thing.kind is :boulder | :balloon | :feather | :urn)
  var too_heavy_by: EntryId? = none
  for _ in 0..30 {
    swap = game.world.journal.entries.size
    (mine, other) = (if rng.chance(0.5) { me } else { load }, others[rng.below(others.size)])
    game.act(:swap(:weight, Int(mine), Int(other))) catch :no_difference { continue }
    can_lift = laws.can_lift(game.world.traits(me), game.world.traits(load))
    too_heavy_by = if can_lift { none } else { too_heavy_by else swap }
    expect game.outcome() == :playing and held(game) == :rock
    expect (game.world.journal.entries.size == swap + 1) == can_lift
    cause = too_heavy_by else continue
    expect leads_back(game.world, game.world.journal.entries.size - 1, cause)

    var freed = copy game
    opening = freed.world.journal.entries.size
    under_statue = freed.world.ground_at(at(0, 1)) else panic("it stands on a flagstone")
    freed.act(:swap(:brittleness, Int(the(freed.world, :bottle)), Int(under_statue)))
    drop = log_of(freed.world).find_where(line => line.starts_with("You lose hold"))
      else panic("it wasn't dropped")
    expect leads_back(freed.world, drop, cause) and leads_back(freed.world, drop, opening)
  }
}
