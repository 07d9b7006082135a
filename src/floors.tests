import ./games { played_out }
import ./grid { Direction }
import ./luggage { pack }
import ./traits { Heat, Traits }

// Returns whether the stairs can be reached by just walking, past anything that isn't massive.
fn can_stroll(game: Play) -> Bool {
  start = game.world.cell(game.you) else panic("the explorer is on the floor")
  start.first_step(
    cell => game.world.ground_at(cell) is some(id) and game.world.things[id].kind == :stairs,
    cell => game.world.ground_at(cell) is not none
      and not (game.world.body_at(cell) is some(id) and game.world.traits(id).weight == :massive),
  ) is not none
}

test "every floor has a way through, and it isn't a stroll" (seed: Int, depth: Depth) {
  floor = generate(seed, depth)
  game = played_out(floor.start, floor.way)
  expect game.outcome() == :through and game.castings >= design(depth).spare_castings
  expect not can_stroll(floor.start)
}

test "a seed repeats its floors, and another seed doesn't" {
  expect generate(7, 2) == generate(7, 2)
  expect generate(7, 2) != generate(8, 2) and generate(7, 2) != generate(7, 3)
}

// A puzzle that seldom worked would only make floors slow to generate, and no other test would
// fail.
test "each puzzle can usually be solved by its plan, which casts the spell" {
  puzzle = each(Puzzle.all)
  var rng = random.new(1), solved = 0
  for _ in 0..40 {
    floor = (attempt(edit rng, 1, [puzzle]) catch Crowded { .. } { none }) else continue
    solved += 1
    expect floor.way.any(action => action is :swap(_, _, _))
  }

  expect solved >= 20
}

fn untouched(kind: Kind) -> Luggage { Luggage { kind, traits: kind.traits(), health: kind.health } }

// A damaged save can name any thing at all, so this isn't limited to those that can be held.
test "whatever I bring, the floor is the same and has a way through" (
  seed: Int,
  depth: Depth,
  luggage: Luggage,
) {
  set_time_limit(120s)
  (bare, floor) = (generate(seed, depth).start, enter(seed, depth, luggage))
  expect scout.is_way_through(floor.start, floor.way)

  var world = floor.start.world
  if world.things[bare.explorer].holding is some(id) {
    expect pack(floor.start) is some(held)
      and Luggage { ..held, changed: luggage.changed } == luggage
    world.remove(id)
    _ = world.things.pop()
    expect world.journal.entries.all(entry => entry.text.contains("was changed upstairs"))
    world.journal = bare.world.journal
  }

  expect Play.new(world, floor.start.explorer, floor.start.castings, floor.start.prize) == bare
}

test "every kind of thing can be brought to every floor" {
  set_time_limit(120s)
  bare = generate(42, each(2..=last_depth))
  for kind in Kind.all.filter(kind => kind.shape != :flat and kind != :explorer) {
    expect bare.with_luggage(untouched(kind)) is some(floor)
      and pack(floor.start) == untouched(kind)
  }
}

test "the way stays as it is if it still works, and otherwise the scout finds another" {
  var spoiled = 0
  for seed in 0..30 {
    bare = generate(seed, 5)
    floor = bare.with_luggage(untouched(:rock)) else panic("the rock stayed behind")
    expect (floor.way == bare.way) == scout.is_way_through(floor.start, bare.way)
    if floor.way != bare.way { spoiled += 1 }
  }

  expect spoiled > 0
}

test "a thing comes even if it takes a move or two before the plan works" {
  set_time_limit(120s)
  (one, two) = (enter(592, 5, untouched(:flask)), enter(969, 6, untouched(:rock)))
  expect pack(one.start) == untouched(:flask) and one.way is [:wait, :throw(_), ..]
  expect pack(two.start) == untouched(:rock) and two.way is [:wait, :throw(_), ..]
}

test "a blazing thing comes, though it would kill me if I held on to it" {
  ember = Luggage { ..untouched(:rock), traits: Traits { ..Kind.rock.traits(), heat: :blazing } }
  floor = enter(42, 3, ember)
  expect pack(floor.start) == ember and floor.way[0] is :throw(_)
  expect not scout.is_way_through(floor.start, generate(42, 3).way)
}

test "a thing stays behind if no way can be found with it" {
  set_time_limit(120s)
  fiend = Luggage {
    ..untouched(:brazier),
    traits: Traits { ..Kind.brazier.traits(), mind: :hunting },
  }

  expect enter(749, 8, fiend) == generate(749, 8)
}

// Returns the least health that the explorer has at any point of a way.
fn least_health(take game: Play, way: [Action]) -> Size {
  var least = game.world.things[game.explorer].health
  for action in way {
    game.act(action) catch _ { panic("the way was refused") }
    least = min(least, game.world.things[game.explorer].health)
  }

  least
}

// Returns a way that keeps 8 health, if one comes of a first move near at hand and then the plan.
fn plain_fair_way(floor: Floor) -> List<Action>? {
  here = floor.start.world.last_cell(floor.start.you)
  var moves: List<Action> = [:wait]
  for direction in Direction.all {
    moves.append([:step(direction), :throw(here.step(direction, 3))])
  }

  for move in moves {
    var game = copy floor.start
    game.act(move) catch _ { continue }
    way = [move] + (scout.follow(game, floor.plan) else continue)
    if least_health(floor.start, way) >= 8 { return way }
  }

  none
}

test "whatever I bring, the way only goes below 8 health if no plain one keeps that" (
  seed: Int,
  depth: Depth,
  kind: Kind,
  heat: Heat,
) {
  set_time_limit(120s)
  traits = Traits { ..kind.traits(), weight: :light, heat, mind: :mindless }
  floor = enter(seed, depth, Luggage { ..untouched(kind), traits })
  expect least_health(floor.start, floor.way) >= 8 or plain_fair_way(floor) == none
}

test "a thing still comes if the only way that's found is barely survivable" {
  set_time_limit(120s)
  bomb = Luggage {
    ..untouched(:hay),
    traits: Traits { ..Kind.keg.traits(), weight: :stout, heat: :hot },
  }

  floor = enter(260, 8, bomb)
  expect pack(floor.start) == bomb and 0 < least_health(floor.start, floor.way) < 8
}

test "a way can begin by giving away the mind of what I bring" {
  set_time_limit(120s)
  torch = Luggage {
    ..untouched(:torch),
    traits: Traits { ..Kind.torch.traits(), mind: :hunting },
    changed: [:mind],
  }

  floor = enter(284, 6, torch)
  things = floor.start.world.things
  expect pack(floor.start) == torch
  expect floor.way[0] is :swap(:mind, a, b)
    and things[a].place == :held(floor.start.you)
    and things[b].kind == :wall
  expect floor.way.size == 111 and least_health(floor.start, floor.way) == 9
}

test "an empty-handed way may go below 8 health in its very last move" {
  floor = generate(2305, 5)
  expect floor.way.size == 113 and least_health(floor.start, floor.way[..112]) == 12

  var game = played_out(floor.start, floor.way[..112])
  logged = game.world.journal.entries.size
  game.act(floor.way[112])
  news = game.world.journal.entries[logged..].map(entry => entry.text)
  expect news.has("The oil flask (explosive) explodes.")
    and news.has("You (stout) are knocked back.")
  expect game.outcome() == :through and game.world.things[game.you].health == 4
}
