// A floor has a way through with my luggage, which is fair if it can be. Otherwise that stays
// behind.
import ./app
import ./descent { Descent, Tally }
import ./floors { Depth, Floor }
import ./games { arrival, least_health, resumed }
import ./kinds { Kind }
import ./luggage { Luggage, pack, untouched }
import ./player { Player, cross }
import ./traits { Heat, Traits }

test "every kind of thing can be brought to every floor" {
  set_time_limit(120s)
  bare = floors.generate(42, each(2..=floors.last_depth))
  for kind in Kind.all.filter(kind => kind.shape != :flat and kind != :explorer) {
    expect bare.with_luggage(untouched(kind)) is some(floor)
      and pack(floor.start) == untouched(kind)
  }
}

test "the way stays as it is if it still works, and otherwise the scout finds another" {
  var spoiled = 0
  for seed in 0..30 {
    bare = floors.generate(seed, 5)
    floor = bare.with_luggage(untouched(:rock)) else panic("the rock stayed behind")
    expect (floor.way == bare.way) == scout.is_way_through(floor.start, bare.way)
    if floor.way != bare.way { spoiled += 1 }
  }

  expect spoiled > 0
}

test "a thing comes even if it takes a move or two before the plan works" {
  set_time_limit(120s)
  (one, two) = (floors.enter(592, 5, untouched(:flask)), floors.enter(969, 6, untouched(:rock)))
  expect pack(one.start) == untouched(:flask) and one.way is [:wait, :throw(_), ..]
  expect pack(two.start) == untouched(:rock) and two.way is [:wait, :throw(_), ..]
}

test "a blazing thing comes, though it would kill me if I held on to it" {
  ember = Luggage { ..untouched(:rock), traits: Traits { ..Kind.rock.traits(), heat: :blazing } }
  floor = floors.enter(42, 3, ember)
  expect pack(floor.start) == ember and floor.way[0] is :throw(_)
  expect not scout.is_way_through(floor.start, floors.generate(42, 3).way)
}

test "a way can begin by giving away the mind of what I bring" {
  set_time_limit(120s)
  torch = Luggage {
    ..untouched(:torch),
    traits: Traits { ..Kind.torch.traits(), mind: :hunting },
    changed: [:mind],
  }

  floor = floors.enter(284, 6, torch)
  things = floor.start.world.things
  expect pack(floor.start) == torch
  expect floor.way[0] is :swap(:mind, a, b)
    and things[a].place == :held(floor.start.you)
    and things[b].kind == :wall
  expect floor.way.size == 111 and least_health(floor.start, floor.way) == 9
}

test "a thing stays behind if no way can be found with it" {
  set_time_limit(120s)
  fiend = Luggage {
    ..untouched(:brazier),
    traits: Traits { ..Kind.brazier.traits(), mind: :hunting },
  }

  expect floors.enter(749, 8, fiend) == floors.generate(749, 8)
}

test "the bottom line says why a thing has stayed behind, and that game resumes" {
  set_time_limit(120s)
  fiend = Traits { ..Kind.brazier.traits(), mind: :hunting }
  game = Descent.arrive(749, 8, Tally {}, Luggage { kind: :crystal, traits: fiend, health: 12 })
  expect app.arrival_notice(game)
    == "The frost crystal stays behind, since no way through was found with it."
  expect resumed(game) == game
}

test "W shows a way from where I arrived, with what I brought" {
  var player = cross(each(2, 4))
  expect player.press("Wy").lines()[0].contains("holding the")
  for _ in copy player.app.descent.floor.way { player.app.show_next() }
  expect player.app.mode is :watching(showing) and showing.play.outcome() == :through
}

test "W's way keeps 8 health with what I've brought" {
  (seed, depth, kind) = each((188, 6, Kind.boulder), (137, 7, Kind.driftwood))
  var player = Player.new(arrival(seed, depth))
  player.follow_way()
  expect player.load().kind == kind
  _ = player.press("Wy")
  for _ in copy player.app.descent.floor.way {
    player.app.show_next()
    :watching(showing) = player.app.mode else panic("the way isn't showing")
    expect showing.play.world.things[showing.play.you].health >= 8
  }
}

// Returns a way that keeps 8 health, if one comes of a first move near at hand and then the plan.
fn plain_fair_way(floor: Floor) -> List<Action>? {
  here = floor.start.world.last_cell(floor.start.you)
  var moves: List<Action> = [:wait]
  for direction in Direction.all {
    moves.append([:step(direction), :throw(here.step(direction, 3))])
  }

  for move in moves {
    var game = copy floor.start
    game.act(move) catch _ { continue }
    way = [move] + (scout.follow(game, floor.plan) else continue)
    if least_health(floor.start, way) >= 8 { return way }
  }

  none
}

test "whatever I bring, the way only goes below 8 health if no plain one keeps that" (
  seed: Int,
  depth: Depth,
  kind: Kind,
  heat: Heat,
) {
  set_time_limit(120s)
  traits = Traits { ..kind.traits(), weight: :light, heat, mind: :mindless }
  floor = floors.enter(seed, depth, Luggage { ..untouched(kind), traits })
  expect least_health(floor.start, floor.way) >= 8 or plain_fair_way(floor) == none
}

test "a thing still comes if the only way that's found is barely survivable" {
  set_time_limit(120s)
  bomb = Luggage {
    ..untouched(:hay),
    traits: Traits { ..Kind.keg.traits(), weight: :stout, heat: :hot },
  }

  floor = floors.enter(260, 8, bomb)
  expect pack(floor.start) == bomb and 0 < least_health(floor.start, floor.way) < 8
}
