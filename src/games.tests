// Helpers for tests that play on a dungeon's own floors.
import json
import ./descent { Descent, Tally }
import ./floors { Depth, Floor }
import ./grid { Direction }
import ./play { Action, Play }
import ./saves { Saved }
import ./scenes { swap_of }

// Returns the start of a floor, with empty hands and no score.
pub fn arrival(seed: Int, depth: Depth) -> Descent { Descent.arrive(seed, depth, Tally {}) }

pub fn waits(count: Size) -> List<Action> { List.filled(count, Action.wait) }

// Every action has to be accepted.
pub fn played(take game: Descent, actions: [Action]) -> Descent {
  for action in actions {
    game.act(action) catch e { panic("it was refused: {e.name}") }
  }

  game
}

// The same, for a floor by itself, which doesn't go on down the stairs.
pub fn played_out(take game: Play, actions: [Action]) -> Play {
  for action in actions {
    game.act(action) catch e { panic("it was refused: {e.name}") }
  }

  game
}

pub fn waited(seed: Int, depth: Depth, count: Size) -> Descent {
  played(arrival(seed, depth), waits(count))
}

// Follows the floor's way for up to this many moves.
pub fn along_the_way(game: Descent, count: Size) -> Descent {
  played(game, game.floor.way.first_items(count))
}

pub fn before_the_stairs(game: Descent) -> Descent { along_the_way(game, game.floor.way.size - 1) }

pub fn crossed(game: Descent) -> Descent { played(game, game.floor.way) }

pub fn save_of(game: Descent) -> Text { json.encode(Saved.new(game)) }

pub fn restored(save: Str) -> Descent? { json.decode<Saved>(save).restore() }

// Quits, and starts again.
pub fn resumed(game: Descent) -> Descent {
  restored(save_of(game)) else panic("the save was refused")
}

// Follows a floor's way until one step would be fatal, and takes that step.
pub fn march_to_death(floor: Floor) -> List<Action> {
  var game = copy floor.start
  for done, action in floor.way {
    for direction in Direction.all {
      var tried = copy game
      tried.act(:step(direction)) catch _ { continue }
      if tried.outcome() is :dead(_) { return floor.way[..done].list() + [:step(direction)] }
    }

    game.act(action) catch _ { panic("the way was refused") }
  }

  panic("the way never passes an edge")
}

// Returns dungeon 42 with a step taken, and three moves to put back.
pub fn rewound_game() -> Descent {
  var game = Descent.new(42)
  melt = swap_of(game.play, :heat, :brazier, :ice_wall)
  game = played(game, [:step(:west), melt, :step(:east), :step(:west)])
  game.take_back(3)
  game
}

// Returns the least health that the explorer has at any point of a way.
pub fn least_health(take game: Play, way: [Action]) -> Size {
  var least = game.world.things[game.explorer].health
  for action in way {
    game.act(action) catch _ { panic("the way was refused") }
    least = min(least, game.world.things[game.explorer].health)
  }

  least
}
