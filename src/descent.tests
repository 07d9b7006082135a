import ./games { crossed, march_to_death, played, waits }
import ./grid { Direction }
import ./scenes { swap_of }

test "following each floor's way wins the game, whatever was tried before a restart" (
  seed: Int,
  fumbles: [Direction; 6],
) {
  set_time_limit(120s)
  var game = Descent.new(seed)
  for depth in 1..=floors.last_depth {
    expect game.depth == depth and not game.is_won()
    for direction in fumbles {
      game.act(:step(direction)) catch _ {}
    }

    game.restart_floor()
    game = crossed(game)
  }

  expect game.is_won() and game.tally.restarts + game.tally.deaths == floors.last_depth
  expect game.play.world.things[game.play.you].holding is some(held)
    and game.play.world.things[held].kind == :sunstone
}

test "a death is counted once, and the floor can be tried again" {
  var game = Descent.new(1)
  game = played(game, march_to_death(game.floor))
  expect game.play.outcome() is :dead(_) and game.act(:wait) fails :over
  game.restart_floor()
  expect game.play == game.floor.start
  expect game.tally.deaths == 1 and game.tally.restarts == 0
}

// Makes this many moves. All are waits, but for a flood that's let loose just before the first
// checkpoint.
fn flooded_game(count: Size) -> Descent {
  game = Descent.new(42)
  var moves = waits(2 * checkpoint_interval)
  moves[checkpoint_interval - 2] = swap_of(game.play, :heat, :brazier, :ice_wall)
  played(game, moves[..count])
}

test "taking back and putting back are exact on either side of a checkpoint" {
  kept = each(0, checkpoint_interval - 1, checkpoint_interval, checkpoint_interval + 1)
  var game = flooded_game(2 * checkpoint_interval), plain = flooded_game(kept)
  game.take_back(game.actions.size - kept)
  expect game.play == plain.play and game.first_fresh() == plain.first_fresh()

  var again = copy game
  while not again.undone.is_empty() { again.put_back() }
  expect Descent { ..again, tally: Tally {} }
    == Descent { ..flooded_game(2 * checkpoint_interval), tally: Tally {} }

  // The checkpoints of the moves that were taken back mustn't turn up again.
  game = played(game, waits(2 * checkpoint_interval))
  plain = played(plain, waits(2 * checkpoint_interval - 1))
  game.take_back(1)
  expect game.play == plain.play
}

test "an earlier attempt's checkpoints are forgotten" {
  var game = flooded_game(checkpoint_interval)
  game.restart_floor()
  game = played(game, waits(checkpoint_interval + 1))
  game.take_back(1)
  expect game.play.world.turn == checkpoint_interval and game.play.castings == 6
}

// Returns a game whose moves to put back are said to lead to the floor's start. This is here since
// no other file can change that field.
pub fn with_another_end(take game: Descent) -> Descent {
  game.furthest = Frozen.of(game.floor.start)
  game
}
