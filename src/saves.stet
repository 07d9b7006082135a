// What a save holds, and whether it still leads to the game that was left.
import json { Json }
import ./descent { Descent, Tally }
import ./fingerprint
import ./floors { Depth }
import ./grid { Cell }
import ./luggage { Luggage }
import ./play { Action }

// A game is saved as the luggage for its current floor and the actions taken there, and
// restored by taking them again. The last four fields say what those were and where they should
// lead, which catches damage, and a save from a version whose floors or laws were different.
pub data Saved {
  seed: Int,
  depth: Depth,
  luggage: Luggage? = none,
  actions: List<Action>,
  undone: List<Action> = [],
  tally: Tally,
  position: Cell,
  logged: Size,                    // the lines that the actions added to the log
  fingerprint: u32? = none,        // the earliest saves have none
  moves_fingerprint: u32? = none,  // saves from before take-backs have none
}

pub Saved is Json {
  is_saved = true
  luggage as "carried"
}

pub fn Saved.new(game: Descent) -> Saved {
  Tally { actions, castings, deaths, restarts, peeks, take_backs } = game.tally
  furthest = if game.furthest is some(end) { fingerprint.of(end.value, []) } else { 0 }
  Saved {
    seed: game.seed,
    depth: game.depth,
    luggage: game.luggage,
    actions: game.actions,
    undone: game.undone,
    tally: game.tally,
    position: game.play.world.last_cell(game.play.you),
    logged: game.play.world.journal.entries.size - game.floor.start.world.journal.entries.size,
    fingerprint: fingerprint.of(game.play, [
      game.seed,
      game.depth,
      actions,
      castings,
      deaths,
      restarts,
      peeks,
    ]),
    moves_fingerprint: fingerprint.of_moves(game.luggage, game.actions + game.undone, [
      take_backs,
      game.undone.size,
      furthest,
    ]),
  }
}

// Returns none if the actions don't lead where the save says.
pub fn Saved.restore(self) -> Descent? {
  claim if result is some(game) {
    game.seed == @seed
      and game.depth == @depth
      and game.luggage == @luggage
      and game.actions == @actions
      and game.undone == @undone
      and game.tally == @tally
  }

  game = try Descent.replay(@seed, @depth, @tally, @luggage, @actions, @undone)
  if @expected_of(game) == self { game } else { none }
}

// Returns what the version that wrote this save would have written for a game, or none if it
// couldn't have had that game.
fn Saved.expected_of(self, game: Descent) -> Saved? {
  var saved = Saved.new(game)

  // Before there were fingerprints, a load with no room to drop crushed its holder.
  if @fingerprint is none {
    if not game.play.world.pinned.is_empty() { return none }
    saved.fingerprint = none
  }

  // Before the moves had one, there were no take-backs and no luggage.
  if @moves_fingerprint is none {
    if game.tally.take_backs > 0 or not game.undone.is_empty() { return none }
    if game.luggage is not none { return none }
    saved.moves_fingerprint = none
  }

  saved
}

// A game is never restored as anything but exactly what it was.
pub proof fn comes_back_exactly(game: Descent) {
  claim if Saved.new(game).restore() is some(restored) { identical(restored, game) }
}
