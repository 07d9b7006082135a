// A whole game, from the first floor to the ending.
import ./floors { Depth, Floor }
import ./play { Action, Play }

// A new game picks one of this many seeds, so that it's short enough to pass on.
pub const fresh_seeds = 1_000_000

// These count every attempt at a floor, and not just the one that got through.
pub data Tally {
  actions: Size = 0,
  castings: Size = 0,
  deaths: Size = 0,
  restarts: Size = 0,
  peeks: Size = 0,
}

pub type Descent {
  pub readonly seed: Int,
  pub readonly depth: Depth,
  pub readonly floor: Floor,
  pub readonly play: Play,
  pub readonly actions: List<Action> = [],  // those that led from the floor's start to `play`
  pub readonly tally: Tally,
}

// Nothing but the tally is carried from one floor to the next. So whatever the player did above,
// they arrive just as the scout did, and its way through is open to them.
pub fn Descent.arrive(seed: Int, depth: Depth, tally: Tally) -> Descent {
  floor = floors.generate(seed, depth)
  Descent { seed, depth, floor, play: floor.start, tally }
}

pub fn Descent.new(seed: Int) -> Descent { Descent.arrive(seed, 1, Tally {}) }

pub fn Descent.is_won(self) -> Bool { @depth == floors.last_depth and @play.outcome() == :through }

pub fn Descent.act(edit self, action: Action) {
  claim if fails { identical(self, old self) }

  @play.act(action)
  @actions.push(action)
  @tally.actions += 1
  if action is :swap(_, _, _) { @tally.castings += 1 }
  match @play.outcome() {
    :playing => {}
    :dead(_) => @tally.deaths += 1
    :through => if @depth < floors.last_depth { self = Descent.arrive(@seed, @depth + 1, @tally) }
  }
}

// Puts the floor back as it was on arrival. After a death, that has been counted already.
pub fn Descent.restart_floor(edit self) {
  if @play.outcome() == :playing { @tally.restarts += 1 }
  @play = @floor.start
  @actions.clear()
}

pub fn Descent.count_peek(edit self) { @tally.peeks += 1 }
