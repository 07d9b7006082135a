// A whole game, from the first floor to the ending.
import ./floors { Depth, Floor }
import ./journal { EntryId }
import ./luggage { Luggage }
import ./play { Action, Play }
import ./scout

// A new game picks one of this many seeds, so that it's short enough to pass on.
pub const fresh_seeds = 1_000_000

// A take-back replays fewer actions than this. A copy of the game after every one would take too
// much memory.
const checkpoint_interval = 256

// These count every attempt at a floor, and not just the one that got through. What's taken back
// stays counted.
pub data Tally {
  actions: Size = 0,
  castings: Size = 0,
  deaths: Size = 0,
  restarts: Size = 0,
  peeks: Size = 0,
  take_backs: Size = 0,
}

// Why nothing can be taken back, or put back.
pub table Limit | message: Str {
  won           | "You've won, so nothing can be taken back."
  at_start      | "There's no move to take back on this floor."
  at_end        | "There's no move to put back."
}

pub type Descent {
  pub readonly seed: Int,
  pub readonly depth: Depth,
  pub readonly luggage: Luggage?,  // what was held on the stairs down to this floor
  pub readonly floor: Floor,
  pub readonly play: Play,
  pub readonly actions: List<Action> = [],  // those that led from the floor's start to `play`
  pub readonly undone: List<Action> = [],   // those that can be put back, with the next one first
  pub readonly tally: Tally,
  pub readonly furthest: Frozen<Play>? = none,  // where `undone` leads, unless it's empty
  log_sizes: List<Size> = [],                   // how long the log was before each action
  checkpoints: List<Frozen<Play>> = [],         // the game after each `checkpoint_interval` actions
}
  // The floor is the one for this seed and depth, with that luggage, and has a way through.
  claim identical(@floor, floors.enter(@seed, @depth, @luggage))
  claim scout.is_way_through(@floor.start, @floor.way)

  // Until the player has acted, the game is that floor's start, with all of its castings.
  claim if @actions.is_empty() { identical(@play, @floor.start) }

  // All else follows from the actions, which is why a save needs no more than those.
  claim identical(replayed(@floor.start, @actions), @play)
  claim @log_sizes.size == @actions.size
  claim every at, size in @log_sizes { logged_after(@floor.start, @actions[..at]) == size }
  claim @checkpoints.size == @actions.size / checkpoint_interval
  claim every at, checkpoint in @checkpoints {
    identical(replayed(@floor.start, @actions[..(at + 1) * checkpoint_interval]), checkpoint.value)
  }

  // The actions that can be put back are all allowed, and lead to the game that was left.
  claim (@furthest is none) == @undone.is_empty()
  claim if @furthest is some(game) {
    identical(replayed(@floor.start, @actions + @undone), game.value)
  }

fn after(take game: Play, action: Action) -> Play? {
  game.act(action) catch _ { return none }
  game
}

spec fn replayed(start: Play, actions: [Action]) -> Play? {
  last = actions.last() else return start
  after(try replayed(start, actions[..actions.size - 1]), last)
}

spec fn logged_after(start: Play, actions: [Action]) -> Int {
  replayed(start, actions)?.world.journal.entries.size else 0
}

// The game as it will be once everything has been put back.
spec fn all_put_back(game: Descent) -> Play { game.furthest?.value else game.play }

spec fn is_same_floor(now: Descent, was: Descent) -> Bool {
  now.seed == was.seed
    and now.depth == was.depth
    and now.luggage == was.luggage
    and identical(now.floor, was.floor)
}

spec fn has_lost_no_count(now: Tally, was: Tally) -> Bool {
  now.actions >= was.actions
    and now.castings >= was.castings
    and now.deaths >= was.deaths
    and now.restarts >= was.restarts
    and now.peeks >= was.peeks
    and now.take_backs >= was.take_backs
}

// Nothing but the tally and the luggage goes from one floor to the next. So whatever the player
// did above, they arrive just as the scout did, and its way through is open to them.
pub fn Descent.arrive(seed: Int, depth: Depth, tally: Tally, luggage: Luggage? = none) -> Descent {
  claim result.seed == seed and result.depth == depth and result.actions.is_empty()
  claim result.tally == tally and result.luggage == luggage and result.undone.is_empty()
  claim scout.is_way_through(result.play, result.floor.way)

  floor = floors.enter(seed, depth, luggage)
  Descent { seed, depth, luggage, floor, play: floor.start, tally }
}

pub fn Descent.new(seed: Int) -> Descent { Descent.arrive(seed, 1, Tally {}) }

pub fn Descent.is_won(self) -> Bool { @depth == floors.last_depth and @play.outcome() == :through }

// Returns the first log entry of the latest action.
pub fn Descent.first_fresh(self) -> Size {
  claim result
    == if @actions.is_empty() {
      0
    } else {
      logged_after(@floor.start, @actions[..@actions.size - 1])
    }

  @log_sizes.last() else 0
}

// Counts the action that wrote a line of the log, and those that came after it. Returns none for a
// line that was there on arrival.
pub fn Descent.actions_since(self, entry: EntryId) -> Size? {
  // Taking back that many leaves the line out of the log, and taking back fewer doesn't.
  claim if result is some(count) {
    kept = @actions.size - count
    0 < count <= @actions.size
      and logged_after(@floor.start, @actions[..kept]) <= entry
      and every more in kept + 1..@actions.size {
        logged_after(@floor.start, @actions[..more]) > entry
      }
  }

  // Otherwise, no number of them does.
  claim if result is none {
    every kept in 0..@actions.size { logged_after(@floor.start, @actions[..kept]) > entry }
  }

  @actions.size - try @log_sizes.find_last_where(size => size <= entry)
}

pub fn Descent.act(edit self, action: Action) {
  claim fails == ((old @play).refusal(action) is not none)
  claim if fails { identical(self, old self) }

  // Either the player is on the same floor, or has just arrived on the next.
  claim @seed == old @seed
  claim if succeeds {
    if @depth == old @depth {
      is_same_floor(self, old self) and @actions == old @actions + [action]
    } else {
      @depth == old @depth + 1
        and identical(@play, @floor.start)
        and scout.is_way_through(@play, @floor.way)
    }
  }

  // The luggage is what was held once the action was over.
  claim if succeeds and @depth != old @depth {
    after(old @play, action) is some(on_stairs) and @luggage == luggage.pack(on_stairs)
  }

  claim if succeeds { @undone.is_empty() }
  claim has_lost_no_count(@tally, old @tally)

  @advance(action, undone: [])
  @tally.actions += 1
  if action is :swap(_, _, _) { @tally.castings += 1 }
  match @play.outcome() {
    :playing => {}
    :dead(_) => @tally.deaths += 1
    :through => if @depth < floors.last_depth {
      self = Descent.arrive(@seed, @depth + 1, @tally, luggage.pack(@play))
    }
  }
}

// Takes an action without counting it. `undone` is what can be put back afterward.
fn Descent.advance(edit self, action: Action, take undone: List<Action>) {
  proved require undone.is_empty() or @undone == [action] + undone

  logged = @play.world.journal.entries.size
  @play.act(action)
  @log_sizes.push(logged)
  @actions.push(action)
  if @actions.size % checkpoint_interval == 0 { @checkpoints.push(Frozen.of(@play)) }
  if undone.is_empty() { @furthest = none }
  @undone = undone
}

// Puts the floor back as it was on arrival. After a death, that has been counted already.
pub fn Descent.restart_floor(edit self) {
  claim is_same_floor(self, old self)
  claim identical(@play, @floor.start) and @actions.is_empty() and @undone.is_empty()
  claim has_lost_no_count(@tally, old @tally)
  claim scout.is_way_through(@play, @floor.way)

  if @play.outcome() == :playing { @tally.restarts += 1 }
  @play = @floor.start
  @actions.clear()
  @log_sizes.clear()
  @checkpoints.clear()
  @undone.clear()
  @furthest = none
}

// Takes back the latest `count` actions.
pub fn Descent.take_back(edit self, count: Size) {
  require count > 0
  claim fails == ((old self).is_won() or count > (old @actions).size)
  claim if fails { identical(self, old self) }

  // The game is what the earlier actions alone lead to, and the others are the next to be put back.
  spec kept = (old @actions).size - count
  claim if succeeds {
    @actions == (old @actions)[..kept] and @undone == (old @actions)[kept..] + old @undone
  }

  claim is_same_floor(self, old self) and identical(all_put_back(self), all_put_back(old self))
  claim if succeeds {
    @tally == Tally { ..old @tally, take_backs: old @tally.take_backs + 1 }
  }

  if @is_won() { fail Limit.won }
  if count > @actions.size { fail Limit.at_start }
  @rewind(@actions.size - count)
  @tally.take_backs += 1
}

// Goes back to the game as it was after the first `kept` actions.
fn Descent.rewind(edit self, kept: Size) {
  require kept <= @actions.size
  claim @actions == (old @actions)[..kept] and @undone == (old @actions)[kept..] + old @undone
  claim is_same_floor(self, old self) and identical(all_put_back(self), all_put_back(old self))
  claim @tally == old @tally

  if kept == @actions.size { return }
  if @undone.is_empty() { @furthest = Frozen.of(@play) }
  @undone = @actions.split_off(kept) + @undone
  @log_sizes.truncate(kept)
  @checkpoints.truncate(kept / checkpoint_interval)
  @play = @checkpoints.last()?.value else @floor.start
  for action in @actions[@checkpoints.size * checkpoint_interval..] {
    @play.act(action) catch _ { panic("it was accepted the first time") }
  }
}

// Takes the next action that was taken back. It has been counted already, and so has any death.
pub fn Descent.put_back(edit self) {
  claim fails == (old @undone).is_empty()
  claim if fails { identical(self, old self) }
  claim if succeeds {
    @actions == old @actions + [(old @undone)[0]] and @undone == (old @undone)[1..]
  }

  claim is_same_floor(self, old self) and identical(all_put_back(self), all_put_back(old self))
  claim @tally == old @tally

  action = @undone.first() else fail Limit.at_end
  @advance(action, @undone[1..].list()) catch _ { panic("it was accepted the first time") }
}

pub fn Descent.count_peek(edit self) {
  claim identical(self, Descent { ..old self, tally: @tally })
  claim has_lost_no_count(@tally, old @tally)

  @tally.peeks += 1
}

// Returns the game that these actions lead to from a floor's start, with `undone` to put back and
// this score. Returns none if the player couldn't have got there.
pub fn Descent.replay(
  seed: Int,
  depth: Depth,
  tally: Tally,
  luggage: Luggage?,
  actions: [Action],
  undone: [Action],
) -> Descent? {
  claim if result is some(game) {
    game.seed == seed
      and game.depth == depth
      and game.tally == tally
      and game.luggage == luggage
      and game.actions == actions
      and game.undone == undone
  }

  var game = Descent.arrive(seed, depth, Tally {}, luggage)
  all = actions + undone
  for done, action in all {
    invariant game.seed == seed and game.depth >= depth and game.undone.is_empty()
    invariant if game.depth == depth { game.luggage == luggage and game.actions == all[..done] }

    game.act(action) catch _ { return none }
  }

  // The stairs can't have been taken back.
  if game.depth != depth or (game.is_won() and not undone.is_empty()) { return none }
  game.rewind(actions.size)
  game.tally = tally
  game
}

// Actions that were taken back leave no trace in the game, or in which lines of the log are news.
pub proof fn only_kept_actions_matter(a: Descent, b: Descent) {
  require a.seed == b.seed
    and a.depth == b.depth
    and a.luggage == b.luggage
    and a.actions == b.actions
  claim identical(a, Descent { ..b, undone: a.undone, furthest: a.furthest, tally: a.tally })
}
