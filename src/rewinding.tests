// Random mixes of playing, taking back, putting back and quitting, against a model that keeps a
// whole copy of the game from before every move.
import random { Rng }
import ./descent { Descent, Tally }
import ./floors { Depth }
import ./games { resumed }
import ./grid { Direction }
import ./kinds { Kind }
import ./luggage { Luggage }
import ./play { Action, Play }
import ./traits

// `past` and `future` each have the nearest game last.
data Model { now: Play, past: List<Play> = [], future: List<Play> = [], tally: Tally = Tally {} }

fn Model.move(edit self, action: Action) {
  before = @now
  @now.act(action) catch _ { return }
  @past.push(before)
  @future.clear()
  @tally.actions += 1
  if action is :swap(_, _, _) { @tally.castings += 1 }
  if @now.outcome() is :dead(_) { @tally.deaths += 1 }
}

// Goes back a move at a time, until the log has no more than `lines` lines.
fn Model.take_back(edit self, lines: Int) {
  if @past.is_empty() { return }
  @tally.take_backs += 1
  while @past.pop() is some(earlier) {
    @future.push(replace(edit @now, earlier))
    if @now.world.journal.entries.size <= lines { break }
  }
}

fn Model.put_back(edit self) {
  if @future.pop() is some(later) { @past.push(replace(edit @now, later)) }
}

fn Model.restart(edit self) {
  if @now.outcome() == :playing { @tally.restarts += 1 }
  self = Model { now: @past.first() else @now, tally: @tally }
}

// Swaps among what's in sight, often with the player, so that there are deaths and borrowed bodies.
fn any_action_in_sight(game: Play, edit rng: Rng) -> Action {
  seen = game.world
    .ids_where(thing => thing.kind is not :wall | :flagstone)
    .map(id => Int(id))
    .filter(id => game.is_in_sight(id))
  other = rng.choice(seen) else return :wait
  match rng.below(5) {
    0 => :wait
    1 => :step(Direction.all[rng.below(4)])
    2 => :throw(game.world.last_cell(game.explorer).step(Direction.all[rng.below(4)]))
    3 => :swap(traits.Property.all[rng.below(6)], Int(game.you), other)
    else => :swap(traits.Property.all[rng.below(6)], seen[rng.below(seen.size)], other)
  }
}

test "any mix of moves, take-backs, put-backs and quitting agrees with the model" (
  seed: Int,
  depth: Depth,
  held: Kind?,
) {
  set_time_limit(120s)
  luggage = held.map(kind => Luggage {
    kind,
    traits: traits.Traits { ..kind.traits(), clarity: :clear },
    health: kind.health,
    changed: [:clarity],
  })

  var game = Descent.arrive(seed, depth, Tally {}, luggage), rng = random.new(seed)
  var model = Model { now: game.play }

  // No floor's stairs are as near as this.
  for action in game.floor.way[..rng.below(30)].list() {
    game.act(action)
    model.move(action)
  }

  for _ in 0..60 {
    lines = model.now.world.journal.entries.size
    match rng.below(40) {
      0..=18 => {
        action = any_action_in_sight(model.now, edit rng)
        game.act(action) catch _ {}
        model.move(action)
      }
      19..=26 => {
        game.take_back(1) catch _ {}
        model.take_back(lines)
      }
      27 | 28 => if lines > 0 {
        line = rng.below(lines)
        count = game.actions_since(line)
        expect (count is none)
          == (line < (model.past.first() else model.now).world.journal.entries.size)
        if count is some(moves) {
          game.take_back(moves)
          model.take_back(line)
        }
      }
      29..=37 => {
        game.put_back() catch _ {}
        model.put_back()
      }
      38 => game = resumed(game)
      else => {
        game.restart_floor()
        model.restart()
      }
    }

    expect game.play == model.now and game.tally == model.tally
    expect (game.actions.size, game.undone.size) == (model.past.size, model.future.size)
    expect game.first_fresh() == (model.past.last()?.world.journal.entries.size else 0)
  }
}
