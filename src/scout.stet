// Plays a floor by following a plan, to find the exact actions that get through it. The scout has
// only the player's actions, and may well fail.
import ./blows
import ./grid { Cell, Direction }
import ./laws
import ./play { Action, Play }
import ./sight
import ./traits { Property }
import ./world { Id }

pub type Task =
  | go(Cell)
  | fetch(Id)
  | swap(Property, Id, Id)
  | swap_from_afar(Property, Id, Id)  // out of reach of a blast at the second thing
  | throw_at(Id)
  | lure(Id)  // get a monster's attention
  | await_end(Id)
  | await_vacancy(Cell)
  | await_still_water

// What a task calls for just now. A last action finishes the task.
type Next = done | last(Action) | then(Action)

const max_actions_per_task = 60

const safe_distance = laws.blast_radius + 2

// How much health a way has to keep. One that's only just survivable would be too much to ask of a
// player. Floors are chosen by `fair_until_the_stairs`, which lets a blast throw the scout onto
// them, and saves depend on which floors are chosen.
pub table Standard      | min_health: Size | excuses_last_move: Bool {
  fair                  | 8                | false
  fair_until_the_stairs | 8                | true
  survivable            | 1                | false
}

// Returns the actions that get through the floor by making the `opening` moves and then carrying
// out the plan, or none if those don't.
pub fn follow(
  take game: Play,
  plan: [Task],
  standard: Standard = :fair_until_the_stairs,
  opening: [Action] = [],
) -> List<Action>? {
  game.rehearse()
  for action in opening {
    if not try_action(edit game, action, standard) { return none }
  }

  var actions = opening.list()
  for task in plan {
    deadline = actions.size + max_actions_per_task
    while game.outcome() == :playing {
      if actions.size == deadline { return none }
      next = next_for(game, task)
      action = match next {
        :done => break
        :last(action) => action
        :then(action) => self_defense(game) else action
      }

      if not try_action(edit game, action, standard) { return none }
      actions.push(action)

      // Saves depend on which floors are kept, and none is kept if it pins the scout under a load.
      if game.world.pinned.has(game.you) { return none }
      if next is :last(_) { break }
    }
  }

  if game.outcome() == :through { actions } else { none }
}

// Returns false if the action is refused, or leaves the explorer with too little health.
fn try_action(edit game: Play, action: Action, standard: Standard) -> Bool {
  game.act(action) catch _ { return false }
  game.world.things[game.explorer].health >= standard.min_health
    or (standard.excuses_last_move and game.outcome() == :through)
}

fn next_for(game: Play, task: Task) -> Next {
  here = game.world.standing_cell(game.you) else return :then(:wait)
  match task {
    :go(goal) => if here == goal { :done } else { head_for(game, here, cell => cell == goal) }
    :fetch(id) => {
      if game.world.things[game.you].holding == id { return :done }
      head_for(game, here, cell => game.world.body_at(cell) == id)
    }
    :swap(property, a, b) => {
      act_from(
        game,
        here,
        :swap(property, Int(a), Int(b)),
        cell => sees(game, cell, a) and sees(game, cell, b),
      )
    }
    :swap_from_afar(property, a, b) => {
      act_from(
        game,
        here,
        :swap(property, Int(a), Int(b)),
        cell => sees(game, cell, a) and has_safe_shot(game, cell, b),
      )
    }
    :throw_at(id) => {
      target = game.world.cell(id) else return :done
      act_from(game, here, :throw(target), cell => has_safe_shot(game, cell, id))
    }
    :lure(id) => {
      if game.world.things[id].chase is not none or game.world.is_gone(id) { return :done }
      head_for(
        game,
        here,
        cell => game.world.cell(id) is some(lair) and cell.distance(lair) <= safe_distance,
      )
    }
    :await_end(id) => wait_until(game.world.is_gone(id))
    :await_vacancy(cell) => wait_until(game.world.is_vacant(cell))
    :await_still_water => wait_until(game.world.floods.is_empty())
  }
}

fn wait_until(is_ready: Bool) -> Next {
  if is_ready { :done } else { :then(:wait) }
}

fn act_from(
  game: Play,
  here: Cell,
  action: Action,
  is_good_spot: readonly fn(Cell) -> Bool,
) -> Next {
  if is_good_spot(here) { :last(action) } else { head_for(game, here, is_good_spot) }
}

// Prefers a way that's clear and safe. With no way at all it waits, since one may open.
fn head_for(game: Play, here: Cell, is_goal: readonly fn(Cell) -> Bool) -> Next {
  direction = here.first_step(
    is_goal,
    cell => is_passable(game, cell) and (is_safe(game, cell) or is_goal(cell)),
  )
    else here.first_step(is_goal, cell => is_passable(game, cell))
    else return :then(:wait)
  :then(:step(direction))
}

fn is_passable(game: Play, cell: Cell) -> Bool {
  if not blows.is_supported(game.world, game.you, cell) { return false }
  other = game.world.body_at(cell) else return true
  laws.can_lift(game.world.traits(game.you), game.world.traits(other)) or can_beat(game, other)
}

fn is_safe(game: Play, cell: Cell) -> Bool {
  if not game.world.is_vacant(cell) { return false }
  not Direction.all.any(
    direction => game.world.body_at(cell.step(direction)) is some(id)
      and (game.world.traits(id).heat == :blazing
        or (game.world.traits(id).is_monster() and not can_beat(game, id)))
  )
}

fn can_beat(game: Play, id: Id) -> Bool {
  (you, other) = (game.world.traits(game.you), game.world.traits(id))
  if other.is_monster() and other.weight.rank > you.weight.rank { return false }
  laws.damage(other, laws.force_by_hand(you), game.world.things[id].health) > 0
}

fn self_defense(game: Play) -> Action? {
  here = try game.world.standing_cell(game.you)
  :step(
    try Direction.all.first_where(
      direction => game.world.body_at(here.step(direction)) is some(id)
        and game.world.traits(id).is_monster()
        and can_beat(game, id)
    )
  )
}

fn sees(game: Play, from: Cell, id: Id) -> Bool {
  id == game.you or (game.world.cell(id) is some(to) and sight.can_see(game.world, from, to))
}

fn has_safe_shot(game: Play, from: Cell, id: Id) -> Bool {
  to = game.world.cell(id) else return false
  from.distance(to) >= safe_distance
    and sight.open_line(
      from,
      to,
      cell => game.world.body_at(cell) is some(other) and other != game.you,
    ) is not none
}

// Returns whether these actions, and no fewer, take the player through the floor alive.
pub fn is_way_through(take game: Play, actions: [Action]) -> Bool {
  for action in actions {
    game.act(action) catch _ { return false }
  }

  game.outcome() == :through
}
