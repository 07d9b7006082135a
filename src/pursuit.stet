// Finds the causes of what a monster does. Walking isn't logged, so whatever opens a monster's way
// becomes one of its motives, which all that it does from then on names. Nothing here decides what
// happens.
//
// There are three kinds of such a cause, and each is found from different evidence:
// - `step_causes`: This very step depends on something, such as a breach in a wall or new ice.
// - `release_causes`: The monster was stuck, and isn't now. What has changed since is on the tiles.
// - `clearings.weigh`: Something has gone that would have stopped it. The monster may never have
//   been stuck, so that can only be told by putting the thing back.
//
// More than one may find the same entry, which is then named once.
import ./blame
import ./bodies
import ./clearings
import ./grid { Cell }
import ./journal { EntryId }
import ./laws
import ./minds { Intent }
import ./sight
import ./world { Id, Stall, Tile, World }

// Returns what brought the player to a monster's eye.
pub fn sighting_causes(world: World, id: Id, you: Id) -> List<EntryId?> {
  (from, to) = (world.last_cell(id), world.last_cell(you))
  changes = blame.changes_between(
    world,
    id,
    you,
    (watcher, prey) => watcher.is_monster()
      and prey.mind == :yours
      and from.distance(to) <= laws.notice_range(watcher, prey),
  )
  changes
    + sight.view_causes(world, from, to)
    + blame.presence(world, id)
    + blame.presence(world, you)
}

// Returns the changes without which a monster would be resting this turn.
pub fn pace_causes(world: World, id: Id) -> List<EntryId?> {
  blame.changes_to(world, id, thing => laws.is_resting(thing, world.turn))
}

// Adds to a monster's motives whatever lets it do what it intends, and notes whether it's stuck.
pub fn explain(world: World, id: Id, you: Id, edit intent: Intent) {
  var causes = step_causes(world, id, you, intent)
  if intent.chase.stall is some(last_turn) {
    causes.append(release_causes(world, id, you, intent, last_turn))
  }

  for cause in causes { intent.chase.motives.push_unique(cause) }
  if intent.direction is none {
    intent.chase.stall = stall(world, id, intent.chase.goal, intent.route)
    return
  }

  intent.chase.stall = none
  if intent.route[0] != world.last_cell(you) {
    clearings.weigh(world, id, you, intent.route, edit intent.chase)
  }
}

// Notes what a monster that can do nothing is waiting on. A guard has no use for a way.
fn stall(world: World, id: Id, goal: Cell, route: [Cell]) -> Stall {
  var waiting = Stall { logged: world.journal.entries.size, goal, route: [], ahead: [] }
  if world.traits(id).mind != :hunting { return waiting }

  from = world.last_cell(id)
  waiting.route = route.list()
  if route.first() is some(to) and not world.is_vacant(to) and from.toward(to) is some(direction) {
    waiting.ahead = from.ray(direction, 2).map(cell => (cell, world.body_at(cell)))
  }

  waiting
}

// Returns what lets a monster take its step, if it takes one.
fn step_causes(world: World, id: Id, you: Id, intent: Intent) -> List<EntryId?> {
  direction = intent.direction else return []
  to = intent.route[0]
  if world.body_at(to) == you { return pace_causes(world, id) }

  tile = world.tiles[to.index()]
  pace_causes(world, id)
    + [tile.breached_by]
    + paving_causes(world, id, to)
    + blame.changes_to(world, id, thing => tile.is_footing_for(thing))
    + bodies.shove_causes(world, id, to, direction)
}

// Returns what has given a monster something new to do since it was stuck.
fn release_causes(
  world: World,
  id: Id,
  you: Id,
  intent: Intent,
  last_turn: Stall,
) -> List<EntryId?> {
  (route, direction, goal) = (intent.route, intent.direction, intent.chase.goal)
  has_turned = world.traits(id).mind == :hunting and route.first() != last_turn.route.first()
  if direction is none and not has_turned { return [] }

  var changes = List<EntryId?>()
  if direction is some(way) and world.body_at(route[0]) is some(other) {
    changes = bodies.move_causes(world, id, route[0], way)
      + blame.changes_to(world, other, thing => thing.is_monster())
  }

  if goal != last_turn.goal and (has_turned or route.size == 1) {
    changes.append(sighting_causes(world, id, you))
  }

  if has_turned {
    from = world.last_cell(id)
    changes.append(
      blame.changes_to(world, id, thing => minds.plan_route(world, thing, from, goal).first())
    )
  }

  // If it's going the way that it already wanted to, only the next cell can have held it up.
  cells = if has_turned { route + last_turn.route } else { route.first_items(1).list() }
  since(last_turn, changes) + freed_by(world, id, you, cells, last_turn)
}

// Returns what has moved a monster, or changed these cells, since it was stuck.
fn freed_by(world: World, id: Id, you: Id, cells: [Cell], last_turn: Stall) -> List<EntryId?> {
  var changes = blame.presence(world, id)
  for cell in cells {
    if world.body_at(cell) == you { continue }
    tile = world.tiles[cell.index()]
    changes.append(
      [tile.vacated_by, tile.breached_by, tile.opened_by] + paving_causes(world, id, cell)
    )
    if tile.body is some(other) {
      changes.append(
        blame.presence(world, other)
          + blame.changes_to(world, other, thing => thing.mind == :hunting)
      )
    }
  }

  // Another monster may have come or gone just now, for reasons that are older.
  var found = since(last_turn, changes)
  for (cell, was) in last_turn.ahead {
    now = world.body_at(cell)
    if now == was { continue }
    if was is not none { found.push(world.tiles[cell.index()].vacated_by) }
    if now is some(other) { found.append(blame.presence(world, other)) }
  }

  // Even a guard leaves its post, to stand on a player who is in the ground.
  if world.body_at(world.last_cell(you)) is some(above) and above != you {
    found.append(blame.presence(world, above))
  }

  found
}

fn since(last_turn: Stall, entries: [EntryId?]) -> List<EntryId?> {
  entries.filter(candidate => candidate is some(entry) and entry >= last_turn.logged)
}

// Returns what made the ground in a cell, unless a thing could do without it.
fn paving_causes(world: World, id: Id, cell: Cell) -> List<EntryId?> {
  tile = world.tiles[cell.index()]
  ground = tile.ground else return []
  if Tile { ..tile, ground: none }.is_footing_for(world.traits(id)) {
    []
  } else {
    blame.presence(world, ground)
  }
}
