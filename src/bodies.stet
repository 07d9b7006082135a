// What a body can do. The player and the monsters both act through these.
import ./blame
import ./blows
import ./departures
import ./grid { Cell, Direction }
import ./journal { EntryId }
import ./laws
import ./sight
import ./traits { Traits }
import ./words
import ./world { Id, World, follows_from }

pub type Move = walk | lift(Id) | push(Id) | strike(Id)

// Returns what comes of stepping into a cell, or none at the edge of the floor.
pub fn move_into(world: World, id: Id, to: Cell, direction: Direction) -> Move? {
  if not to.is_inside() { return none }
  other = world.body_at(to) else return :walk
  move_against(world, world.traits(id), world.traits(other), other, to.step(direction))
}

// `beyond` is where a push would put the other thing.
fn move_against(world: World, mover: Traits, obstacle: Traits, other: Id, beyond: Cell) -> Move {
  if obstacle.mind != :mindless { return :strike(other) }
  if laws.can_lift(mover, obstacle) and world.things[other].holding is none { return :lift(other) }
  if laws.can_push(mover, obstacle) and world.is_vacant(beyond) { return :push(other) }
  :strike(other)
}

// Returns whether striking a mindless thing would do nothing to it.
pub fn is_futile(world: World, id: Id, move: Move) -> Bool {
  move is :strike(other)
    and is_futile_against(world.traits(id), world.traits(other), world.things[other].health)
}

fn is_futile_against(dealer: Traits, target: Traits, health: Size) -> Bool {
  target.mind == :mindless
    and laws.reaction(target.volatility, dealer.heat) is none
    and laws.damage(target, laws.force_by_hand(dealer), health) == 0
}

// Returns what put something in a body's way, and the changes that decide what it does about that.
pub fn move_causes(world: World, id: Id, to: Cell, direction: Direction) -> List<EntryId?> {
  other = world.body_at(to) else return []
  changes = blame.changes_between(world, id, other, (mover, obstacle) => {
    move = move_against(world, mover, obstacle, other, to.step(direction))
    (move, move is :strike(_) and is_futile_against(mover, obstacle, world.things[other].health))
  })

  changes + blame.presence(world, other)
}

// Returns the changes without which a body couldn't lift or push what's in its way.
pub fn shove_causes(world: World, id: Id, to: Cell, direction: Direction) -> List<EntryId?> {
  move = move_into(world, id, to, direction) else return []
  (:lift(other) | :push(other)) = move else return []
  blame.changes_between(
    world,
    id,
    other,
    (mover, obstacle) => move_against(world, mover, obstacle, other, to.step(direction))
      is :strike(_),
  )
}

// `motives` are the entries that made a monster do this, or that put the player in this body.
pub fn step(edit world: World, id: Id, direction: Direction, motives: [EntryId?]) {
  claim follows_from(world, old world)

  from = world.standing_cell(id) else return
  to = from.step(direction)
  move = move_into(world, id, to, direction) else return
  causes = motives + move_causes(world, id, to, direction)
  match move {
    :walk => walk(edit world, id, to, motives)
    :strike(other) => blows.strike(edit world, id, other, :by_hand, causes)
    :lift(load) => {
      entry = log_handling(edit world, id, "pick up", load, causes)
      dropped = world.things[id].holding
      if dropped is some(old_load) { world.remove(old_load) }
      departures.force(edit world, load, :held(id), entry)
      departures.walk(edit world, id, to, motives)
      if dropped is some(old_load) {
        departures.force(edit world, old_load, :standing(from), entry)
        blows.settle(edit world, old_load)
      }

      if world.standing_cell(id) == to { walk(edit world, id, to, motives) }
    }
    :push(load) => {
      entry = log_handling(edit world, id, "push", load, causes)
      departures.force(edit world, load, :standing(to.step(direction)), entry)
      walk(edit world, id, to, motives)
      blows.settle(edit world, load)
    }
  }
}

// A step only goes in the log if it's about to cause a fall.
fn walk(edit world: World, id: Id, to: Cell, motives: [EntryId?]) {
  claim follows_from(world, old world)

  departures.walk(edit world, id, to, motives)
  if blows.is_supported(world, id, to) { return }

  where_to = if world.ground_at(to) is some(ground) {
    "onto {words.name(world.things[ground])}"
  } else {
    "off the edge"
  }

  causes = motives + blows.support_causes(world, id, to)
  entry = world.log(words.does(world.things[id], "step {where_to}"), :plain, causes)
  world.things[id].history.moved_by = [entry]
  blows.settle(edit world, id)
}

fn log_handling(edit world: World, id: Id, verb: Str, load: Id, causes: [EntryId?]) -> EntryId {
  clause = "{words.does(world.things[id], verb)} {words.name_with(world.things[load], :weight)}"
  world.log(clause, :plain, causes)
}

// Something that's thrown at a neighbor strikes it without leaving the hand.
pub fn throw(edit world: World, id: Id, target: Cell) {
  claim follows_from(world, old world)

  from = world.standing_cell(id) else return
  load = world.things[id].holding else return
  causes = [blame.borrowing(world, id)] + blame.changes_between(world, id, load, laws.can_lift)
  entry = log_handling(edit world, id, "throw", load, causes)
  path = sight.throw_path(world, from, target)
  blows.fly(edit world, load, path, :thrown, entry)
}

// Returns what a thing holds, if it can't lift that.
pub fn too_heavy_load(world: World, id: Id) -> Id? {
  load = try world.things[id].holding
  if laws.can_lift(world.traits(id), world.traits(load)) { none } else { load }
}

// Drops a load that has become too heavy. If there's nowhere for it to go, its holder keeps it.
pub fn check_grip(edit world: World, id: Id) {
  claim follows_from(world, old world)

  cell = world.standing_cell(id) else return
  load = too_heavy_load(world, id) else return
  beside =
    Direction.all.map(direction => cell.step(direction)).filter(next => world.is_vacant(next))
  to = beside.first_where(next => blows.has_footing(world, load, next)) else beside.first() else {
    world.pinned.push_unique(id)
    return
  }

  // If the load had to wait for room, whatever has made that since is a cause too. With no swap to
  // blame, it was too heavy from the first line of the log.
  swaps = blame.changes_between(world, id, load, laws.can_lift)
  too_heavy_since = journal.latest(swaps) else journal.first_entry
  room_made_by = ([world.tiles[to.index()].vacated_by] + blame.presence(world, id)).filter(
    cause => journal.is_later(cause, too_heavy_since)
  )
  entry = log_handling(edit world, id, "lose hold of", load, swaps + room_made_by)
  departures.force(edit world, load, :standing(to), entry)
  blows.settle(edit world, load)
}

// Each load that's still too heavy is dropped, or else strikes its holder. The two share a cell, so
// that blow has no direction, and knocks nothing back.
pub fn bear_loads(edit world: World) {
  claim follows_from(world, old world)

  for id in world.ids_where(thing => thing.holding is not none) {
    check_grip(edit world, id)
    load = too_heavy_load(world, id) else continue
    swaps = blame.changes_between(world, id, load, laws.can_lift)
    blows.strike(edit world, load, id, :by_hand, swaps)
  }
}
