// Moves things during play, and remembers what took each out of its cell. Two records are kept,
// since they answer different questions:
//
// - A tile's `vacated_by`, `breached_by` and `unveiled_by` say why this cell is as it is now. They
//   cover every departure, even a monster's own step, but only have the latest, and not what left.
//   That's enough for whatever was waiting on the cell: a flood, a load or a stuck monster.
// - `World.clearings` says what would be in the way if something hadn't happened. It has every
//   thing that was forced out, so that it can be put back. A hunter that never had to stop needs
//   that, since nothing else shows that it was let through.
import ./grid { Cell }
import ./journal { EntryId }
import ./traits { Traits }
import ./world { Id, Place, World }

// An entry that took a thing out of a cell, or gave it a mind to leave with, and what the thing was
// like until then.
pub data Clearing { entry: EntryId, thing: Id, cell: Cell, traits: Traits }

// Moves a body by its own will. That's no clearing, since it would have gone anyway.
pub fn walk(edit world: World, id: Id, to: Cell, motives: [EntryId?]) {
  move(edit world, id, :standing(to), motives)
}

// Moves or removes a thing by force. The caller settles it once it has come to rest.
pub fn force(edit world: World, id: Id, place: Place, cause: EntryId) {
  note_clearing(edit world, id, cause)
  move(edit world, id, place, [cause])
}

// Lets a thing's mind leave it, which ends any chase. With the mind that it gets, it may walk off,
// or stop being something that a hunter waits behind, so this counts as a clearing too.
pub fn release_mind(edit world: World, id: Id, cause: EntryId) {
  note_clearing(edit world, id, cause)
  world.things[id].history.distracted_by = world.things[id].chase.take().map(_ => cause)
}

fn move(edit world: World, id: Id, place: Place, causes: [EntryId?]) {
  if world.standing_cell(id) is some(cell) and place != :standing(cell) {
    note_on_tile(edit world, id, cell, journal.latest(causes))
  }

  world.put(id, place)
  world.things[id].history.moved_by = causes.list()
}

fn note_on_tile(edit world: World, id: Id, cell: Cell, cause: EntryId?) {
  at = cell.index()

  // A monster that only passes through doesn't take the credit for clearing the cell.
  world.tiles[at].vacated_by = journal.latest([cause, world.tiles[at].vacated_by])
  if world.things[id].shape != :block { return }

  was_opaque = world.traits(id).clarity == :opaque
  world.tiles[at].breached_by = cause
  world.tiles[at].unveiled_by = if was_opaque { cause } else { world.window_cause(cell) }
}

fn note_clearing(edit world: World, id: Id, entry: EntryId) {
  if world.is_rehearsal { return }
  cell = world.standing_cell(id) else return
  if was_in_the_way(world, id) {
    world.clearings.push(Clearing { entry, thing: id, cell, traits: at_its_heaviest(world, id) })
  }
}

// The player is where a hunter is going, and a thing that's only flying past stops nobody.
fn was_in_the_way(world: World, id: Id) -> Bool {
  mind = world.traits(id).mind
  came_by = journal.latest(world.things[id].history.moved_by)
  has_just_come = came_by is some(entry) and world.journal.entries[entry].turn == world.turn
  mind != :yours and (mind == :hunting or not has_just_come)
}

// Returns a thing's properties, with the most that it has weighed since it came to its cell. Being
// made light may be why it could be moved.
fn at_its_heaviest(world: World, id: Id) -> Traits {
  var traits = world.traits(id)
  came_by = journal.latest(world.things[id].history.moved_by)
  for change in world.things[id].history.changes {
    is_since = journal.is_later(change.entry, came_by)
    if is_since and change.before.weight.rank > traits.weight.rank {
      traits.weight = change.before.weight
    }
  }

  traits
}
