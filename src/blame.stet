// Finds the entries of the log that an event should name as its causes. Nothing here decides what
// happens.
import ./journal { EntryId }
import ./traits { Property, Traits }
import ./world { Id, World }

// Returns the changes to two things' properties without which a law would answer differently.
//
// It supposes them undone one by one, the latest first. So where either of two changes would have
// been enough, it names the earlier.
pub fn changes_between<R: Equal>(
  world: World,
  a: Id,
  b: Id,
  law: fn(Traits, Traits) -> R,
) -> List<EntryId?> {
  var supposed = [world.traits(a), world.traits(b)]
  var found = List<EntryId?>(), needed = List<(Id, Property)>()
  var entries = (world.things[a].history.changes + world.things[b].history.changes)
    .map(change => change.entry)
    .sorted()
  entries.dedup()
  for _, entry in reverse entries {
    var undone = supposed, touched = List<(Id, Property)>()
    for i, id in [a, b] {
      change =
        world.things[id].history.changes.first_where(change => change.entry == entry) else continue
      if needed.has((id, change.property)) { continue }
      var earlier = change.before
      traits.trade(change.property, edit undone[i], edit earlier)
      touched.push((id, change.property))
    }

    if law(undone[0], undone[1]) == law(supposed[0], supposed[1]) {
      supposed = undone
    } else {
      found.push(entry)
      needed.append(touched)
    }
  }

  found
}

// The same, for a law that reads one thing.
pub fn changes_to<R: Equal>(world: World, id: Id, law: fn(Traits) -> R) -> List<EntryId?> {
  changes_between(world, id, id, (thing, _) => law(thing))
}

// Returns the swap that put the player in this body, unless it's their own.
pub fn borrowing(world: World, id: Id) -> EntryId? {
  thing = world.things[id]
  is_borrowed = thing.traits.mind == :yours and thing.history.first_mind != :yours
  if is_borrowed { world.origin(id, :mind) } else { none }
}

// Returns what brought a thing to where it is. For a load, that includes what moved its holder.
pub fn presence(world: World, id: Id) -> List<EntryId?> {
  own = world.things[id].history.moved_by
  if world.things[id].place is :held(holder) {
    own + world.things[holder].history.moved_by
  } else {
    own
  }
}
