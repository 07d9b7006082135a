// Finds the entries of the log that an event should name as its causes. Nothing here decides what
// happens.
import ./journal { EntryId }
import ./traits { Property, Traits }
import ./world { Change, Id, World }

// Returns the changes to two things' properties without which a law would answer differently.
//
// It supposes them undone one by one, the latest first. So where either of two changes would have
// been enough, it names the earlier. A change from upstairs is also tried by itself, since undoing
// another may hide what it does.
pub fn changes_between<R: Equal>(
  world: World,
  a: Id,
  b: Id,
  law: fn(Traits, Traits) -> R,
) -> List<EntryId?> {
  actual = [world.traits(a), world.traits(b)]
  var supposed = actual
  var found = List<EntryId?>(), needed = List<(Id, Property)>()
  var entries = (world.things[a].history.changes + world.things[b].history.changes)
    .map(change => change.entry)
    .sorted()
  entries.dedup()
  for _, entry in reverse entries {
    var undone = supposed, alone = copy actual, touched = List<(Id, Property)>()
    for i, id in [a, b] {
      change =
        world.things[id].history.changes.first_where(change => change.entry == entry) else continue
      if needed.has((id, change.property)) { continue }
      undone[i] = undo(undone[i], change)
      if change.is_from_upstairs { alone[i] = undo(alone[i], change) }
      touched.push((id, change.property))
    }

    answer = law(actual[0], actual[1])
    if law(undone[0], undone[1]) == answer
        and (alone == actual or law(alone[0], alone[1]) == answer) {
      supposed = undone
    } else {
      found.push(entry)
      needed.append(touched)
    }
  }

  found
}

fn undo(take thing: Traits, change: Change) -> Traits {
  var earlier = change.before
  traits.trade(change.property, edit thing, edit earlier)
  thing
}

// The same, for a law that reads one thing.
pub fn changes_to<R: Equal>(world: World, id: Id, law: fn(Traits) -> R) -> List<EntryId?> {
  changes_between(world, id, id, (thing, _) => law(thing))
}

// Returns the swap that put the player in this body, unless it's their own.
pub fn borrowing(world: World, id: Id) -> EntryId? {
  thing = world.things[id]
  is_borrowed = thing.traits.mind == :yours and thing.history.first_mind != :yours
  if is_borrowed { world.origin(id, :mind) } else { none }
}

// Returns what brought a thing to where it is. For a load, that includes what moved its holder.
pub fn presence(world: World, id: Id) -> List<EntryId?> {
  own = world.things[id].history.moved_by
  if world.things[id].place is :held(holder) {
    own + world.things[holder].history.moved_by
  } else {
    own
  }
}
