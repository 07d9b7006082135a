// Finds the entries of the log that an event should name as its causes. Nothing here decides what
// happens.
import ./journal { EntryId }
import ./traits { Property, Traits }
import ./world { Change, Id, World }

// The properties of the two things that a law reads, and what one entry of the log did to each.
type Pair = [Traits; 2]
type Changes = [Change?; 2]

// Returns the changes to two things' properties without which a law would answer differently.
//
// It supposes them undone one by one, the latest first. So where either of two changes would have
// been enough, it names the earlier.
pub fn changes_between<R: Equal>(
  world: World,
  a: Id,
  b: Id,
  law: fn(Traits, Traits) -> R,
) -> List<EntryId?> {
  actual: Pair = [world.traits(a), world.traits(b)]
  var supposed = actual
  var found = List<EntryId?>(), needed = List<(Id, Property)>()
  for _, entry in reverse entries_that_changed(world, a, b) {
    changes: Changes = [change_by(world, a, entry, needed), change_by(world, b, entry, needed)]
    undone = undo(supposed, changes)
    if answers_differ(undone, actual, law) or matters_from_upstairs(actual, changes, law) {
      found.push(entry)
      for i, id in [a, b] {
        if changes[i] is some(change) { needed.push((id, change.property)) }
      }
    } else {
      supposed = undone
    }
  }

  found
}

// A change from upstairs is also tried by itself, since undoing another may hide what it does.
fn matters_from_upstairs<R: Equal>(
  actual: Pair,
  changes: Changes,
  law: fn(Traits, Traits) -> R,
) -> Bool {
  changes.any(change => change?.is_from_upstairs == true)
    and answers_differ(undo(actual, changes), actual, law)
}

fn answers_differ<R: Equal>(one: Pair, other: Pair, law: fn(Traits, Traits) -> R) -> Bool {
  law(one[0], one[1]) != law(other[0], other[1])
}

// Returns them in order, once each.
fn entries_that_changed(world: World, a: Id, b: Id) -> List<EntryId> {
  var entries = (world.things[a].history.changes + world.things[b].history.changes)
    .filter_map(change => change.entry)
    .sorted()
  entries.dedup()
  entries
}

// Returns what an entry did to a thing, unless a later change to that property is `needed`.
fn change_by(world: World, id: Id, entry: EntryId, needed: [(Id, Property)]) -> Change? {
  change = try world.things[id].history.changes.first_where(change => change.entry == entry)
  if needed.has((id, change.property)) { none } else { change }
}

fn undo(take things: Pair, changes: Changes) -> Pair {
  for i, candidate in changes {
    change = candidate else continue
    var earlier = change.before
    traits.trade(change.property, edit things[i], edit earlier)
  }

  things
}

// The same, for a law that reads one thing.
pub fn changes_to<R: Equal>(world: World, id: Id, law: fn(Traits) -> R) -> List<EntryId?> {
  changes_between(world, id, id, (thing, _) => law(thing))
}

// Returns the swap that put the player in this body, unless it's their own.
pub fn borrowing(world: World, id: Id) -> EntryId? {
  thing = world.things[id]
  is_borrowed = thing.traits.mind == :yours and thing.history.first_mind != :yours
  if is_borrowed { world.origin(id, :mind) } else { none }
}

// Returns what brought a thing to where it is. For a load, that includes what moved its holder.
pub fn presence(world: World, id: Id) -> List<EntryId?> {
  own = world.things[id].history.moved_by
  if world.things[id].place is :held(holder) {
    own + world.things[holder].history.moved_by
  } else {
    own
  }
}
