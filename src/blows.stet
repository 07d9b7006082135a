// Blows, flight, falls and destruction. Any of these can set off the others, so a thing may be gone
// after any call.
import ./blame
import ./departures
import ./grid { Cell, Direction }
import ./heat
import ./journal { EntryId }
import ./laws { Force, Manner }
import ./traits { Traits }
import ./words
import ./world { Id, World, follows_from }

// Takes health from a thing, and returns the log entry. `ending` is what the thing does if that
// destroys it, such as "shatter".
pub fn wound(
  edit world: World,
  id: Id,
  amount: Size,
  clause: Str,
  ending: Str,
  causes: [EntryId?],
) -> EntryId {
  claim follows_from(world, old world)

  entry = world.log("{clause} for {amount}", :harm, causes)
  edit thing = world.things[id]
  thing.health -= min(amount, thing.health)
  thing.history.wounds.push(entry)
  if thing.health == 0 {
    var wounds = List<EntryId?>()
    for _, earlier in reverse thing.history.wounds { wounds.push(earlier) }
    break_up(edit world, id, words.does(thing, ending), wounds)
  }

  entry
}

// Ends a thing that has been broken, by its wounds or by a load. `clause` says how, though what's
// explosive explodes instead.
fn break_up(edit world: World, id: Id, clause: Str, causes: [EntryId?]) {
  claim follows_from(world, old world)

  if not laws.explodes_when_broken(world.traits(id)) {
    _ = destroy(edit world, id, clause, causes)
    return
  }

  // Ground gives way with health to spare, so there's no wound for the blast to lead back to.
  is_wounded = world.things[id].health == 0
  broken_by: List<EntryId?> = if is_wounded {
    causes.list()
  } else {
    [world.log(clause, :harm, causes)]
  }

  heat.explode(edit world, id, broken_by + blame.changes_to(world, id, laws.explodes_when_broken))
}

// Takes a thing out of the world. What it held drops, and what stood on it falls.
pub fn destroy(edit world: World, id: Id, clause: Str, causes: [EntryId?]) -> EntryId {
  claim follows_from(world, old world)

  // A player who dies in a borrowed body also died of borrowing it.
  entry = world.log(clause, :ruin, causes + [blame.borrowing(world, id)])
  place = world.things[id].place
  world.things[id].history.ended_at = world.cell(id)
  departures.force(edit world, id, :gone, entry)
  world.things[id].history.ended_by = entry
  match place {
    :ground(cell) => {
      world.tiles[cell.index()].opened_by = entry
      world.tiles[cell.index()].wet_by = none
      if world.body_at(cell) is some(above) { settle(edit world, above) }
    }
    :standing(cell) => if world.things[id].holding is some(load) {
      departures.force(edit world, load, :standing(cell), entry)
      settle(edit world, load)
    }
    :held(_) | :gone => {}
  }

  entry
}

// Returns whether a thing would stay in a cell, supposing that any ground there held.
pub fn has_footing(world: World, id: Id, cell: Cell) -> Bool {
  world.tiles[cell.index()].is_footing_for(world.traits(id))
}

pub fn is_supported(world: World, id: Id, cell: Cell) -> Bool {
  ground = world.ground_at(cell) else return has_footing(world, id, cell)
  laws.bears(world.traits(ground), world.traits(id))
}

// Returns what made a cell unable to hold a thing up.
pub fn support_causes(world: World, id: Id, cell: Cell) -> List<EntryId?> {
  tile = world.tiles[cell.index()]
  ground = tile.ground
    else return [tile.opened_by] + blame.changes_to(world, id, thing => tile.is_footing_for(thing))
  blame.changes_between(world, ground, id, laws.bears) + blame.presence(world, ground)
}

// Lets a thing's weight act on what's under it.
pub fn settle(edit world: World, id: Id) {
  claim follows_from(world, old world)

  cell = world.standing_cell(id) else return
  if is_supported(world, id, cell) { return }

  tile = world.tiles[cell.index()]
  causes = support_causes(world, id, cell) + blame.presence(world, id)
  if tile.ground is some(ground) {
    gives_way = words.does_with(world.things[ground], :brittleness, "give way")
    clause = "{gives_way} under {words.name_with(world.things[id], :weight)}"
    break_up(edit world, ground, clause, causes)
  } else {
    fate = if tile.depths == :pool { "sink in the pool" } else { "fall into the chasm" }
    _ = destroy(edit world, id, words.does_with(world.things[id], :weight, fate), causes)
  }
}

// Returns what a thing does when blows destroy it.
fn breaking(world: World, id: Id) -> Str {
  from constants

  traits = world.traits(id)
  if traits.brittleness is :brittle | :fragile { return "shatter" }
  if traits.mind == :mindless { "break apart" } else { "die" }
}

// Returns whether a force would damage or move a thing, if it had these properties.
pub fn is_affected(world: World, id: Id, traits: Traits, force: Force) -> Bool {
  laws.damage(traits, force, world.things[id].health) > 0
    or (world.standing_cell(id) is not none and laws.is_knocked_back(traits, force))
}

// The dealer of a blast is what exploded.
pub data Blow { dealer: Id, manner: Manner }

fn Blow.force(self, world: World) -> Force { laws.force_of(@manner, world.traits(@dealer)) }

// Applies a blow to a thing, and returns the log entry. `attack` starts that entry, as in "the
// rock (light) hits".
pub fn hit(
  edit world: World,
  target: Id,
  blow: Blow,
  direction: Direction?,
  attack: Str,
  causes: [EntryId?],
) -> EntryId {
  claim follows_from(world, old world)

  (traits, health) = (world.traits(target), world.things[target].health)
  amount = laws.damage(traits, blow.force(world), health)
  is_chilled = traits.heat == :freezing
  state = if is_chilled { "{traits.brittleness.name}, freezing" } else { traits.brittleness.name }
  clause = "{attack} {words.name(world.things[target])} ({state})"
  changes = blame.changes_between(
    world,
    blow.dealer,
    target,
    (dealer, struck) => laws.damage(struck, laws.force_of(blow.manner, dealer), health),
  )
  reasons = causes + changes + blame.presence(world, target)
  entry = if amount == 0 {
    world.log("{clause} harmlessly", :plain, reasons)
  } else {
    wound(edit world, target, amount, clause, breaking(world, target), reasons)
  }

  if direction is some(away) { knock_back(edit world, target, blow, away, entry) }
  entry
}

fn knock_back(edit world: World, id: Id, blow: Blow, direction: Direction, cause: EntryId) {
  claim follows_from(world, old world)

  from = world.standing_cell(id) else return
  distance = laws.knock_distance(world.traits(id), blow.force(world))
  if distance == 0 { return }

  // A change that only adds distance makes no difference once something is in the way.
  line = from.ray(direction, grid.columns)
  room = line.find_where(cell => not world.is_vacant(cell)).map(at => at + 1) else max(line.size, 1)
  changes = blame.changes_between(
    world,
    blow.dealer,
    id,
    (dealer, struck) => min(laws.knock_distance(struck, laws.force_of(blow.manner, dealer)), room),
  )
  clause = words.does_with(world.things[id], :weight, "are knocked back")
  entry = world.log(clause, :plain, [cause] + changes)
  fly(edit world, id, line.first_items(distance), :by_hand, entry)
}

// One thing strikes another. Each feels the other's heat, and the dealer feels the recoil.
pub fn strike(edit world: World, dealer: Id, target: Id, manner: Manner, causes: [EntryId?]) {
  claim follows_from(world, old world)

  from = world.cell(dealer) else return
  to = world.cell(target) else return
  attack = words.does_with(world.things[dealer], :weight, "hit")
  entry = hit(edit world, target, Blow { dealer, manner }, from.toward(to), attack, causes)

  for (giver, taker) in [(dealer, target), (target, dealer)] {
    if world.is_gone(giver) { continue }
    heat.expose(edit world, taker, :touch(giver), entry)
  }

  if world.is_gone(dealer) { return }
  recoil = Blow { dealer, manner: :rebound }
  if laws.damage(world.traits(dealer), recoil.force(world), world.things[dealer].health) > 0 {
    _ = hit(edit world, dealer, recoil, none, "the impact jars", [entry])
  }
}

// Sends a thing along a path until it strikes something. It only falls once it has stopped.
pub fn fly(edit world: World, id: Id, path: [Cell], manner: Manner, cause: EntryId) {
  claim follows_from(world, old world)

  for cell in path {
    if world.body_at(cell) is some(obstacle) {
      strike(edit world, id, obstacle, manner, [cause])
      break
    }

    departures.force(edit world, id, :standing(cell), cause)
    if not world.flashes.has(cell) { world.flashes[cell] = :flight }
  }

  settle(edit world, id)
}
