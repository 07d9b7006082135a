// Finds what has cleared a monster's way, by putting things back and seeing how far it would get.
// That's all done on copies, so nothing here decides what happens.
import ./bodies
import ./departures { Clearing }
import ./grid { Cell }
import ./journal { EntryId }
import ./minds { Intent }
import ./world { Chase, Id, World }

// Even a slow monster has had a turn after this many.
const turns_to_react = 2

// Adds to a monster's motives the clearings that it needs, now that it's taking `route`. Each is
// only weighed once, since from further on it may seem needed just because the monster went that
// way.
pub fn weigh(world: World, id: Id, you: Id, route: [Cell], edit chase: Chase) {
  // A block that has gone left a breach, which `pursuit.step_causes` names without weighing it.
  news = world.clearings
    .filter(clearing => could_block(world, clearing, route, chase) and clearing.thing != id)
    .filter(clearing => world.things[clearing.thing].shape != :block)
    .map(clearing => clearing.entry)
    .filter(entry => not chase.weighed.has(entry))
  if news.is_empty() { return }

  for entry in needed(stage(world, id, news), id, you, chase) { chase.motives.push_unique(entry) }
  for entry in news { chase.weighed.push_unique(entry) }
}

fn is_recent(world: World, entry: EntryId) -> Bool {
  world.journal.entries[entry].turn >= world.turn - turns_to_react
}

// A hunter that has only just gone could have cut in ahead. One that was after the player long
// before this chase could be anywhere by now.
fn could_block(world: World, clearing: Clearing, way: [Cell], chase: Chase) -> Bool {
  if clearing.traits.mind != :hunting { return way.has(clearing.cell) }
  is_long_gone = world.things[clearing.thing].chase is not none
    and world.journal.entries[clearing.entry].turn < chase.began_at - minds.patience
  is_recent(world, clearing.entry) or (way.has(clearing.cell) and not is_long_gone)
}

// Returns the world without the other hunters, who are likely to move on. It also lacks what landed
// in bringing the `news` about, such as the rock that has just killed a rat.
fn stage(take world: World, id: Id, news: [EntryId]) -> World {
  deeds = news
    .flat_map(entry => world.journal.explain(entry))
    .map(link => link.entry)
    .filter(entry => is_recent(world, entry))
  for other in world.ids_where(thing => thing.place is :standing(_)) {
    mind = world.traits(other).mind
    has_landed = deeds.any(deed => world.things[other].history.moved_by.has(deed))
    if other != id and (mind == :hunting or (mind == :mindless and has_landed)) {
      world.remove(other)
    }
  }

  world
}

// Returns the clearings without which a monster wouldn't get as far. Like `blame.changes_between`,
// it supposes them undone one by one, the latest first.
fn needed(take world: World, id: Id, you: Id, chase: Chase) -> List<EntryId> {
  clearings = world.clearings.filter(
    clearing => clearing.thing != id
      and clearing.thing != you
      and not chase.weighed.has(clearing.entry)
  )
  var usual = trail(world, id, you), found = List<EntryId>()
  for _, clearing in reverse clearings {
    if world.body_at(clearing.cell) is some(other) and other != clearing.thing { continue }
    if could_block(world, clearing, usual, chase) {
      other_way = trail(put_back(world, clearing), id, you)
      if other_way.last() != usual.last() {
        found.push(clearing.entry)
        continue
      }

      usual = other_way
    } else if clearing.traits.mind == :hunting {
      continue
    }

    world = put_back(world, clearing)
  }

  found
}

fn put_back(take world: World, clearing: Clearing) -> World {
  world.put(clearing.thing, :standing(clearing.cell))
  world.things[clearing.thing].traits = clearing.traits
  world
}

// Lets the hunters move, with the player standing still, until none can without a blow. They spend
// no time on noticing. Returns the cells that one of them went through, and last the player's, if
// it has come within reach.
fn trail(take world: World, id: Id, you: Id) -> List<Cell> {
  hunters = world.ids_where(thing => thing.traits.mind == :hunting)
  var cells: List<Cell> = [world.last_cell(id)]
  var moved_at = world.turn

  // Shoving things about could send a hunter in circles.
  for _ in 0..grid.all_cells.size {
    for hunter in hunters {
      _ = minds.look_out(edit world, hunter, you)
      var intent = minds.choose(world, hunter, you) else continue
      if is_blow(world, hunter, intent) {
        if hunter == id and intent.route[0] == world.last_cell(you) {
          return cells + [intent.route[0]]
        }

        intent.direction = none
      } else if intent.direction is not none {
        if hunter == id { cells.push(intent.route[0]) }
        moved_at = world.turn
      }

      minds.carry_out(edit world, hunter, intent)
    }

    world.turn += 1
    if world.turn - moved_at > turns_to_react { break }
  }

  cells
}

fn is_blow(world: World, id: Id, intent: Intent) -> Bool {
  intent.direction is some(direction)
    and bodies.move_into(world, id, intent.route[0], direction) is some(:strike(_))
}
