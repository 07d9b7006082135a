// Floods, and what water does to heat and heat to water.
import ./blame
import ./blows
import ./departures
import ./grid { Cell, Direction }
import ./heat
import ./journal { EntryId }
import ./laws
import ./sight
import ./words
import ./world { Flood, Id, World, follows_from }

const cells_per_turn = 4

// Turns a thing into water.
pub fn melt(edit world: World, id: Id, clause: Str, causes: [EntryId?]) {
  claim follows_from(world, old world)

  source = world.cell(id) else return
  volume = laws.meltwater(world.traits(id))
  melted = blows.destroy(edit world, id, clause, causes)
  if volume > 0 and world.ground_at(source) is not none {
    spreads = "the meltwater spreads, enough for {volume.with_noun("cell", "cells")}"
    cause = world.log(spreads, :plain, [melted] + blame.changes_to(world, id, laws.meltwater))
    world.floods.push(Flood { source, volume, cause })
  }
}

pub fn flow(edit world: World) {
  claim follows_from(world, old world)

  for flood in replace(edit world.floods, []) {
    front = dry_edge(world, flood.source, min(flood.volume, cells_per_turn))
    for (cell, direction) in front { soak(edit world, cell, direction, flood.cause) }
    if 0 < front.size < flood.volume {
      world.floods.push(Flood { ..flood, volume: flood.volume - front.size })
    }
  }

  for id in world.ids_where(thing => heat.is_active(thing.traits)) {
    if world.traits(id).heat == :freezing {
      freeze_around(edit world, id)
    } else {
      quench(edit world, id)
    }
  }
}

// Returns the dry cells that water from `source` reaches first, and which way it flows into each.
fn dry_edge(world: World, source: Cell, count: Size) -> List<(Cell, Direction?)> {
  var edge = List<(Cell, Direction?)>()
  var reached = Set.of([source])
  var queue = Deque<(Cell, Direction?)>()
  queue.push_back((source, none))
  while edge.size < count and queue.pop_front() is some((cell, inflow)) {
    if world.tiles[cell.index()].wet_by is none {
      edge.push((cell, inflow))
      continue
    }

    for direction in Direction.all {
      next = cell.step(direction)
      if next.is_inside() and not holds_back(world, next, direction) and not reached.has(next) {
        reached.add(next)
        queue.push_back((next, direction))
      }
    }
  }

  edge
}

// A block holds water back, but the water still quenches it or sweeps it along, like anything else.
fn holds_back(world: World, cell: Cell, inflow: Direction) -> Bool {
  if not sight.is_block(world, cell) { return false }
  block = world.body_at(cell) else panic("a block is a body")
  tile = world.tiles[cell.index()]
  is_affected = laws.is_quenched(world.traits(block))
    or (laws.is_swept(world.traits(block)) and world.is_vacant(cell.step(inflow)))
  tile.ground is none or tile.wet_by is not none or not is_affected
}

// Water that reaches a cell with no ground drains away.
fn soak(edit world: World, cell: Cell, inflow: Direction?, cause: EntryId) {
  claim follows_from(world, old world)

  if world.ground_at(cell) is none { return }
  world.tiles[cell.index()].wet_by = cause
  id = world.body_at(cell) else return
  quench(edit world, id)

  to = cell.step(inflow else return)
  if laws.is_swept(world.traits(id)) and world.is_vacant(to) {
    clause = "the flood sweeps {words.name_with(world.things[id], :weight)} along"
    vacated_by = world.tiles[to.index()].vacated_by
    is_newly_cleared = journal.is_later(vacated_by, cause)
    causes = [cause]
      + blame.changes_to(world, id, laws.is_swept)
      + blame.presence(world, id)
      + [if is_newly_cleared { vacated_by } else { none }]
    entry = world.log(clause, :plain, causes)
    departures.force(edit world, id, :standing(to), entry)
    blows.settle(edit world, id)
  }
}

// Water puts out whatever lies in it, and a puddle boils away in doing so.
fn quench(edit world: World, id: Id) {
  claim follows_from(world, old world)

  cell = world.cell(id) else return
  tile = world.tiles[cell.index()]
  is_in_water = tile.has_water() and world.things[id].place is not :held(_)
  if not is_in_water or not laws.is_quenched(world.traits(id)) { return }

  clause = "the water quenches {words.name_with(world.things[id], :heat)}"
  causes =
    [tile.watered_by()] + blame.presence(world, id) + blame.changes_to(world, id, laws.is_quenched)
  entry = world.log(clause, :plain, causes)
  world.set_heat(id, :mild, entry)
  world.tiles[cell.index()].wet_by = none
}

fn freeze_around(edit world: World, id: Id) {
  claim follows_from(world, old world)

  center = world.cell(id) else return
  for cell in center.with_neighbors() {
    // New ice can break the ground, and so set off a blast.
    if world.is_gone(id) { return }
    tile = world.tiles[cell.index()]
    is_pool = tile.is_open_pool()
    if not is_pool and not (tile.wet_by is not none and tile.body is none) { continue }

    freezes = words.does_with(world.things[id], :heat, "freeze")
    clause = if is_pool { "{freezes} the pool" } else { "{freezes} a puddle into a lump" }
    is_uncovered = not is_pool and journal.is_later(tile.vacated_by, tile.wet_by)
    causes = blame.changes_to(world, id, thing => thing.heat == :freezing)
      + blame.presence(world, id)
      + [tile.watered_by(), if is_uncovered { tile.vacated_by } else { none }]
    entry = world.log(clause, :plain, causes)
    ice = if is_pool {
      world.add(:ice_sheet, :ground(cell))
    } else {
      world.add(:ice_lump, :standing(cell))
    }

    world.things[ice].history.moved_by = [entry]
    world.tiles[cell.index()].wet_by = none
    if world.body_at(cell) is some(above) { blows.settle(edit world, above) }
  }
}
