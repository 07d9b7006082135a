// What is where on one floor. Things move only through `put` and `remove`, which keep the tiles and
// each thing's own place in step. Once play has begun, they're moved by departures.stet, which also
// records why.
import ./departures { Clearing }
import ./grid { Cell }
import ./journal { EntryId, Journal, Tone }
import ./kinds { Kind, Shape }
import ./laws
import ./traits { Heat, Mind, Property, Traits }
import ./words

pub type Id = index of World.things

pub type Place =
  | ground(Cell)  // laid as a floor or a bridge
  | standing(Cell)
  | held(Id)
  | gone

pub data Thing {
  kind: Kind,
  traits: Traits,
  shape: Shape,
  health: Size,
  place: Place = :gone,
  holding: Id? = none,
  chase: Box<Chase>? = none,  // boxed, since every turn scans all things and few are monsters
  history: History,
}

// Where and when a monster last saw the player. `motives` has the entry in which it first did, and
// those that have opened its way since. `weighed` has the clearings that have been considered.
pub data Chase {
  goal: Cell,
  began_at: Size,
  seen_at: Size,
  motives: List<EntryId?>,
  weighed: List<EntryId> = [],
  stall: Stall? = none,
}

// A turn in which a monster could do nothing: how long the log was, the way that it wanted to go,
// and what stood in the next cell and beyond it, if anything was in its way.
pub data Stall { logged: Size, goal: Cell, route: List<Cell>, ahead: List<(Cell, Id?)> }

// The log entries that made a thing what it is now. They become the causes of what happens next.
pub data History {
  first_mind: Mind,
  changes: List<Change> = [],      // the oldest first
  moved_by: List<EntryId?> = [],   // what brought it to where it is, or made it there
  distracted_by: EntryId? = none,  // a swap of minds that ended its chase
  wounds: List<EntryId> = [],
  ended_by: EntryId? = none,
  ended_at: Cell? = none,
}

// A change to one property of a thing, and what the thing was like before it. Only one from
// upstairs can lack an entry, if it was changed back there. That still marks the thing, but causes
// nothing.
pub data Change {
  entry: EntryId?,
  property: Property,
  before: Traits,
  is_from_upstairs: Bool = false,
}

// What lies under a cell's ground, and is open where there is none.
pub type Depths = chasm | pool

pub data Tile {
  depths: Depths = :chasm,
  ground: Id? = none,
  body: Id? = none,
  opened_by: EntryId? = none,    // what destroyed the ground
  vacated_by: EntryId? = none,   // what took away the last body
  breached_by: EntryId? = none,  // what took away the last block
  unveiled_by: EntryId? = none,  // what let sight through, where a block has since left
  wet_by: EntryId? = none,       // what left a puddle on the ground
}

pub fn Tile.is_open_pool(self) -> Bool { @depths == :pool and @ground is none }

pub fn Tile.has_water(self) -> Bool { @wet_by is not none or @is_open_pool() }

pub fn Tile.watered_by(self) -> EntryId? {
  if @is_open_pool() { @opened_by } else { @wet_by }
}

pub fn Tile.is_footing_for(self, thing: Traits) -> Bool {
  @ground is not none
    or laws.floats_in_air(thing)
    or (@depths == :pool and laws.floats_in_water(thing))
}

// Water that has yet to spread. `volume` is how many more cells it can cover.
pub data Flood { source: Cell, volume: Size, cause: EntryId }

// A trace that the latest action left on a cell. It's only for show.
pub type Flash = flight | blast | spell

// A thing stays in `things` after it's gone, so that its id never comes to mean something else. No
// law reads `pinned`, which is for the scout and for checking the oldest saves.
pub data World {
  things: List<Thing>,
  tiles: List<Tile>,
  floods: List<Flood> = [],
  clearings: List<Clearing> = [],  // the oldest first
  pinned: List<Id> = [],  // whatever has ever had a load that it could neither lift nor drop
  flashes: Map<Cell, Flash> = Map(),
  journal: Journal,
  turn: Size = 0,
  is_rehearsal: Bool = false,  // nobody will read this log, so clearings aren't worth weighing
}

// All that the laws may do to a world, short of the spell.
pub spec fn follows_from(now: World, before: World) -> Bool {
  (first_new, logged) = (before.journal.entries.size, now.journal.entries.size)
  logged >= first_new
    and now.things.size >= before.things.size
    and every at in 0..before.things.size {
      keeps_properties(now.things[at].traits, before.things[at].traits, logged > first_new)
        and is_accounted_for(now.things[at], before.things[at], first_new, logged)
    }
}

// Fire and water change heat, though not in silence. Nothing but the spell changes the rest.
pub spec fn keeps_properties(now: Traits, was: Traits, has_news: Bool) -> Bool {
  now == Traits { ..was, heat: if has_news { now.heat } else { was.heat } }
}

// Whatever is hurt or lost has an entry for that, among those from `first_new` up to `logged`.
pub spec fn is_accounted_for(now: Thing, was: Thing, first_new: Int, logged: Int) -> Bool {
  is_unhurt = now.health == was.health and now.history.wounds == was.history.wounds
  is_kept =
    now.history.ended_by == was.history.ended_by and (now.place is not :gone or was.place is :gone)
  (is_unhurt or (now.history.wounds.last() is some(wound) and first_new <= wound < logged))
    and (is_kept or (now.history.ended_by is some(end) and first_new <= end < logged))
}

// Returns a floor with nothing on it, not even ground.
pub fn World.new() -> World {
  World { things: [], tiles: List.filled(grid.all_cells.size, Tile {}), journal: Journal.new() }
}

pub fn World.add(edit self, kind: Kind, place: Place) -> Id {
  history = History { first_mind: kind.traits().mind }
  @things.push(Thing {
    kind,
    traits: kind.traits(),
    shape: kind.shape,
    health: kind.health,
    history,
  })

  id = Id.at(@things, @things.size - 1)
  @put(id, place)
  id
}

pub fn World.log(edit self, clause: Str, tone: Tone, causes: [EntryId?]) -> EntryId {
  @journal.add(@turn, words.sentence(clause), tone, causes)
}

// Returns the entry that gave a thing its value of a property, or none if it was made so.
pub fn World.origin(self, id: Id, property: Property) -> EntryId? {
  @things[id].history.changes.last_where(change => change.property == property)?.entry
}

// Returns whether a property of a thing has ever been changed, on this floor or above it.
pub fn World.has_changed(self, id: Id, property: Property) -> Bool {
  @things[id].history.changes.any(change => change.property == property)
}

// Returns whether any of them has.
pub fn World.is_marked(self, id: Id) -> Bool { not @things[id].history.changes.is_empty() }

pub fn World.record(edit self, id: Id, change: Change) { @things[id].history.changes.push(change) }

// Only the latest change from each heat is kept, so the list stays short even for a thing that's
// lit and quenched on every turn.
pub fn World.set_heat(edit self, id: Id, heat: Heat, entry: EntryId) {
  before = @traits(id)
  @things[id].history.changes.retain(
    earlier => earlier.property != :heat or earlier.before.heat != before.heat
  )
  @record(id, Change { entry, property: :heat, before })
  @things[id].traits.heat = heat
}

pub fn World.traits(self, id: Id) -> Traits { @things[id].traits }

pub fn World.is_gone(self, id: Id) -> Bool { @things[id].place is :gone }

pub fn World.cell(self, id: Id) -> Cell? {
  match @things[id].place {
    :ground(cell) | :standing(cell) => cell
    :held(holder) => @standing_cell(holder)
    :gone => none
  }
}

// Returns where a thing is, or where it was destroyed.
pub fn World.last_cell(self, id: Id) -> Cell {
  @cell(id) else @things[id].history.ended_at else panic("it was never on the floor")
}

pub fn World.standing_cell(self, id: Id) -> Cell? {
  if @things[id].place is :standing(cell) { cell } else { none }
}

pub fn World.body_at(self, cell: Cell) -> Id? {
  if cell.is_inside() { @tiles[cell.index()].body } else { none }
}

pub fn World.ground_at(self, cell: Cell) -> Id? {
  if cell.is_inside() { @tiles[cell.index()].ground } else { none }
}

// Returns what's in a cell: the body, what that holds, and the ground.
pub fn World.things_at(self, cell: Cell) -> List<Id> {
  body = @body_at(cell)
  held = if body is some(id) { @things[id].holding } else { none }
  [body, held, @ground_at(cell)].filter_map(id => id)
}

// Leaves out things that are gone.
pub fn World.ids_where(self, matches: fn(Thing) -> Bool) -> List<Id> {
  var found = List<Id>()
  for id: Id, thing in @things {
    if matches(thing) and thing.place is not :gone { found.push(id) }
  }

  found
}

pub fn World.is_vacant(self, cell: Cell) -> Bool { cell.is_inside() and @body_at(cell) is none }

// Moves a thing to a place, which has to be free.
pub fn World.put(edit self, id: Id, place: Place) {
  @remove(id)
  displaced = match place {
    :ground(cell) => replace(edit @tiles[cell.index()].ground, id)
    :standing(cell) => replace(edit @tiles[cell.index()].body, id)
    :held(holder) => replace(edit @things[holder].holding, id)
    :gone => none
  }

  if displaced is not none { panic("two things were put in one place") }
  @things[id].place = place
}

// Returns the entry that let sight through a cell, if a block there used to stop it.
pub fn World.window_cause(self, cell: Cell) -> EntryId? {
  unveiled_by = @tiles[cell.index()].unveiled_by
  body = @body_at(cell) else return unveiled_by
  if @things[body].shape != :block { return unveiled_by }
  if @traits(body).clarity == :opaque { return none }
  journal.latest([@origin(body, :clarity), unveiled_by])
}

pub fn World.remove(edit self, id: Id) {
  match @things[id].place {
    :ground(cell) => @tiles[cell.index()].ground = none
    :standing(cell) => @tiles[cell.index()].body = none
    :held(holder) => @things[holder].holding = none
    :gone => {}
  }

  @things[id].place = :gone
}
