// What is where on one floor. Things move only through `put` and `remove`, which keep the tiles and
// each thing's own place in step.
import ./grid { Cell }
import ./things { Kind, Thing }

pub type Id = index of World.things

pub type Place =
  | ground(Cell)  // laid as a floor or a bridge
  | standing(Cell)
  | gone

pub data Tile { ground: Id? = none, body: Id? = none }

// A thing stays in `things` after it's gone, so that its id never comes to mean something else.
pub data World { things: List<Thing>, places: List<Place>, tiles: List<Tile> }

// Returns a floor with nothing on it, not even ground.
pub fn World.new() -> World {
  World { things: [], places: [], tiles: List.filled(grid.all_cells.size, Tile {}) }
}

pub fn World.add(edit self, kind: Kind, place: Place) -> Id {
  @things.push(Thing.new(kind))
  @places.push(:gone)
  id = Id.at(@things, @things.size - 1)
  @put(id, place)
  id
}

pub fn World.place(self, id: Id) -> Place { @places[Int(id)] }

pub fn World.cell(self, id: Id) -> Cell? {
  match @place(id) {
    :ground(cell) | :standing(cell) => cell
    :gone => none
  }
}

pub fn World.body_at(self, cell: Cell) -> Id? {
  if cell.is_inside() { @tiles[cell.index()].body } else { none }
}

pub fn World.ground_at(self, cell: Cell) -> Id? {
  if cell.is_inside() { @tiles[cell.index()].ground } else { none }
}

pub fn World.is_vacant(self, cell: Cell) -> Bool { cell.is_inside() and @body_at(cell) is none }

// Moves a thing to a place, which has to be free.
pub fn World.put(edit self, id: Id, place: Place) {
  @remove(id)
  displaced = match place {
    :ground(cell) => replace(edit @tiles[cell.index()].ground, id)
    :standing(cell) => replace(edit @tiles[cell.index()].body, id)
    :gone => none
  }

  if displaced is not none { panic("two things were put in one place") }
  @places[Int(id)] = place
}

pub fn World.remove(edit self, id: Id) {
  match @place(id) {
    :ground(cell) => @tiles[cell.index()].ground = none
    :standing(cell) => @tiles[cell.index()].body = none
    :gone => {}
  }

  @places[Int(id)] = :gone
}
