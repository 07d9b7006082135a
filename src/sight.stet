// What can be seen from where. Sight has no range, and only an opaque block stops it.
import ./blame
import ./grid { Cell }
import ./journal { EntryId }
import ./world { Id, World }

pub fn is_block(world: World, cell: Cell) -> Bool {
  world.body_at(cell) is some(id) and world.things[id].shape == :block
}

fn stops_sight(world: World, cell: Cell) -> Bool {
  world.body_at(cell) is some(id)
    and world.things[id].shape == :block
    and world.traits(id).clarity == :opaque
}

// A line that passes midway between two cells may go through either, so this tries both. Returns
// a line on which no cell before the last is in the way.
pub fn open_line(from: Cell, to: Cell, is_in_the_way: fn(Cell) -> Bool) -> List<Cell>? {
  for rounds_up in [true, false] {
    line = from.line_to(to, rounds_up)
    if not line.any(cell => cell != to and is_in_the_way(cell)) { return line }
  }

  none
}

// A wall is in sight if the cell in front of it is. Otherwise it would hide the rest of itself from
// anyone who stood next to it.
fn has_view(from: Cell, to: Cell, is_opaque: readonly fn(Cell) -> Bool) -> Bool {
  if open_line(from, to, is_opaque) is not none { return true }
  if not is_opaque(to) { return false }

  fronts = [
    Cell { ..to, x: to.x + (from.x - to.x).sign() },
    Cell { ..to, y: to.y + (from.y - to.y).sign() },
  ]
  fronts.any(front => not is_opaque(front) and open_line(from, front, is_opaque) is not none)
}

pub fn can_see(world: World, from: Cell, to: Cell) -> Bool {
  has_view(from, to, cell => stops_sight(world, cell))
}

// Returns the entries that opened a view, which has to be open now. Like `blame.changes_between`,
// it supposes the windows shut one by one, the latest first.
pub fn view_causes(world: World, from: Cell, to: Cell) -> List<EntryId?> {
  var windows = List<(EntryId, Cell)>()
  for y in min(from.y, to.y)..=max(from.y, to.y) {
    for x in min(from.x, to.x)..=max(from.x, to.x) {
      cell = Cell { x, y }
      if cell != from and cell != to and world.window_cause(cell) is some(entry) {
        windows.push((entry, cell))
      }
    }
  }

  var shut = List<Cell>(), found = List<EntryId?>()
  for (entry, window) in windows.sorted_by(((entry, _)) => -entry) {
    if has_view(from, to, cell => cell == window or shut.has(cell) or stops_sight(world, cell)) {
      shut.push(window)
    } else {
      found.push(entry)
    }
  }

  // A wall's face is seen from further along it than its cell would be without it.
  if world.body_at(to) is some(wall)
      and open_line(from, to, cell => shut.has(cell) or stops_sight(world, cell)) is none {
    found.append([world.origin(wall, :clarity)] + blame.presence(world, wall))
  }

  found
}

// A viewer that's been destroyed sees from where that happened, so the player can look over a
// death.
pub fn can_see_thing(world: World, viewer: Id, id: Id) -> Bool {
  world.cell(id) is some(to) and can_see(world, world.last_cell(viewer), to)
}

// Returns the path of a throw, which goes around what's in the way if it can.
pub fn throw_path(world: World, from: Cell, to: Cell) -> List<Cell> {
  open_line(from, to, cell => world.body_at(cell) is not none) else from.line_to(to, true)
}
