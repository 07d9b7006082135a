// What can be seen from where. Sight has no range, and only an opaque block stops it.
import ./grid { Cell }
import ./world { Id, World }

pub fn is_block(world: World, cell: Cell) -> Bool {
  world.body_at(cell) is some(id) and world.things[id].shape == :block
}

fn stops_sight(world: World, cell: Cell) -> Bool {
  world.body_at(cell) is some(id)
    and world.things[id].shape == :block
    and world.traits(id).clarity == :opaque
}

// A line that passes midway between two cells may go through either, so this tries both. Returns
// a line on which no cell before the last is in the way.
pub fn open_line(from: Cell, to: Cell, is_in_the_way: fn(Cell) -> Bool) -> List<Cell>? {
  for rounds_up in [true, false] {
    line = from.line_to(to, rounds_up)
    if not line.any(cell => cell != to and is_in_the_way(cell)) { return line }
  }

  none
}

fn has_view(world: World, from: Cell, to: Cell) -> Bool {
  open_line(from, to, cell => stops_sight(world, cell)) is not none
}

// A wall is in sight if the cell in front of it is. Otherwise it would hide the rest of itself from
// anyone who stood next to it.
pub fn can_see(world: World, from: Cell, to: Cell) -> Bool {
  if has_view(world, from, to) { return true }
  if not stops_sight(world, to) { return false }

  fronts = [
    Cell { ..to, x: to.x + (from.x - to.x).sign() },
    Cell { ..to, y: to.y + (from.y - to.y).sign() },
  ]
  fronts.any(front => not stops_sight(world, front) and has_view(world, from, front))
}

pub fn can_see_thing(world: World, viewer: Id, id: Id) -> Bool {
  world.cell(viewer) is some(from) and world.cell(id) is some(to) and can_see(world, from, to)
}

// Returns the path of a throw, which goes around what's in the way if it can.
pub fn throw_path(world: World, from: Cell, to: Cell) -> List<Cell> {
  open_line(from, to, cell => world.body_at(cell) is not none) else from.line_to(to, true)
}
