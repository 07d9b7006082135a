// The bare shape of a floor: six rooms in a chain, each with one passage to the next.
import random { Rng }
import ./grid { Cell, Direction }
import ./world { World }

// Every room is entered at least this far from its exit wall, which leaves space for an obstacle
// across the whole room.
pub const near_side = 4

const wall_thickness = 3

pub data Span { start: Int, size: Int }

// A room's cells are found by how far they're `back` from the wall with the exit, and by which
// `lane` along that wall they're in. So a puzzle is laid out the same way whichever way its room
// faces.
pub data Room { xs: Span, ys: Span, facing: Direction, exit_lane: Int = 0, entrance: Cell }

pub fn Room.length(self) -> Int {
  if @facing.dx == 0 { @ys.size } else { @xs.size }
}

pub fn Room.breadth(self) -> Int {
  if @facing.dx == 0 { @xs.size } else { @ys.size }
}

pub fn Room.at(self, back: Int, lane: Int) -> Cell {
  match @facing {
    :north => Cell { x: @xs.start + lane, y: @ys.start + back }
    :south => Cell { x: @xs.start + lane, y: @ys.start + @ys.size - 1 - back }
    :west => Cell { x: @xs.start + back, y: @ys.start + lane }
    :east => Cell { x: @xs.start + @xs.size - 1 - back, y: @ys.start + lane }
  }
}

// Returns the first cell of the passage out.
pub fn Room.doorway(self) -> Cell { @at(-1, @exit_lane) }

// Returns the cells from `first_back` to `last_back`, inclusive, that the room has.
pub fn Room.band(self, first_back: Int, last_back: Int = grid.columns) -> List<Cell> {
  var cells = List<Cell>()
  for back in first_back..min(last_back + 1, @length()) {
    for lane in 0..@breadth() { cells.push(@at(back, lane)) }
  }

  cells
}

// The ways to visit a grid of three by two rooms, apart from their mirror images.
const tours: [[(Int, Int); 6]; 4] = [
  [(0, 0), (1, 0), (2, 0), (2, 1), (1, 1), (0, 1)],
  [(0, 0), (0, 1), (1, 1), (1, 0), (2, 0), (2, 1)],
  [(0, 0), (0, 1), (1, 1), (2, 1), (2, 0), (1, 0)],
  [(1, 0), (2, 0), (2, 1), (1, 1), (0, 1), (0, 0)],
]

// Returns the rooms in the order that they're visited.
pub fn plan_rooms(edit rng: Rng) -> List<Room> {
  (first, second) = (rng.between(9, 12), rng.between(10, 11))
  columns = spans([first, second, grid.columns - 2 - 2 * wall_thickness - first - second])
  rows = spans([7, 7])
  (flips_x, flips_y) = (rng.chance(0.5), rng.chance(0.5))
  slots = tours[rng.below(tours.size)].map(((x, y)) => Cell {
    x: if flips_x { 2 - x } else { x },
    y: if flips_y { 1 - y } else { y },
  })

  var rooms = List<Room>()
  for i, slot in slots {
    // The last room has no exit, and faces the way that it's entered.
    from = min(i, slots.size - 2)
    facing = slots[from].toward(slots[from + 1]) else panic("a tour never stands still")
    var room = Room { xs: columns[slot.x], ys: rows[slot.y], facing, entrance: slot }
    room.entrance = room.at(room.length() - 2, room.breadth() / 2)
    room.exit_lane = room.breadth() / 2
    if i > 0 { connect(edit rooms[i - 1], edit room, edit rng) }
    rooms.push(room)
  }

  rooms
}

fn spans(sizes: [Int]) -> List<Span> {
  List.filled_by(sizes.size, i => Span {
    start: 1 + sizes[..i].sum() + i * wall_thickness,
    size: sizes[i],
  })
}

fn connect(edit from: Room, edit to: Room, edit rng: Rng) {
  entrances = to.band(near_side)
  var lanes = List<Int>()
  for lane in 1..from.breadth() - 1 {
    if entrances.has(from.at(-1 - wall_thickness, lane)) { lanes.push(lane) }
  }

  from.exit_lane = rng.choice(lanes) else panic("every room is longer than its near side")
  to.entrance = from.at(-1 - wall_thickness, from.exit_lane)
}

// Returns a floor of flagstones, with walls wherever there's no room or passage.
pub fn carve(rooms: [Room]) -> World {
  var open = Set<Cell>(), carved = World.new()
  for i, room in rooms {
    open.extend(room.band(0))
    if i < rooms.size - 1 {
      open.extend(room.at(0, room.exit_lane).ray(room.facing, wall_thickness))
    }
  }

  for cell in grid.all_cells {
    _ = carved.add(:flagstone, :ground(cell))
    if not open.has(cell) { _ = carved.add(:wall, :standing(cell)) }
  }

  carved
}

test "each doorway is the only way on from its room" (seed: Int) {
  var rng = random.new(seed)
  rooms = plan_rooms(edit rng)
  carved = carve(rooms)
  (start, end) = (rooms[0].entrance, rooms[rooms.size - 1].entrance)
  expect start.first_step(cell => cell == end, cell => carved.is_vacant(cell)) is not none
  for room in rooms[..rooms.size - 1] {
    expect room.band(near_side).has(room.entrance)
    expect start.first_step(
      cell => cell == end,
      cell => carved.is_vacant(cell) and cell != room.doorway(),
    ) is none
  }
}
