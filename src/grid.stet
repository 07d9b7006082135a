// Cells and directions. Every floor is the same size, which fits a terminal of 80 by 24.

pub const columns = 40
pub const rows = 19

pub data Cell { x: Int, y: Int }

pub table Direction | dx: Int | dy: Int {
  north             | 0       | -1
  east              | 1       | 0
  south             | 0       | 1
  west              | -1      | 0
}

pub fn Cell.is_inside(self) -> Bool { 0 <= @x < columns and 0 <= @y < rows }

// Returns the cell's position in a list that has an item for each cell, row by row.
pub fn Cell.index(self) -> Size {
  require @is_inside()

  @y * columns + @x
}

pub fn Cell.step(self, direction: Direction, count: Int = 1) -> Cell {
  Cell { x: @x + direction.dx * count, y: @y + direction.dy * count }
}

// Returns this cell and those that share a side with it, as far as the floor goes.
pub fn Cell.with_neighbors(self) -> List<Cell> {
  ([self] + Direction.all.map(direction => @step(direction))).filter(cell => cell.is_inside())
}

// Returns the `count` cells that come after this one in a direction, as far as the floor goes.
pub fn Cell.ray(self, direction: Direction, count: Int) -> List<Cell> {
  List.filled_by(max(count, 0), i => @step(direction, i + 1)).filter(cell => cell.is_inside())
}

// Returns the direction that leads most nearly to another cell, or none if it's this one.
pub fn Cell.toward(self, other: Cell) -> Direction? {
  (dx, dy) = (other.x - @x, other.y - @y)
  if dx == 0 and dy == 0 { return none }
  if dx.abs() >= dy.abs() {
    return if dx > 0 { :east } else { :west }
  }

  if dy > 0 { :south } else { :north }
}

// Returns the distance with a diagonal counted as one step.
pub fn Cell.distance(self, other: Cell) -> Int { max((other.x - @x).abs(), (other.y - @y).abs()) }

// Returns the cells on the straight line to another, without this one. `rounds_up` says which way
// to go where the line passes midway between two.
pub fn Cell.line_to(self, other: Cell, rounds_up: Bool) -> List<Cell> {
  steps = @distance(other)
  half = if rounds_up { steps } else { steps - 1 }
  List.filled_by(steps, i => Cell {
    x: @x + (2 * (other.x - @x) * (i + 1) + half).floor_div(2 * steps),
    y: @y + (2 * (other.y - @y) * (i + 1) + half).floor_div(2 * steps),
  })
}

// Returns the cells of a shortest walk to another cell that's a goal, without this one. Every cell
// on the way has to be open, and so does the goal.
pub fn Cell.route(self, is_goal: fn(Cell) -> Bool, is_open: fn(Cell) -> Bool) -> List<Cell>? {
  var entered_by: [Direction?; columns * rows] = [none; columns * rows], queue = Deque<Cell>()
  queue.push_back(self)
  while queue.pop_front() is some(cell) {
    for direction in Direction.all {
      next = cell.step(direction)
      if not next.is_inside() or entered_by[next.index()] is not none or next == self { continue }
      entered_by[next.index()] = direction
      if not is_open(next) { continue }
      if is_goal(next) { return trail_to(next, entered_by) }
      queue.push_back(next)
    }
  }

  none
}

fn trail_to(end: Cell, entered_by: [Direction?]) -> List<Cell> {
  var trail = List<Cell>(), cell = end
  while entered_by[cell.index()] is some(direction) {
    trail.push(cell)
    cell = cell.step(direction, -1)
  }

  trail.reversed()
}

// Returns the first step of that walk.
pub fn Cell.first_step(self, is_goal: fn(Cell) -> Bool, is_open: fn(Cell) -> Bool) -> Direction? {
  @toward((try @route(is_goal, is_open))[0])
}

pub const all_cells: List<Cell> =
  List.filled_by(columns * rows, i => Cell { x: i % columns, y: i / columns })

expect all_cells[Cell { x: 3, y: 2 }.index()] == Cell { x: 3, y: 2 }
expect not Cell { x: 0, y: 0 }.step(:west).is_inside()
