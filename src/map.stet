// Draws the floor so that it fills the space it's given. In a large terminal the cells stretch, and
// in a small one the map scrolls.
import extra/tui { Frame, Style }
import ./grid { Cell }
import ./looks { Look }
import ./play { Play }
import ./sight

// One direction of the map: `cells` cells are spread over `length` characters, of which the first
// `scroll` are off the screen.
data Axis { cells: Int, length: Int, scroll: Int } where cells > 0

fn Axis.new(cells: Int, min_cell_size: Int, space: Int, focus: Int) -> Axis {
  length = max(space, cells * min_cell_size)
  Axis { cells, length, scroll: (focus * min_cell_size - space / 2).clamp(0, length - space) }
}

fn Axis.start(self, cell: Int) -> Int { cell * @length / @cells - @scroll }

// `cursor` is the cell that's being pointed at, and `path` has other cells to pick out.
pub data Pointer { cursor: Cell? = none, path: List<Cell> = [] }

pub fn draw(game: Play, pointer: Pointer, size: (Int, Int)) -> Frame {
  var frame = Frame.new(size)
  eye = game.world.last_cell(game.you)
  focus = pointer.cursor else eye
  across = Axis.new(grid.columns, 2, frame.columns, focus.x)
  down = Axis.new(grid.rows, 1, frame.rows, focus.y)
  for cell in grid.all_cells {
    is_lit = sight.can_see(game.world, eye, cell)
    var look = looks.look(game, cell, is_lit)
    if pointer.path.has(cell) { (look.style.background, look.badge) = (:numbered(97), none) }
    if pointer.cursor == cell {
      look.style = Style { color: :black, background: :numbered(213), bold: true }
      (look.mark, look.badge) = ('<', none)
    }

    (left, top) = (across.start(cell.x), down.start(cell.y))
    draw_cell(
      edit frame,
      look,
      left,
      top,
      across.start(cell.x + 1) - left,
      down.start(cell.y + 1) - top,
    )
  }

  frame
}

fn draw_cell(edit frame: Frame, look: Look, left: Int, top: Int, width: Int, height: Int) {
  filler = "{look.filler}".repeat(width)
  for y in top..top + height {
    frame.put(left, y, filler, Style { ..look.style, underline: false })
  }

  (x, y) = (left + (width - 1) / 2, top + (height - 1) / 2)
  frame.put(x, y, "{look.glyph}", Style {
    ..look.style,
    background: look.badge else look.style.background,
  })

  if look.mark is some(mark) {
    frame.put(x + 1, y, "{mark}", Style { ..look.style, underline: false })
  }
}
