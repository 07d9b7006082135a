// Builds a floor from a drawing, in which each thing is its glyph, : is a chasm and ~ is a pool.
import ./grid { Cell }
import ./kinds { Kind }
import ./world { World }

pub fn world_from(drawing: Str) -> World {
  var built = World.new()
  for y, line in drawing.lines() {
    for x, glyph in line.char_list() {
      cell = Cell { x, y }
      if glyph == '~' { built.tiles[cell.index()].depths = :pool }
      if glyph is '~' | ':' { continue }

      kind = Kind.all.first_where(kind => kind.glyph == glyph) else panic("unknown glyph")
      _ = built.add(if kind.shape == :flat { kind } else { :flagstone }, :ground(cell))
      if kind.shape != :flat { _ = built.add(kind, :standing(cell)) }
    }
  }

  built
}
