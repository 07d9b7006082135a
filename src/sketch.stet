// Builds a floor from a drawing, in which each thing is its glyph.
import ./grid { Cell }
import ./things { Kind }
import ./world { World }

pub fn world_from(drawing: Str) -> World {
  var built = World.new()
  for y, line in drawing.lines() {
    for x, glyph in line.char_list() {
      cell = Cell { x, y }
      kind = Kind.all.first_where(kind => kind.glyph == glyph) else panic("unknown glyph")
      _ = built.add(:flagstone, :ground(cell))
      if kind != :flagstone { _ = built.add(kind, :standing(cell)) }
    }
  }

  built
}
