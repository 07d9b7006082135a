// How each cell of the map looks. Colors are numbers in the terminal's palette of 256.
import extra/tui { Color, Style }
import ./grid { Cell }
import ./kinds { Kind }
import ./play { Play }
import ./traits { Heat }
import ./world { Flash, Id, World }

// `glyph` goes in the middle of the cell, with `mark` after it, and `filler` covers the rest.
// `badge` is a background for the glyph alone, so that the rest can show something else.
pub data Look {
  glyph: Char,
  mark: Char? = none,
  filler: Char = ' ',
  style: Style,
  badge: Color? = none,
}

const crimson: Color = :numbered(125)

// A terminal with 16 colors shows any darker gray as black.
const darkest_gray: u8 = 238

pub table color_of(kind: Kind) -> u8 {
  :explorer                                   => 231
  :rat or :driftwood or :door or :bridge      => 179
  :goblin or :troll                           => 113
  :skeleton or :feather or :candle or :statue => 230
  :golem or :gate                             => 153
  :imp or :torch or :brazier                  => 214
  :wraith or :crystal or :ice_lump or :ice_wall or :ice_sheet => 159
  :rock or :boulder                           => 252
  :bottle                                     => 86
  :flask or :keg                              => 209
  :balloon                                    => 218
  :hay or :sunstone or :stairs                => 227
  :urn                                        => 173
  :wall                                       => 248
  :flagstone                                  => 242
}

// Returns the background of a block or a piece of ground, in sight and out of it.
table backdrop(kind: Kind) -> (u8, u8) {
  :wall                   => (240, 236)
  :ice_wall or :ice_sheet => (31, 23)
  :door or :bridge        => (94, 58)
  :gate                   => (60, 237)
  :stairs                 => (28, 22)
  else                    => (235, 233)
}

// Returns the color and the background that take the place of a thing's own.
table heat_colors(heat: Heat, is_lit: Bool) -> (u8, u8)? {
  :blazing  | true  => (227, 160)
  :blazing  | false => (178, 88)
  :freezing | true  => (231, 33)
  :freezing | false => (153, 25)
  _         | _     => none
}

table flash_color(flash: Flash) -> u8 {
  :flight => 239
  :blast  => 166
  :spell  => 91
}

fn paint(color: u8, background: u8, bold: Bool = false) -> Style {
  Style { color: :numbered(color), background: :numbered(background), bold }
}

pub fn look(game: Play, cell: Cell, is_lit: Bool) -> Look {
  if game.world.things[game.you].history.ended_at == cell and game.world.is_vacant(cell) {
    return Look { glyph: '†', style: paint(160, 231, bold: true) }
  }

  var seen = terrain(game.world, cell, is_lit)
  if game.world.body_at(cell) is some(id) { seen = body(game.world, id, seen.style, is_lit) }

  if game.world.flashes.get(cell) is some(flash) {
    seen.style.background = :numbered(flash_color(flash))
  }

  top = game.world.things_at(cell).first() else return seen
  if game.world.is_marked(top) and seen.mark is none { seen.mark = '\'' }
  if heat_colors(game.world.traits(top).heat, is_lit) is some((color, background)) {
    seen.style = Style { ..paint(color, background, bold: is_lit), underline: seen.style.underline }
  }

  if game.world.things_at(cell).has(game.you) {
    seen.style = Style { ..seen.style, bold: true, reverse: true }
  }

  seen
}

fn terrain(world: World, cell: Cell, is_lit: Bool) -> Look {
  tile = world.tiles[cell.index()]
  ground = tile.ground else {
    if tile.depths == :chasm {
      return Look {
        glyph: ':',
        filler: ':',
        style: paint(if is_lit { 54 } else { darkest_gray }, 16),
      }
    }

    return Look {
      glyph: '≈',
      filler: '≈',
      style: if is_lit { paint(33, 18) } else { paint(25, 17) },
    }
  }

  kind = world.things[ground].kind
  if tile.wet_by is not none {
    // Any other ground keeps its glyph, so that a puddle can't hide a bridge or the stairs.
    glyph = if kind == :flagstone { '~' } else { kind.glyph }
    return Look { glyph, style: paint(if is_lit { 117 } else { 67 }, 24) }
  }

  if kind != :flagstone { return solid(kind, is_lit) }

  // The glow shows where it's hot enough to be hurt.
  is_glowing = cell.with_neighbors()
    .any(near => world.things_at(near).any(id => world.traits(id).heat == :blazing))
  if is_glowing {
    Look { glyph: '.', style: paint(if is_lit { 166 } else { 130 }, 52) }
  } else {
    Look { ..solid(kind, is_lit), filler: ' ' }
  }
}

fn solid(kind: Kind, is_lit: Bool) -> Look {
  (lit, unlit) = backdrop(kind)
  dim_color: u8 = if kind is :wall | :flagstone { darkest_gray } else { color_of(kind) }
  style = if is_lit { paint(color_of(kind), lit) } else { paint(dim_color, unlit) }
  Look { glyph: kind.glyph, filler: kind.glyph, style }
}

fn body(world: World, id: Id, under: Style, is_lit: Bool) -> Look {
  thing = world.things[id]
  is_monster = thing.traits.is_monster()
  var seen = if thing.shape == :block {
    solid(thing.kind, is_lit)
  } else {
    Look {
      glyph: thing.kind.glyph,
      style: Style {
        ..under,
        color: :numbered(color_of(thing.kind)),
        bold: is_lit,
        dim: not is_lit,
      },
    }
  }

  if is_monster { seen.style.underline = true }
  if is_monster and thing.chase is not none {
    seen.style = Style { ..seen.style, background: crimson, dim: not is_lit }
    seen.badge = crimson
  }

  if thing.holding is some(load) { seen.mark = world.things[load].kind.glyph }
  seen
}
