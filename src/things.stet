// The things that a dungeon is made of.

pub table Kind | title: Str   | glyph: Char {
  explorer     | "explorer"   | '@'
  flagstone    | "flagstone"  | '.'
  wall         | "stone wall" | '#'
}

pub data Thing { kind: Kind }

pub fn Thing.new(kind: Kind) -> Thing { Thing { kind } }
