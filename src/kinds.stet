// The kinds of thing in a dungeon. A kind only says what a thing is called and how it starts
// out. From then on, the thing's own fields decide what happens to it.
import ./traits { Brittleness, Clarity, Heat, Mind, Traits, Volatility, Weight }

// A `flat` thing is laid as ground. A `block` fills its cell, so it holds back water and blasts,
// and can't be seen through unless it's clear.
pub type Shape = flat | loose | block

pub table Kind | title: Str      | glyph: Char | shape: Shape | health: Size {
  explorer     | "explorer"      | '@'         | :loose       | 20
  rat          | "rat"           | 'r'         | :loose       | 3
  goblin       | "goblin"        | 'g'         | :loose       | 6
  skeleton     | "skeleton"      | 's'         | :loose       | 14
  troll        | "troll"         | 'T'         | :loose       | 24
  golem        | "iron golem"    | 'G'         | :loose       | 30
  imp          | "fire imp"      | 'i'         | :loose       | 3
  wraith       | "frost wraith"  | 'W'         | :loose       | 9
  rock         | "rock"          | '*'         | :loose       | 6
  bottle       | "bottle"        | '!'         | :loose       | 1
  flask        | "oil flask"     | 'f'         | :loose       | 1
  torch        | "torch"         | '/'         | :loose       | 6
  feather      | "feather"       | '`'         | :loose       | 3
  balloon      | "balloon"       | 'o'         | :loose       | 1
  candle       | "wax candle"    | ';'         | :loose       | 3
  driftwood    | "driftwood"     | '-'         | :loose       | 9
  ice_lump     | "lump of ice"   | ','         | :loose       | 3
  hay          | "hay bale"      | '"'         | :loose       | 6
  urn          | "clay urn"      | 'u'         | :loose       | 6
  keg          | "powder keg"    | 'k'         | :loose       | 6
  brazier      | "brazier"       | '&'         | :loose       | 12
  crystal      | "frost crystal" | 'A'         | :loose       | 12
  boulder      | "boulder"       | '0'         | :loose       | 30
  statue       | "statue"        | 'S'         | :loose       | 30
  sunstone     | "Sunstone"      | '$'         | :loose       | 30
  wall         | "stone wall"    | '#'         | :block       | 12
  ice_wall     | "ice wall"      | '%'         | :block       | 12
  door         | "oak door"      | '+'         | :block       | 6
  gate         | "iron gate"     | 'H'         | :block       | 12
  flagstone    | "flagstone"     | '.'         | :flat        | 12
  bridge       | "wooden bridge" | '='         | :flat        | 9
  ice_sheet    | "sheet of ice"  | '_'         | :flat        | 6
  stairs       | "stairway"      | '>'         | :flat        | 30
}

table made_of(kind: Kind) -> (Weight, Heat, Brittleness, Volatility, Clarity, Mind) {
  :explorer                      => (:stout, :mild, :soft, :tender, :opaque, :yours)
  :rat                           => (:light, :mild, :soft, :tender, :opaque, :hunting)
  :goblin                        => (:hefty, :mild, :soft, :tender, :opaque, :hunting)
  :skeleton                      => (:stout, :cold, :brittle, :fireproof, :opaque, :hunting)
  :troll                         => (:heavy, :mild, :soft, :flammable, :opaque, :hunting)
  :golem                         => (:massive, :mild, :tough, :fireproof, :opaque, :guarding)
  :imp                           => (:light, :blazing, :soft, :fireproof, :opaque, :hunting)
  :wraith                        => (:weightless, :freezing, :soft, :meltable, :clear, :hunting)
  :rock                          => (:light, :mild, :tough, :fireproof, :opaque, :mindless)
  :bottle                        => (:light, :mild, :fragile, :fireproof, :clear, :mindless)
  :flask                         => (:light, :mild, :fragile, :explosive, :opaque, :mindless)
  :torch                         => (:light, :hot, :sturdy, :fireproof, :opaque, :mindless)
  :feather                       => (:light, :mild, :soft, :flammable, :opaque, :mindless)
  :balloon                       => (:weightless, :mild, :fragile, :flammable, :opaque, :mindless)
  :candle                        => (:light, :mild, :soft, :meltable, :opaque, :mindless)
  :driftwood                     => (:light, :mild, :sturdy, :flammable, :opaque, :mindless)
  :ice_lump                      => (:light, :cold, :brittle, :meltable, :clear, :mindless)
  :hay                           => (:hefty, :mild, :soft, :flammable, :opaque, :mindless)
  :urn                           => (:hefty, :mild, :brittle, :fireproof, :opaque, :mindless)
  :keg                           => (:hefty, :mild, :sturdy, :explosive, :opaque, :mindless)
  :brazier                       => (:stout, :blazing, :tough, :fireproof, :opaque, :mindless)
  :crystal                       => (:heavy, :freezing, :sturdy, :fireproof, :clear, :mindless)
  :boulder or :statue            => (:massive, :mild, :tough, :fireproof, :opaque, :mindless)
  :sunstone                      => (:massive, :blazing, :tough, :fireproof, :opaque, :mindless)
  :wall or :flagstone or :stairs => (:massive, :mild, :tough, :fireproof, :opaque, :mindless)
  :ice_wall                      => (:massive, :cold, :sturdy, :meltable, :clear, :mindless)
  :door                          => (:massive, :mild, :sturdy, :flammable, :opaque, :mindless)
  :gate                          => (:massive, :mild, :tough, :fireproof, :clear, :mindless)
  :bridge                        => (:heavy, :mild, :sturdy, :flammable, :opaque, :mindless)
  :ice_sheet                     => (:hefty, :cold, :brittle, :meltable, :clear, :mindless)
}

// Returns the properties that a thing of this kind starts with.
pub fn Kind.traits(self) -> Traits {
  (weight, heat, brittleness, volatility, clarity, mind) = made_of(self)
  Traits { weight, heat, brittleness, volatility, clarity, mind }
}
