// Sums up a game in one number, so that a save can tell whether it has been brought back as it was.
// Saves depend on these numbers, so the log's words and causes are left out, and are free to
// change.
import xxh
import ./kinds { Kind }
import ./luggage { Luggage }
import ./play { Action, Play }
import ./traits { Traits }
import ./world { Place, Thing }

// `counts` has whatever else the number should cover.
pub fn of(game: Play, counts: [Int]) -> u32 {
  var bytes = List<u8>()
  put(edit bytes, counts)
  put(edit bytes, [game.castings, game.world.turn])
  for thing in game.world.things { put_thing(edit bytes, thing) }
  for tile in game.world.tiles {
    bytes.push(if tile.has_water() { 1 } else { 0 })
  }

  for flood in game.world.floods { put(edit bytes, [flood.source.index(), flood.volume]) }
  xxh.xxh32(bytes)
}

// Different moves can lead to the same game, but they differ when they're taken back. So can
// different luggage, which leaves no trace of its health once it's destroyed.
pub fn of_moves(luggage: Luggage?, moves: [Action], counts: [Int]) -> u32 {
  var bytes = List<u8>()
  put(edit bytes, counts)
  if luggage is some(thing) {
    put_nature(edit bytes, thing.kind, thing.health, thing.traits)
    put(edit bytes, thing.changed.map(property => Int(property)))
  }

  for move in moves {
    match move {
      :wait => put(edit bytes, [0])
      :step(direction) => put(edit bytes, [1, Int(direction)])
      :throw(target) => put(edit bytes, [2, target.x, target.y])
      :swap(property, a, b) => put(edit bytes, [3, Int(property), a, b])
    }
  }

  xxh.xxh32(bytes)
}

fn put_nature(edit bytes: List<u8>, kind: Kind, health: Size, traits: Traits) {
  put(edit bytes, [Int(kind.glyph), health])
  put(edit bytes, [Int(traits.weight), Int(traits.heat), Int(traits.brittleness)])
  put(edit bytes, [Int(traits.volatility), Int(traits.clarity), Int(traits.mind)])
}

fn put_thing(edit bytes: List<u8>, thing: Thing) {
  put_nature(edit bytes, thing.kind, thing.health, thing.traits)
  put(edit bytes, numbered(thing.place))
  if thing.chase is some(chase) { put(edit bytes, [chase.goal.index(), chase.seen_at]) }
}

fn numbered(place: Place) -> [Int; 2] {
  match place {
    :ground(cell) => [0, cell.index()]
    :standing(cell) => [1, cell.index()]
    :held(holder) => [2, Int(holder)]
    :gone => [3, 0]
  }
}

fn put(edit bytes: List<u8>, numbers: [Int]) {
  for number in numbers { bytes.put_le64(u64.wrap(number)) }
}
