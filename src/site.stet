// A floor that's being furnished.
import random { Rng }
import ./grid { Cell }
import ./kinds { Kind }
import ./layout { Room }
import ./world { Depths, Id, World }

pub data Site { world: World, rng: Rng }

// There was no space left for something, so the floor has to be started again.
pub data Crowded {}

// Puts a thing in a cell, in place of any wall.
pub fn Site.stand(edit self, kind: Kind, cell: Cell) -> Id {
  if @world.body_at(cell) is some(other) {
    if @world.things[other].kind != :wall { fail Crowded {} }
    @world.remove(other)
  }

  @world.add(kind, :standing(cell))
}

// Takes up the ground in a cell.
pub fn Site.dig(edit self, cell: Cell, depths: Depths) {
  if @world.ground_at(cell) is some(ground) { @world.remove(ground) }
  @world.tiles[cell.index()].depths = depths
}

// Replaces the ground in a cell.
pub fn Site.lay(edit self, kind: Kind, cell: Cell) {
  @dig(cell, :chasm)
  _ = @world.add(kind, :ground(cell))
}

// Puts a thing somewhere in a room, at least `min_back` from the exit wall. It's kept apart from
// everything else, so that nothing reacts before the player does, and no way is blocked.
pub fn Site.scatter(edit self, kind: Kind, room: Room, min_back: Int = 1) -> Id {
  free = room.band(min_back)
    .filter(cell => cell.distance(room.entrance) > 1 and is_clear_around(@world, cell))
  cell = @rng.choice(free) else fail Crowded {}
  @stand(kind, cell)
}

fn is_clear_around(world: World, center: Cell) -> Bool {
  for y in center.y - 1..=center.y + 1 {
    for x in center.x - 1..=center.x + 1 {
      here = world.things_at(Cell { x, y }).map(id => world.things[id].kind)
      if here.is_empty() or here.any(kind => kind is not :wall | :flagstone) { return false }
    }
  }

  true
}
