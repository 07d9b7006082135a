// Helpers for tests that set a scene from a drawing.
import ./grid { Cell }
import ./journal { EntryId }
import ./kinds { Kind }
import ./play { Action, Play }
import ./sketch
import ./traits { Property }
import ./world { Id, Place, World }

// Returns the first thing of a kind, in reading order.
pub fn the(world: World, kind: Kind) -> Id {
  Id.at(
    world.things,
    world.things.find_where(thing => thing.kind == kind) else panic("there's none"),
  )
}

pub fn at(x: Int, y: Int = 0) -> Cell { Cell { x, y } }

// Draws the start of a row in the way that `sketch` reads it.
pub fn row(world: World, width: Int, y: Int = 0) -> Text {
  var line = ""
  for x in 0..width {
    tile = world.tiles[at(x, y).index()]
    empty = if tile.depths == :pool { '~' } else { ':' }
    line.push_char((tile.body else tile.ground).map(id => world.things[id].kind.glyph) else empty)
  }

  line
}

pub fn log_of(world: World) -> List<Text> { world.journal.entries.map(entry => entry.text) }

// Returns the explanation of an entry, with a > for each step back.
pub fn why(world: World, entry: EntryId) -> List<Text> {
  world.journal.explain(entry)
    .map(link => ">".repeat(link.depth) + world.journal.entries[link.entry].text)
}

pub fn why_gone(world: World, kind: Kind) -> List<Text> {
  why(world, world.things[the(world, kind)].history.ended_by else panic("it's still there"))
}

pub fn leads_back(world: World, entry: EntryId, cause: EntryId) -> Bool {
  world.journal.explain(entry).any(link => link.entry == cause)
}

// Returns what a failing test shows of a chain that's wrong about something that the player did.
pub fn why_after(world: World, entry: EntryId, deed: EntryId) -> List<Text> {
  ["After: {world.journal.entries[deed].text}"] + why(world, entry)
}

// Returns a line without the properties in its brackets, which leaves what happened.
pub fn bare(line: Str) -> Text {
  line.split('(').map(part => part.cut(')').1 else part).join("")
}

pub fn scene(drawing: Str, castings: Size = 3) -> Play {
  drawn = sketch.world_from(drawing)
  Play.new(drawn, the(drawn, :explorer), castings)
}

// Returns a game whose world has been changed in a way that play needn't allow.
pub fn altered(game: Play, change: fn(edit World)) -> Play {
  var world = copy game.world
  change(edit world)
  Play.new(world, game.you, game.castings, game.prize)
}

pub fn with_added(game: Play, kind: Kind, place: Place) -> Play {
  altered(game, (edit world) => { _ = world.add(kind, place) })
}

pub fn holding(game: Play, kind: Kind) -> Play { with_added(game, kind, :held(game.you)) }

// Returns the swap between the first things of two kinds.
pub fn swap_of(game: Play, property: Property, a: Kind, b: Kind) -> Action {
  :swap(property, Int(the(game.world, a)), Int(the(game.world, b)))
}

pub fn cast(edit game: Play, property: Property, a: Kind, b: Kind) {
  game.act(swap_of(game, property, a, b))
}

// Takes a turn for each of n, e, s and w, which step, and for each dot, which waits.
pub fn go(edit game: Play, steps: Str) {
  for step in steps.chars {
    game.act(match step {
      'n' => :step(:north)
      'e' => :step(:east)
      's' => :step(:south)
      'w' => :step(:west)
      else => :wait
    })
  }
}
