// Luggage is the thing that the explorer holds on the stairs, on its way to the next floor. Once
// it's unpacked there, it's an ordinary load, like anything else that's held.
import ./journal { EntryId }
import ./kinds { Kind }
import ./play { Play }
import ./traits { Property, Traits }
import ./world { Change, Thing, World }

// The rest of a thing's history stays behind, since it names lines of the old floor's log.
pub data Luggage { kind: Kind, traits: Traits, health: Size, changed: List<Property> = [] }

pub spec fn Luggage.describes(self, thing: Thing) -> Bool {
  thing.kind == @kind and thing.traits == @traits and thing.health == @health
}

// `arrival` has just one thing more than `bare`, which is this, in the explorer's hands. Its log
// has at most a line more for each property.
pub spec fn Luggage.is_all_that_differs(self, arrival: Play, bare: Play) -> Bool {
  (things, added) = (arrival.world.things, bare.world.things.size)
  logged = bare.world.journal.entries.size
  things.size == added + 1
    and @describes(things[added])
    and things[added].place == :held(bare.explorer)
    and arrival.world.things[bare.explorer].holding is some(held)
    and Int(held) == added
    and (arrival.explorer, arrival.you) == (bare.explorer, bare.explorer)
    and (arrival.castings, arrival.prize) == (bare.castings, bare.prize)
    and identical(arrival.world, World { ..bare.world, things, journal: arrival.world.journal })
    and logged <= arrival.world.journal.entries.size <= logged + Property.all.size
    and every at, was in bare.world.things {
      identical(
        things[at],
        if at == Int(bare.explorer) { Thing { ..was, holding: held } } else { was },
      )
    }
}

// Returns what the explorer is holding.
pub fn pack(game: Play) -> Luggage? {
  spec held = game.world.things[game.explorer].holding
  claim (result is none) == (held is none)
  claim if result is some(luggage) and held is some(thing) {
    luggage.describes(game.world.things[thing])
  }

  id = try game.world.things[game.explorer].holding
  thing = game.world.things[id]
  changed = Property.all.filter(property => game.world.has_changed(id, property))
  Luggage { kind: thing.kind, traits: thing.traits, health: thing.health, changed }
}

// Returns a floor's start with this in the explorer's hands. It comes after the floor's own things,
// so they keep their ids. Each property that isn't as the thing was made gets a line in the log,
// for chains to lead back to.
pub fn Luggage.unpack(self, start: Play) -> Play {
  claim @is_all_that_differs(result, start)

  var world = start.world
  id = world.add(@kind, :held(start.explorer))
  world.things[id].traits = @traits
  world.things[id].health = @health
  made = @kind.traits()
  for done, property in Property.all {
    invariant world.journal.entries.size <= start.world.journal.entries.size + done

    if not @changed.has(property) { continue }
    (was, now) = (made.word(property), @traits.word(property))
    clause = "the {@kind.title}'s {property.name} was changed upstairs, from {was} to {now}"
    entry: EntryId? = if was == now { none } else { world.log(clause, :spell, []) }
    world.record(id, Change { entry, property, before: made, is_from_upstairs: true })
  }

  Play.new(world, start.explorer, start.castings, start.prize)
}
