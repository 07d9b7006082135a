// A thing on its way from one floor to the next.
import ./kinds { Kind }
import ./play { Play }
import ./traits { Property, Traits }

// The rest of a thing's history stays behind, since it names lines of the old floor's log.
pub data Luggage { kind: Kind, traits: Traits, health: Size, changed: List<Property> = [] }

// Returns what the explorer is holding.
pub fn pack(game: Play) -> Luggage? {
  id = try game.world.things[game.explorer].holding
  thing = game.world.things[id]
  changed = Property.all.filter(property => game.world.has_changed(id, property))
  Luggage { kind: thing.kind, traits: thing.traits, health: thing.health, changed }
}

// Returns a floor's start with this in the explorer's hands. It comes after the floor's own things,
// so they keep their ids.
pub fn Luggage.unpack(self, start: Play) -> Play {
  var world = start.world
  id = world.add(@kind, :held(start.explorer))
  world.things[id].traits = @traits
  world.things[id].health = @health
  world.things[id].history.changed_upstairs = @changed
  Play.new(world, start.explorer, start.castings, start.prize)
}
