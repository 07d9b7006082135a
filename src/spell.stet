// The explorer's one spell.
import ./blows
import ./bodies
import ./traits { Property, agree_on }
import ./words
import ./world { Change, Id, Thing, World }

// Trades a property, and then lets the two things' new weights and strengths take effect.
pub fn cast(edit world: World, property: Property, a: Id, b: Id) {
  first = words.name_with(world.things[a], property)
  second = words.name_with(world.things[b], property)
  sources = [world.origin(a, property), world.origin(b, property)]
  entry = world.log("you swap {property.name} between {first} and {second}", :spell, sources)
  for id in [a, b] {
    world.flashes[world.last_cell(id)] = :spell
    world.record(id, Change { entry, property, before: world.traits(id) })
    if property == :mind {
      world.things[id].history.distracted_by = world.things[id].chase.take().map(_ => entry)
    }
  }

  exchange(edit world.things, property, Int(a), Int(b))

  for id in [a, b] {
    cell = world.cell(id) else continue
    body = world.body_at(cell) else continue
    bodies.check_grip(edit world, body)
    blows.settle(edit world, body)
  }
}

fn exchange(edit things: List<Thing>, property: Property, a: Size, b: Size) {
  require a != b and a < things.size and b < things.size
  claim things.size == (old things).size
  claim agree_on(property, things[a].traits, (old things)[b].traits)
  claim agree_on(property, things[b].traits, (old things)[a].traits)

  // No other property of any thing changes, and neither does anything else about it.
  claim every at in 0..things.size {
    every other: Property {
      (other == property and (at == a or at == b))
        or agree_on(other, things[at].traits, (old things)[at].traits)
    }
  }

  claim every at in 0..things.size {
    identical(things[at], Thing { ..(old things)[at], traits: things[at].traits })
  }

  var first = things[a].traits, second = things[b].traits
  traits.trade(property, edit first, edit second)
  things[a].traits = first
  things[b].traits = second
}
