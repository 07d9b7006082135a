// The explorer's one spell.
import ./blows
import ./bodies
import ./departures
import ./traits { Property, Traits, agree_on }
import ./words
import ./world { Change, Id, Thing, World, follows_from }

// Returns the properties that the thing at `at` should have once `a` and `b` have traded one.
pub spec fn traded(things: [Thing], property: Property, a: Int, b: Int, at: Int) -> Traits {
  own = things[at].traits
  other = things[if at == a { b } else if at == b { a } else { at }].traits
  match property {
    :weight => Traits { ..own, weight: other.weight }
    :heat => Traits { ..own, heat: other.heat }
    :brittleness => Traits { ..own, brittleness: other.brittleness }
    :volatility => Traits { ..own, volatility: other.volatility }
    :clarity => Traits { ..own, clarity: other.clarity }
    :mind => Traits { ..own, mind: other.mind }
  }
}

// The one property has been traded, with one line in the log, and nothing has been hurt or moved.
pub spec fn is_just_traded(now: World, before: World, property: Property, a: Int, b: Int) -> Bool {
  now.journal.entries.size == before.journal.entries.size + 1
    and now.tiles == before.tiles
    and now.things.size == before.things.size
    and every at in 0..before.things.size {
      (thing, was) = (now.things[at], before.things[at])
      thing.traits == traded(before.things, property, a, b, at)
        and (thing.kind, thing.shape, thing.health) == (was.kind, was.shape, was.health)
        and (thing.place, thing.holding) == (was.place, was.holding)
        and thing.history.wounds == was.history.wounds
        and thing.history.ended_by == was.history.ended_by
    }
}

// Trades a property. The caller then lets that take effect.
pub fn cast(edit world: World, property: Property, a: Id, b: Id) {
  claim is_just_traded(world, old world, property, Int(a), Int(b))

  first = words.name_with(world.things[a], property)
  second = words.name_with(world.things[b], property)
  sources = [world.origin(a, property), world.origin(b, property)]
  entry = world.log("you swap {property.name} between {first} and {second}", :spell, sources)
  for id in [a, b] {
    world.flashes[world.last_cell(id)] = :spell
    world.record(id, Change { entry, property, before: world.traits(id) })
    if property == :mind { departures.release_mind(edit world, id, entry) }
  }

  exchange(edit world.things, property, Int(a), Int(b))
}

// Lets two things' new weights and strengths act on what holds them up.
pub fn take_effect(edit world: World, a: Id, b: Id) {
  claim follows_from(world, old world)

  for id in [a, b] {
    cell = world.cell(id) else continue
    body = world.body_at(cell) else continue
    bodies.check_grip(edit world, body)
    blows.settle(edit world, body)
  }
}

fn exchange(edit things: List<Thing>, property: Property, a: Size, b: Size) {
  require a != b and a < things.size and b < things.size
  claim things.size == (old things).size
  claim agree_on(property, things[a].traits, (old things)[b].traits)
  claim agree_on(property, things[b].traits, (old things)[a].traits)

  // No other property of any thing changes, and neither does anything else about it.
  claim every at in 0..things.size {
    every other: Property {
      (other == property and (at == a or at == b))
        or agree_on(other, things[at].traits, (old things)[at].traits)
    }
  }

  claim every at in 0..things.size {
    identical(things[at], Thing { ..(old things)[at], traits: things[at].traits })
  }

  var first = things[a].traits, second = things[b].traits
  traits.trade(property, edit first, edit second)
  things[a].traits = first
  things[b].traits = second
}
