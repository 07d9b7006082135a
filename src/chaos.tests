// Crowds a small room with random things, plays at random, and checks what must always hold.
import random
import ./blows
import ./crowds { crowded_room, play_at_random, turns }
import ./grid
import ./heat
import ./kinds { Kind }
import ./laws
import ./play { Play }
import ./scenes { altered, leads_back }
import ./traits { Property }
import ./words
import ./world { Id, World }

fn all_called(kind: Kind, take world: World) -> World {
  for edit thing in world.things { thing.kind = kind }
  world
}

test "renaming everything changes nothing that happens" (seed: Int) {
  var rng = random.new(seed)
  start = crowded_room(edit rng)
  disguise = Kind.all[rng.below(Kind.all.size - 1)]  // any but the stairs, which end the floor
  var disguised = Play.new(all_called(disguise, start.world), start.explorer, turns)
  play_at_random(seed, (_, action, after) => {
    disguised.act(action) catch e { panic("it was refused in disguise: {e.name}") }
    expect disguised.world.tiles == after.world.tiles
    expect all_called(:rock, disguised.world).things == all_called(:rock, after.world).things
  })
}

test "nothing is hurt, changed or lost without a line in the log" (seed: Int) {
  play_at_random(seed, (before, _, after) => {
    first_new = before.world.journal.entries.size
    for id: Id, was in before.world.things {
      now = after.world.things[id]
      if now.health != was.health {
        expect now.history.wounds.last() is some(entry) and entry >= first_new
      }

      expect (now.place is :gone) == (now.history.ended_by is not none)
      for property in Property.all {
        if now.traits.word(property) == was.traits.word(property) { continue }
        expect after.world.origin(id, property) is some(entry) and entry >= first_new
      }
    }
  })
}

test "a death is explained by every wound, if wounds were the cause" (seed: Int) {
  play_at_random(seed, (_, _, after) => {
    :dead(entry) = after.outcome() else return
    story = after.world.journal.explain(entry).map(link => link.entry)
    expect story.size >= 2
    for thing in after.world.things {
      if thing.history.ended_by == entry and thing.health == 0 {
        expect thing.history.wounds.all(wound => story.has(wound))
      }
    }
  })
}

test "after every turn, things are where they say they are, and none hangs in the air" (seed: Int) {
  play_at_random(seed, (before, _, after) => {
    now = after.world
    expect now.things.count(thing => thing.traits.mind == :yours) == 1
    expect now.traits(after.you).mind == :yours
    expect grid.all_cells.sum(cell => now.things_at(cell).size) == now.ids_where(_ => true).size
    for id in now.ids_where(_ => true) {
      cell = now.cell(id) else panic("it's held by something that's gone")
      expect now.things_at(cell).has(id) and now.things[id].health > 0
      if now.things[id].place is :held(holder) and now.turn > before.world.turn {
        blow = "{words.does_with(now.things[id], :weight, "hit")} {words.name(now.things[holder])}"
        news = now.journal.entries[before.world.journal.entries.size..]
        expect laws.can_lift(now.traits(holder), now.traits(id))
          or news.any(entry => entry.text.lower_ascii().starts_with(blow.lower_ascii()))
      }

      if now.body_at(cell) != id { continue }
      expect blows.has_footing(now, id, cell)
      if now.ground_at(cell) is some(ground) {
        expect laws.bears(now.traits(ground), now.traits(id))
      }
    }
  })
}

// Makes about a third of the things explosive, since few start out that way and no ground does.
fn mined(game: Play, edit rng: random.Rng) -> Play {
  altered(
    game,
    (edit world) => for edit thing in world.things {
      if thing.traits.mind != :yours and rng.chance(0.3) { thing.traits.volatility = :explosive }
    },
  )
}

test "what's explosive never ends quietly, unless it falls or sinks" (seed: Int) {
  var rng = random.new(seed)
  var game = mined(crowded_room(edit rng), edit rng)
  for _ in 0..turns {
    if game.outcome() != :playing { break }
    game.act(crowds.any_action(game, edit rng)) catch _ {}
  }

  for thing in game.world.things {
    if thing.traits.volatility == :explosive and thing.history.ended_by is some(entry) {
      line = game.world.journal.entries[entry].text
      expect line.contains("explode") or line.ends_with("chasm.") or line.ends_with("pool.")
    }
  }
}

test "all that a blast does to a thing leads back to what put it there" (seed: Int) {
  var rng = random.new(seed)
  var world = mined(crowded_room(edit rng), edit rng).world
  ids = world.ids_where(_ => true)
  for id in ids {
    delivery = world.log("it's put there", :plain, [])
    world.things[id].history.moved_by = [delivery]
  }

  heat.explode(edit world, ids[rng.below(ids.size)], [])
  var unexplained = List<Text>()
  for delivery, id in ids {
    history = world.things[id].history
    fires = history.changes.filter_map(change => change.entry)
    for harm in history.wounds + fires + [history.ended_by].filter_map(end => end) {
      if not leads_back(world, harm, delivery) {
        unexplained.push(world.journal.entries[harm].text)
      }
    }
  }

  expect unexplained == []
}
