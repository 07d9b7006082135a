// Crowds a small room with random things, plays at random, and checks what must always hold.
import random { Rng }
import ./blows
import ./grid { Direction }
import ./kinds { Kind }
import ./laws
import ./play { Action, Play }
import ./scenes { at, scene }
import ./traits { Property }
import ./world { Id, World }

const side = 7
const turns = 40

fn crowded_room(edit rng: Rng) -> Play {
  glyphs = Kind.all.filter(kind => kind is not :explorer | :stairs).map(kind => kind.glyph)
  var drawing = ""
  for y in 0..side {
    for x in 0..side {
      choices: List<Char> = if rng.chance(0.4) { glyphs } else { "......=_:~".char_list() }
      drawing.push_char(if x == 3 and y == 3 { '@' } else { choices[rng.below(choices.size)] })
    }

    drawing.add("\n")
  }

  scene(drawing, castings: turns)
}

fn any_action(game: Play, edit rng: Rng) -> Action {
  // Most things are flagstones, so the others get more than their share of the swaps.
  bodies = game.world.ids_where(thing => thing.shape != :flat).map(id => Int(id))
  var pair = List<Int>()
  for _ in 0..2 {
    pair.push(
      if rng.chance(0.8) {
        bodies[rng.below(bodies.size)]
      } else {
        rng.below(game.world.things.size)
      }
    )
  }

  match rng.below(4) {
    0 => :throw(at(rng.below(side), rng.below(side)))
    1 => :step(Direction.all[rng.below(4)])
    else => :swap(Property.all[rng.below(6)], pair[0], pair[1])
  }
}

// Calls `check` with the game before and after each action that's allowed.
fn play_at_random(seed: Int, check: fn(Play, Action, Play)) {
  var rng = random.new(seed)
  var game = crowded_room(edit rng)
  for _ in 0..turns {
    if game.outcome() != :playing { return }
    action = any_action(game, edit rng)
    before = game
    game.act(action) catch _ { continue }
    check(before, action, game)
  }
}

fn all_called(kind: Kind, take world: World) -> World {
  for edit thing in world.things { thing.kind = kind }
  world
}

test "renaming everything changes nothing that happens" (seed: Int) {
  var rng = random.new(seed)
  start = crowded_room(edit rng)
  disguise = Kind.all[rng.below(Kind.all.size - 1)]  // any but the stairs, which end the floor
  var disguised = Play.new(all_called(disguise, start.world), start.explorer, turns)
  play_at_random(seed, (_, action, after) => {
    disguised.act(action) catch e { panic("it was refused in disguise: {e.name}") }
    expect disguised.world.tiles == after.world.tiles
    expect all_called(:rock, disguised.world).things == all_called(:rock, after.world).things
  })
}

test "nothing is hurt, changed or lost without a line in the log" (seed: Int) {
  play_at_random(seed, (before, _, after) => {
    first_new = before.world.journal.entries.size
    for id: Id, was in before.world.things {
      now = after.world.things[id]
      if now.health != was.health {
        expect now.history.wounds.last() is some(entry) and entry >= first_new
      }

      expect (now.place is :gone) == (now.history.ended_by is not none)
      for property in Property.all {
        if now.traits.word(property) == was.traits.word(property) { continue }
        expect after.world.origin(id, property) is some(entry) and entry >= first_new
      }
    }
  })
}

test "a death is explained by every wound, if wounds were the cause" (seed: Int) {
  play_at_random(seed, (_, _, after) => {
    :dead(entry) = after.outcome() else return
    story = after.world.journal.explain(entry).map(link => link.entry)
    expect story.size >= 2
    for thing in after.world.things {
      if thing.history.ended_by == entry and thing.health == 0 {
        expect thing.history.wounds.all(wound => story.has(wound))
      }
    }
  })
}

test "after every turn, things are where they say they are, and none hangs in the air" (seed: Int) {
  play_at_random(seed, (_, _, after) => {
    now = after.world
    expect now.things.count(thing => thing.traits.mind == :yours) == 1
    expect now.traits(after.you).mind == :yours
    expect grid.all_cells.sum(cell => now.things_at(cell).size) == now.ids_where(_ => true).size
    for id in now.ids_where(_ => true) {
      cell = now.cell(id) else panic("it's held by something that's gone")
      expect now.things_at(cell).has(id) and now.things[id].health > 0
      if now.things[id].place is :held(holder) {
        expect laws.can_lift(now.traits(holder), now.traits(id))
      }

      if now.body_at(cell) != id { continue }
      expect blows.has_footing(now, id, cell)
      if now.ground_at(cell) is some(ground) {
        expect laws.bears(now.traits(ground), now.traits(id))
      }
    }
  })
}
