// Helpers for tests that crowd a small room with random things, and play in it at random.
import random { Rng }
import ./grid { Direction }
import ./kinds { Kind }
import ./play { Action, Play }
import ./scenes { altered, at, holding, scene }
import ./traits { Property }

pub const side = 7
pub const turns = 40

pub fn crowded_room(edit rng: Rng) -> Play {
  glyphs = Kind.all.filter(kind => kind is not :explorer | :stairs).map(kind => kind.glyph)
  var drawing = ""
  for y in 0..side {
    for x in 0..side {
      choices: List<Char> = if rng.chance(0.4) { glyphs } else { "......=_:~".char_list() }
      drawing.push_char(if x == 3 and y == 3 { '@' } else { choices[rng.below(choices.size)] })
    }

    drawing.add("\n")
  }

  scene(drawing, castings: turns)
}

pub fn any_action(game: Play, edit rng: Rng) -> Action {
  // Most things are flagstones, so the others get more than their share of the swaps.
  bodies = game.world.ids_where(thing => thing.shape != :flat).map(id => Int(id))
  var pair = List<Int>()
  for _ in 0..2 {
    pair.push(
      if rng.chance(0.8) {
        bodies[rng.below(bodies.size)]
      } else {
        rng.below(game.world.things.size)
      }
    )
  }

  if rng.chance(0.5) {
    any_move(edit rng)
  } else {
    :swap(Property.all[rng.below(6)], pair[0], pair[1])
  }
}

pub fn any_move(edit rng: Rng) -> Action {
  if rng.chance(0.5) {
    :throw(at(rng.below(side), rng.below(side)))
  } else {
    :step(Direction.all[rng.below(4)])
  }
}

// Calls `check` with the game before and after each action that's allowed.
pub fn play_at_random(seed: Int, check: fn(Play, Action, Play)) {
  var rng = random.new(seed)
  var game = crowded_room(edit rng)
  for _ in 0..turns {
    if game.outcome() != :playing { return }
    action = any_action(game, edit rng)
    before = game
    game.act(action) catch _ { continue }
    check(before, action, game)
  }
}

// Returns a room that's cut in two by a barrier, with the player to the west of it and any monsters
// to the east. The player holds something, and can take a lot of harm.
pub fn divided_room(edit rng: Rng) -> Play {
  things = Kind.all
    .filter(kind => kind.shape != :flat and kind.traits().mind == :mindless)
    .map(kind => kind.glyph)
  monsters = Kind.all.filter(kind => kind.traits().is_monster()).map(kind => kind.glyph)
  barriers: List<Text> = ["~", ":", "#", "H", "%", "+", "~~~:#H%+0A", "#H%+0Sk"]
  barrier = barriers[rng.below(barriers.size)].char_list()
  density = 0.1 + 0.3 * rng.float()
  var drawing = ""
  for y in 0..side {
    for x in 0..side {
      choices: List<Char> = if x == 3 {
        barrier
      } else if x > 3 and rng.chance(density / 2) {
        monsters
      } else if rng.chance(density) {
        things
      } else {
        "..........=_:~".char_list()
      }

      drawing.push_char(if x == 1 and y == 3 { '@' } else { choices[rng.below(choices.size)] })
    }

    drawing.add("\n")
  }

  room =
    holding(scene(drawing, castings: turns), [Kind.rock, :torch, :flask, :bottle][rng.below(4)])
  altered(room, (edit world) => { world.things[room.you].health = 100 })
}
