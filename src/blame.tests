// Checks the log's causes against what would have happened without them.
import random { Rng }
import ./crowds { any_action, crowded_room, divided_room }
import ./grid { Cell }
import ./play { Action, Play }
import ./scenes { at, cast, go, log_of, scene, why, why_gone }
import ./world { Place }

const rooms_per_seed = 8

// Returns a line without the properties in its brackets, which leaves what happened.
fn bare(line: Str) -> Text {
  line.split('(').map(part => part.cut(')').1 else part).join("")
}

fn events(game: Play, first: EntryId) -> List<(Size, Text)> {
  game.world.journal.entries[first..].map(entry => (entry.turn, bare(entry.text)))
}

fn positions(game: Play) -> List<(Place, Cell?, Size)> {
  game.world.things.map(thing => (thing.place, thing.history.ended_at, thing.health))
}

// One game in which a swap was cast, and another in which the player waited instead.
data Fork { swap: EntryId, real: Play, without: Play }

// Plays at random. After each swap, the next actions are tried both with it and without it. `check`
// is given the two games after each, until they first differ in what happened.
fn compare_swaps(edit rng: Rng, check: fn(Fork)) {
  var game = crowded_room(edit rng)
  for _ in 0..crowds.turns {
    if game.outcome() != :playing { return }
    action = any_action(game, edit rng)
    var fork = Fork { swap: game.world.journal.entries.size, real: game, without: game }
    game.act(action) catch _ { continue }
    if action is not :swap(_, _, _) or game.you != fork.without.you { continue }

    fork.real = game
    fork.without.act(:wait) catch _ { panic("waiting was refused") }
    for _ in 0..8 {
      check(fork)
      if not fork.is_alike() or fork.real.outcome() != :playing { break }
      next: Action = if rng.chance(0.2) { :wait } else { crowds.any_move(edit rng) }
      if fork.real.refusal(next) is not none or fork.without.refusal(next) is not none { continue }
      fork.real.act(next) catch _ { panic("it was refused") }
      fork.without.act(next) catch _ { panic("it was refused") }
    }
  }
}

fn Fork.is_alike(self) -> Bool {
  events(@real, @swap + 1) == events(@without, @swap)
    and positions(@real) == positions(@without)
    and @real.world.turn == @without.world.turn
}

test "a swap is never blamed while everything would have happened without it" (seed: Int) {
  set_time_limit(120s)
  var rng = random.new(seed)
  for _ in 0..rooms_per_seed {
    compare_swaps(edit rng, fork => {
      if not fork.is_alike() { return }

      // A line doesn't say how far a thing was knocked, and a second move in the same turn can hide
      // the difference. So that has a test of its own.
      log = fork.real.world.journal
      blamed =
        log.effects(fork.swap).filter(entry => not log.entries[entry].text.contains("knocked back"))
      expect blamed.map(entry => why(fork.real.world, entry)) == []
    })
  }
}

test "a fall isn't blamed on a weight that would have fallen anyway" {
  var game = scene("u@:")
  cast(edit game, :weight, :explorer, :urn)
  go(edit game, "e")
  expect why_gone(game.world, :explorer)
    == ["You (hefty) fall into the chasm.", ">You step off the edge."]
}

test "a swap is blamed for a knock only if it changed how far that went" {
  (lane, is_blamed) = each(("*.uG@...", true), ("*.uG@#..", false))
  var game = scene(lane)
  cast(edit game, :weight, :explorer, :urn)
  go(edit game, "..")
  knock = log_of(game.world).find("You (hefty) are knocked back.") else panic("there was none")
  expect game.world.journal.entries[knock].causes.has(0) == is_blamed
}

test "of two swaps, the one that made the difference is named" {
  var game = scene("u*@o:")
  cast(edit game, :weight, :balloon, :rock)
  cast(edit game, :weight, :balloon, :urn)
  go(edit game, "e")
  expect why_gone(game.world, :balloon) == [
    "The balloon (hefty) falls into the chasm.",
    ">You swap weight between the balloon (weightless) and the rock (light).",
    ">You push the balloon (hefty).",
    ">>You swap weight between the balloon (light) and the clay urn (hefty).",
  ]
}

test "a death in my own body isn't blamed on having borrowed another" {
  var game = scene("S@:")
  cast(edit game, :mind, :explorer, :statue)
  cast(edit game, :mind, :explorer, :statue)
  go(edit game, "e")
  expect why_gone(game.world, :explorer)
    == ["You (stout) fall into the chasm.", ">You step off the edge."]
}

// This outlasts any monster's patience.
const quiet_turns = 14

// Waits until nothing has happened or moved for a long time. Returns false if that never comes.
fn come_to_rest(edit game: Play) -> Bool {
  var quiet = 0
  for _ in 0..4 * quiet_turns {
    (logged, places) = (game.world.journal.entries.size, positions(game))
    game.act(:wait) catch _ { return false }
    is_quiet = game.world.journal.entries.size == logged
      and positions(game) == places
      and game.world.floods.is_empty()
    quiet = if is_quiet { quiet + 1 } else { 0 }
    if quiet == quiet_turns { return true }
  }

  false
}

// Returns the explanation of the first later line that doesn't lead back to `start`, if there is
// one.
fn stray_chain(game: Play, start: EntryId) -> List<Text>? {
  log = game.world.journal
  for entry in start..log.entries.size {
    if not log.explain(entry).any(link => link.entry == start) {
      return ["After: {log.entries[start].text}"] + why(game.world, entry)
    }
  }

  none
}

// Left alone, nothing would happen in a room that's at rest. So whatever does is the player's
// doing, and this needs no opinion of its own about causes.
test "in a room at rest, all that follows a swap or a throw leads back to it" (seed: Int) {
  set_time_limit(120s)
  expect first_stray_chain(seed) == none
}

// A search of thousands of seeds found these.
test "a monster that's freed or roused in a roundabout way leads back to what did it" {
  set_time_limit(120s)
  expect first_stray_chain(each(34, 50, 269, 464, 678, 1673, 3594, 14303, 31755, 84530, 88306))
    == none
}

fn first_stray_chain(seed: Int) -> List<Text>? {
  var rng = random.new(seed)
  for _ in 0..rooms_per_seed {
    var game = divided_room(edit rng)
    if not come_to_rest(edit game) { continue }
    for _ in 0..crowds.turns {
      action = any_action(game, edit rng)
      start = game.world.journal.entries.size
      var after = game
      after.act(action) catch _ { continue }
      is_at_rest = come_to_rest(edit after)
      if action is not :step(_) and stray_chain(after, start) is some(chain) { return chain }
      if is_at_rest { game = after }
    }
  }

  none
}

test "a property that's moved twice is followed through both swaps" {
  var game = scene("&.*.@...%")
  cast(edit game, :heat, :brazier, :rock)
  cast(edit game, :heat, :rock, :ice_wall)
  expect why_gone(game.world, :ice_wall) == [
    "Being blazing melts the ice wall (meltable).",
    ">You swap heat between the rock (blazing) and the ice wall (cold).",
    ">>You swap heat between the brazier (blazing) and the rock (mild).",
  ]
}

test "what I do in a borrowed body leads back to borrowing it" {
  var game = scene("@.Su")
  cast(edit game, :mind, :explorer, :statue)
  go(edit game, "e")
  expect why(game.world, 1) == [
    "You pick up the clay urn (hefty).",
    ">You swap mind between you (yours) and the statue (mindless).",
  ]
}

test "a troll that sinks through new ice leads back to the swap that froze it" {
  var game = scene("A.@.~.T\n::::~::")
  var drawn = game.world
  _ = drawn.add(:driftwood, :standing(at(4, 1)))
  game = Play.new(drawn, game.you, 1)
  go(edit game, "...")
  cast(edit game, :heat, :crystal, :driftwood)
  go(edit game, ".")
  expect why_gone(game.world, :troll) == [
    "The troll (heavy) sinks in the pool.",
    ">The sheet of ice (brittle) gives way under the troll (heavy).",
    ">>The driftwood (freezing) freezes the pool.",
    ">>>You swap heat between the frost crystal (freezing) and the driftwood (mild).",
    ">>The troll steps onto the sheet of ice.",
    ">>>The troll (hunting) notices you.",
  ]
}

fn why_noticed(game: Play) -> List<Text> {
  why(
    game.world,
    log_of(game.world).find_where(line => line.ends_with("notices you.")) else panic("nothing did"),
  )
}

test "being seen through a wall leads back to the swap that made it clear" {
  var game = scene(".!@.#.g")
  cast(edit game, :clarity, :bottle, :wall)
  expect why_noticed(game) == [
    "The goblin (hunting) notices you.",
    ">You swap clarity between the bottle (clear) and the stone wall (opaque).",
  ]
}

test "being seen through a doorway leads back to the fire that took the door" {
  var game = scene("&.@.+.g")
  cast(edit game, :heat, :brazier, :door)
  go(edit game, "..")
  expect why_noticed(game)[1] == ">The oak door burns up."
  expect why_noticed(game).any(line => line.contains("You swap heat"))
}

test "a window isn't blamed if the monster would have seen me anyway" {
  var game = scene("!@#.\n...g")
  cast(edit game, :clarity, :bottle, :wall)
  expect why_noticed(game) == ["The goblin (hunting) notices you."]

  // Ice never hid me, so its melting is no cause when I come within range.
  game = scene("&.@.%.....g")
  cast(edit game, :heat, :brazier, :ice_wall)
  go(edit game, "e")
  expect why_noticed(game) == ["The goblin (hunting) notices you."]
}

test "a goblin that crosses my ice to hit me leads back to the swap" {
  var game = scene("A*.@~.g\n::::~::")
  var drawn = game.world
  _ = drawn.add(:driftwood, :standing(at(4, 1)))
  game = Play.new(drawn, game.you, 1)
  go(edit game, "...")
  cast(edit game, :heat, :crystal, :driftwood)
  go(edit game, "..")
  expect why(game.world, game.world.journal.entries.size - 1) == [
    "The goblin (hefty) hits you (soft) for 2.",
    ">The goblin (hunting) notices you.",
    ">The driftwood (freezing) freezes the pool.",
    ">>You swap heat between the frost crystal (freezing) and the driftwood (mild).",
  ]
}
