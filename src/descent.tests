import json
import random { Rng }
import ./crowds { any_action }
import ./games {
  along_the_way, arrival, before_the_stairs, crossed, march_to_death, played, played_out, restored,
  resumed, waits,
}
import ./grid { Direction }
import ./saves { Saved }
import ./kinds
import ./scenes { swap_of, the }

test "following each floor's way wins the game, whatever was tried before a restart" (
  seed: Int,
  fumbles: [Direction; 6],
) {
  set_time_limit(120s)
  var game = Descent.new(seed)
  for depth in 1..=floors.last_depth {
    expect game.depth == depth and not game.is_won()
    for direction in fumbles {
      game.act(:step(direction)) catch _ {}
    }

    game.restart_floor()
    game = crossed(game)
  }

  expect game.is_won() and game.tally.restarts + game.tally.deaths == floors.last_depth
  expect game.play.world.things[game.play.you].holding is some(held)
    and game.play.world.things[held].kind == :sunstone
}

test "a death is counted once, and the floor can be tried again" {
  var game = Descent.new(1)
  game = played(game, march_to_death(game.floor))
  expect game.play.outcome() is :dead(_) and game.act(:wait) fails :over
  game.restart_floor()
  expect game.play == game.floor.start
  expect game.tally.deaths == 1 and game.tally.restarts == 0
}

test "a saved game comes back exactly, however it was played" (
  seed: Int,
  depth: Depth,
  progress: u8,
  fumbles: [Direction; 8],
) {
  var game = along_the_way(Descent.arrive(seed, depth, Tally { deaths: 2 }), progress)
  for direction in fumbles {
    game.act(:step(direction)) catch _ {}
  }

  expect resumed(game) == game
}

const no_such_thing = 99_999

test "a save whose actions are refused, or lead somewhere else, isn't accepted" {
  var saved = Saved.new(Descent.new(1))
  if each(false, true) { saved.moves_fingerprint = none }
  expect Saved { ..saved, actions: [:swap(:mind, 0, no_such_thing)] }.restore() is none
  expect Saved { ..saved, actions: [:step(:north)] }.restore() is none
  expect Saved { ..saved, logged: 1 }.restore() is none
}

// If this fails, a change to the floors or the laws has made players' saves unusable.
test "the floors that saves depend on haven't changed" {
  var endings = List<(Int, Int, Int)>()
  for depth in 1..=floors.last_depth {
    saved = Saved.new(before_the_stairs(arrival(1, depth)))
    endings.push((saved.actions.size, saved.position.index(), saved.logged))
  }

  expect endings == [
    (93, 646, 22),
    (102, 557, 31),
    (109, 605, 77),
    (94, 114, 38),
    (104, 541, 64),
    (101, 144, 58),
    (125, 84, 81),
    (139, 126, 86),
  ]
}

test "a save in which a swap has come to name another thing isn't accepted" {
  var game = Descent.new(1)
  candle = game.play.world.ids_where(thing => thing.kind == :candle)[1]
  other: Action = :swap(:weight, Int(game.play.you), Int(candle))
  expect game.play.refusal(other) is none
  game.act(swap_of(game.play, :weight, :explorer, :hay))
  expect with_another_outcome(Saved.new(game), other).restore() is none
}

// Returns the save with one of its digits changed, or none if that can't be read at all.
fn with_a_wrong_digit(saved: Saved, edit rng: Rng) -> Saved? {
  var text = concat([json.encode(saved)])
  digits = List.filled_by(text.size, at => at).filter(at => text[at].is_digit())
  text[digits[rng.below(digits.size)]] = '0' + u8(rng.below(10))
  json.decode<Saved>(text) catch _ { none }
}

// Returns the save with its last action replaced. That's what a change to the laws looks like: the
// actions no longer lead where they did. Their own fingerprint is left out, as it wouldn't show
// that.
fn with_another_outcome(saved: Saved, action: Action) -> Saved {
  Saved {
    ..saved,
    actions: saved.actions[..saved.actions.size - 1].list() + [action],
    moves_fingerprint: none,
  }
}

fn expect_the_same_game(back: Descent, game: Descent) {
  expect (back.seed, back.depth, back.tally) == (game.seed, game.depth, game.tally)
  (found, left) = (back.play, game.play)
  expect (found.castings, found.world.turn) == (left.castings, left.world.turn)
  expect found.world.things.size == left.world.things.size
  for at, was in left.world.things {
    now = found.world.things[at]
    expect (now.traits, now.health, now.place) == (was.traits, was.health, was.place)
  }
}

test "a save that's been altered is refused, or else still gives the game that was left" (
  seed: Int,
  depth: Depth,
) {
  set_time_limit(120s)
  var game = Descent.arrive(seed, depth, Tally { deaths: 2 }), rng = random.new(seed)
  game = along_the_way(game, 1 + rng.below(game.floor.way.size - 1))

  if rng.chance(0.5) and game.actions.size > 1 {
    var rewound = copy game
    rewound.take_back(1 + rng.below(game.actions.size))
    if with_a_wrong_digit(Saved.new(rewound), edit rng) is some(other)
        and other.restore() is some(back) {
      expect back == rewound
    }
  }

  saved = Saved.new(game)
  altered = [
    with_a_wrong_digit(saved, edit rng),
    with_another_outcome(saved, any_action(game.play, edit rng)),
  ]
  for candidate in altered {
    if candidate is some(other) and other.restore() is some(back) {
      expect_the_same_game(back, game)
    }
  }
}

// If the second fails, a change to the fingerprint has made players' saves unusable.
test "real saves are accepted, from before there were fingerprints and since" {
  ending = each("}", `,"fingerprint":2235703916}`)
  text = `{"seed":1,"depth":1,"actions":[{"swap":["weight",1057,1077]}],`
    + `"tally":{"actions":1,"castings":1,"deaths":0,"restarts":0,"peeks":0},`
    + `"position":{"x":14,"y":14},"logged":1`
    + ending
  expect restored(text) is some(game) and game.play.world.traits(game.play.you).weight == :hefty
}

// I carry a brittle wall into its own niche, and make it massive again. That used to crush me, in
// as many lines of the log as it now takes to hurt me.
test "a save without a fingerprint isn't accepted if a load had no room to drop" {
  text = `{"seed":1,"depth":1,"actions":[{"step":"east"},{"step":"north"},{"step":"north"},`
    + `{"step":"north"},{"swap":["weight",596,1075]},{"swap":["brittleness",596,1078]},`
    + `{"step":"north"},{"swap":["weight",596,518]}],`
    + `"tally":{"actions":8,"castings":3,"deaths":1,"restarts":0,"peeks":0},`
    + `"position":{"x":15,"y":10},"logged":7}`
  crushed = json.decode<Saved>(text)
  expect crushed.restore() is none

  game = played(Descent.new(1), crushed.actions)
  expect (Saved.new(game).position, Saved.new(game).logged) == (crushed.position, crushed.logged)
  expect game.play.outcome() == :playing and Saved.new(game).restore() == game
}

test "a save isn't accepted with other moves that lead to the same game" {
  game = played(Descent.new(42), [:step(:east), :step(:west)])
  other = played(Descent.new(42), [:step(:west), :step(:east)])
  expect Saved.new(other).fingerprint == Saved.new(game).fingerprint
  expect Saved { ..Saved.new(game), actions: other.actions }.restore() is none
}

test "a save isn't accepted if its count of take-backs has changed" {
  var game = Descent.new(42)
  game.act(:wait)
  game.take_back(1)
  expect Saved.new(game).restore() == game

  tally = Tally { ..game.tally, take_backs: each(0, 2) }
  expect Saved { ..Saved.new(game), tally }.restore() is none
  expect Saved { ..Saved.new(game), moves_fingerprint: none }.restore() is none
}

// Makes this many moves. All are waits, but for a flood that's let loose just before the first
// checkpoint.
fn flooded_game(count: Size) -> Descent {
  game = Descent.new(42)
  var moves = waits(2 * checkpoint_interval)
  moves[checkpoint_interval - 2] = swap_of(game.play, :heat, :brazier, :ice_wall)
  played(game, moves[..count])
}

test "taking back and putting back are exact on either side of a checkpoint" {
  kept = each(0, checkpoint_interval - 1, checkpoint_interval, checkpoint_interval + 1)
  var game = flooded_game(2 * checkpoint_interval), plain = flooded_game(kept)
  game.take_back(game.actions.size - kept)
  expect game.play == plain.play and game.first_fresh() == plain.first_fresh()

  var again = copy game
  while not again.undone.is_empty() { again.put_back() }
  expect Descent { ..again, tally: Tally {} }
    == Descent { ..flooded_game(2 * checkpoint_interval), tally: Tally {} }

  // The checkpoints of the moves that were taken back mustn't turn up again.
  game = played(game, waits(2 * checkpoint_interval))
  plain = played(plain, waits(2 * checkpoint_interval - 1))
  game.take_back(1)
  expect game.play == plain.play
}

test "an earlier attempt's checkpoints are forgotten" {
  var game = flooded_game(checkpoint_interval)
  game.restart_floor()
  game = played(game, waits(checkpoint_interval + 1))
  game.take_back(1)
  expect game.play.world.turn == checkpoint_interval and game.play.castings == 6
}

// Returns a game with a step taken, and three moves to put back.
fn rewound_game() -> Descent {
  var game = Descent.new(42)
  melt = swap_of(game.play, :heat, :brazier, :ice_wall)
  game = played(game, [:step(:west), melt, :step(:east), :step(:west)])
  game.take_back(3)
  game
}

test "a save isn't accepted if its moves to put back have changed, even to ones that end alike" {
  game = rewound_game()
  expect resumed(game) == game

  melt = game.undone[0]
  undone: List<Action> = each(
    [],
    [melt, :step(:east)],
    [melt, :step(:east), :step(:west), :wait],
    [melt, :step(:west), :step(:east)],
    [:swap(:heat, Int(the(game.play.world, :brazier)), no_such_thing), :step(:east), :step(:west)],
  )

  expect Saved { ..Saved.new(game), undone }.restore() is none
}

// That's what a change to the laws looks like.
test "a save isn't accepted if its moves to put back no longer lead where they did" {
  var game = rewound_game()
  game.furthest = Frozen.of(game.floor.start)
  expect Saved.new(game).restore() is none
}

test "a save from before take-backs can't have moves to put back" {
  saved = Saved { ..Saved.new(Descent.new(42)), moves_fingerprint: none }
  expect saved.restore() is not none
  expect Saved { ..saved, undone: [:wait] }.restore() is none
}

test "a save isn't accepted if its moves would go down the stairs" {
  game = Descent.arrive(42, each(1, floors.last_depth), Tally { take_backs: 1 })
  (way, kept) = (game.floor.way, each(0, 5))
  saved = Saved { ..Saved.new(game), actions: way[..kept].list(), undone: way[kept..].list() }
  expect saved.restore() is none
}

// If this fails, a change to a fingerprint has made players' saves unusable.
test "a real save with moves to put back is accepted" {
  text = `{"seed":42,"depth":1,"actions":[{"step":"west"}],`
    + `"undone":[{"swap":["heat",1061,1058]},{"step":"east"},{"step":"west"}],`
    + `"tally":{"actions":4,"castings":1,"deaths":0,"restarts":0,"peeks":0,"take_backs":1},`
    + `"position":{"x":36,"y":14},"logged":0,"fingerprint":3002552106,"moves_fingerprint":358217251}`
  expect restored(text) == rewound_game()
}

// One wait into floor 5 of dungeon 42, with a light boulder from floor 4.
fn save_with_luggage() -> Text {
  `{"seed":42,"depth":5,"carried":{"kind":"boulder","traits":{"weight":"light","heat":"mild",`
    + `"brittleness":"tough","volatility":"fireproof","clarity":"opaque","mind":"mindless"},`
    + `"health":30,"changed":["weight"]},"actions":["wait"],"undone":[],`
    + `"tally":{"actions":115,"castings":4,"deaths":0,"restarts":0,"peeks":0,"take_backs":0},`
    + `"position":{"x":6,"y":2},"logged":0,"fingerprint":960732238,"moves_fingerprint":149506849}`
}

// If this fails, a change to a fingerprint has made players' saves unusable.
test "a real save with a thing that was carried is accepted" {
  expect restored(save_with_luggage()) is some(game) and luggage.pack(game.play)?.kind == :boulder
}

test "a save isn't accepted if the thing that was carried has changed" {
  (was, now) = each(
    ("boulder", "statue"),
    ("boulder", "explorer"),
    ("light", "hefty"),
    ("mindless", "yours"),
    (`"health":30`, `"health":0`),
    (`["weight"]`, "[]"),
    (`["weight"]`, `["heat"]`),
    ("carried", "curried"),
    (`,"moves_fingerprint":149506849`, ""),
  )

  expect restored(save_with_luggage().replace(was, now)) is none
}

test "that's so even if the thing has since been destroyed, and the game is the same" {
  bottle = Luggage { kind: :bottle, traits: kinds.Kind.bottle.traits(), health: 1 }
  var game = Descent.arrive(42, 3, Tally {}, bottle)
  var other = Descent.arrive(42, 3, Tally {}, Luggage { ..bottle, health: 2 })
  start = game.floor.start
  wall = start.world.last_cell(start.you)
      .ray(:north, 9)
      .first_where(cell => not start.world.is_vacant(cell))
    else panic("the room has walls")
  game.act(:throw(wall))
  other.act(:throw(wall))
  expect Saved.new(other).fingerprint == Saved.new(game).fingerprint
  expect Saved { ..Saved.new(game), luggage: other.luggage }.restore() is none
}

test "all the way down, I arrive with just what I held on the stairs, and that can be resumed" (
  seed: Int,
) {
  set_time_limit(120s)
  var game = Descent.new(seed)
  for depth in 2..=floors.last_depth {
    upstairs = played_out(game.play, game.floor.way)
    game = crossed(game)
    bare = floors.generate(seed, depth).start.world
    extras = game.play.world.things[bare.things.size..]
    held = upstairs.world.things.filter(thing => thing.place == :held(upstairs.explorer))
    expect extras.map(thing => (thing.kind, thing.traits, thing.health))
      == held.map(thing => (thing.kind, thing.traits, thing.health))
    expect extras.all(thing => thing.place == :held(game.play.you))
  }

  expect resumed(game) == game
}

// The version whose log said nothing of upstairs wrote this, after two scorches from the boulder.
test "a real save with a changed thing is accepted, though its log now has more lines" {
  text = `{"seed":4,"depth":8,"carried":{"kind":"boulder","traits":{"weight":"light",`
    + `"heat":"blazing","brittleness":"tough","volatility":"fireproof","clarity":"opaque",`
    + `"mind":"mindless"},"health":30,"changed":["weight","heat"]},"actions":["wait","wait"],`
    + `"undone":["wait"],"tally":{"actions":101,"castings":6,"deaths":0,"restarts":0,"peeks":0,`
    + `"take_backs":1},"position":{"x":34,"y":2},"logged":2,"fingerprint":1965885535,`
    + `"moves_fingerprint":2244989749}`
  expect restored(text) is some(game) and game.play.world.journal.entries.size == 4
}
