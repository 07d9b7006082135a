// A save gives back the game that was left, or none at all.
import random { Rng }
import ./crowds { any_action }
import ./descent { with_another_end }
import ./games { along_the_way, played, resumed, rewound_game }
import ./grid { Direction }
import ./scenes { swap_of, the }

test "a saved game comes back exactly, however it was played" (
  seed: Int,
  depth: Depth,
  progress: u8,
  fumbles: [Direction; 8],
) {
  var game = along_the_way(Descent.arrive(seed, depth, Tally { deaths: 2 }), progress)
  for direction in fumbles {
    game.act(:step(direction)) catch _ {}
  }

  expect resumed(game) == game
}

const no_such_thing = 99_999

test "a save whose actions are refused, or lead somewhere else, isn't accepted" {
  var saved = Saved.new(Descent.new(1))
  if each(false, true) { saved.moves_fingerprint = none }
  expect Saved { ..saved, actions: [:swap(:mind, 0, no_such_thing)] }.restore() is none
  expect Saved { ..saved, actions: [:step(:north)] }.restore() is none
  expect Saved { ..saved, logged: 1 }.restore() is none
}

test "a save in which a swap has come to name another thing isn't accepted" {
  var game = Descent.new(1)
  candle = game.play.world.ids_where(thing => thing.kind == :candle)[1]
  other: Action = :swap(:weight, Int(game.play.you), Int(candle))
  expect game.play.refusal(other) is none
  game.act(swap_of(game.play, :weight, :explorer, :hay))
  expect with_another_outcome(Saved.new(game), other).restore() is none
}

// Returns the save with one of its digits changed, or none if that can't be read at all.
fn with_a_wrong_digit(saved: Saved, edit rng: Rng) -> Saved? {
  var text = concat([json.encode(saved)])
  digits = List.filled_by(text.size, at => at).filter(at => text[at].is_digit())
  text[digits[rng.below(digits.size)]] = '0' + u8(rng.below(10))
  json.decode<Saved>(text) catch _ { none }
}

// Returns the save with its last action replaced. That's what a change to the laws looks like: the
// actions no longer lead where they did. Their own fingerprint is left out, as it wouldn't show
// that.
fn with_another_outcome(saved: Saved, action: Action) -> Saved {
  Saved {
    ..saved,
    actions: saved.actions[..saved.actions.size - 1].list() + [action],
    moves_fingerprint: none,
  }
}

fn expect_the_same_game(back: Descent, game: Descent) {
  expect (back.seed, back.depth, back.tally) == (game.seed, game.depth, game.tally)
  (found, left) = (back.play, game.play)
  expect (found.castings, found.world.turn) == (left.castings, left.world.turn)
  expect found.world.things.size == left.world.things.size
  for at, was in left.world.things {
    now = found.world.things[at]
    expect (now.traits, now.health, now.place) == (was.traits, was.health, was.place)
  }
}

test "a save that's been altered is refused, or else still gives the game that was left" (
  seed: Int,
  depth: Depth,
) {
  set_time_limit(120s)
  var game = Descent.arrive(seed, depth, Tally { deaths: 2 }), rng = random.new(seed)
  game = along_the_way(game, 1 + rng.below(game.floor.way.size - 1))

  if rng.chance(0.5) and game.actions.size > 1 {
    var rewound = copy game
    rewound.take_back(1 + rng.below(game.actions.size))
    if with_a_wrong_digit(Saved.new(rewound), edit rng) is some(other)
        and other.restore() is some(back) {
      expect back == rewound
    }
  }

  saved = Saved.new(game)
  altered = [
    with_a_wrong_digit(saved, edit rng),
    with_another_outcome(saved, any_action(game.play, edit rng)),
  ]
  for candidate in altered {
    if candidate is some(other) and other.restore() is some(back) {
      expect_the_same_game(back, game)
    }
  }
}

test "a save isn't accepted with other moves that lead to the same game" {
  game = played(Descent.new(42), [:step(:east), :step(:west)])
  other = played(Descent.new(42), [:step(:west), :step(:east)])
  expect Saved.new(other).fingerprint == Saved.new(game).fingerprint
  expect Saved { ..Saved.new(game), actions: other.actions }.restore() is none
}

test "a save isn't accepted if its count of take-backs has changed" {
  var game = Descent.new(42)
  game.act(:wait)
  game.take_back(1)
  expect Saved.new(game).restore() == game

  tally = Tally { ..game.tally, take_backs: each(0, 2) }
  expect Saved { ..Saved.new(game), tally }.restore() is none
  expect Saved { ..Saved.new(game), moves_fingerprint: none }.restore() is none
}

test "a save isn't accepted if its moves to put back have changed, even to ones that end alike" {
  game = rewound_game()
  expect resumed(game) == game

  melt = game.undone[0]
  undone: List<Action> = each(
    [],
    [melt, :step(:east)],
    [melt, :step(:east), :step(:west), :wait],
    [melt, :step(:west), :step(:east)],
    [:swap(:heat, Int(the(game.play.world, :brazier)), no_such_thing), :step(:east), :step(:west)],
  )

  expect Saved { ..Saved.new(game), undone }.restore() is none
}

// That's what a change to the laws looks like.
test "a save isn't accepted if its moves to put back no longer lead where they did" {
  expect Saved.new(with_another_end(rewound_game())).restore() is none
}

test "a save isn't accepted if its moves would go down the stairs" {
  game = Descent.arrive(42, each(1, floors.last_depth), Tally { take_backs: 1 })
  (way, kept) = (game.floor.way, each(0, 5))
  saved = Saved { ..Saved.new(game), actions: way[..kept].list(), undone: way[kept..].list() }
  expect saved.restore() is none
}
