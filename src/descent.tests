import ./grid { Direction }
import ./scenes { march_to_death }

test "following each floor's way wins the game, whatever was tried before a restart" (
  seed: Int,
  fumbles: [Direction; 6],
) {
  set_time_limit(120s)
  var game = Descent.new(seed)
  for depth in 1..=floors.last_depth {
    expect game.depth == depth and not game.is_won()
    for direction in fumbles {
      game.act(:step(direction)) catch _ {}
    }

    game.restart_floor()
    for action in copy game.floor.way { game.act(action) }
  }

  expect game.is_won() and game.tally.restarts + game.tally.deaths == floors.last_depth
  expect game.play.world.things[game.play.you].holding is some(held)
    and game.play.world.things[held].kind == :sunstone
}

test "a death is counted once, and the floor can be tried again" {
  var game = Descent.new(1)
  for action in march_to_death(game.floor) { game.act(action) }
  expect game.play.outcome() is :dead(_) and game.act(:wait) fails :over
  game.restart_floor()
  expect game.play == game.floor.start
  expect game.tally.deaths == 1 and game.tally.restarts == 0
}

test "a saved game comes back exactly, however it was played" (
  seed: Int,
  depth: Depth,
  progress: u8,
  fumbles: [Direction; 8],
) {
  var game = Descent.arrive(seed, depth, Tally { deaths: 2 })
  for action in game.floor.way.first_items(progress).list() { game.act(action) }
  for direction in fumbles {
    game.act(:step(direction)) catch _ {}
  }

  expect Descent.restore(json.decode<Saved>(json.encode(game.saved()))) == game
}

test "a save whose actions are refused, or lead somewhere else, isn't accepted" {
  saved = Descent.new(1).saved()
  expect Descent.restore(Saved { ..saved, actions: [:swap(:mind, 0, 99_999)] }) is none
  expect Descent.restore(Saved { ..saved, actions: [:step(:north)] }) is none
  expect Descent.restore(Saved { ..saved, logged: 1 }) is none
}

// If this fails, a change to the floors or the laws has made players' saves unusable.
test "the floors that saves depend on haven't changed" {
  var endings = List<(Int, Int, Int)>()
  for depth in 1..=floors.last_depth {
    var game = Descent.arrive(1, depth, Tally {})
    for action in game.floor.way[..game.floor.way.size - 1].list() { game.act(action) }
    saved = game.saved()
    endings.push((saved.actions.size, saved.position.index(), saved.logged))
  }

  expect endings == [
    (93, 646, 22),
    (102, 557, 31),
    (109, 605, 77),
    (94, 114, 38),
    (104, 541, 64),
    (101, 144, 58),
    (125, 84, 81),
    (139, 126, 86),
  ]
}

test "a save in which a swap has come to name another thing isn't accepted" {
  var game = Descent.new(1)
  game.act(:swap(:weight, 1057, 1077))  // me and a hay bale
  expect Descent.restore(Saved { ..game.saved(), actions: [:swap(:weight, 1057, 1076)] }) is none
}
