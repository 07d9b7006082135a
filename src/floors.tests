import ./games { least_health, played_out }

// Returns whether the stairs can be reached by just walking, past anything that isn't massive.
fn can_stroll(game: Play) -> Bool {
  start = game.world.cell(game.you) else panic("the explorer is on the floor")
  start.first_step(
    cell => game.world.ground_at(cell) is some(id) and game.world.things[id].kind == :stairs,
    cell => game.world.ground_at(cell) is not none
      and not (game.world.body_at(cell) is some(id) and game.world.traits(id).weight == :massive),
  ) is not none
}

test "every floor has a way through, and it isn't a stroll" (seed: Int, depth: Depth) {
  floor = generate(seed, depth)
  game = played_out(floor.start, floor.way)
  expect game.outcome() == :through and game.castings >= design(depth).spare_castings
  expect not can_stroll(floor.start)
}

test "a seed repeats its floors, and another seed doesn't" {
  expect generate(7, 2) == generate(7, 2)
  expect generate(7, 2) != generate(8, 2) and generate(7, 2) != generate(7, 3)
}

// A puzzle that seldom worked would only make floors slow to generate, and no other test would
// fail.
test "each puzzle can usually be solved by its plan, which casts the spell" {
  puzzle = each(Puzzle.all)
  var rng = random.new(1), solved = 0
  for _ in 0..40 {
    floor = (attempt(edit rng, 1, [puzzle]) catch Crowded { .. } { none }) else continue
    solved += 1
    expect floor.way.any(action => action is :swap(_, _, _))
  }

  expect solved >= 20
}

test "an empty-handed way may go below 8 health in its very last move" {
  floor = generate(2305, 5)
  expect floor.way.size == 113 and least_health(floor.start, floor.way[..112]) == 12

  var game = played_out(floor.start, floor.way[..112])
  logged = game.world.journal.entries.size
  game.act(floor.way[112])
  news = game.world.journal.entries[logged..].map(entry => entry.text)
  expect news.has("The oil flask (explosive) explodes.")
    and news.has("You (stout) are knocked back.")
  expect game.outcome() == :through and game.world.things[game.you].health == 4
}
