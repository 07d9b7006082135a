import ./scenes { at, holding, scene, the }

const guarded = "########\n@.*...G>\n!......#"

fn golem_plan(game: Play) -> List<Task> {
  golem = the(game.world, :golem)
  [
    :swap(:brittleness, the(game.world, :bottle), golem),
    :fetch(the(game.world, :rock)),
    :throw_at(golem),
    :go(at(7, 1)),
  ]
}

test "the scout turns a plan into actions that get through" {
  game = scene(guarded)
  way = follow(game, golem_plan(game)) else panic("there's no way")

  // It walks around the rock where that lands.
  expect way.size == 11 and is_way_through(game, way)
}

test "the scout gives up if it lacks a casting, or its plan leaves something in the way" {
  game = scene(guarded, castings: 0)
  expect follow(game, golem_plan(game)) is none
  expect follow(scene(guarded), [:go(at(7, 1))]) is none
}

test "the scout fights what it can beat" {
  game = scene("@..g..>")
  expect follow(game, [:go(at(6))]) is some(way) and is_way_through(game, way)
}

test "a way isn't accepted if it stops short, is refused or ends in death" {
  east: Action = :step(:east)
  expect is_way_through(scene("@.>"), [east, east])
  expect not is_way_through(scene("@.>"), [east])
  expect not is_way_through(scene("@.>"), [:throw(at(1)), east, east])
  expect not is_way_through(scene("@:>"), [east, east])
}

test "the scout gives up if it's pinned under a load, even one that does no harm" {
  drawn = scene("...#\n.>u@Ho\n...#")
  float: Task = :swap(:weight, drawn.you, the(drawn.world, :balloon))
  plan: List<Task> = [float, float, :go(at(1, 1))]
  expect follow(drawn, plan) is not none
  expect follow(holding(drawn, :feather), plan) is none
}
