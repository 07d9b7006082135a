import ./kinds { Kind }
import ./scenes { at, the }
import ./sketch

test "stone hides what's behind it, but ice, bars and creatures don't" {
  expect not can_see(sketch.world_from("@.#.r"), at(0), at(4))
  expect can_see(sketch.world_from("@.#.r"), at(0), at(2))
  expect can_see(sketch.world_from("@%HTr"), at(0), at(4))
}

test "a wall that's made clear is a window" {
  var world = sketch.world_from("@.#.r")
  world.things[the(world, :wall)].traits.clarity = :clear
  expect can_see(world, at(0), at(4))
}

test "the whole face of a wall is seen from beside it, and nothing behind the face" {
  world = sketch.world_from("########\n########\n@.......")
  expect can_see(world, at(0, 2), at(7, 1)) and not can_see(world, at(0, 2), at(7, 0))
}

test "whatever I can see can see me" (walls: List<u8>, a: u8, b: u8) {
  var world = World.new()
  (from, to) = (at(a % 8, a / 8 % 8), at(b % 8, b / 8 % 8))
  for wall in walls {
    cell = at(wall % 8, wall / 8 % 8)
    if world.is_vacant(cell) and cell != from and cell != to {
      _ = world.add(:wall, :standing(cell))
    }
  }

  expect can_see(world, from, to) == can_see(world, to, from)
}

test "nothing is seen through a closed ring of stone, and everything is through one of bars" {
  (kind, is_seen) = each((Kind.wall, false), (Kind.gate, true))
  middle = at(8, 8)
  radius = each(1..4)
  var world = World.new()
  for cell in grid.all_cells.filter(cell => middle.distance(cell) == radius) {
    _ = world.add(kind, :standing(cell))
  }

  for inside in grid.all_cells.filter(cell => middle.distance(cell) < radius) {
    for outside in grid.all_cells.filter(cell => radius < middle.distance(cell) <= 8) {
      expect can_see(world, outside, inside) == is_seen
        and can_see(world, inside, outside) == is_seen
    }
  }
}

test "a throw takes the line that's open" {
  expect throw_path(sketch.world_from("@k.\n..g"), at(0), at(2, 1)) == [at(1, 1), at(2, 1)]
  expect throw_path(sketch.world_from("@..\n.kg"), at(0), at(2, 1)) == [at(1), at(2, 1)]
}
