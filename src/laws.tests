import ./kinds { Kind }

fn as_made(kind: Kind) -> Traits { kind.traits() }

test "the explorer lifts a rock, pushes a keg, and can't shift a boulder" {
  explorer = as_made(:explorer)
  expect can_lift(explorer, as_made(:rock)) and not can_lift(explorer, as_made(:keg))
  expect can_push(explorer, as_made(:keg)) and not can_push(explorer, explorer)
  expect not can_push(explorer, as_made(:boulder))
}

test "a thrown rock does nothing to iron or oak, hurts flesh and smashes glass" {
  force = force_when_thrown(as_made(:rock))
  expect [Kind.golem, :door, :goblin, :urn, :bottle].map(kind => damage(as_made(kind), force, 20))
    == [0, 0, 3, 9, 20]
}

test "a freezing oak door can be punched through" {
  door = Traits { ..as_made(:door), heat: :freezing }
  expect damage(door, force_by_hand(as_made(:explorer)), 20) == 3
}

test "a wooden bridge bears a troll but not a boulder, and ice bears the explorer but not a troll" {
  expect bears(as_made(:bridge), as_made(:troll)) and not bears(as_made(:bridge), as_made(:boulder))
  expect bears(as_made(:ice_sheet), as_made(:explorer))
  expect not bears(as_made(:ice_sheet), as_made(:troll))
}

test "no two kinds look alike, and only the explorer starts with the player's mind" {
  expect Set.of(Kind.all.map(kind => kind.glyph)).size == Kind.all.size
  expect Kind.all.filter(kind => kind.traits().mind == :yours) == [Kind.explorer]
}
