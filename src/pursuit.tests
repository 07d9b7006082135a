// What let a monster get to me.
import random { Rng }
import ./games { arrival }
import ./kinds { Kind }
import ./play { Action, Play }
import ./player { Player }
import ./scenes { at, cast, go, leads_back, log_of, scene, the, why, why_after, why_gone }
import ./sketch
import ./traits { Property }
import ./words

test "my death leads back to the swap that let the killer in" {
  (seed, depth, keys, turns, opening) = each(
    (568, 3, "llllllllljc@lc@hhjcb", 30, "The boulder breaks apart."),
    (917, 2, "kkkkkllkkcjjjjjjjhjccb", 13, "The rat shatters."),
  )
  var player = Player.new(arrival(seed, depth))
  expect not player.press(keys + ".".repeat(turns - 1)).contains("You are dead")
  expect player.press(".").contains("You are dead")

  story = why_gone(player.app.descent.play.world, :explorer)
  expect story.any(line => line.ends_with(opening))
  expect story.any(line => line.contains("You swap brittleness"))
}

// A hunter is on its way to me, and I'm about to do something to what's between us.
data Approach { game: Play, hunter: Id, obstacle: Id, action: Action }

// I stand at the west end of a hall, which may have a fence with one gap. Something stands in that
// gap, or where it would be. The things across the chasm are only there to swap with.
fn any_approach(edit rng: Rng) -> Approach? {
  row = if rng.chance(0.75) { "....H...\n" } else { "........\n" }
  var world = sketch.world_from(row.repeat(5) + "::::::::\n::::::::\n!:`:&:k:\n:;:A:o:0")
  donors = world.ids_where(thing => thing.shape == :loose)
  gap = at(4, rng.between(1, 3))
  if world.body_at(gap) is some(gate) { world.remove(gate) }

  obstacles = [Kind.boulder, :golem, :keg, :hay, :urn, :crystal, :rock, :flask, :rat]
  obstacle = world.add(obstacles[rng.below(obstacles.size)], :standing(gap))
  hunter =
    world.add([Kind.goblin, :troll][rng.below(2)], :standing(at(rng.between(6, 7), rng.below(5))))
  me = world.add(:explorer, :standing(at(0, rng.between(1, 3))))
  world.things[me].health = 1000
  _ = world.add([Kind.rock, :torch, :flask][rng.below(3)], :held(me))

  var game = Play.new(world, me, 1)
  for _ in 0..rng.below(7) {
    game.act(:wait) catch _ { return none }
  }

  action: Action = if rng.chance(0.3) {
    :throw(game.world.last_cell(obstacle))
  } else {
    :swap(Property.all[rng.below(4)], Int(obstacle), Int(donors[rng.below(donors.size)]))
  }

  if game.refusal(action) is none { Approach { game, hunter, obstacle, action } } else { none }
}

// Takes an action and waits. Returns the game, and the first blow that the hunter then dealt me.
fn Approach.play_out(self, action: Action) -> (Play, EntryId?) {
  var game = copy @game
  attack = words.sentence(words.does_with(game.world.things[@hunter], :weight, "hit you"))
  for turn in 0..40 {
    logged = game.world.journal.entries.size
    game.act(if turn == 0 { action } else { :wait }) catch _ { break }
    news = game.world.journal.entries[logged..]
    if news.find_where(entry => entry.text.starts_with(attack.trim_suffix("."))) is some(blow) {
      return (game, logged + blow)
    }
  }

  (game, none)
}

// Returns the chain behind a blow, if it leaves out an action without which the hunter never gets
// to me, or names one without which the blow comes just as soon.
fn misjudged_deed(approach: Approach) -> List<Text>? {
  (real, some(blow)) = approach.play_out(approach.action) else return none
  (without, usual_blow) = approach.play_out(:wait)

  deed = approach.game.world.journal.entries.size
  is_named = leads_back(real.world, blow, deed)
  (hunter, obstacle) = (approach.hunter, approach.obstacle)
  is_wrong = if usual_blow is none {
    // A chain needn't name what only kept the hunter alive, or let it overtake a rat.
    is_overtaken = real.world.traits(obstacle).mind == :hunting and not real.world.is_gone(obstacle)
    not is_named and not without.world.is_gone(hunter) and not is_overtaken
  } else {
    // What's broken names all of its wounds, and a hunter names a blast that threw it, even if
    // those saved no time.
    is_excused =
      without.world.is_gone(obstacle) or not real.world.things[hunter].history.wounds.is_empty()
    is_named and real.world.turn == without.world.turn and not is_excused
  }

  if is_wrong { why_after(real.world, blow, deed) } else { none }
}

test "what I do to a thing in a hunter's way is named if it lets it through, and not if it's no help" (
  seed: Int,
) {
  set_time_limit(120s)
  var rng = random.new(seed)
  for _ in 0..20 {
    approach = any_approach(edit rng) else continue
    expect misjudged_deed(approach) == none
  }
}

// Waits for the goblin to reach me, and returns the lines that its first blow leads back to.
fn behind_the_blow(take game: Play) -> List<Text> {
  blow = "The goblin (hefty) hits you (soft) for 2."
  for _ in 0..30 {
    if log_of(game.world).find(blow) is some(entry) {
      return why(game.world, entry)[1..].map(line => Text(line.trim_chars(">")))
    }

    go(edit game, ".")
  }

  panic("it never came")
}

const noticing = "The goblin (hunting) notices you."

test "a thing that's destroyed isn't named if the hunter would have gone around it" {
  (beside, is_named) = each(("........", false), ("..:.....", true))
  var game = scene("@.\"....g\n{beside}\n::::::::\n&")
  go(edit game, ".")
  cast(edit game, :heat, :brazier, :hay)
  expect (behind_the_blow(game) != [noticing]) == is_named
}

test "it is named if the way around is so long that the hunter would have given up" {
  var game = scene("&:@.;.g\n##.###.\n" + ":#.###.\n".repeat(6) + ":#.....")
  go(edit game, ".")
  cast(edit game, :heat, :brazier, :candle)
  expect behind_the_blow(game).any(line => line.starts_with("You swap heat"))
}

test "of two gaps that would each have done, the earlier is named" {
  var game = scene("...\"......\n...:......\n@..A.....g\n::::::::::\n&::::!:::")
  cast(edit game, :heat, :brazier, :hay)
  cast(edit game, :brittleness, :bottle, :crystal)
  go(edit game, "eeew")

  story = behind_the_blow(game)
  expect log_of(game.world).has("The frost crystal shatters.")
  expect story.has("The hay bale burns up.") and not story.has("The frost crystal shatters.")
}

test "a way that I cleared before the hunter noticed me is named too" {
  var game = scene("&:@.;......g")
  cast(edit game, :heat, :brazier, :candle)
  go(edit game, ".".repeat(20) + "e")
  expect log_of(game.world).find(noticing) is none
  go(edit game, "ew")
  expect behind_the_blow(game).has("Being blazing melts the wax candle (meltable).")
}

test "a rat that loses its mind, and so lets a hunter go around it, is named" {
  var game = scene("@....rg\n.......\n:::::::\nS")
  go(edit game, "..")
  cast(edit game, :mind, :rat, :statue)
  expect behind_the_blow(game).any(line => line.starts_with("You swap mind"))
}

test "a rat that I killed long before the chase isn't named" {
  var game = scene(".@r.......g")
  go(edit game, ".e" + ".".repeat(20) + "eeww")
  expect log_of(game.world).has("The rat dies.") and behind_the_blow(game) == [noticing]
}

// A troll could lift the light boulder, but not the massive one.
test "a boulder that I pick up is only named if it stood in the way while it was too heavy" {
  was_in_the_way = each(true, false)
  var game = scene(if was_in_the_way { "`:..@0.......T" } else { "`:.0@........T" })
  cast(edit game, :weight, :feather, :boulder)
  if not was_in_the_way {
    go(edit game, "w")
    game.act(:throw(at(5)))
    go(edit game, "e")
  }

  go(edit game, "eeww.......")
  blow = log_of(game.world).find("The troll (heavy) hits you (soft) for 4.") else panic("none came")
  expect why(game.world, blow).any(line => line.contains("You pick up")) == was_in_the_way
}
