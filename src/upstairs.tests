// The log says what was changed upstairs, and a chain names that just where it mattered.
import random
import ./blame
import ./crowds
import ./games { arrival, before_the_stairs }
import ./kinds { Kind }
import ./laws
import ./luggage { Luggage, downstairs }
import ./play { Play }
import ./player { Player, cross }
import ./scenes { altered, bare, cast, go, log_of, scene, the, why, why_gone }
import ./traits { Brittleness, Heat, Property, Traits }

// Returns the lines of the log about what happened upstairs that a line leads back to.
fn Player.upstairs_behind(self, entry: Size) -> List<Text> {
  why(@world(), entry)
    .filter(line => line.contains("upstairs"))
    .map(line => Text(line.trim_chars(">")))
}

test "my death leads back to the boulder that I made blazing upstairs" {
  var player = Player.new(before_the_stairs(arrival(4, 7)))
  boulder = player.held() else panic("my hands are empty")
  imp = player.world().body_at(player.cell().step(:north, 6)) else panic("there's no imp")
  _ = player.perform(:swap(:heat, Int(boulder), Int(imp)))
  expect not player.press("h.........").contains("You are dead")
  expect player.press(".").contains("You are dead") and player.app.descent.depth == 8

  if each(false, true) { player = player.resumed() }
  if each(false, true) { _ = player.press("R..........") }
  :dead(death) = player.app.descent.play.outcome() else panic("I'm alive")
  scorches = player.world().things[player.app.descent.play.you].history.wounds
  expect scorches.size == 10
  for entry in scorches + [death] {
    expect player.upstairs_behind(entry)
      == ["The boulder's heat was changed upstairs, from mild to blazing."]
  }
}

test "nothing is said to have been changed about a rock that wasn't" {
  var player = cross(2)
  _ = player.perform(:throw(player.cell().step(:north, 2)))
  expect log_of(player.world()) == ["You throw the rock (light)."]
}

test "u on a line about upstairs is refused, and works on the next line" {
  var player = cross(4)
  _ = player.press(each("", ".."))
  before = player.app.descent
  expect player.footer("mu") == "That happened upstairs, and the stairs can't be taken back."
  expect player.app.descent == before and player.screen().contains("from massive to light")

  _ = player.press("m")
  _ = player.perform(:throw(player.cell().step(:south)))
  _ = player.press("m{"k".repeat(9)}ju")
  expect player.app.descent.play == before.play
}

test "a chain doesn't take a line of this floor's log for a swap that was made upstairs" {
  var upstairs = scene("@*..&")
  cast(edit upstairs, :heat, :rock, :brazier)
  go(edit upstairs, "e")

  var below = downstairs(upstairs, "@.!0")
  cast(edit below, :clarity, :bottle, :boulder)
  expect why(below.world, 2) == [
    "The rock (blazing) scorches you (tender) for 2.",
    ">The rock's heat was changed upstairs, from mild to blazing.",
  ]
}

test "a property from upstairs is followed through a swap on this floor" {
  var upstairs = scene("@*..&")
  cast(edit upstairs, :heat, :rock, :brazier)
  go(edit upstairs, "e")

  var below = downstairs(upstairs, "@..%")
  cast(edit below, :heat, :rock, :ice_wall)
  expect why_gone(below.world, :ice_wall) == [
    "Being blazing melts the ice wall (meltable).",
    ">You swap heat between the rock (blazing) and the ice wall (cold).",
    ">>The rock's heat was changed upstairs, from mild to blazing.",
  ]
}

fn is_about(line: Str, property: Property) -> Bool {
  line.contains("{property.name} was changed upstairs")
}

// Returns each line about this floor, without the properties in its brackets.
fn happenings(game: Play) -> List<(Int, Text)> {
  lines = log_of(game.world)
  List
    .filled_by(lines.size, entry => (entry, bare(lines[entry])))
    .filter(((_, line)) => not line.contains("upstairs"))
}

// Plays a room with a thing whose property was changed upstairs, beside the same room with the
// thing as it was made. Returns the chain of a line that names the change while the two go alike,
// or of the first line that it adds or alters, if that fails to name it.
fn misjudged_change(seed: Int, property: Property, given: Traits) -> List<Text>? {
  var rng = random.new(seed), donor = given
  kinds = Kind.all.filter(
    kind => kind.shape != :flat
      and kind.traits().mind == :mindless
      and kind.traits().weight == :light
  )
  kind = kinds[rng.below(kinds.size)]
  plain = Luggage { kind, traits: kind.traits(), health: kind.health, changed: [property] }
  var changed = copy plain
  traits.trade(property, edit changed.traits, edit donor)

  // Nothing else moves by itself, or could be steered.
  room = altered(crowds.crowded_room(edit rng), (edit world) => {
    for id in world.ids_where(thing => thing.traits.is_monster()) { world.remove(id) }
  })

  var real = changed.unpack(room), twin = plain.unpack(room)
  for _ in 0..10 {
    action = crowds.any_move(edit rng)
    if real.refusal(action) is not none or twin.refusal(action) is not none { continue }
    real.act(action) catch _ { panic("it was refused") }
    twin.act(action) catch _ { panic("it was refused") }

    (lines, usual) = (happenings(real), happenings(twin).map(((_, line)) => line))
    for i, (entry, line) in lines {
      chain = why(real.world, entry)
      is_named = chain.any(cause => is_about(cause, property))
      if usual.get(i) != line {
        is_other_harm =
          usual.get(i) is some(other) and other.cut_text(" for ").0 == line.cut_text(" for ").0
        is_added = not usual.has(line)
          and usual.all(
            other => lines.count(((_, own)) => own == other) >= usual.count(twice => twice == other)
          )
        return if (is_other_harm or is_added) and not is_named { chain } else { none }
      }

      // A line doesn't say how far a thing was knocked. And where being hot and catching fire would
      // each have been enough, the log names the earlier (see NOTES.md).
      has_caught_fire = property == :heat and line.contains("ignites the {kind.title}")
      if has_caught_fire or (is_named and line.contains("knocked back")) { return none }
      if is_named { return chain }
    }

    if usual.size != lines.size
        or real.world.things.map(thing => thing.place)
          != twin.world.things.map(thing => thing.place) {
      break
    }
  }

  none
}

// About one seed in 70,000 fails, when the change only kept something in harm's way.
test "a change from upstairs is named by the first line that it makes different, and by none before" (
  seed: Int,
  given: Traits,
) {
  set_time_limit(120s)
  for property in Property.all {
    if property != :mind or given.mind != :yours {
      expect misjudged_change(seed, property, given) == none
    }
  }
}

test "of several changes from upstairs, each is named if the original would have fared otherwise" {
  kind = each(Kind.rock, :bottle, :driftwood, :wraith, :crystal)
  made = kind.traits()
  for brittleness in Brittleness.all {
    for heat in Heat.all {
      now = Traits { ..made, brittleness, heat }
      world = Luggage { kind, traits: now, health: 30, changed: [:heat, :brittleness] }.unpack(
        scene("@")
      ).world
      for force in 1..=7 {
        harm = laws.damage(now, force, 30)
        named = blame
          .changes_to(world, the(world, kind), thing => laws.damage(thing, force, 30))
          .filter_map(entry => entry)
          .map(entry => log_of(world)[entry])
        for (property, undone) in [
          (Property.heat, Traits { ..now, heat: made.heat }),
          (Property.brittleness, Traits { ..now, brittleness: made.brittleness }),
        ] {
          if laws.damage(undone, force, 30) != harm {
            expect named.any(line => is_about(line, property))
          } else if laws.damage(made, force, 30) == harm {
            expect not named.any(line => is_about(line, property))
          }
        }
      }
    }
  }
}
