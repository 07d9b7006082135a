import random
import ./aim { Aim }
import ./blame
import ./cards
import ./crowds
import ./laws
import ./looks
import ./scenes { altered, at, bare, cast, go, log_of, row, scene, the, why, why_gone }
import ./traits { Brittleness, Heat }
import ./ink

// Returns a new scene, with what the explorer was holding in the old one.
fn downstairs(upstairs: Play, drawing: Str) -> Play {
  (pack(upstairs) else panic("the explorer is empty-handed")).unpack(scene(drawing))
}

fn card_of_load(game: Play) -> ink.Card {
  cell = game.world.last_cell(game.you)
  cards.under_cursor(game, Aim { purpose: :inspect, cell, layer: 1 })
}

expect pack(scene("@*")) is none

test "a thing keeps its health, its properties and which of them are marked, floor after floor" {
  var upstairs = scene("@-!/")
  go(edit upstairs, "e")
  cast(edit upstairs, :clarity, :driftwood, :bottle)
  cast(edit upstairs, :heat, :driftwood, :torch)
  go(edit upstairs, ".")
  expect card_of_load(upstairs).title == "the driftwood, health 6"

  below = downstairs(upstairs, "@.")
  expect card_of_load(below) == card_of_load(upstairs)
  expect log_of(below.world) == [
    "The driftwood's heat was changed upstairs, from mild to blazing.",
    "The driftwood's clarity was changed upstairs, from opaque to clear.",
  ]
  expect card_of_load(downstairs(below, "@.")) == card_of_load(upstairs)
}

test "a thing is marked on the map just if it was before, even if it has been swapped back" {
  var upstairs = scene("@*!")
  go(edit upstairs, "e")
  swaps = each(0..3)
  for _ in 0..swaps { cast(edit upstairs, :clarity, :rock, :bottle) }

  var below = downstairs(upstairs, "@..")
  expect log_of(below.world).size == swaps % 2
  below.act(:throw(at(2)))
  expect row(below.world, 3) == "@.*"
  expect (looks.look(below, at(2), true).mark == '\'') == (swaps > 0)
}

test "a chain doesn't take a line of this floor's log for a swap that was made upstairs" {
  var upstairs = scene("@*..&")
  cast(edit upstairs, :heat, :rock, :brazier)
  go(edit upstairs, "e")

  var below = downstairs(upstairs, "@.!0")
  cast(edit below, :clarity, :bottle, :boulder)
  expect why(below.world, 2) == [
    "The rock (blazing) scorches you (tender) for 2.",
    ">The rock's heat was changed upstairs, from mild to blazing.",
  ]
}

test "a thing that's too heavy for my own weight arrives in my hands, and drops in the first turn" {
  var upstairs = scene("@k.0")
  cast(edit upstairs, :weight, :explorer, :boulder)
  go(edit upstairs, "e")

  var below = downstairs(upstairs, "@..")
  expect pack(below) == pack(upstairs) and below.act(:throw(at(2))) fails :too_heavy
  go(edit below, ".")
  expect row(below.world, 3) == "@k."
    and log_of(below.world) == ["You lose hold of the powder keg (hefty)."]
}

test "a thing with a mind keeps it, and hunts me once I let go" {
  var upstairs = scene("@*.:r")
  go(edit upstairs, "e")
  cast(edit upstairs, :mind, :rock, :rat)

  var below = downstairs(upstairs, "@...")
  below.act(:throw(at(3)))
  go(edit below, "..")
  expect row(below.world, 4) == "@*.."
}

fn is_about(line: Str, property: Property) -> Bool {
  line.contains("{property.name} was changed upstairs")
}

// Returns each line about this floor, without the properties in its brackets.
fn happenings(game: Play) -> List<(Int, Text)> {
  lines = log_of(game.world)
  List
    .filled_by(lines.size, entry => (entry, bare(lines[entry])))
    .filter(((_, line)) => not line.contains("upstairs"))
}

// Plays a room with a thing whose property was changed upstairs, beside the same room with the
// thing as it was made. Returns the chain of a line that names the change while the two go alike,
// or of the first line that it adds or alters, if that fails to name it.
fn misjudged_change(seed: Int, property: Property, given: Traits) -> List<Text>? {
  var rng = random.new(seed), donor = given
  kinds = Kind.all.filter(
    kind => kind.shape != :flat
      and kind.traits().mind == :mindless
      and kind.traits().weight == :light
  )
  kind = kinds[rng.below(kinds.size)]
  plain = Luggage { kind, traits: kind.traits(), health: kind.health, changed: [property] }
  var changed = copy plain
  traits.trade(property, edit changed.traits, edit donor)

  // Nothing else moves by itself, or could be steered.
  room = altered(crowds.crowded_room(edit rng), (edit world) => {
    for id in world.ids_where(thing => thing.traits.is_monster()) { world.remove(id) }
  })

  var real = changed.unpack(room), twin = plain.unpack(room)
  for _ in 0..10 {
    action = crowds.any_move(edit rng)
    if real.refusal(action) is not none or twin.refusal(action) is not none { continue }
    real.act(action) catch _ { panic("it was refused") }
    twin.act(action) catch _ { panic("it was refused") }

    (lines, usual) = (happenings(real), happenings(twin).map(((_, line)) => line))
    for i, (entry, line) in lines {
      chain = why(real.world, entry)
      is_named = chain.any(cause => is_about(cause, property))
      if usual.get(i) != line {
        is_other_harm =
          usual.get(i) is some(other) and other.cut_text(" for ").0 == line.cut_text(" for ").0
        is_added = not usual.has(line)
          and usual.all(
            other => lines.count(((_, own)) => own == other) >= usual.count(twice => twice == other)
          )
        return if (is_other_harm or is_added) and not is_named { chain } else { none }
      }

      // A line doesn't say how far a thing was knocked. And where being hot and catching fire would
      // each have been enough, the log names the earlier (see NOTES.md).
      has_caught_fire = property == :heat and line.contains("ignites the {kind.title}")
      if has_caught_fire or (is_named and line.contains("knocked back")) { return none }
      if is_named { return chain }
    }

    if usual.size != lines.size
        or real.world.things.map(thing => thing.place)
          != twin.world.things.map(thing => thing.place) {
      break
    }
  }

  none
}

// About one seed in 70,000 fails, when the change only kept something in harm's way.
test "a change from upstairs is named by the first line that it makes different, and by none before" (
  seed: Int,
  given: Traits,
) {
  set_time_limit(120s)
  for property in Property.all {
    if property != :mind or given.mind != :yours {
      expect misjudged_change(seed, property, given) == none
    }
  }
}

test "of several changes from upstairs, each is named if the original would have fared otherwise" {
  kind = each(Kind.rock, :bottle, :driftwood, :wraith, :crystal)
  made = kind.traits()
  for brittleness in Brittleness.all {
    for heat in Heat.all {
      now = Traits { ..made, brittleness, heat }
      world = Luggage { kind, traits: now, health: 30, changed: [:heat, :brittleness] }.unpack(
        scene("@")
      ).world
      for force in 1..=7 {
        harm = laws.damage(now, force, 30)
        named = blame
          .changes_to(world, the(world, kind), thing => laws.damage(thing, force, 30))
          .filter_map(entry => entry)
          .map(entry => log_of(world)[entry])
        for (property, undone) in [
          (Property.heat, Traits { ..now, heat: made.heat }),
          (Property.brittleness, Traits { ..now, brittleness: made.brittleness }),
        ] {
          if laws.damage(undone, force, 30) != harm {
            expect named.any(line => is_about(line, property))
          } else if laws.damage(made, force, 30) == harm {
            expect not named.any(line => is_about(line, property))
          }
        }
      }
    }
  }
}

test "a property from upstairs is followed through a swap on this floor" {
  var upstairs = scene("@*..&")
  cast(edit upstairs, :heat, :rock, :brazier)
  go(edit upstairs, "e")

  var below = downstairs(upstairs, "@..%")
  cast(edit below, :heat, :rock, :ice_wall)
  expect why_gone(below.world, :ice_wall) == [
    "Being blazing melts the ice wall (meltable).",
    ">You swap heat between the rock (blazing) and the ice wall (cold).",
    ">>The rock's heat was changed upstairs, from mild to blazing.",
  ]
}
