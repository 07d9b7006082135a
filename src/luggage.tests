import ./aim { Aim }
import ./cards
import ./looks
import ./scenes { at, cast, go, log_of, row, scene, the, why }
import ./ink

// Returns a new scene, with what the explorer was holding in the old one.
fn carried(upstairs: Play, drawing: Str) -> Play {
  (pack(upstairs) else panic("the explorer is empty-handed")).unpack(scene(drawing))
}

fn card_of_load(game: Play) -> ink.Card {
  cell = game.world.last_cell(game.you)
  cards.under_cursor(game, Aim { purpose: :inspect, cell, layer: 1 })
}

expect pack(scene("@*")) is none

test "a thing keeps its health, its properties and which of them are marked, floor after floor" {
  var upstairs = scene("@-!/")
  go(edit upstairs, "e")
  cast(edit upstairs, :clarity, :driftwood, :bottle)
  cast(edit upstairs, :heat, :driftwood, :torch)
  go(edit upstairs, ".")
  expect card_of_load(upstairs).title == "the driftwood, health 6"

  below = carried(upstairs, "@.")
  expect card_of_load(below) == card_of_load(upstairs) and log_of(below.world).is_empty()
  expect card_of_load(carried(below, "@.")) == card_of_load(upstairs)
}

test "a thing is marked on the map just if it was before, even if it has been swapped back" {
  var upstairs = scene("@*!")
  go(edit upstairs, "e")
  swaps = each(0..3)
  for _ in 0..swaps { cast(edit upstairs, :clarity, :rock, :bottle) }

  var below = carried(upstairs, "@..")
  below.act(:throw(at(2)))
  expect row(below.world, 3) == "@.*"
  expect (looks.look(below, at(2), true).mark == '\'') == (swaps > 0)
}

test "a chain doesn't take a line of this floor's log for a swap that was made upstairs" {
  var upstairs = scene("@*..&")
  cast(edit upstairs, :heat, :rock, :brazier)
  go(edit upstairs, "e")

  var below = carried(upstairs, "@.!0")
  cast(edit below, :clarity, :bottle, :boulder)
  expect why(below.world, 1) == ["The rock (blazing) scorches you (tender) for 2."]
}

test "a thing that's too heavy for my own weight arrives in my hands, and drops in the first turn" {
  var upstairs = scene("@k.0")
  cast(edit upstairs, :weight, :explorer, :boulder)
  go(edit upstairs, "e")

  var below = carried(upstairs, "@..")
  expect pack(below) == pack(upstairs) and below.act(:throw(at(2))) fails :too_heavy
  go(edit below, ".")
  expect row(below.world, 3) == "@k."
    and log_of(below.world) == ["You lose hold of the powder keg (hefty)."]
}

test "a thing with a mind keeps it, and hunts me once I let go" {
  var upstairs = scene("@*.:r")
  go(edit upstairs, "e")
  cast(edit upstairs, :mind, :rock, :rat)

  var below = carried(upstairs, "@...")
  below.act(:throw(at(3)))
  go(edit below, "..")
  expect row(below.world, 4) == "@*.."
}
