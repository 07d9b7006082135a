// What comes down the stairs with me, and how that's saved.
import json
import server/scenarios { write_file }
import ./aim { Aim }
import ./cards
import ./descent { Descent, Tally }
import ./floors { Depth }
import ./games { arrival, crossed, played_out, restored, resumed, save_of }
import ./ink
import ./looks
import ./machine { press, quit, save_path, start }
import ./main { on_a_machine }
import ./old_saves { save_with_luggage }
import ./player { Player, cross }
import ./saves { Saved }
import ./scenes { at, cast, go, log_of, row, scene }
import ./scout

pub fn untouched(kind: Kind) -> Luggage {
  Luggage { kind, traits: kind.traits(), health: kind.health }
}

// Returns a new scene, with what the explorer was holding in the old one.
pub fn downstairs(upstairs: Play, drawing: Str) -> Play {
  (pack(upstairs) else panic("the explorer is empty-handed")).unpack(scene(drawing))
}

fn card_of_load(game: Play) -> ink.Card {
  cell = game.world.last_cell(game.you)
  cards.under_cursor(game, Aim { purpose: :inspect, cell, layer: 1 })
}

expect pack(scene("@*")) is none

test "with empty hands, I arrive on the floor as it was made" {
  var player = cross(1)
  expect player.app.descent.play == floors.generate(42, 2).start and player.held() is none
  expect player.footer("") == "You come down the stairs whole, empty-handed and wholly yourself."
}

test "what I hold comes with me, and my wounds don't" {
  var player = cross(2)
  expect player.top_line() == "3/8 The Cisterns  Health 20  Castings 7  holding the rock"
  expect player.footer("")
    == "You come down the stairs whole and wholly yourself, holding the rock."
}

test "all the way down, I arrive with just what I held on the stairs, and that can be resumed" (
  seed: Int,
) {
  set_time_limit(120s)
  var game = Descent.new(seed)
  for depth in 2..=floors.last_depth {
    upstairs = played_out(game.play, game.floor.way)
    game = crossed(game)
    bare = floors.generate(seed, depth).start.world
    extras = game.play.world.things[bare.things.size..]
    held = upstairs.world.things.filter(thing => thing.place == :held(upstairs.explorer))
    expect extras.map(thing => (thing.kind, thing.traits, thing.health))
      == held.map(thing => (thing.kind, thing.traits, thing.health))
    expect extras.all(thing => thing.place == :held(game.play.you))
  }

  expect resumed(game) == game
}

test "a thing keeps its health, its properties and which of them are marked, floor after floor" {
  var upstairs = scene("@-!/")
  go(edit upstairs, "e")
  cast(edit upstairs, :clarity, :driftwood, :bottle)
  cast(edit upstairs, :heat, :driftwood, :torch)
  go(edit upstairs, ".")
  expect card_of_load(upstairs).title == "the driftwood, health 6"

  below = downstairs(upstairs, "@.")
  expect card_of_load(below) == card_of_load(upstairs)
  expect log_of(below.world) == [
    "The driftwood's heat was changed upstairs, from mild to blazing.",
    "The driftwood's clarity was changed upstairs, from opaque to clear.",
  ]
  expect card_of_load(downstairs(below, "@.")) == card_of_load(upstairs)
}

test "a thing is marked on the map just if it was before, even if it has been swapped back" {
  var upstairs = scene("@*!")
  go(edit upstairs, "e")
  swaps = each(0..3)
  for _ in 0..swaps { cast(edit upstairs, :clarity, :rock, :bottle) }

  var below = downstairs(upstairs, "@..")
  expect log_of(below.world).size == swaps % 2
  below.act(:throw(at(2)))
  expect row(below.world, 3) == "@.*"
  expect (looks.look(below, at(2), true).mark == '\'') == (swaps > 0)
}

test "a light boulder stays light, and can be swapped with" {
  var player = cross(4)
  light = Traits { ..Kind.boulder.traits(), weight: :light }
  boulder = player.held() else panic("my hands are empty")
  expect player.load().traits == light and player.world().is_marked(boulder)
  expect player.top_line().ends_with("Castings 6  holding the boulder")
  expect player.press("i@/").contains("the boulder, health 30")
  _ = player.press("i")

  start = player.app.descent.floor.start.world
  here = player.cell()
  bottle = start
    .ids_where(thing => thing.kind == :bottle)
    .sorted_by(id => here.distance(start.last_cell(id)))[0]
  _ = player.perform(:swap(:clarity, Int(boulder), Int(bottle)))
  expect player.load().traits == Traits { ..light, clarity: :clear }
  expect player.world().traits(bottle).clarity == :opaque
  expect player.top_line().ends_with("Castings 5  holding the boulder")

  _ = player.press("Ry")
  expect player.load().traits == light
  expect player.top_line().ends_with("Castings 6  holding the boulder")
}

test "I can take the boulder down again, and it's still marked" {
  var player = cross(4)
  first = player.load()
  player.follow_way()
  expect player.app.descent.depth == 6 and player.footer("").ends_with("holding the boulder.")
  expect Thing { ..player.load(), place: first.place } == first
}

test "a thing that's too heavy for my own weight arrives in my hands, and drops in the first turn" {
  var upstairs = scene("@k.0")
  cast(edit upstairs, :weight, :explorer, :boulder)
  go(edit upstairs, "e")

  var below = downstairs(upstairs, "@..")
  expect pack(below) == pack(upstairs) and below.act(:throw(at(2))) fails :too_heavy
  go(edit below, ".")
  expect row(below.world, 3) == "@k."
    and log_of(below.world) == ["You lose hold of the powder keg (hefty)."]
}

test "a thing with a mind keeps it, and hunts me once I let go" {
  var upstairs = scene("@*.:r")
  go(edit upstairs, "e")
  cast(edit upstairs, :mind, :rock, :rat)

  var below = downstairs(upstairs, "@...")
  below.act(:throw(at(3)))
  go(edit below, "..")
  expect row(below.world, 4) == "@*.."
}

// A damaged save can name any thing at all, so this isn't limited to those that can be held.
test "whatever I bring, the floor is the same and has a way through" (
  seed: Int,
  depth: Depth,
  luggage: Luggage,
) {
  set_time_limit(120s)
  (bare, floor) = (floors.generate(seed, depth).start, floors.enter(seed, depth, luggage))
  expect scout.is_way_through(floor.start, floor.way)

  var world = floor.start.world
  if world.things[bare.explorer].holding is some(id) {
    expect pack(floor.start) is some(held)
      and Luggage { ..held, changed: luggage.changed } == luggage
    world.remove(id)
    _ = world.things.pop()
    expect world.journal.entries.all(entry => entry.text.contains("was changed upstairs"))
    world.journal = bare.world.journal
  }

  expect Play.new(world, floor.start.explorer, floor.start.castings, floor.start.prize) == bare
}

test "I can throw my luggage, and take that back" {
  var player = cross(2)
  (rock, target) = (player.held(), player.cell().step(:north, 2))
  _ = player.perform(:throw(target))
  expect rock is not none and player.world().body_at(target) == rock and player.held() is none
  _ = player.press("u")
  expect player.held() == rock and player.world().is_vacant(target)
  expect player.footer("u") == "There's no move to take back on this floor."
}

test "after I quit, starting over or taking back every move gives me my luggage again" {
  var player = cross(2)
  (start, luggage) = (player.app.descent.play, player.held())
  _ = player.press("llllll")
  found = player.held()
  expect found != luggage and player.load().kind == :rock
  expect player.world().body_at(player.cell().step(:west)) == luggage

  var back = player.resumed()
  expect back.frame().runs() == player.frame().runs()
  _ = back.press(each("Ry", "uuuuuu"))
  expect back.app.descent.play == start and back.load().kind == :rock
  expect back.world().body_at(back.cell().step(:east, 6)) == found
  expect back.cell().ray(:east, 5).all(cell => back.world().is_vacant(cell))
}

test "a new game starts empty-handed" {
  var player = cross(2)
  _ = player.press("Ny")
  expect player.app.descent.depth == 1 and player.held() is none
}

test "the help says that what I hold comes with me, and that it can stay behind" {
  page = Player.new(Descent.new(42)).press("?")
  expect page.contains("holding comes down the stairs with you")
  expect page.contains("Then it stays behind.")
}

test "luggage is saved, but a floor that's offered in place of a stale save has none"
    with scenarios {
  on_a_machine(() => {
    write_file(save_path, save_of(crossed(arrival(42, 2))))
    first = start("", "holding the rock")
    first.type_text("ll")
    text = quit(first)
    expect quit(start("", "holding the rock")) == text

    write_file(save_path, text.replace(`{"step":"east"},`, ""))
    second = start("", "Start floor 3 over?")
    press(second, "yt", "nothing to throw")
    expect json.decode<Saved>(quit(second)).luggage is none
  })
}

test "a save isn't accepted if its luggage has changed" {
  (was, now) = each(
    ("boulder", "statue"),
    ("boulder", "explorer"),
    ("light", "hefty"),
    ("mindless", "yours"),
    (`"health":30`, `"health":0`),
    (`["weight"]`, "[]"),
    (`["weight"]`, `["heat"]`),
    ("carried", "curried"),
    (`,"moves_fingerprint":149506849`, ""),
  )

  expect restored(save_with_luggage().replace(was, now)) is none
}

test "a save isn't accepted with other luggage, even if that has been destroyed and the game is the same" {
  bottle = Luggage { kind: :bottle, traits: Kind.bottle.traits(), health: 1 }
  var game = Descent.arrive(42, 3, Tally {}, bottle)
  var other = Descent.arrive(42, 3, Tally {}, Luggage { ..bottle, health: 2 })
  start = game.floor.start
  wall = start.world.last_cell(start.you)
      .ray(:north, 9)
      .first_where(cell => not start.world.is_vacant(cell))
    else panic("the room has walls")
  game.act(:throw(wall))
  other.act(:throw(wall))
  expect Saved.new(other).fingerprint == Saved.new(game).fingerprint
  expect Saved { ..Saved.new(game), luggage: other.luggage }.restore() is none
}
