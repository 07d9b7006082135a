// Taking a thing down the stairs, at the keyboard. The numbered cases are the owner's.
import ./descent { Descent, Tally }
import ./floors { Depth }
import ./games { arrival, before_the_stairs }
import ./grid { Cell }
import ./kinds { Kind }
import ./player { Player }
import ./scenes { log_of, why }
import ./traits { Traits }
import ./world { Id, Thing, World }

// Arrives on a floor of dungeon 42 empty-handed, and follows its way down the stairs.
fn cross(depth: Depth) -> Player {
  var player = Player.new(arrival(42, depth))
  player.follow_way()
  player
}

fn Player.follow_way(edit self) {
  way = @app.descent.floor.way
  @skip(way[..way.size - 1])
  _ = @perform(way[way.size - 1])
}

fn Player.top_line(edit self) -> Text { Text(@screen().lines()[0]) }

fn Player.world(self) -> read World { @app.descent.play.world }

fn Player.held(self) -> Id? { @world().things[@app.descent.play.you].holding }

fn Player.load(self) -> Thing { @world().things[@held() else panic("my hands are empty")] }

fn Player.cell(self) -> Cell { @world().last_cell(@app.descent.play.you) }

test "case 1: with empty hands, the floor and the bottom line are as they were" {
  var player = cross(1)
  expect player.app.descent.play == floors.generate(42, 2).start and player.held() is none
  expect player.footer("") == "You come down the stairs whole, empty-handed and wholly yourself."
}

test "case 2: the rock comes with me, and my wounds don't" {
  var player = cross(2)
  expect player.top_line() == "3/8 The Cisterns  Health 20  Castings 7  holding the rock"
  expect player.footer("")
    == "You come down the stairs whole and wholly yourself, holding the rock."
}

test "case 3: I can throw it, and take that back" {
  var player = cross(2)
  (rock, target) = (player.held(), player.cell().step(:north, 2))
  _ = player.perform(:throw(target))
  expect rock is not none and player.world().body_at(target) == rock and player.held() is none
  _ = player.press("u")
  expect player.held() == rock and player.world().is_vacant(target)
  expect player.footer("u") == "There's no move to take back on this floor."
}

test "case 4: after I quit, starting over or taking back every move gives me the rock again" {
  var player = cross(2)
  (start, luggage) = (player.app.descent.play, player.held())
  _ = player.press("llllll")
  found = player.held()
  expect found != luggage and player.load().kind == :rock
  expect player.world().body_at(player.cell().step(:west)) == luggage

  var back = player.resumed()
  expect back.frame().runs() == player.frame().runs()
  _ = back.press(each("Ry", "uuuuuu"))
  expect back.app.descent.play == start and back.load().kind == :rock
  expect back.world().body_at(back.cell().step(:east, 6)) == found
  expect back.cell().ray(:east, 5).all(cell => back.world().is_vacant(cell))
}

test "case 5: a light boulder stays light, and can be swapped with" {
  var player = cross(4)
  light = Traits { ..Kind.boulder.traits(), weight: :light }
  boulder = player.held() else panic("my hands are empty")
  expect player.load().traits == light and player.world().is_marked(boulder)
  expect player.top_line().ends_with("Castings 6  holding the boulder")
  expect player.press("i@/").contains("the boulder, health 30")
  _ = player.press("i")

  start = player.app.descent.floor.start.world
  here = player.cell()
  bottle = start
    .ids_where(thing => thing.kind == :bottle)
    .sorted_by(id => here.distance(start.last_cell(id)))[0]
  _ = player.perform(:swap(:clarity, Int(boulder), Int(bottle)))
  expect player.load().traits == Traits { ..light, clarity: :clear }
  expect player.world().traits(bottle).clarity == :opaque
  expect player.top_line().ends_with("Castings 5  holding the boulder")

  _ = player.press("Ry")
  expect player.load().traits == light
  expect player.top_line().ends_with("Castings 6  holding the boulder")
}

test "I can take the boulder down again, and it's still marked" {
  var player = cross(4)
  first = player.load()
  player.follow_way()
  expect player.app.descent.depth == 6 and player.footer("").ends_with("holding the boulder.")
  expect Thing { ..player.load(), place: first.place } == first
}

test "W shows a way from where I arrived, with what I brought" {
  var player = cross(each(2, 4))
  expect player.press("Wy").lines()[0].contains("holding the")
  for _ in copy player.app.descent.floor.way { player.app.show_next() }
  expect player.app.mode is :watching(showing) and showing.play.outcome() == :through
}

test "a new game starts empty-handed" {
  var player = cross(2)
  _ = player.press("Ny")
  expect player.app.descent.depth == 1 and player.held() is none
}

test "the help mentions it" {
  page = Player.new(Descent.new(42)).press("?")
  expect page.contains("holding comes down the stairs with you")
  expect page.contains("Then it stays behind.")
}

// Returns the lines of the log about what happened upstairs that a line leads back to.
fn Player.upstairs_behind(self, entry: Size) -> List<Text> {
  why(@world(), entry)
    .filter(line => line.contains("upstairs"))
    .map(line => Text(line.trim_chars(">")))
}

test "chains, case 5: my death leads back to the boulder that I made blazing upstairs" {
  var player = Player.new(before_the_stairs(arrival(4, 7)))
  boulder = player.held() else panic("my hands are empty")
  imp = player.world().body_at(player.cell().step(:north, 6)) else panic("there's no imp")
  _ = player.perform(:swap(:heat, Int(boulder), Int(imp)))
  expect not player.press("h.........").contains("You are dead")
  expect player.press(".").contains("You are dead") and player.app.descent.depth == 8

  if each(false, true) { player = player.resumed() }
  if each(false, true) { _ = player.press("R..........") }
  :dead(death) = player.app.descent.play.outcome() else panic("I'm alive")
  scorches = player.world().things[player.app.descent.play.you].history.wounds
  expect scorches.size == 10
  for entry in scorches + [death] {
    expect player.upstairs_behind(entry)
      == ["The boulder's heat was changed upstairs, from mild to blazing."]
  }
}

test "chains, case 6: nothing is said to have been changed about a rock that wasn't" {
  var player = cross(2)
  _ = player.perform(:throw(player.cell().step(:north, 2)))
  expect log_of(player.world()) == ["You throw the rock (light)."]
}

test "u on a line about upstairs is refused, and works on the next line" {
  var player = cross(4)
  _ = player.press(each("", ".."))
  before = player.app.descent
  expect player.footer("mu") == "That happened upstairs, and the stairs can't be taken back."
  expect player.app.descent == before and player.screen().contains("from massive to light")

  _ = player.press("m")
  _ = player.perform(:throw(player.cell().step(:south)))
  _ = player.press("m{"k".repeat(9)}ju")
  expect player.app.descent.play == before.play
}

test "a fair way, case 7: W's way keeps 8 health with what I've brought" {
  (seed, depth, kind) = each((188, 6, Kind.boulder), (137, 7, Kind.driftwood))
  var player = Player.new(arrival(seed, depth))
  player.follow_way()
  expect player.load().kind == kind
  _ = player.press("Wy")
  for _ in copy player.app.descent.floor.way {
    player.app.show_next()
    :watching(showing) = player.app.mode else panic("the way isn't showing")
    expect showing.play.world.things[showing.play.you].health >= 8
  }
}
