// A Session runs the view with no terminal.
import random
import ./games { arrival, march_to_death }
import ./grid { Direction }
import ./play { Action }
import ./player { Player }
import ./scenes

test "the map fills a terminal of any size" {
  (columns, rows) = each((80, 24), (133, 41), (250, 70))
  screen = Player.new(Descent.new(1), (columns, rows)).screen().lines().map(line => Text(line))
  expect screen[0].starts_with("1/8 The Cellars  Health 20  Castings 6")
  expect screen[1] == "#".repeat(columns)
  expect screen.count(line => line.starts_with("#") and line.char_count() == columns) * 4
    >= rows * 3
}

test "a small terminal scrolls to keep the explorer in view" (seed: Int) {
  expect Player.new(Descent.new(seed), (30, 10)).screen().contains("@")
}

test "no terminal is too small" {
  rows = each(0..5)
  expect Player.new(Descent.new(1), (each(0..3), rows)).screen().lines().size <= max(rows, 1)
}

test "a step takes a turn, and a step into a wall is refused with a reason" {
  var player = Player.new(Descent.new(1))
  expect not player.press(".").contains("too heavy")
  expect player.app.descent.play.world.turn == 1
  expect player.press("kkkkkkkkkk").contains("too heavy for you to move")
}

test "inspecting shows a thing's properties, and what's under it, and takes no turn" {
  var player = Player.new(Descent.new(1))
  expect player.press("i@").contains("you, health 20")
  expect player.screen().contains("weight      stout      hits with force 3")
  expect player.press("/").contains("the flagstone, health 12")
  expect not player.press("\x1b").contains("weight") and player.app.descent.actions.is_empty()
}

test "a chasm can be inspected, but has nothing to swap with" {
  var player = Player.new(Descent.new(42))
  to_chasm = "@" + "h".repeat(13) + "k".repeat(13)
  card = player.press("i{to_chasm}")
  expect card.contains("─ a chasm ─")
    and card.contains("Anything with weight falls in, and is lost.")
  expect player.footer("\rc{to_chasm}\r") == "There's nothing there to swap with."
  expect player.app.descent == Descent.new(42)
}

test "Tab goes through what's in sight, and Shift-Tab goes back" {
  var player = Player.new(Descent.new(1))
  first = player.press("i")
  expect player.press("\t") != first and player.press("\x1b[Z") == first
}

test "the explorer swaps weight with the floor" {
  var player = Player.new(Descent.new(1))
  expect player.press("c@\r@\r").contains("two different things")
  expect player.press("/\r").contains("w  weight       stout         <->         massive")
  expect player.press("h").contains("already alike")
  expect player.press("w").contains("Castings 5  massive")
  expect player.screen()
    .contains("You swap weight between you (stout) and the flagstone (massive).")
}

test "with my mind in the ground, I can wait but can't step or throw" {
  var player = Player.new(Descent.new(42))
  expect player.press("c@\r@/\rm").lines()[0].contains("Health 12  Castings 5  in the flagstone")
  for key in ["h", "t"] {
    expect player.footer(key) == "This body is held fast. It can only wait or cast."
  }

  expect player.press("i@").contains("─ you, in the flagstone, health 12 ─")
  _ = player.press("\r ")
  expect player.app.descent.tally == descent.Tally { actions: 2, castings: 1 }
}

test "the keys swap the property and the two things that were chosen" {
  property = each(traits.Property.all)
  var player = Player.new(arrival(3, 8))
  var rng = random.new(Int(property)), tried = 0
  for action in copy player.app.descent.floor.way {
    game = player.app.descent.play
    seen = game.world
      .ids_where(thing => thing.shape == :loose)
      .map(id => Int(id))
      .filter(id => game.is_in_sight(id))
    chosen: Action = :swap(property, seen[rng.below(seen.size)], seen[rng.below(seen.size)])
    if tried < 3 and game.refusal(chosen) is none {
      var other = Player.new(player.app.descent)
      _ = other.perform(chosen)
      expect other.app.descent.actions == player.app.descent.actions + [chosen]
      tried += 1
    }

    player.skip([action])
  }

  expect tried > 0
}

test "there's no aiming a throw with empty hands" {
  expect Player.new(Descent.new(1)).press("t").contains("nothing to throw")
}

test "a floor can be played through at the keyboard" {
  var player = Player.new(Descent.new(each(1..3)))
  player.perform_all(player.app.descent.floor.way)
  expect player.screen().starts_with("2/8 The Stores  Health 20")
}

fn dead_player() -> Player {
  var player = Player.new(Descent.new(1))
  player.perform_all(march_to_death(player.app.descent.floor))
  expect player.screen().contains("you'd fall. Step there anyway?")
  _ = player.press("y")
  player
}

test "a death is shown with its causes" {
  var player = dead_player()
  expect player.screen().contains("You are dead. This is why")
  expect player.screen().contains("You (stout) fall into the chasm.")
  expect player.press(".").contains("†") and player.screen().contains("R try again")
  expect player.press("\r").contains("Why it happened") and player.screen().contains("└ ")
}

test "the log can be followed from any line back to the spell" {
  var player = Player.new(Descent.new(1))
  expect player.press("m").contains("Nothing has happened")
  for action in copy player.app.descent.floor.way {
    if player.perform(action).contains("The troll (massive) falls") { break }
  }

  expect player.press("m")
    .contains("Because The wooden bridge (sturdy) gives way under the troll (massive).")
  why = player.press("\r")
  expect why.contains("   └ You swap weight between the boulder (massive) and the troll (heavy).")
  expect player.press("j").contains("Led to  The troll (massive) falls into the chasm.")
  expect player.press("h").contains("The log of this floor")
  expect player.screen().contains("Led to  The troll (massive) falls into the chasm.")
  expect player.press("\x1b").contains("Castings")
}

test "a held-down key never walks the explorer off an edge" {
  var player = Player.new(Descent.new(1))
  march = march_to_death(player.app.descent.floor)
  player.perform_all(march)
  for _ in 0..5 { _ = player.perform(march[march.size - 1]) }
  expect player.app.descent.actions.size == march.size - 1
}

test "after a death, R tries the floor again" {
  var player = dead_player()
  expect player.press("R").contains("Health 20") and player.app.descent.tally.deaths == 1
}

test "restarting and giving up each need a yes" {
  var player = Player.new(Descent.new(-1))
  _ = player.press(".RnNn")
  expect player.app.descent.actions.size == 1
  _ = player.press("Ry")
  expect player.app.descent.actions.is_empty() and player.app.descent.seed == -1
  _ = player.press("Ny")
  expect player.app.descent.seed != -1
}

test "watching the way plays it to the stairs, and leaves the player's game alone" {
  var player = Player.new(Descent.new(1))
  before = player.press(".")
  _ = player.press("Wy")
  for _ in copy player.app.descent.floor.way {
    player.session.advance(1s)
    _ = player.screen()
  }

  expect player.app.mode is :watching(showing) and showing.play.outcome() == :through
  expect player.press("\x1b") == before and player.app.descent.tally.peeks == 1
}

test "the last floor ends the game" {
  var player = Player.new(Descent.arrive(1, floors.last_depth, descent.Tally { deaths: 1 }))
  player.perform_all(player.app.descent.floor.way)
  expect player.screen().contains("You have won, in dungeon 1.")
  expect player.press("lR.ct").contains("1 death, 0 restarts and 0 peeks")
}

test "every page of help fits the screen without wrapping" {
  page = each(help.Page.all)
  var player = Player.new(Descent.new(1))
  screen = player.press("?" + " ".repeat(Int(page)))
  for line in help.card(page).lines {
    expect screen.contains(line.map(part => part.text).join("").trim_end())
  }

  expect not player.press("\r").contains(page.title)
}

test "the pages of help go round in both directions" {
  var player = Player.new(Descent.new(42))
  first = player.press("?")
  expect first.contains("(1/4)") and player.press("h").contains("The map (4/4)")
  expect player.press(" ") == first
}

test "random keys never break the game, and Esc always gets back to it" (
  seed: u8,
  choices: List<u8>,
) {
  keys = [
    "h", "j", "k", "l", "c", "c", "t", "i", "m", "\r", "\r", "\t", "/", "@", "w", "b", "v", "y",
    "?", "R", "W", ".", "u", "U",
  ]
  var player = Player.new(arrival(seed, 5), (20 + seed % 80, 4 + seed % 30))
  for choice in choices.first_items(100) { _ = player.press(keys[choice % keys.size]) }
  _ = player.press("\x1b")
  expect player.app.mode is :exploring
}

test "old lines of the log don't come back as news" {
  var player = Player.new(Descent.new(1))
  for action in copy player.app.descent.floor.way {
    if player.perform(action).contains("The iron golem shatters") { break }
  }

  expect player.screen().contains("The iron golem shatters")
  expect player.resumed().frame().runs() == player.frame().runs()
  expect not player.press("..").contains("and more before this")
  expect player.resumed().frame().runs() == player.frame().runs()
}

type Stray = step(Direction) | wait | restart | peek | take_back | put_back

test "the whole screen comes back as it was left" (
  seed: Int,
  depth: floors.Depth,
  strays: [Stray; 3],
) {
  set_time_limit(120s)
  var player = Player.new(arrival(seed, depth))
  way = player.app.descent.floor.way
  var rng = random.new(seed)
  player.skip(way[..rng.below(way.size)])
  for stray in strays {
    _ = match stray {
      :step(direction) => player.perform(:step(direction))
      :wait => player.perform(:wait)
      :restart => player.press("R")
      :peek => player.press("W")
      :take_back => player.press("u")
      :put_back => player.press("U")
    }

    if player.app.mode is :confirming(_) { _ = player.press("y") }

    // Like the q that quits, Esc takes away any notice.
    _ = player.press("\x1b")
    expect player.resumed().frame().runs() == player.frame().runs()
  }
}

test "in a short terminal, the card doesn't cover the cursor" {
  expect Player.new(Descent.new(1), (80, 20)).press("ikkk").contains("<")
}

type Columns = Int where 20 <= it <= 130
type Rows = Int where 6 <= it <= 50
type Column = Int where 0 <= it < grid.columns
type Row = Int where 0 <= it < grid.rows

test "the cursor can be seen wherever it is, in a terminal of any size" (
  size: (Columns, Rows),
  x: Column,
  y: Row,
) {
  var player = Player.new(Descent.new(1), size)
  player.app.mode = :aiming(Aim { purpose: :inspect, cell: Cell { x, y } })
  expect player.screen().contains("<")
}

test "after a death, the cursor still finds what's in sight" {
  var player = dead_player()
  first = player.press("i")
  expect player.press("\t") != first and not player.screen().contains("out of sight")
}

test "the card of a freezing thing promises no more than the laws give" {
  var game = scenes.scene("A@..=T")
  scenes.cast(edit game, :heat, :crystal, :bridge)
  scenes.go(edit game, "..")
  expect scenes.row(game.world, 6) == "A@.T=."  // the bridge has borne the troll

  card = cards.under_cursor(game, Aim { purpose: :inspect, cell: scenes.at(4) })
  screen = ink.boxed(card, (80, 24))
  expect screen.text().contains("a step more brittle to blows") and screen.rows == 8
}
