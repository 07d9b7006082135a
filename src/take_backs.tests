// Taking moves back and putting them back, at the keyboard.
import ./descent { Descent, Tally }
import ./floors
import ./games { arrival, march_to_death }
import ./grid { Cell }
import ./play { Play }
import ./player { Player }
import ./scenes { swap_of, why_gone }

const took_one = "Took back 1 move."
const none_to_take = "There's no move to take back on this floor."
const put_one = "Put back 1 move."
const none_to_put = "There's no move to put back."
const has_won = "You've won, so nothing can be taken back."

// Presses a key that has to be refused with this reason, and change nothing.
fn Player.expect_refusal(edit self, key: Str, reason: Str) {
  before = @app.descent
  expect @footer(key) == reason
  expect @app.descent == before
}

fn burnt_player() -> Player {
  var player = Player.new(Descent.new(42))
  _ = player.press("hh")
  player.swap(:heat, :explorer, :brazier)
  expect player.press("....").contains("You are dead")
  player
}

test "a flood is taken back, and put back" {
  var player = Player.new(Descent.new(42))
  start = player.screen()
  player.swap(:heat, :brazier, :ice_wall)
  _ = player.press("...")
  flooded = player.app.descent.play
  expect flooded.world.tiles.any(tile => tile.wet_by is not none)

  for _ in 0..4 { expect player.footer("u") == took_one }
  expect player.app.descent.play == player.app.descent.floor.start
  expect player.press("\x1b") == start and start.contains("Castings 6")
  player.expect_refusal("u", none_to_take)

  for _ in 0..4 { expect player.footer("U") == put_one }
  expect player.app.descent.play == flooded and player.screen().contains("Castings 5")
  player.expect_refusal("U", none_to_put)
  expect player.app.descent.tally == Tally { actions: 4, castings: 1, take_backs: 4 }
}

test "a death is taken back and put back, and counts once" {
  var player = burnt_player()
  dead = player.frame().runs()
  alive = player.press("u")
  expect alive.contains("Health 4  Castings 5  blazing") and not alive.contains("You are dead")
  expect player.footer("U") == put_one
  _ = player.press("\x1b")
  expect player.frame().runs() == dead
  expect player.app.descent.tally == Tally { actions: 7, castings: 1, deaths: 1, take_backs: 1 }
}

test "a move that took two turns is taken back whole" {
  var player = Player.new(Descent.new(42))
  player.swap(:weight, :explorer, :golem)
  _ = player.press(".")
  expect player.app.descent.play.world.turn == 4
  expect player.press("u").contains("Castings 5  massive")
  expect player.app.descent.play.world.turn == 2
  expect player.press("u").contains("Castings 6")
  expect player.app.descent.play.world.traits(player.app.descent.play.you).weight == :stout
}

test "a step that falls doesn't ask again when it's put back" {
  var player = Player.new(Descent.new(1))
  player.skip(march_to_death(player.app.descent.floor))
  expect not player.press("u").contains("You are dead")
  expect player.press("U").contains("You are dead") and player.app.descent.tally.deaths == 1
}

test "the moves to put back outlast a refused move, and anything else that isn't a move" {
  var player = Player.new(Descent.new(42))
  _ = player.press("l.")
  waited = player.app.descent.play
  expect player.footer("ul").contains("too heavy for you to move")
  _ = player.press(each("", "ii", "m", "Wyz", "?z", "Rn", "cq"))
  expect player.footer("U") == put_one and player.app.descent.play == waited
}

test "a new move, even the same one, forgets the moves to put back, and so does starting over" {
  var player = Player.new(Descent.new(42))
  _ = player.press("l.u" + each("h", ".", "Ry", "uRy"))
  player.expect_refusal("U", none_to_put)
}

test "neither the stairs nor a win can be taken back, and the ending counts the rest" {
  var player = Player.new(Descent.new(42))
  _ = player.press("..uu")
  for depth in 1..=floors.last_depth {
    expect player.app.descent.depth == depth
    player.expect_refusal("u", none_to_take)
    if depth > 1 { player.expect_refusal("U", none_to_put) }
    player.skip(player.app.descent.floor.way)
  }

  player.expect_refusal("u", has_won)
  player.expect_refusal("U", none_to_put)
  expect not player.footer("m").contains("undo")
  player.expect_refusal("u", has_won)
  expect player.screen().contains("The log of this floor")
  expect player.press("m").contains("2 take-backs, 0 deaths, 0 restarts and 0 peeks at the way")
}

test "a take-back doesn't reach into an earlier attempt" {
  var player = Player.new(Descent.new(42))
  expect player.footer("..Ry.u") == took_one
  player.expect_refusal("u", none_to_take)
}

test "a death is followed to its cause, and that's taken back" {
  var player = burnt_player()
  dead = player.app.descent.play
  row = why_gone(dead.world, :explorer).find_where(line => line.contains("You swap heat"))
    else panic("the swap isn't in the chain")
  expect player.press("\r{"j".repeat(row)}").contains("Why it happened")
  expect player.footer("u") == "Took back 5 moves."
  expect player.screen().contains("Health 20  Castings 6")
  game = player.app.descent.play
  expect game.world.last_cell(game.you) == Cell { x: 35, y: 14 }  // I started at 37, 14.
  expect game.world.journal.entries.is_empty() and player.app.descent.tally.take_backs == 1

  player = player.resumed()
  expect player.press("U").contains("Health 16  Castings 5")
  expect player.press("UUUU").contains("You are dead") and player.app.descent.play == dead
  expect player.app.descent.tally == Tally { actions: 7, castings: 1, deaths: 1, take_backs: 1 }
}

test "u on any line of the log goes back to just before the move that wrote it" {
  var player = Player.new(Descent.new(42)), before_line = List<Play>()
  for action in player.app.descent.floor.way[..40].list() {
    before = player.app.descent.play
    player.skip([action])
    before_line.grow_to(player.app.descent.play.world.journal.entries.size, before)
  }

  expect before_line.size > 5
  for line, before in before_line {
    var reader = Player.new(player.app.descent)
    _ = reader.press("m{"k".repeat(before_line.size - 1 - line)}u")
    expect reader.app.mode is :exploring and reader.app.descent.play == before
  }
}

test "a death's card can run out of room, and u goes back from a line that I've paged to" {
  var player = Player.new(arrival(568, 3))
  screen =
    player.press("lllllllllj" + "c@lc@hhjcb" + ".".repeat(30)).lines().map(line => Text(line))
  last_row = screen.find_where(line => line.contains("Press Enter for the rest."))
  expect last_row is some(row) and screen[row + 1].contains("╰")

  (page_up, page_down) = ("\x1b[5~", "\x1b[6~")
  expect player.footer("m{page_up}{page_up}{page_down}u") == "Took back 10 moves."
  expect player.screen().contains("Health 20")
}

test "U does nothing in the log" {
  var player = burnt_player()
  _ = player.press("um")
  before = player.app
  _ = player.press("U")
  expect player.app == before
}

test "with a cursor, a question, a help page or the way, u and U are like any unused key" {
  opening = each("i", "c", "c@\r", "c@\r@/\r", "R", "N", "W", "?", "Wy")
  var player = Player.new(Descent.new(42)), other = Player.new(Descent.new(42))
  expect player.press("hhu{opening}") == other.press("hhu{opening}")
  expect player.press(each("u", "U")) == other.press("z") and player.app == other.app
}

test "the line of keys offers u after a death and in the log, and fits 80 columns" {
  var player = burnt_player()
  expect player.footer("")
    == "u undo  Enter causes  i inspect  R try again  W watch a way  N new game  q quit"
  expect player.footer(each("m", "\r"))
    == "↑↓ select  Enter why?  ← whole log  u undo from this move on  Esc close"
}

test "the help gives both keys, and having no castings left mentions u" {
  var player = Player.new(Descent.new(42))
  player.skip(List.filled(6, swap_of(player.app.descent.play, :brittleness, :ice_wall, :golem)))
  expect player.footer("c")
    == "You have no castings left. u takes back a move, and R starts the floor over."

  keys = player.press("? ")
  expect keys.contains("u                 Take back")
    and keys.contains("U                 Put back")
}
