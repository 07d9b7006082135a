// Someone at the keyboard, for tests of the screens.
import extra/term_ui as ui
import extra/tui { Frame }
import ./app { App }
import ./descent { Descent }
import ./floors { Depth }
import ./games
import ./grid { Cell }
import ./kinds { Kind }
import ./play { Action }
import ./scenes { swap_of }
import ./traits { Property }
import ./view
import ./world { Id, Thing, World }

pub data Player { app: App, session: ui.Session }

pub fn Player.new(take descent: Descent, size: (Int, Int) = (80, 24)) -> Player {
  Player { app: App.new(descent), session: ui.Session.new(size) }
}

pub fn Player.frame(edit self) -> Frame {
  @session.render((edit provider) => with ui.View = edit provider { _ = view.show(edit @app) })
}

pub fn Player.screen(edit self) -> Text { @frame().text() }

// Returns the screen after these keys.
pub fn Player.press(edit self, keys: Str) -> Text {
  @session.send_keys(keys, uses_alt: false)
  @screen()
}

// Returns the bottom line after these keys.
pub fn Player.footer(edit self, keys: Str) -> Text {
  Text(@press(keys).lines().last() else panic("the screen is empty"))
}

// Quits, and starts again.
pub fn Player.resumed(self) -> Player { Player.new(games.resumed(@app.descent)) }

// Presses the keys for an action, one at a time, as a person would.
pub fn Player.perform(edit self, action: Action) -> Text {
  match action {
    :wait => @press(".")
    :step(direction) => @press(["k", "l", "j", "h"][Int(direction)])
    :throw(target) => {
      _ = @press("t")
      @move_cursor(target)
      @press("\r")
    }
    :swap(property, a, b) => {
      _ = @press("c")
      for thing in [a, b] { @choose(Id.at(@app.descent.play.world.things, thing)) }
      @press(property.name.first_bytes(1))
    }
  }
}

pub fn Player.perform_all(edit self, actions: [Action]) {
  for action in actions { _ = @perform(action) }
}

pub fn Player.swap(edit self, property: Property, a: Kind, b: Kind) {
  _ = @perform(swap_of(@app.descent.play, property, a, b))
}

// Takes actions without their keys, which is much quicker.
pub fn Player.skip(edit self, actions: [Action]) {
  @app.descent = games.played(@app.descent, actions)
}

fn Player.move_cursor(edit self, target: Cell) {
  while @app.mode is :aiming(cursor) and cursor.cell.toward(target) is some(direction) {
    _ = @perform(:step(direction))
  }
}

fn Player.choose(edit self, id: Id) {
  @move_cursor(@app.descent.play.world.last_cell(id))
  while @app.mode is :aiming(cursor) and cursor.thing(@app.descent.play) != id { _ = @press("/") }
  _ = @press("\r")
}

// Arrives on a floor of dungeon 42 empty-handed, and follows its way down the stairs.
pub fn cross(depth: Depth) -> Player {
  var player = Player.new(games.arrival(42, depth))
  player.follow_way()
  player
}

pub fn Player.follow_way(edit self) {
  way = @app.descent.floor.way
  @skip(way[..way.size - 1])
  _ = @perform(way[way.size - 1])
}

pub fn Player.top_line(edit self) -> Text { Text(@screen().lines()[0]) }

pub fn Player.world(self) -> read World { @app.descent.play.world }

pub fn Player.held(self) -> Id? { @world().things[@app.descent.play.you].holding }

pub fn Player.load(self) -> Thing { @world().things[@held() else panic("my hands are empty")] }

pub fn Player.cell(self) -> Cell { @world().last_cell(@app.descent.play.you) }
