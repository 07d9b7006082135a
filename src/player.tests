// Someone at the keyboard, for tests of the screens.
import json
import extra/term_ui as ui
import extra/tui { Frame }
import ./app { App }
import ./descent { Descent }
import ./grid { Cell }
import ./play { Action }
import ./saves { Saved }
import ./view
import ./world { Id }

pub data Player { app: App, session: ui.Session }

pub fn Player.new(take descent: Descent, size: (Int, Int) = (80, 24)) -> Player {
  Player { app: App.new(descent), session: ui.Session.new(size) }
}

pub fn Player.frame(edit self) -> Frame {
  @session.render((edit provider) => with ui.View = edit provider { _ = view.show(edit @app) })
}

pub fn Player.screen(edit self) -> Text { @frame().text() }

// Returns the screen after these keys.
pub fn Player.press(edit self, keys: Str) -> Text {
  @session.send_keys(keys, uses_alt: false)
  @screen()
}

// Returns the bottom line after these keys.
pub fn Player.footer(edit self, keys: Str) -> Text {
  Text(@press(keys).lines().last() else panic("the screen is empty"))
}

// Quits, and starts again.
pub fn Player.resumed(self) -> Player {
  saved = json.decode<Saved>(json.encode(Saved.new(@app.descent)))
  Player.new(saved.restore() else panic("the save was refused"))
}

// Presses the keys for an action, one at a time, as a person would.
pub fn Player.perform(edit self, action: Action) -> Text {
  match action {
    :wait => @press(".")
    :step(direction) => @press(["k", "l", "j", "h"][Int(direction)])
    :throw(target) => {
      _ = @press("t")
      @move_cursor(target)
      @press("\r")
    }
    :swap(property, a, b) => {
      _ = @press("c")
      for thing in [a, b] { @choose(Id.at(@app.descent.play.world.things, thing)) }
      @press(property.name.first_bytes(1))
    }
  }
}

// Takes an action without its keys, which is much quicker.
pub fn Player.skip(edit self, action: Action) {
  @app.descent.act(action) catch e { panic("it was refused: {e.name}") }
}

fn Player.move_cursor(edit self, target: Cell) {
  while @app.mode is :aiming(cursor) and cursor.cell.toward(target) is some(direction) {
    _ = @perform(:step(direction))
  }
}

fn Player.choose(edit self, id: Id) {
  @move_cursor(@app.descent.play.world.last_cell(id))
  while @app.mode is :aiming(cursor) and cursor.thing(@app.descent.play) != id { _ = @press("/") }
  _ = @press("\r")
}
