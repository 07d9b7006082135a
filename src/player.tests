// Someone at the keyboard, for tests of the screens.
import extra/term_ui as ui
import ./app { App }
import ./descent { Descent }
import ./view

pub data Player { app: App, session: ui.Session }

pub fn Player.new(take descent: Descent, size: (Int, Int) = (80, 24)) -> Player {
  Player { app: App.new(descent), session: ui.Session.new(size) }
}

pub fn Player.screen(edit self) -> Text {
  @session.render((edit provider) => with ui.View = edit provider { view.show(edit @app) }).text()
}

// Returns the screen after these keys.
pub fn Player.press(edit self, keys: Str) -> Text {
  @session.send_keys(keys, uses_alt: false)
  @screen()
}
