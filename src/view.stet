// What the screen shows.
import extra/term_ui as ui
import extra/tui { Frame, Style }
import ./app { App }
import ./grid

// This runs again after every key or timer, so the state only changes inside a handler.
pub fn show(edit state: App) {
  ui.intercept_keys(event => {
    :key(key, :plain) = event else return false
    state.press(key)
    if state.has_quit { ui.quit() }
    true
  })

  ui.canvas((edit frame) => draw(edit frame, state))
}

fn draw(edit frame: Frame, state: App) {
  for cell in grid.all_cells {
    id = state.play.world.body_at(cell) else state.play.world.ground_at(cell) else continue
    frame.put(cell.x * 2, cell.y, "{state.play.world.things[id].kind.glyph}", Style {})
  }
}
