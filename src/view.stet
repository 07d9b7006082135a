// What the screen shows: a status line, the map, the end of the log and a line of keys.
import extra/term_ui as ui
import extra/tui { Frame }
import ./app { App }
import ./descent { Descent }
import ./floors
import ./grid
import ./ink { Line, run }
import ./journal { Journal }
import ./kinds
import ./map { Pointer }
import ./play { Play }
import ./traits

// This runs again after every key or timer, so the state only changes inside a handler.
pub fn show(edit state: App) {
  ui.intercept_keys(event => {
    :key(key, :plain) = event else return false
    state.press(key)
    if state.has_quit { ui.quit() }
    true
  })

  ui.canvas((edit frame) => draw(edit frame, state))
}

fn draw(edit frame: Frame, state: App) {
  draw_floor(edit frame, state, state.descent.play, Pointer {})
  keys = "arrows move, . wait, q quit"
  footer = if state.notice.is_empty() {
    ink.key_help(keys)
  } else {
    [run(state.notice, ink.warning)]
  }

  frame.put_row(0, frame.rows - 1, footer)
}

fn draw_floor(edit frame: Frame, state: App, game: Play, pointer: Pointer) {
  // The log gives way to the map in a short terminal, and gets a share of a tall one.
  spare = frame.rows - 2 - grid.rows
  log_rows = max(min(spare, 3 + spare / 5), 2)
  map_rows = max(frame.rows - 2 - log_rows, 0)
  frame.put_row(0, 0, status(state.descent, game))
  frame.put_frame(0, 1, map.draw(game, pointer, (frame.columns, map_rows)))
  ink.put_lines(
    edit frame,
    0,
    1 + map_rows,
    recent(game.world.journal, state.first_fresh, frame.columns, log_rows),
  )
}

fn status(descent: Descent, game: Play) -> Line {
  you = game.world.things[game.you]
  health = if you.place is :gone { 0 } else { you.health }
  var line: Line = [
    run("{descent.depth}/{floors.last_depth} {floors.design(descent.depth).title}  ", ink.strong),
    run("Health {health}  ", if health * 3 <= you.kind.health { ink.danger } else { ink.plain }),
    run("Castings {game.castings}  ", ink.magic),
  ]

  // Only what's unusual about the player is listed.
  usual = kinds.Kind.explorer.traits()
  if game.you != game.explorer { line.push(run("in the {you.kind.title}  ", ink.warning)) }
  for property in traits.Property.all {
    word = you.traits.word(property)
    if word != usual.word(property) { line.push(run("{word} ", ink.warning)) }
  }

  if you.holding is some(load) {
    line.push(run("holding the {game.world.things[load].kind.title}"))
  }

  line
}

// Returns the last rows of the log. What came before the latest action is faint.
fn recent(log: Journal, first_fresh: Size, columns: Size, count: Size) -> List<Line> {
  var rows = List<Line>(), first_shown = log.entries.size
  while first_shown > 0 and rows.size < count {
    first_shown -= 1
    entry = log.entries[first_shown]
    style = if first_shown >= first_fresh { ink.style_of(entry.tone) } else { ink.faint }
    rows = tui.wrap([run(entry.text, style)], columns) + rows
  }

  rows.last_items(count).list()
}
