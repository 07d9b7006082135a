// What the screen shows: a status line, the map, the end of the log and a line of keys.
import extra/term_ui as ui
import extra/tui { Frame }
import ./aim { Aim }
import ./app { App }
import ./cards
import ./descent { Descent }
import ./floors
import ./grid { Cell }
import ./ink { Card, Line, Side, run }
import ./journal { Journal }
import ./kinds
import ./map { Pointer }
import ./play { Play }
import ./sight
import ./traits

const death_card_rows = 7

// This runs again after every key or timer, so the state only changes inside a handler.
pub fn show(edit state: App) {
  ui.intercept_keys(event => {
    :key(key, mods) = event else return false
    if mods is not :plain | :shift { return false }
    state.press(key, mods.has_shift)
    if state.has_quit { ui.quit() }
    true
  })

  ui.canvas((edit frame) => draw(edit frame, state))
}

fn draw(edit frame: Frame, state: App) {
  game = state.descent.play
  match state.mode {
    :exploring =>
      draw_floor(edit frame, state, game, Pointer {}, verdict(state.descent, frame.columns))
    :reading(place) => place.draw(game.world.journal, edit frame)
    :aiming(cursor) => {
      card = (cards.under_cursor(game, cursor), away_from(cursor.cell))
      draw_floor(edit frame, state, game, pointer_for(game, cursor), card)
    }
    :choosing_property(a, b) => {
      cell = game.world.last_cell(b)
      pointer = Pointer { cursor: cell, path: [game.world.last_cell(a)] }
      draw_floor(edit frame, state, game, pointer, (cards.comparison(game, a, b), away_from(cell)))
    }
  }

  footer = if state.notice.is_empty() { key_help(state) } else { [run(state.notice, ink.warning)] }

  frame.put_row(0, frame.rows - 1, footer)
}

// Returns the card for a floor that's over. It leaves the place of a death in view.
fn verdict(descent: Descent, columns: Size) -> (Card, Side)? {
  :dead(entry) = descent.play.outcome() else return none
  var card = cards.death(descent.play, entry, max(columns - 4, 0))
  if card.lines.size > death_card_rows {
    card.lines.truncate(death_card_rows - 1)
    card.lines.push([run("     Press Enter for the rest.", ink.faint)])
  }

  (card, away_from(descent.play.world.last_cell(descent.play.you)))
}

fn key_help(state: App) -> Line {
  pointing = "Tab next, arrows move, / under, @ you"
  (prompt, keys) = match state.mode {
    :exploring if state.descent.play.outcome() is :dead(_) =>
      ("", "Enter follow the causes, m log, i inspect, q quit")
    :reading(_) => ("", "↑↓ select, Enter why?, ← whole log, Esc close")
    :exploring => ("", "arrows move, . wait, c cast, t throw, i inspect, m log, q quit")
    :aiming(cursor) => match cursor.purpose {
      :inspect => ("Inspect  ", "{pointing}, Esc done")
      :throw => ("Throw where?  ", "Tab next, arrows move, Enter throw, Esc cancel")
      :first_thing => ("Swap from?  ", "{pointing}, Enter choose, Esc cancel")
      :second_thing(_) => ("With what?  ", "{pointing}, Enter choose, Esc cancel")
    }
    :choosing_property(_, _) => ("Press a property's letter  ", "Esc cancel")
  }

  [run(prompt, ink.magic)] + ink.key_help(keys)
}

fn away_from(cell: Cell) -> Side {
  if cell.y * 2 < grid.rows { :bottom } else { :top }
}

fn pointer_for(game: Play, cursor: Aim) -> Pointer {
  path: List<Cell> = match cursor.purpose {
    :throw => {
      line = sight.throw_path(game.world, game.world.last_cell(game.you), cursor.cell)
      blocked_at = line.find_where(cell => not game.world.is_vacant(cell)) else line.size
      line.first_items(blocked_at + 1).list()
    }
    :second_thing(first) => [game.world.last_cell(first)]
    :inspect | :first_thing => []
  }

  Pointer { cursor: cursor.cell, path }
}

fn draw_floor(edit frame: Frame, state: App, game: Play, pointer: Pointer, card: (Card, Side)?) {
  // The log gives way to the map in a short terminal, and gets a share of a tall one.
  spare = frame.rows - 2 - grid.rows
  log_rows = max(min(spare, 3 + spare / 5), 2)
  map_rows = max(frame.rows - 2 - log_rows, 0)
  frame.put_row(0, 0, status(state.descent, game))
  var picture = map.draw(game, pointer, (frame.columns, map_rows))
  if card is some((contents, side)) { ink.put_card(edit picture, contents, side) }
  frame.put_frame(0, 1, picture)
  ink.put_lines(
    edit frame,
    0,
    1 + map_rows,
    recent(game.world.journal, state.first_fresh, frame.columns, log_rows),
  )
}

fn status(descent: Descent, game: Play) -> Line {
  you = game.world.things[game.you]
  health = if you.place is :gone { 0 } else { you.health }
  var line: Line = [
    run("{descent.depth}/{floors.last_depth} {floors.design(descent.depth).title}  ", ink.strong),
    run("Health {health}  ", if health * 3 <= you.kind.health { ink.danger } else { ink.plain }),
    run("Castings {game.castings}  ", ink.magic),
  ]

  // Only what's unusual about the player is listed.
  usual = kinds.Kind.explorer.traits()
  if game.you != game.explorer { line.push(run("in the {you.kind.title}  ", ink.warning)) }
  for property in traits.Property.all {
    word = you.traits.word(property)
    if word != usual.word(property) { line.push(run("{word} ", ink.warning)) }
  }

  if you.holding is some(load) {
    line.push(run("holding the {game.world.things[load].kind.title}"))
  }

  line
}

// Returns the last rows of the log. What came before the latest action is faint.
fn recent(log: Journal, first_fresh: Size, columns: Size, count: Size) -> List<Line> {
  var rows = List<Line>(), first_shown = log.entries.size
  while first_shown > 0 and rows.size < count {
    first_shown -= 1
    entry = log.entries[first_shown]
    style = if first_shown >= first_fresh { ink.style_of(entry.tone) } else { ink.faint }
    rows = tui.wrap([run(entry.text, style)], columns) + rows
  }

  if rows.size <= count and first_shown <= first_fresh { return rows }
  if first_shown < first_fresh { return rows.last_items(count).list() }

  // The latest action did more than there's room for.
  [[run("… and more before this. Press m for the log.", ink.faint)]]
    + rows.last_items(count - 1).list()
}
