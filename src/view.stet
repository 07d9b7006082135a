// What the screen shows: a status line, the map, the end of the log and a line of keys.
import extra/term_ui as ui
import extra/tui { Frame, Key, Mods }
import ./aim { Aim }
import ./app { App }
import ./cards
import ./descent { Descent }
import ./floors
import ./grid { Cell }
import ./help
import ./ink { Card, Line, Side, run }
import ./journal { Journal }
import ./kinds
import ./map { Pointer }
import ./play { Play }
import ./sight
import ./traits

const death_card_rows = 7
const not_saved = " Not saved "

const displaced_notice =
  "Another save is in this game's place, so it's left alone. q can replace it."

// This runs again after every key or timer, so the state only changes inside a handler. Returns
// true if the player has asked to quit.
pub fn show(edit state: App) -> Bool {
  var wants_to_quit = false
  ui.intercept_keys(event => {
    :key(key, mods) = event else return false
    if mods is not :plain | :shift { return false }
    wants_to_quit = state.is_quit_key(key)
    state.press(key, mods.has_shift)
    true
  })

  // The showing lingers on anything that goes in the log, so that there's time to read it.
  if state.mode is :watching(showing) and showing.done < state.descent.floor.way.size {
    has_news = showing.play.world.journal.entries.size > showing.first_fresh
    if ui.after("show {showing.done}", if has_news { 1s } else { 120ms }) { state.show_next() }
  }

  ui.canvas((edit frame) => draw(edit frame, state))
  wants_to_quit
}

// Takes any key as the answer to a question, except that Ctrl-C and Ctrl-Z work as they always do.
fn take_answer() -> (Key, Mods)? {
  var answer: (Key, Mods)? = none
  ui.intercept_keys(event => {
    :key(key, mods) = event else return false
    if mods == :ctrl and key is :char('c') | :char('z') { return false }
    answer = (key, mods)
    true
  })

  answer
}

pub type Reply = yes | no | neither

// Asks whether to replace another save with this game. Returns none until a key is pressed.
pub fn ask_to_replace(state: App) -> Reply? {
  answer = take_answer()
  ui.canvas((edit frame) => {
    draw_scene(edit frame, state.descent, bare_scene(state.descent))
    question = yes_or_no("Another save is there. Replace it with this game? n quits unsaved.")
    frame.put_row(0, frame.rows - 1, notice(state, is_in_play: false) else question)
    warn_if_not_saved(edit frame, state)
  })

  match try answer {
    (:char('y'), :plain | :shift) => :yes
    (:char('n'), :plain | :shift) => :no
    else => :neither
  }
}

// Asks whether to play `fresh` in place of a save that can't be resumed. Returns true once the
// player says yes, and quits at any other key.
pub fn offer(fresh: Descent) -> Bool {
  answer = take_answer()
  is_accepted = answer is some((:char('y'), :plain))
  if answer is not none and not is_accepted { ui.quit() }

  ui.canvas((edit frame) => {
    ink.put_box(
      edit frame,
      ink.boxed(cards.stale_save(fresh), (frame.columns, frame.rows - 1)),
      :middle,
    )
    frame.put_row(0, frame.rows - 1, yes_or_no("Start floor {fresh.depth} over?"))
  })

  is_accepted
}

// What to draw on the main screen.
data Scene {
  game: read Play,
  first_fresh: Size,
  pointer: Pointer = Pointer {},
  card: (Card, Side)? = none,
}

fn draw(edit frame: Frame, state: App) {
  if state.mode is :reading(place) {
    place.draw(state.descent.play.world.journal, edit frame)
  } else {
    draw_scene(edit frame, state.descent, scene_for(state, frame.columns))
  }

  if state.mode is :helping(page) {
    box = ink.boxed(help.card(page), (frame.columns, frame.rows))
    ink.put_box(edit frame, box, :middle)
  }

  is_in_play = state.mode is :exploring and state.descent.play.outcome() == :playing
  frame.put_row(0, frame.rows - 1, notice(state, is_in_play) else key_help(state))
  warn_if_not_saved(edit frame, state)
}

// Returns what the bottom line says in place of the keys. Once it's no longer news, another save
// only takes the place of the ordinary keys of play.
fn notice(state: App, is_in_play: Bool) -> Line? {
  is_reminder_due = state.saving is :displaced and is_in_play and state.notice.is_empty()
  if state.is_displacement_news or is_reminder_due { return [run(displaced_notice, ink.warning)] }
  if state.notice.is_empty() { none } else { [run(state.notice, ink.warning)] }
}

// This goes over everything else, since all that's done from now on could be lost.
fn warn_if_not_saved(edit frame: Frame, state: App) {
  if state.saving is :failing | :displaced {
    frame.put(max(frame.columns - not_saved.size, 0), 0, not_saved, ink.alarm)
  }
}

fn bare_scene(descent: Descent) -> Scene {
  Scene { game: descent.play, first_fresh: descent.first_fresh() }
}

fn scene_for(state: App, columns: Size) -> Scene {
  game = state.descent.play
  bare = bare_scene(state.descent)
  match state.mode {
    :exploring => Scene { ..bare, card: verdict(state.descent, columns) }
    :aiming(cursor) => Scene {
      ..bare,
      pointer: pointer_for(game, cursor),
      card: (cards.under_cursor(game, cursor), away_from(cursor.cell)),
    }
    :choosing_property(a, b) => Scene {
      ..bare,
      pointer: Pointer { cursor: game.world.last_cell(b), path: [game.world.last_cell(a)] },
      card: (cards.comparison(game, a, b), away_from(game.world.last_cell(b))),
    }
    :watching(showing) => Scene { game: showing.play, first_fresh: showing.first_fresh }
    :confirming(_) | :reading(_) | :helping(_) => bare
  }
}

// Returns the card for a floor that's over. It leaves the place of a death in view.
fn verdict(descent: Descent, columns: Size) -> (Card, Side)? {
  if descent.is_won() { return (cards.ending(descent), :middle) }
  :dead(entry) = descent.play.outcome() else return none
  var card = cards.death(descent.play, entry, max(columns - 4, 0))
  if card.lines.size > death_card_rows {
    card.lines.truncate(death_card_rows - 1)
    card.lines.push([run("     Press Enter for the rest.", ink.faint)])
  }

  (card, away_from(descent.play.world.last_cell(descent.play.you)))
}

fn key_help(state: App) -> Line {
  pointing = "Tab next, arrows move, / under, @ you"
  browsing = "↑↓ select, Enter why?, ← whole log"
  (prompt, keys) = match state.mode {
    :exploring => match state.descent.play.outcome() {
      :playing => ("", "arrows move, . wait, c cast, t throw, i inspect, m log, ? help, q quit")
      :dead(_) =>
        ("", "u undo, Enter causes, i inspect, R try again, W watch a way, N new game, q quit")
      :through => ("", "N new game, m log, q quit")
    }
    :aiming(cursor) => match cursor.purpose {
      :inspect => ("Inspect  ", "{pointing}, Esc done")
      :throw => ("Throw where?  ", "Tab next, arrows move, Enter throw, Esc cancel")
      :first_thing => ("Swap from?  ", "{pointing}, Enter choose, Esc cancel")
      :second_thing(_) => ("With what?  ", "{pointing}, Enter choose, Esc cancel")
    }
    :choosing_property(_, _) => ("Press a property's letter  ", "Esc cancel")
    :reading(_) if state.descent.is_won() => ("", "{browsing}, Esc close")
    :reading(_) => ("", "{browsing}, u undo from this move on, Esc close")
    :confirming(request) => return yes_or_no(cards.question(request))
    :helping(_) => ("", "Enter play, Space next page")
    :watching(_) => ("Watching one way through  ", "Esc back to your game")
  }

  [run(prompt, ink.magic)] + ink.key_help(keys)
}

fn yes_or_no(question: Str) -> Line { [run("{question}  ", ink.magic)] + ink.key_help("y/n") }

fn away_from(cell: Cell) -> Side {
  if cell.y * 2 < grid.rows { :bottom } else { :top }
}

fn pointer_for(game: Play, cursor: Aim) -> Pointer {
  path: List<Cell> = match cursor.purpose {
    :throw => {
      line = sight.throw_path(game.world, game.world.last_cell(game.you), cursor.cell)
      blocked_at = line.find_where(cell => not game.world.is_vacant(cell)) else line.size
      line.first_items(blocked_at + 1).list()
    }
    :second_thing(first) => [game.world.last_cell(first)]
    :inspect | :first_thing => []
  }

  Pointer { cursor: cursor.cell, path }
}

fn draw_scene(edit frame: Frame, descent: Descent, scene: Scene) {
  // The log gives way to the map in a short terminal, and gets a share of a tall one.
  spare = frame.rows - 2 - grid.rows
  log_rows = max(min(spare, 3 + spare / 5), 2)
  map_rows = max(frame.rows - 2 - log_rows, 0)
  frame.put_row(0, 0, status(descent, scene.game))
  frame.put_frame(0, 1, map_with_card(scene, frame.columns, map_rows))

  log = recent(scene.game.world.journal, scene.first_fresh, frame.columns, log_rows)
  ink.put_lines(edit frame, 0, 1 + map_rows, log)
}

// A card at the top or bottom lies over the half of the map that's away from what it's about. Where
// it would reach further, the map makes way, and scrolls in the rows that are left.
fn map_with_card(scene: Scene, columns: Size, rows: Size) -> Frame {
  (card, side) = scene.card else return map.draw(scene.game, scene.pointer, (columns, rows))
  box = ink.boxed(card, (columns, if side == :middle { rows } else { rows - 1 }))
  half = if rows < grid.rows { 0 } else { rows * (grid.rows / 2) / grid.rows }
  given_up = if side == :middle or box.rows <= half { 0 } else { box.rows }

  var picture = Frame.new((columns, rows))
  visible = map.draw(scene.game, scene.pointer, (columns, rows - given_up))
  picture.put_frame(0, if side == :top { given_up } else { 0 }, visible)
  ink.put_box(edit picture, box, side)
  picture
}

fn status(descent: Descent, game: Play) -> Line {
  you = game.world.things[game.you]
  health = if you.place is :gone { 0 } else { you.health }
  var line: Line = [
    run("{descent.depth}/{floors.last_depth} {floors.design(descent.depth).title}  ", ink.strong),
    run("Health {health}  ", if health * 3 <= you.kind.health { ink.danger } else { ink.plain }),
    run("Castings {game.castings}  ", ink.magic),
  ]

  // Only what's unusual about the player is listed.
  usual = kinds.Kind.explorer.traits()
  if game.you != game.explorer { line.push(run("in the {you.kind.title}  ", ink.warning)) }
  for property in traits.Property.all {
    word = you.traits.word(property)
    if word != usual.word(property) { line.push(run("{word} ", ink.warning)) }
  }

  if you.holding is some(load) {
    line.push(run("holding the {game.world.things[load].kind.title}"))
  }

  line
}

// Returns the last rows of the log. What came before the latest action is faint.
fn recent(log: Journal, first_fresh: Size, columns: Size, count: Size) -> List<Line> {
  var rows = List<Line>(), first_shown = log.entries.size
  while first_shown > 0 and rows.size < count {
    first_shown -= 1
    entry = log.entries[first_shown]
    style = if first_shown >= first_fresh { ink.style_of(entry.tone) } else { ink.faint }
    rows = tui.wrap([run(entry.text, style)], columns) + rows
  }

  if rows.size <= count and first_shown <= first_fresh { return rows }
  if first_shown < first_fresh { return rows.last_items(count).list() }

  // The latest action did more than there's room for.
  [[run("… and more before this. Press m for the log.", ink.faint)]]
    + rows.last_items(count - 1).list()
}
