// swapper [--new] [--seed N]
//
// Plays The Property Swapper's Dungeon on the terminal, and saves it as it goes.
import cli
import io
import screen_io { ScreenIo }
import terminal
import extra/term_ui as ui
import ./app { App }
import ./descent { Descent }
import ./saves { Saved }
import ./saving { Displaced, Found, SaveFile, Unusable }
import ./view { Reply }

// A turn-based dungeon where your only spell trades properties between things.
data Options {
  new: Bool,   // start a new game, in place of any that's saved
  seed: Int?,  // play the dungeon with this number
}

Options is cli.Cli

// How long the program has to finish after a signal such as SIGTERM.
const time_to_stop = 5s

const save_interval = 250ms

const interrupted: u8 = 130  // as a shell reports Ctrl-C

// Nothing else can write to the save, or remove it.
claim never uses files except [
  files.read,
  io.make_private_folders,
  io.lock,
  SaveFile.store,
  SaveFile.overwrite,
]

claim never uses SaveFile.store except [run]
claim never uses SaveFile.store except [State.save]
claim never uses SaveFile.overwrite except [run]
claim never uses SaveFile.overwrite except [State.save_last]

type Stage =
  | offering  // The game would replace a stale save, so it's neither played nor saved until a yes.
  | playing
  | asking     // The player wants to quit, but another save is there.
  | replacing  // They've said to replace it, which is done on the way out.

data State { app: App, file: SaveFile, stage: Stage = :playing }

// Either --new was given, or any save that's there could be read, and is for the right dungeon.
spec fn may_replace_save(options: Options) -> Bool {
  options.new
    or (last SaveFile.load returned found and match found {
      :nothing => true
      :game(game) => options.seed is none or options.seed == game.seed
      :stale(saved) => options.seed is none or options.seed == saved.seed
    })
}

fn begin(options: Options) -> State {
  claim if succeeds { may_replace_save(options) }

  // Just a stale save leads to an offer, which is of its own floor's start, with its score and
  // no luggage.
  claim if succeeds {
    (result.stage == :offering) == SaveFile.load returned :stale(_)
  }

  claim if succeeds and last SaveFile.load returned :stale(saved) {
    game = result.app.descent
    (game.seed, game.depth, game.tally) == (saved.seed, saved.depth, saved.tally)
      and game.actions.is_empty()
      and game.luggage is none
  }

  var file = SaveFile.open()
  if options.new { file.take_over() }
  match if options.new { Found.nothing } else { file.load() } {
    :nothing => {
      game = Descent.new(options.seed else Random.below(descent.fresh_seeds))
      State { app: App { ..App.new(game), mode: :helping(:welcome) }, file }
    }
    :game(game) => {
      if options.seed is some(seed) and seed != game.seed {
        fail Unusable { message: "a game in dungeon {game.seed} is saved. --new replaces it" }
      }

      State { app: App { ..App.new(game), saving: :done(Saved.new(game)) }, file }
    }
    :stale(saved) => {
      if options.seed is some(seed) and seed != saved.seed { fail saving.damaged(file.path) }
      State {
        app: App.new(Descent.arrive(saved.seed, saved.depth, saved.tally)),
        file,
        stage: :offering,
      }
    }
  }
}

fn State.save(edit self) {
  proved require @stage != :offering

  current = Saved.new(@app.descent)
  @file.store(current)
  @app.saving = :done(current)
}

// The file is looked at even if the game hasn't changed, since it may have gone.
fn State.save_last(edit self) {
  proved require @stage != :offering
  claim before SaveFile.overwrite(_, _) { old @stage == :replacing }

  if @stage == :replacing {
    @file.overwrite(Saved.new(@app.descent))
  } else if not @app.is_saved() or not @file.is_intact() {
    @save()
  }
}

// After a failure the player is told why, play goes on under a warning, and the save is tried
// again.
fn autosave(edit state: State) {
  proved require state.stage != :offering

  if not state.app.is_saved() and ui.every("save", save_interval) {
    state.save() catch e {
      match e {
        Displaced(_) => state.app.note_displacement()
        io.Error(problem) => state.app.note_failure("Saving failed: {problem}")
      }
    }
  }
}

// This is what q does. The game is saved once the screen has closed.
fn quit_or_ask(edit state: State) {
  if not state.file.is_displaced() { return ui.quit() }
  state.app.note_displacement()
  state.app.clear_notice()  // The question says as much.
  state.stage = :asking
}

fn take_reply(edit state: State, reply: Reply) {
  state.app.clear_notice()
  state.stage = if reply == :yes { :replacing } else { :playing }
  if reply != :neither { ui.quit() }
}

fn show(edit state: State) {
  // An offer stays open until the player says yes.
  claim (state.stage == :offering)
    == (old state.stage == :offering and not view.offer returned true)

  match state.stage {
    :offering => if view.offer(state.app.descent) { state.stage = :playing }
    :playing | :replacing => {
      wants_to_quit = view.show(edit state.app)
      autosave(edit state)
      if wants_to_quit { quit_or_ask(edit state) }
    }
    :asking => {
      if view.ask_to_replace(state.app) is some(reply) { take_reply(edit state, reply) }
      autosave(edit state)
    }
  }
}

// Returns the exit code.
fn run(options: Options) -> u8 {
  claim before SaveFile.store(_, _) { may_replace_save(options) }
  claim before SaveFile.overwrite(_, _) { may_replace_save(options) }

  var state = begin(options)
  screen_options = ui.Options { uses_mouse: false, uses_alt: false }
  (ending, received) = terminal.full_screen(time_to_stop, screen => with ScreenIo = screen.io() {
    ui.run(edit state, screen_options, (edit draft, edit provider) => with ui.View = edit provider {
      show(edit draft)
    })
  }) catch e {
    if state.stage == :offering { fail saving.damaged(state.file.path) }
    fail Unusable { message: "can't use the terminal: {e}" }
  }

  // If a signal stopped the program, it exits by that signal once main has returned.
  if received is some(signal) { Signals.exit_with_signal(signal) }
  if state.stage == :offering {
    if ending == :quit { fail saving.damaged(state.file.path) }
  } else {
    state.save_last() catch Displaced(_) {
      message: LogLine = "swapper: your game wasn't saved, since another save is in its place"
      return io.report(if ending == :quit { 1 } else { interrupted }, message)
    }
  }

  if ending == :quit { 0 } else { interrupted }
}

fn main() -> u8 {
  options = cli.read<Options>("swapper") catch e { return cli.report(e) }
  run(options) catch e {
    match e {
      Unusable(problem) => io.report(1, "swapper: {problem.message}")
      else => io.report(1, "swapper: can't use the save file: {e}")
    }
  }
}
