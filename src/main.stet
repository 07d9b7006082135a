// swapper [--new] [--seed N]
//
// Plays The Property Swapper's Dungeon on the terminal, and saves it as it goes.
import cli
import io
import screen_io { ScreenIo }
import terminal
import extra/term_ui as ui
import ./app { App }
import ./descent { Descent, Saved }
import ./saving { SaveFile, Unusable }
import ./view

// A turn-based dungeon where your only spell trades properties between things.
data Options {
  new: Bool,   // start a new game, in place of any that's saved
  seed: Int?,  // play the dungeon with this number
}

Options is cli.Cli

// How long the program has to finish after a signal such as SIGTERM.
const time_to_stop = 5s

const save_interval = 250ms

// Nothing else can write to the save, or remove it.
claim never uses files except [files.read, io.make_private_folders, io.lock, saving.store]
claim never uses saving.store except [run]

// `saved` is what the file holds.
data State { app: App, saved: Saved? }

fn begin(options: Options, path: Path) -> State {
  if not options.new and saving.load(path) is some(game) {
    if options.seed is some(seed) and seed != game.seed {
      fail Unusable { message: "a game in dungeon {game.seed} is saved. --new replaces it" }
    }

    return State { app: App.new(game), saved: game.saved() }
  }

  game = Descent.new(options.seed else Random.below(descent.fresh_seeds))
  State { app: App { ..App.new(game), mode: :helping(:welcome) }, saved: none }
}

fn State.has_changes(self) -> Bool { @saved != @app.descent.saved() }

fn State.save(edit self, path: Path) {
  current = @app.descent.saved()
  saving.store(path, current)
  (@saved, @app.is_save_failing) = (current, false)
}

// After a failure the player is told why, play goes on under a warning, and the save is tried
// again.
fn autosave(edit state: State, path: Path) {
  if state.has_changes() and ui.every("save", save_interval) {
    state.save(path) catch e {
      if not state.app.is_save_failing { state.app.notice = "Saving failed: {e}" }
      state.app.is_save_failing = true
    }
  }
}

fn run(options: Options) -> ui.Ending {
  // A save that can't be read or replayed, or is for another dungeon, is only replaced by --new.
  claim before saving.store(_, _) {
    options.new
      or (last saving.load returned found
        and (found is not some(_) or options.seed is none or found?.seed == options.seed))
  }

  file = SaveFile.open()
  var state = begin(options, file.path)
  screen_options = ui.Options { uses_mouse: false, uses_alt: false }
  (ending, received) = terminal.full_screen(time_to_stop, screen => with ScreenIo = screen.io() {
    ui.run(edit state, screen_options, (edit draft, edit provider) => with ui.View = edit provider {
      view.show(edit draft.app)
      autosave(edit draft, file.path)
    })
  }) catch e {
    fail Unusable { message: "can't use the terminal: {e}" }
  }

  // If a signal stopped the program, it exits by that signal once main has returned.
  if received is some(signal) { Signals.exit_with_signal(signal) }
  if state.has_changes() { state.save(file.path) }
  ending
}

fn main() -> u8 {
  options = cli.read<Options>("swapper") catch e { return cli.report(e) }
  ending = run(options) catch e {
    return match e {
      Unusable(problem) => io.report(1, "swapper: {problem.message}")
      else => io.report(1, "swapper: can't use the save file: {e}")
    }
  }

  match ending {
    :quit => 0
    :interrupted => 130  // as a shell reports Ctrl-C
  }
}
