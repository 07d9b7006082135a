// Helpers for tests that run the real main on a simulated machine, by main.tests' `on_a_machine`.
// Time is simulated there, so waiting takes no time.
import io
import extra/tui
import server/scenarios {
  HostProcess, becomes_true, main_host, read_file, start_command, wait, write_file,
}
import ./games { save_of, waited }

pub const save_path = "state/swapper/save.json"

// On the first floor of dungeon 1, this swaps weight with the floor and takes a step.
pub const swap_and_step = "c@\r@/\rwl"

pub fn frame(game: HostProcess) -> tui.Frame {
  var pane = tui.Pane.new(80, 24, 0)
  _ = pane.push(game.terminal_output().bytes)
  pane.frame(0)
}

pub fn screen(game: HostProcess) -> Text { frame(game).text() }

pub fn bottom_line(game: HostProcess) -> Text { Text(screen(game).lines()[23]) }

// Types the keys, and moves for the screen to show the text.
pub fn press(game: HostProcess, keys: Str, expected: Str) {
  game.type_text(keys)
  expect becomes_true(2s, () => screen(game).contains(expected))
}

// Presses the keys, and gives the game time to save.
pub fn play(game: HostProcess, keys: Str) {
  game.type_text(keys)
  wait(1s)
}

pub fn start(arguments: Str, expected: Str) -> HostProcess {
  game = start_command(arguments, has_terminal: true)
  expect becomes_true(2s, () => screen(game).contains(expected))
  game
}

pub fn start_and_cast() -> HostProcess {
  game = start("--seed 1", "You know one spell")
  press(game, "\r{swap_and_step}", "Castings 5")
  game
}

pub fn one_wait_into_floor_2() -> HostProcess {
  write_file(save_path, save_of(waited(42, 2, 0)))
  game = start("", "2/8 The Stores")
  play(game, ".")
  game
}

pub fn quit(game: HostProcess) -> Text {
  game.type_text("q")
  expect game.wait_for_exit(2s) == 0
  read_file(save_path) else panic("there's no save")
}

pub fn remove_folder() {
  main_host().run_function(() => io.remove_tree("state/swapper") catch e { panic("{e}") })
}
