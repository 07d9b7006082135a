// Types into the built program, PROGRAM, on a terminal of its own, and checks what it draws.
//
// It only starts, casts, quits, resumes, meddles with the save and times take-backs. Whole screens
// are tested with a ui.Session.
import exec
import io
import net
import settings
import tasks
import extra/tui

const start_of_dungeon_42 =
  `{"seed":42,"depth":1,"actions":[],"tally":{},"position":{"x":37,"y":14},"logged":0}`

// Plays the program's output on `screen`, which is a terminal emulator, until that shows `text`.
fn wait_for(terminal: net.Conn, edit screen: tui.Pane, text: Str) {
  while not screen.frame(0).text().contains(text) {
    output = tasks.limit_waits(10s, () => terminal.next()) catch _ { none }
    _ = screen.push(output else panic("it didn't show {text}, but {screen.frame(0).text()}"))
  }
}

// Starts the program, gives `at_keyboard` its terminal and its screen, and waits for the end.
fn session<E>(at_keyboard: fn(net.Conn, edit tui.Pane) fails E) {
  program = settings.program("PROGRAM") else panic("PROGRAM isn't set")
  options = exec.Start {
    input: :terminal,
    output: :terminal,
    rows: 24,
    columns: 80,
    settings: [exec.EnvVar { name: "XDG_STATE_HOME", value: "state" }],
    input_permit: exec.any_input(),
  }

  :started(child) = exec.start(program, options) else panic("it didn't start")
  terminal = Exec.stream(child, :input) else panic("it has no terminal")
  var screen = tui.Pane.new(80, 24, 0)
  at_keyboard(terminal, edit screen)

  // Read to the end, since it can't end while the terminal's buffer is full.
  while tasks.limit_waits(10s, () => terminal.next()) is not none {}
  if not exec.wait_for_end(child) is :exited(0) { panic("it didn't end cleanly") }
}

// Waits for each text, and types the keys that go with it.
fn play(steps: [(Str, Str)]) {
  session(
    (terminal, edit screen) => for (text, keys) in steps {
      wait_for(terminal, edit screen, text)
      terminal.add(keys.bytes)
    }
  )
}

// After 5,000 waits, each of twenty presses of u takes under a tenth of a second.
fn time_take_backs(terminal: net.Conn, edit screen: tui.Pane) {
  wait_for(terminal, edit screen, "Castings 6")
  for _ in 0..50 {
    terminal.add("{".".repeat(100)}t")
    wait_for(terminal, edit screen, "nothing to throw")
    terminal.add("z")
    wait_for(terminal, edit screen, "arrows move")
  }

  for _ in 0..20 {
    pressed = Clock.monotonic()
    terminal.add("u")
    wait_for(terminal, edit screen, "Took back 1 move.")
    taken = Clock.monotonic() - pressed
    if taken >= 100ms { panic("a take-back took {taken}") }
    terminal.add("z")  // Any key takes the notice away.
    wait_for(terminal, edit screen, "arrows move")
  }

  terminal.add("q")
}

// Quits after the save's folder has been removed.
fn lose_the_folder(terminal: net.Conn, edit screen: tui.Pane) {
  wait_for(terminal, edit screen, "Castings 5  massive")
  io.remove_tree("state")
  terminal.add("q")
}

fn replace_another_save(terminal: net.Conn, edit screen: tui.Pane) {
  wait_for(terminal, edit screen, "Castings 5  massive")
  io.save("state/swapper/save.json", start_of_dungeon_42)
  terminal.add(".")
  wait_for(terminal, edit screen, "Not saved")
  if io.read_text("state/swapper/save.json") != start_of_dungeon_42 { panic("it was replaced") }
  terminal.add("qy")
}

fn main() {
  // The explorer takes the floor's weight, and still has it in a second run.
  play([("You know one spell", "\r"), ("Castings 6", "c@\r@/\rw"), ("Castings 5  massive", "q")])
  session(lose_the_folder)
  session(replace_another_save)
  play([("Castings 5  massive", "q")])

  io.save("state/swapper/save.json", start_of_dungeon_42)
  session(time_take_backs)
}
