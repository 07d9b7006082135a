// These tests run the real main on a simulated machine. Time is simulated, so waiting takes no
// time.
import extra/tui
import server/scenarios {
  HostProcess, becomes_true, power_loss, read_file, run_command, set_disk_fault, start_command,
  wait, write_file,
}

const home: List<Str> = ["XDG_STATE_HOME=state"]
const save_path = "state/swapper/save.json"

// On the first floor of dungeon 1, this swaps weight with the floor and takes a step.
const opening = "c@\r@/\rwl"

fn frame(game: HostProcess) -> tui.Frame {
  var pane = tui.Pane.new(80, 24, 0)
  _ = pane.push(game.terminal_output().bytes)
  pane.frame(0)
}

fn screen(game: HostProcess) -> Text { frame(game).text() }

// Types the keys, and waits for the screen to show the text.
fn press(game: HostProcess, keys: Str, expected: Str) {
  game.type_text(keys)
  expect becomes_true(2s, () => screen(game).contains(expected))
}

fn start(arguments: Str, expected: Str) -> HostProcess {
  game = start_command(arguments, has_terminal: true)
  expect becomes_true(2s, () => screen(game).contains(expected))
  game
}

fn start_and_cast() -> HostProcess {
  game = start("--seed 1", "You know one spell")
  press(game, "\r{opening}", "Castings 5")
  game
}

test "the game carries on where it was left, however it ended" with scenarios {
  scenarios.run(main, autostart: false, settings: home, () => {
    first = start_and_cast()
    press(first, "..", "Castings 5")
    wait(10ms)
    before = frame(first).runs()
    ending = each(0..5)
    match ending {
      0 => {
        first.type_text("q")
        expect first.wait_for_exit(2s) == 0
      }
      1 => {
        first.type_text("\x03")
        expect first.wait_for_exit(2s) == 130
      }
      2 | 3 => {
        first.signal(if ending == 2 { :term } else { :hup })
        expect first.wait_for_exit(2s) is not none
      }
      else => {
        wait(1s)
        power_loss()
      }
    }

    // Unless the power went, the terminal is back on its ordinary screen.
    expect ending == 4 or first.terminal_output().contains("\x1b[?1049l")
    expect frame(start("", "Castings 5")).runs() == before
  })
}

test "a second copy is kept out, and the first goes on" with scenarios {
  scenarios.run(main, autostart: false, settings: home, () => {
    first = start_and_cast()
    second = start_command("--new", has_terminal: true)
    expect second.wait_for_exit(2s) == 1 and screen(second).contains("already running")
    press(first, "i@", "you, health 20")
  })
}

test "a save is only replaced by --new" with scenarios {
  scenarios.run(main, autostart: false, settings: home, () => {
    first = start_and_cast()
    first.type_text("q")
    expect first.wait_for_exit(2s) == 0
    if each(false, true) { write_file(save_path, "shopping list") }

    kept = read_file(save_path)
    refused = run_command("--seed 2")
    expect refused.exit_code == 1 and refused.stderr.contains("--new replaces it")
    expect read_file(save_path) == kept

    _ = start("--seed 2 --new", "You know one spell")
    expect becomes_true(2s, () => read_file(save_path) is some(text) and text.contains(`"seed":2`))
  })
}

test "a full disk is reported, and the game is saved once there's room" with scenarios {
  scenarios.run(main, autostart: false, settings: home, () => {
    game = start("--seed 1", "You know one spell")
    wait(1s)
    set_disk_fault(:full)
    press(game, "\r{opening}", "Not saved")
    set_disk_fault(:ok)
    expect becomes_true(2s, () => read_file(save_path) is some(text) and text.contains("swap"))
  })
}

test "quitting with a full disk isn't a success" with scenarios {
  scenarios.run(main, autostart: false, settings: home, () => {
    game = start_and_cast()
    set_disk_fault(:full)
    game.type_text(".q")
    expect game.wait_for_exit(2s) == 1 and screen(game).contains("can't use the save file")
  })
}

test "it says so if there's no terminal, and saves nothing" with scenarios {
  scenarios.run(main, autostart: false, settings: home, () => {
    result = run_command("")
    expect result.exit_code == 1 and result.stderr.contains("can't use the terminal")
    expect read_file(save_path) is none
  })
}

test "the warning that nothing is being saved outlasts the next key" with scenarios {
  scenarios.run(main, autostart: false, settings: home, () => {
    game = start("--seed 1", "You know one spell")
    wait(1s)
    set_disk_fault(:full)
    press(game, "\r.", "Not saved")
    game.type_text(".")
    wait(1s)
    expect screen(game).contains("Not saved")
  })
}

type Happening = move | inspect | help | escape | disk_fills | disk_clears
type Happenings = List<Happening> where it.size <= 8

test "the screen says so whenever the save is behind the game, and only then" (
  happenings: Happenings,
) with scenarios {
  set_time_limit(120s)
  scenarios.run(main, autostart: false, settings: home, () => {
    game = start("--seed 1", "You know one spell")
    wait(1s)
    set_disk_fault(:full)
    var moves = 0
    for happening in happenings {
      match happening {
        :move => {
          game.type_text("\x1b")
          wait(1s)
          game.type_text(".")
          moves += 1
        }
        :inspect => game.type_text("i")
        :help => game.type_text("?")
        :escape => game.type_text("\x1b")
        :disk_fills => set_disk_fault(:full)
        :disk_clears => set_disk_fault(:ok)
      }

      wait(1s)
      is_behind = not (read_file(save_path) else "").contains(`"actions":` + "{moves},")
      expect screen(game).contains("Not saved") == is_behind
    }
  })
}
