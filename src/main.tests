// Starting the game, where it saves, and coming back to it.
import json
import server/scenarios {
  becomes_true, power_loss, read_file, run_command, start_command, wait, write_file,
}
import ./descent { Tally }
import ./games { save_of, waited }
import ./machine { frame, press, quit, save_path, screen, start, start_and_cast }

const home: List<Str> = ["XDG_STATE_HOME=state"]

// Runs a scene on a simulated machine that has the game installed. This is here since no other file
// can name main.
pub fn on_a_machine(settings: [Str] = home, scene: fn()) {
  scenarios.run(main, autostart: false, settings: settings, scene)
}

test "README.md's first swap goes as it says" with scenarios {
  on_a_machine(() => {
    game = start("--new --seed 42", "You know one spell")
    press(game, "\rc\r@jjl\rhm", "The log of this floor")
    expect screen(game).lines()[1..4].map(line => Text(line.trim())) == [
      "1 You swap heat between the ice wall (cold) and the brazier (blazing).",
      "1 The ice wall (blazing) melts the ice wall (meltable).",
      "1 The meltwater spreads, enough for 25 cells.",
    ]
  })
}

test "without XDG_STATE_HOME, the game saves under HOME" with scenarios {
  on_a_machine(settings: ["HOME=me"], () => {
    game = start("--seed 42", "You know one spell")
    game.type_text("\rq")
    expect game.wait_for_exit(2s) == 0
    expect read_file("me/.local/state/swapper/save.json") == save_of(waited(42, 1, 0))
  })
}

test "with nowhere to save, it says what to set" with scenarios {
  on_a_machine(settings: [], () => {
    result = run_command("")
    expect result.exit_code == 1
    expect result.stderr
      == "swapper: set HOME or XDG_STATE_HOME, so that there's somewhere to save\n"
  })
}

test "it says so if there's no terminal, and saves nothing" with scenarios {
  on_a_machine(() => {
    result = run_command("")
    expect result.exit_code == 1 and result.stderr.contains("can't use the terminal")
    expect read_file(save_path) is none
  })
}

test "a second copy is kept out, and the first goes on" with scenarios {
  on_a_machine(() => {
    first = start_and_cast()
    second = start_command("--new", has_terminal: true)
    expect second.wait_for_exit(2s) == 1 and screen(second).contains("already running")
    press(first, "i@", "you, health 20")
  })
}

test "a save is only replaced by --new" with scenarios {
  on_a_machine(() => {
    first = start_and_cast()
    first.type_text("q")
    expect first.wait_for_exit(2s) == 0
    if each(false, true) { write_file(save_path, "shopping list") }

    kept = read_file(save_path)
    refused = run_command("--seed 2")
    expect refused.exit_code == 1 and refused.stderr.contains("--new replaces it")
    expect read_file(save_path) == kept

    _ = start("--seed 2 --new", "You know one spell")
    expect becomes_true(2s, () => read_file(save_path) is some(text) and text.contains(`"seed":2`))
  })
}

test "--seed for another dungeon says which one is saved" with scenarios {
  on_a_machine(() => {
    write_file(save_path, save_of(waited(42, 1, 0)))
    result = run_command("--seed 7")
    expect result.exit_code == 1
    expect result.stderr == "swapper: a game in dungeon 42 is saved. --new replaces it\n"
  })
}

test "the game carries on where it was left, however it ended" with scenarios {
  on_a_machine(() => {
    first = start_and_cast()
    press(first, "..", "Castings 5")
    wait(10ms)
    before = frame(first).runs()
    ending = each(0..5)
    match ending {
      0 => {
        first.type_text("q")
        expect first.wait_for_exit(2s) == 0
      }
      1 => {
        first.type_text("\x03")
        expect first.wait_for_exit(2s) == 130
      }
      2 | 3 => {
        first.signal(if ending == 2 { :term } else { :hup })
        expect first.wait_for_exit(2s) is not none
      }
      else => {
        wait(1s)
        power_loss()
      }
    }

    // Unless the power went, the terminal is back on its ordinary screen.
    expect ending == 4 or first.terminal_output().contains("\x1b[?1049l")
    expect frame(start("", "Castings 5")).runs() == before
  })
}

test "taking back and putting back are saved as I play" with scenarios {
  on_a_machine(() => {
    first = start_and_cast()
    wait(1s)
    press(first, "uu", "Castings 6")
    wait(1s)
    press(first, "U", "Castings 5")
    wait(1s)
    power_loss()

    second = start("", "Castings 5")
    press(second, "U", "Put back 1 move.")
    press(second, "U", "no move to put back")
    press(second, "uu", "Castings 6")
    expect json.decode<Saved>(quit(second)).tally
      == Tally { actions: 2, castings: 1, take_backs: 4 }
  })
}
