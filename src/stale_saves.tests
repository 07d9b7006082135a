// A save that no longer leads to my game is left alone, unless I accept the offer of its floor.
import json
import server/scenarios {
  becomes_true, power_loss, read_file, run_command, start_command, wait, write_file,
}
import ./descent { Descent, Tally }
import ./games { along_the_way, save_of }
import ./machine { press, save_path, screen, start }
import ./main { on_a_machine }
import ./player { Player }
import ./saves { Saved }

// Twelve moves into floor 7 of dungeon 42, with the last move taken out of the list.
fn stale_save() -> Saved {
  tally = Tally { actions: 700, castings: 31, deaths: 2, restarts: 3, peeks: 4 }
  game = along_the_way(Descent.arrive(42, 7, tally), 12)
  Saved { ..Saved.new(game), actions: game.actions[..11].list() }
}

const question = "It's for dungeon 42, floor 7."
const refusal = "swapper: \"{save_path}\" is damaged, or from another version. --new replaces it"

test "y starts a stale save's floor over with its score, and that then resumes" with scenarios {
  on_a_machine(() => {
    stale = stale_save()
    write_file(save_path, json.encode(stale))
    game = start(each("", "--seed 42"), question)
    expect screen(game).contains("can't be resumed")
      and screen(game).contains("Start floor 7 over?")

    fresh = Descent.arrive(42, 7, stale.tally)
    floor_start = Player.new(fresh).screen()
    if each(false, true) {
      game.type_text("yq")
    } else {
      press(game, "y", "7/8 The Warrens")
      expect screen(game) == floor_start
      expect becomes_true(2s, () => read_file(save_path) == save_of(fresh))
      game.type_text("q")
    }

    expect game.wait_for_exit(2s) == 0 and read_file(save_path) == save_of(fresh)
    expect screen(start("", "Castings")) == floor_start
  })
}

test "any other key refuses a stale save, and leaves it as it was" with scenarios {
  set_time_limit(120s)
  on_a_machine(() => {
    text = json.encode(stale_save())
    write_file(save_path, text)
    game = start("", question)
    wait(1s)

    // The last four are Ctrl-Y, Alt-Y, an arrow and a y that comes too late.
    game.type_text(each("n", "q", "Y", " ", "\r", "\x1b", "\x19", "\x1by", "\x1b[A", "ny"))
    expect game.wait_for_exit(2s) == 1 and game.terminal_output().contains(refusal)
    expect read_file(save_path) == text
  })
}

test "a stale save is left as it was, however the question is cut short" with scenarios {
  on_a_machine(() => {
    text = json.encode(stale_save())
    write_file(save_path, text)
    game = start("", question)
    wait(1s)
    match each(0..3) {
      0 => {
        game.type_text("\x03")
        expect game.wait_for_exit(2s) == 130
      }
      1 => {
        game.signal(each(:term, :hup))
        expect game.wait_for_exit(2s) is not none
      }
      else => power_loss()
    }

    expect read_file(save_path) == text
  })
}

test "there's no question for another dungeon, or a file that isn't a save" with scenarios {
  on_a_machine(() => {
    whole = json.encode(stale_save())
    (arguments, text) = each(
      ("--seed 5", whole),
      ("", Text(whole[..whole.size / 2])),
      ("", whole.replace(`"depth":7`, `"depth":9`)),
      ("", whole.replace("west", "wist")),
      ("", whole.replace(`"depth":7`, `"depth":7,"depth":7`)),
    )

    write_file(save_path, text)
    game = start_command(arguments, has_terminal: true)
    expect game.wait_for_exit(2s) == 1 and game.terminal_output().trim() == refusal
    expect read_file(save_path) == text
  })
}

test "a stale save is refused if there's no terminal to ask on, and --new asks nothing"
    with scenarios {
  on_a_machine(() => {
    text = json.encode(stale_save())
    write_file(save_path, text)
    result = run_command("")
    expect result.exit_code == 1
      and result.stderr.trim() == refusal
      and read_file(save_path) == text

    _ = start("--new --seed 2", "You know one spell")
    expect becomes_true(2s, () => read_file(save_path) is some(now) and now.contains(`"seed":2`))
  })
}
