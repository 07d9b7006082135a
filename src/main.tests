// These tests run the real main on a simulated machine. Time is simulated, so waiting takes no
// time.
import io
import json
import sim
import extra/tui
import server/scenarios {
  HostProcess, becomes_true, main_host, power_loss, read_file, remove_file, run_command,
  set_disk_fault, start_command, wait, write_file,
}
import ./descent { Tally }
import ./games { along_the_way, arrival, crossed, march_to_death, played, save_of, waited }
import ./player { Player }

const home: List<Str> = ["XDG_STATE_HOME=state"]
const save_path = "state/swapper/save.json"

// On the first floor of dungeon 1, this swaps weight with the floor and takes a step.
const opening = "c@\r@/\rwl"

fn frame(game: HostProcess) -> tui.Frame {
  var pane = tui.Pane.new(80, 24, 0)
  _ = pane.push(game.terminal_output().bytes)
  pane.frame(0)
}

fn screen(game: HostProcess) -> Text { frame(game).text() }

// Types the keys, and moves for the screen to show the text.
fn press(game: HostProcess, keys: Str, expected: Str) {
  game.type_text(keys)
  expect becomes_true(2s, () => screen(game).contains(expected))
}

fn start(arguments: Str, expected: Str) -> HostProcess {
  game = start_command(arguments, has_terminal: true)
  expect becomes_true(2s, () => screen(game).contains(expected))
  game
}

fn start_and_cast() -> HostProcess {
  game = start("--seed 1", "You know one spell")
  press(game, "\r{opening}", "Castings 5")
  game
}

test "the game carries on where it was left, however it ended" with scenarios {
  scenarios.run(main, autostart: false, settings: home, () => {
    first = start_and_cast()
    press(first, "..", "Castings 5")
    wait(10ms)
    before = frame(first).runs()
    ending = each(0..5)
    match ending {
      0 => {
        first.type_text("q")
        expect first.wait_for_exit(2s) == 0
      }
      1 => {
        first.type_text("\x03")
        expect first.wait_for_exit(2s) == 130
      }
      2 | 3 => {
        first.signal(if ending == 2 { :term } else { :hup })
        expect first.wait_for_exit(2s) is not none
      }
      else => {
        wait(1s)
        power_loss()
      }
    }

    // Unless the power went, the terminal is back on its ordinary screen.
    expect ending == 4 or first.terminal_output().contains("\x1b[?1049l")
    expect frame(start("", "Castings 5")).runs() == before
  })
}

test "a second copy is kept out, and the first goes on" with scenarios {
  scenarios.run(main, autostart: false, settings: home, () => {
    first = start_and_cast()
    second = start_command("--new", has_terminal: true)
    expect second.wait_for_exit(2s) == 1 and screen(second).contains("already running")
    press(first, "i@", "you, health 20")
  })
}

test "a save is only replaced by --new" with scenarios {
  scenarios.run(main, autostart: false, settings: home, () => {
    first = start_and_cast()
    first.type_text("q")
    expect first.wait_for_exit(2s) == 0
    if each(false, true) { write_file(save_path, "shopping list") }

    kept = read_file(save_path)
    refused = run_command("--seed 2")
    expect refused.exit_code == 1 and refused.stderr.contains("--new replaces it")
    expect read_file(save_path) == kept

    _ = start("--seed 2 --new", "You know one spell")
    expect becomes_true(2s, () => read_file(save_path) is some(text) and text.contains(`"seed":2`))
  })
}

test "a full disk is reported, and the game is saved once there's room" with scenarios {
  scenarios.run(main, autostart: false, settings: home, () => {
    game = start("--seed 1", "You know one spell")
    wait(1s)
    set_disk_fault(:full)
    press(game, "\r{opening}", "Not saved")
    set_disk_fault(:ok)
    expect becomes_true(2s, () => read_file(save_path) is some(text) and text.contains("swap"))
  })
}

test "quitting with a full disk isn't a success" with scenarios {
  scenarios.run(main, autostart: false, settings: home, () => {
    game = start_and_cast()
    set_disk_fault(:full)
    game.type_text(".q")
    expect game.wait_for_exit(2s) == 1 and screen(game).contains("can't use the save file")
  })
}

test "it says so if there's no terminal, and saves nothing" with scenarios {
  scenarios.run(main, autostart: false, settings: home, () => {
    result = run_command("")
    expect result.exit_code == 1 and result.stderr.contains("can't use the terminal")
    expect read_file(save_path) is none
  })
}

test "the warning that nothing is being saved outlasts the next key" with scenarios {
  scenarios.run(main, autostart: false, settings: home, () => {
    game = start("--seed 1", "You know one spell")
    wait(1s)
    set_disk_fault(:full)
    press(game, "\r.", "Not saved")
    game.type_text(".")
    wait(1s)
    expect screen(game).contains("Not saved")
  })
}

type Happening = move | inspect | help | escape | disk_fills | disk_clears
type Happenings = List<Happening> where it.size <= 8

test "the screen says so whenever the save is behind the game, and only then" (
  happenings: Happenings,
) with scenarios {
  set_time_limit(120s)
  scenarios.run(main, autostart: false, settings: home, () => {
    game = start("--seed 1", "You know one spell")
    wait(1s)
    set_disk_fault(:full)
    var moves = 0
    for happening in happenings {
      match happening {
        :move => {
          game.type_text("\x1b")
          wait(1s)
          game.type_text(".")
          moves += 1
        }
        :inspect => game.type_text("i")
        :help => game.type_text("?")
        :escape => game.type_text("\x1b")
        :disk_fills => set_disk_fault(:full)
        :disk_clears => set_disk_fault(:ok)
      }

      wait(1s)
      is_behind = not (read_file(save_path) else "").contains(`"actions":` + "{moves},")
      expect screen(game).contains("Not saved") == is_behind
    }
  })
}

// Twelve moves into floor 7 of dungeon 42, with the last move taken out of the list.
fn stale_save() -> Saved {
  tally = Tally { actions: 700, castings: 31, deaths: 2, restarts: 3, peeks: 4 }
  game = along_the_way(Descent.arrive(42, 7, tally), 12)
  Saved { ..Saved.new(game), actions: game.actions[..11].list() }
}

const question = "It's for dungeon 42, floor 7."
const refusal = "swapper: \"{save_path}\" is damaged, or from another version. --new replaces it"

test "y starts a stale save's floor over with its score, and that then resumes" with scenarios {
  scenarios.run(main, autostart: false, settings: home, () => {
    stale = stale_save()
    write_file(save_path, json.encode(stale))
    game = start(each("", "--seed 42"), question)
    expect screen(game).contains("can't be resumed")
      and screen(game).contains("Start floor 7 over?")

    fresh = Descent.arrive(42, 7, stale.tally)
    floor_start = Player.new(fresh).screen()
    if each(false, true) {
      game.type_text("yq")
    } else {
      press(game, "y", "7/8 The Warrens")
      expect screen(game) == floor_start
      expect becomes_true(2s, () => read_file(save_path) == save_of(fresh))
      game.type_text("q")
    }

    expect game.wait_for_exit(2s) == 0 and read_file(save_path) == save_of(fresh)
    expect screen(start("", "Castings")) == floor_start
  })
}

test "any other key refuses a stale save, and leaves it as it was" with scenarios {
  set_time_limit(120s)
  scenarios.run(main, autostart: false, settings: home, () => {
    text = json.encode(stale_save())
    write_file(save_path, text)
    game = start("", question)
    wait(1s)

    // The last four are Ctrl-Y, Alt-Y, an arrow and a y that comes too late.
    game.type_text(each("n", "q", "Y", " ", "\r", "\x1b", "\x19", "\x1by", "\x1b[A", "ny"))
    expect game.wait_for_exit(2s) == 1 and game.terminal_output().contains(refusal)
    expect read_file(save_path) == text
  })
}

test "a stale save is left as it was, however the question is cut short" with scenarios {
  scenarios.run(main, autostart: false, settings: home, () => {
    text = json.encode(stale_save())
    write_file(save_path, text)
    game = start("", question)
    wait(1s)
    match each(0..3) {
      0 => {
        game.type_text("\x03")
        expect game.wait_for_exit(2s) == 130
      }
      1 => {
        game.signal(each(:term, :hup))
        expect game.wait_for_exit(2s) is not none
      }
      else => power_loss()
    }

    expect read_file(save_path) == text
  })
}

test "there's no question for another dungeon, or a file that isn't a save" with scenarios {
  scenarios.run(main, autostart: false, settings: home, () => {
    whole = json.encode(stale_save())
    (arguments, text) = each(
      ("--seed 5", whole),
      ("", Text(whole[..whole.size / 2])),
      ("", whole.replace(`"depth":7`, `"depth":9`)),
      ("", whole.replace("west", "wist")),
      ("", whole.replace(`"depth":7`, `"depth":7,"depth":7`)),
    )

    write_file(save_path, text)
    game = start_command(arguments, has_terminal: true)
    expect game.wait_for_exit(2s) == 1 and game.terminal_output().trim() == refusal
    expect read_file(save_path) == text
  })
}

test "a stale save is refused if there's no terminal to ask on, and --new asks nothing"
    with scenarios {
  scenarios.run(main, autostart: false, settings: home, () => {
    text = json.encode(stale_save())
    write_file(save_path, text)
    result = run_command("")
    expect result.exit_code == 1
      and result.stderr.trim() == refusal
      and read_file(save_path) == text

    _ = start("--new --seed 2", "You know one spell")
    expect becomes_true(2s, () => read_file(save_path) is some(now) and now.contains(`"seed":2`))
  })
}

// The version before take-backs wrote this, twelve moves into floor 7 of dungeon 42.
fn earlier_save() -> Text {
  `{"seed":42,"depth":7,"actions":[{"swap":["weight",1059,1058]},{"step":"south"}`
    + `,{"step":"west"}`.repeat(10)
    + `],"tally":{"actions":712,"castings":32,"deaths":2,"restarts":3,"peeks":4},`
    + `"position":{"x":11,"y":15},"logged":4,"fingerprint":673666041}`
}

fn quit(game: HostProcess) -> Text {
  game.type_text("q")
  expect game.wait_for_exit(2s) == 0
  read_file(save_path) else panic("there's no save")
}

test "case 8: an earlier save's moves can be taken back, and damage to them gets the question"
    with scenarios {
  scenarios.run(main, autostart: false, settings: home, () => {
    write_file(save_path, earlier_save())
    first = start("", "7/8 The Warrens")
    press(first, "u".repeat(13), "no move to take back")
    press(first, "z", "arrows move")
    expect screen(first) == Player.new(arrival(42, 7)).screen()

    // A move is removed or can't be read, or the same happens to the whole list.
    (was, now) = each(
      (`{"step":"south"},`, ""),
      (`,{"step":"west"}]`, "]"),
      ("south", "sooth"),
      (`"undone":[`, `"undone":7,"other":[`),
      (`"undone"`, `"undine"`),
    )

    write_file(save_path, quit(first).replace(was, now))
    second = start("", question)
    press(second, "yU", "no move to put back")
    expect json.decode<Saved>(quit(second)).tally
      == Tally { actions: 712, castings: 32, deaths: 2, restarts: 3, peeks: 4, take_backs: 12 }
  })
}

test "taking back and putting back are saved as I play" with scenarios {
  scenarios.run(main, autostart: false, settings: home, () => {
    first = start_and_cast()
    wait(1s)
    press(first, "uu", "Castings 6")
    wait(1s)
    press(first, "U", "Castings 5")
    wait(1s)
    power_loss()

    second = start("", "Castings 5")
    press(second, "U", "Put back 1 move.")
    press(second, "U", "no move to put back")
    press(second, "uu", "Castings 6")
    expect json.decode<Saved>(quit(second)).tally
      == Tally { actions: 2, castings: 1, take_backs: 4 }
  })
}

// The version before anything was carried wrote this, three waits after crossing floor 2.
test "carrying, case 6: an earlier save resumes empty-handed, and stays so" with scenarios {
  scenarios.run(main, autostart: false, settings: home, () => {
    text = `{"seed":42,"depth":3,"actions":["wait","wait","wait"],"undone":[],`
      + `"tally":{"actions":101,"castings":3,"deaths":0,"restarts":0,"peeks":0,"take_backs":0},`
      + `"position":{"x":17,"y":14},"logged":0,"fingerprint":3078364354,`
      + `"moves_fingerprint":3108409767}`
    write_file(save_path, text)
    game = start("", "3/8 The Cisterns")
    press(game, "t", "nothing to throw")
    press(game, "Ry", "arrows move")
    press(game, "t", "nothing to throw")
    expect json.decode<Saved>(quit(game)).tally.restarts == 1
  })
}

test "carrying, case 7: the rock is saved, but the floor that's offered is empty-handed"
    with scenarios {
  scenarios.run(main, autostart: false, settings: home, () => {
    write_file(save_path, save_of(crossed(arrival(42, 2))))
    first = start("", "holding the rock")
    first.type_text("ll")
    text = quit(first)
    expect quit(start("", "holding the rock")) == text

    write_file(save_path, text.replace(`{"step":"east"},`, ""))
    second = start("", "Start floor 3 over?")
    press(second, "yt", "nothing to throw")
    expect json.decode<Saved>(quit(second)).luggage is none
  })
}

// Presses the keys, and gives the game time to save.
fn play(game: HostProcess, keys: Str) {
  game.type_text(keys)
  wait(1s)
}

fn one_wait_into_floor_2() -> HostProcess {
  write_file(save_path, save_of(waited(42, 2, 0)))
  game = start("", "2/8 The Stores")
  play(game, ".")
  game
}

fn remove_folder() {
  main_host().run_function(() => io.remove_tree("state/swapper") catch e { panic("{e}") })
}

fn bottom_line(game: HostProcess) -> Text { Text(screen(game).lines()[23]) }

const replace_it = "Replace it with this game?"
const not_saved = "your game wasn't saved"

test "losing saves, case 1: a save that's moved over mine is left alone, unless I say y"
    with scenarios {
  scenarios.run(main, autostart: false, settings: home, () => {
    (game, backup) = (one_wait_into_floor_2(), save_of(waited(42, 8, 0)))
    write_file(save_path, backup)
    play(game, ".")
    expect read_file(save_path) == backup
    expect screen(game).lines()[0].contains("Not saved")
    expect bottom_line(game).contains("Another save")

    press(game, "q", replace_it)
    play(game, "\x1b")
    expect not screen(game).contains(replace_it) and game.exit_code() is none
    match each(0..4) {
      0 => {
        game.type_text("qy")
        expect game.wait_for_exit(2s) == 0 and read_file(save_path) == save_of(waited(42, 2, 2))
        return
      }
      1 => {
        game.type_text("qn")
        expect game.wait_for_exit(2s) == 1
      }
      2 => {
        game.type_text(each("\x03", "q\x03"))
        expect game.wait_for_exit(2s) == 130
      }
      else => {
        game.signal(:term)
        expect game.wait_for_exit(2s) is not none
      }
    }

    expect read_file(save_path) == backup and game.terminal_output().contains(not_saved)
  })
}

test "losing saves, case 2: a game that's begun after the folder was removed is kept"
    with scenarios {
  scenarios.run(main, autostart: false, settings: home, () => {
    first = start("--seed 42", "You know one spell")
    play(first, "\r.")
    remove_folder()
    second = start("--seed 7", "You know one spell")
    play(second, "\r...")
    expect quit(second) == save_of(waited(7, 1, 3))

    first.type_text(".qn")
    expect first.wait_for_exit(2s) == 1 and read_file(save_path) == save_of(waited(7, 1, 3))
  })
}

test "losing saves, case 3: a save or a folder that's been removed is made again" with scenarios {
  scenarios.run(main, autostart: false, settings: home, () => {
    game = one_wait_into_floor_2()
    if each(false, true) { remove_file(save_path) } else { remove_folder() }
    more = each(0, 1)
    play(game, ".".repeat(more))
    expect quit(game) == save_of(waited(42, 2, 1 + more))
  })
}

type Beginning = fresh | resumed | replacing | offered
type Meddling = move | backup | junk | earlier_self | no_save | no_folder | nearly_quit
type Meddlings = List<Meddling> where it.size <= 6
type Leaving = yes | no | interrupt | signal

// Each way leaves me at the start of dungeon 42.
fn begin_by(beginning: Beginning) -> HostProcess {
  match beginning {
    :fresh => {}
    :resumed => write_file(save_path, save_of(waited(42, 1, 0)))
    :replacing => write_file(save_path, "shopping list")
    :offered => write_file(save_path, save_of(waited(42, 1, 0)).replace(`"logged":0`, `"logged":1`))
  }

  game = start_command(
    if beginning == :replacing { "--seed 42 --new" } else { "--seed 42" },
    has_terminal: true,
  )
  wait(1s)
  play(game, if beginning == :offered { "y" } else { "\r" })
  game
}

test "whatever is done to the save during play, no game is lost unless I ask or am told" (
  beginning: Beginning,
  meddlings: Meddlings,
  leaving: Leaving,
) with scenarios {
  set_time_limit(120s)
  scenarios.run(main, autostart: false, settings: home, () => {
    game = begin_by(beginning)
    var moves = 0, mine = save_of(waited(42, 1, 0)), theirs: Text? = none
    for meddling in meddlings {
      match meddling {
        :move => {
          play(game, ".")
          moves += 1
          expect read_file(save_path) == (theirs else save_of(waited(42, 1, moves)))
          expect screen(game).contains("Not saved") == (theirs is not none)
          expect bottom_line(game).contains("Another save") == (theirs is not none)
        }
        :backup | :junk | :earlier_self => {
          text = match meddling {
            :backup => save_of(waited(7, 1, 0))
            :earlier_self => save_of(waited(42, 1, 0))
            else => ""
          }

          write_file(save_path, text)
          theirs = if text == mine { none } else { text }
        }
        :no_save | :no_folder => {
          if meddling == :no_save { remove_file(save_path) } else { remove_folder() }
          theirs = none
        }
        :nearly_quit => if theirs is not none {
          press(game, "q", replace_it)
          play(game, "Y")
        }
      }

      wait(1s)
      expect game.exit_code() is none and (theirs is none or read_file(save_path) == theirs)
      if theirs is none and read_file(save_path) is some(saved) { mine = saved }
    }

    match leaving {
      :yes => game.type_text("qy")
      :no => game.type_text("qn")
      :interrupt => game.type_text("\x03")
      :signal => game.signal(:hup)
    }

    exit_code = game.wait_for_exit(2s) else panic("it's still running")
    is_lost = theirs is not none and leaving != :yes
    expect read_file(save_path) == if is_lost { theirs } else { save_of(waited(42, 1, moves)) }
    expect game.terminal_output().contains(not_saved) == is_lost
    if leaving is :yes | :no {
      expect exit_code == if is_lost { 1 } else { 0 }
    }
  })
}

test "a second copy is kept out of a folder that has been made again" with scenarios {
  scenarios.run(main, autostart: false, settings: home, () => {
    first = one_wait_into_floor_2()
    remove_folder()
    play(first, ".")
    second = start_command("--new", has_terminal: true)
    expect second.wait_for_exit(2s) == 1 and screen(second).contains("already running")
  })
}

test "two copies that are both running only replace each other's save after a y" with scenarios {
  scenarios.run(main, autostart: false, settings: home, () => {
    first = one_wait_into_floor_2()
    remove_folder()
    second = start("--seed 7", "You know one spell")
    play(second, "\r")
    for moves in 1..=3 {
      first.type_text(".")
      play(second, ".")
      expect read_file(save_path) == save_of(waited(7, 1, moves))
    }

    first.type_text("qy")
    expect first.wait_for_exit(2s) == 0
    second.type_text("qn")
    expect second.wait_for_exit(2s) == 1 and read_file(save_path) == save_of(waited(42, 2, 4))
  })
}

test "any key but y or n returns to play, even in a game that's over" with scenarios {
  set_time_limit(120s)
  scenarios.run(main, autostart: false, settings: home, () => {
    dead = played(Descent.new(1), march_to_death(Descent.new(1).floor))
    write_file(save_path, save_of(dead))
    game = start("", "You are dead")
    write_file(save_path, "shopping list")
    press(game, "q", replace_it)
    expect bottom_line(game).ends_with("y/n")

    // The last two are Ctrl-Y and an arrow.
    press(game, each("q", "N", "u", "\r", "\x19", "\x1b[A"), "R try again")
    expect screen(game).contains("Not saved") and screen(game).contains("You are dead")

    remove_file(save_path)
    expect becomes_true(2s, () => read_file(save_path) == save_of(dead))
  })
}

test "a save that arrives while the game is saving is kept, except at the last instant"
    with scenarios {
  set_time_limit(120s)
  scenarios.run(main, autostart: false, settings: home, () => {
    game = one_wait_into_floor_2()
    var lost_at = List<Int>(), tried = 0
    for operation in 1..=60 {
      remove_file(save_path)
      play(game, ".")
      (_, interruption) = sim.pause_at_file_operation(
        operation,
        1m,
        () => play(game, "."),
        _ => write_file(save_path, "backup"),
      )
      if interruption is none { break }
      wait(1s)
      tried += 1
      if read_file(save_path) != "backup" { lost_at.push(operation) }
    }

    // That instant is the five operations from the library's last look to its rename.
    expect 20 < tried < 60 and (lost_at.last() else 0) - (lost_at.first() else 0) < 5
  })
}

test "README.md's first swap goes as it says" with scenarios {
  scenarios.run(main, autostart: false, settings: home, () => {
    game = start("--new --seed 42", "You know one spell")
    press(game, "\rc\r@jjl\rhm", "The log of this floor")
    expect screen(game).lines()[1..4].map(line => Text(line.trim())) == [
      "1 You swap heat between the ice wall (cold) and the brazier (blazing).",
      "1 The ice wall (blazing) melts the ice wall (meltable).",
      "1 The meltwater spreads, enough for 25 cells.",
    ]
  })
}

test "a new game leaves another save alone, just as the game before it would" with scenarios {
  scenarios.run(main, autostart: false, settings: home, () => {
    (game, backup) = (one_wait_into_floor_2(), save_of(waited(42, 8, 0)))
    write_file(save_path, backup)
    play(game, "Ny")
    top_line = Text(screen(game).lines()[0])
    expect top_line.starts_with("1/8") and top_line.contains("Not saved")
    press(game, "q", replace_it)
    game.type_text("n")
    expect game.wait_for_exit(2s) == 1 and read_file(save_path) == backup
  })
}

test "without XDG_STATE_HOME, the game saves under HOME" with scenarios {
  scenarios.run(main, autostart: false, settings: ["HOME=me"], () => {
    game = start("--seed 42", "You know one spell")
    game.type_text("\rq")
    expect game.wait_for_exit(2s) == 0
    expect read_file("me/.local/state/swapper/save.json") == save_of(waited(42, 1, 0))
  })
}

test "with nowhere to save, it says what to set" with scenarios {
  scenarios.run(main, autostart: false, () => {
    result = run_command("")
    expect result.exit_code == 1
    expect result.stderr
      == "swapper: set HOME or XDG_STATE_HOME, so that there's somewhere to save\n"
  })
}

test "--seed for another dungeon says which one is saved" with scenarios {
  scenarios.run(main, autostart: false, settings: home, () => {
    write_file(save_path, save_of(waited(42, 1, 0)))
    result = run_command("--seed 7")
    expect result.exit_code == 1
    expect result.stderr == "swapper: a game in dungeon 42 is saved. --new replaces it\n"
  })
}

test "the bottom line gives a reason for not saving until the next key, whatever is showing"
    with scenarios {
  scenarios.run(main, autostart: false, settings: home, () => {
    game = one_wait_into_floor_2()
    is_full = each(false, true)
    if is_full { set_disk_fault(:full) } else { write_file(save_path, "shopping list") }
    reason = if is_full { "Saving failed" } else { "Another save" }
    play(game, ".i")
    expect bottom_line(game).starts_with(reason)
    play(game, "h")
    expect bottom_line(game).starts_with("Inspect")

    // Only another save goes on taking the place of the keys. A new game is told afresh.
    play(game, "i")
    expect bottom_line(game).starts_with(if is_full { "arrows move" } else { reason })
    play(game, "Nyi")
    expect bottom_line(game).starts_with(reason)
  })
}
