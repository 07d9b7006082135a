// What a running game does if its save is replaced or removed.
import sim
import server/scenarios {
  HostProcess, becomes_true, read_file, remove_file, start_command, wait, write_file,
}
import ./descent { Descent }
import ./games { march_to_death, played, save_of, waited }
import ./machine {
  bottom_line, one_wait_into_floor_2, play, press, quit, remove_folder, save_path, screen, start,
}
import ./main { on_a_machine }

const replace_it = "Replace it with this game?"
const not_saved = "your game wasn't saved"

test "a save that's moved over mine is left alone, unless I say y" with scenarios {
  on_a_machine(() => {
    (game, backup) = (one_wait_into_floor_2(), save_of(waited(42, 8, 0)))
    write_file(save_path, backup)
    play(game, ".")
    expect read_file(save_path) == backup
    expect screen(game).lines()[0].contains("Not saved")
    expect bottom_line(game).contains("Another save")

    press(game, "q", replace_it)
    play(game, "\x1b")
    expect not screen(game).contains(replace_it) and game.exit_code() is none
    match each(0..4) {
      0 => {
        game.type_text("qy")
        expect game.wait_for_exit(2s) == 0 and read_file(save_path) == save_of(waited(42, 2, 2))
        return
      }
      1 => {
        game.type_text("qn")
        expect game.wait_for_exit(2s) == 1
      }
      2 => {
        game.type_text(each("\x03", "q\x03"))
        expect game.wait_for_exit(2s) == 130
      }
      else => {
        game.signal(:term)
        expect game.wait_for_exit(2s) is not none
      }
    }

    expect read_file(save_path) == backup and game.terminal_output().contains(not_saved)
  })
}

test "any key but y or n returns to play, even in a game that's over" with scenarios {
  set_time_limit(120s)
  on_a_machine(() => {
    dead = played(Descent.new(1), march_to_death(Descent.new(1).floor))
    write_file(save_path, save_of(dead))
    game = start("", "You are dead")
    write_file(save_path, "shopping list")
    press(game, "q", replace_it)
    expect bottom_line(game).ends_with("y/n")

    // The last two are Ctrl-Y and an arrow.
    press(game, each("q", "N", "u", "\r", "\x19", "\x1b[A"), "R try again")
    expect screen(game).contains("Not saved") and screen(game).contains("You are dead")

    remove_file(save_path)
    expect becomes_true(2s, () => read_file(save_path) == save_of(dead))
  })
}

test "a new game leaves another save alone, just as the game before it would" with scenarios {
  on_a_machine(() => {
    (game, backup) = (one_wait_into_floor_2(), save_of(waited(42, 8, 0)))
    write_file(save_path, backup)
    play(game, "Ny")
    top_line = Text(screen(game).lines()[0])
    expect top_line.starts_with("1/8") and top_line.contains("Not saved")
    press(game, "q", replace_it)
    game.type_text("n")
    expect game.wait_for_exit(2s) == 1 and read_file(save_path) == backup
  })
}

test "a save that arrives while the game is saving is kept, except at the last instant"
    with scenarios {
  set_time_limit(120s)
  on_a_machine(() => {
    game = one_wait_into_floor_2()
    var lost_at = List<Int>(), tried = 0
    for operation in 1..=60 {
      remove_file(save_path)
      play(game, ".")
      (_, interruption) = sim.pause_at_file_operation(
        operation,
        1m,
        () => play(game, "."),
        _ => write_file(save_path, "backup"),
      )
      if interruption is none { break }
      wait(1s)
      tried += 1
      if read_file(save_path) != "backup" { lost_at.push(operation) }
    }

    // That instant is the five operations from the library's last look to its rename.
    expect 20 < tried < 60 and (lost_at.last() else 0) - (lost_at.first() else 0) < 5
  })
}

test "a save or a folder that's been removed is made again" with scenarios {
  on_a_machine(() => {
    game = one_wait_into_floor_2()
    if each(false, true) { remove_file(save_path) } else { remove_folder() }
    more = each(0, 1)
    play(game, ".".repeat(more))
    expect quit(game) == save_of(waited(42, 2, 1 + more))
  })
}

test "a second copy is kept out of a folder that has been made again" with scenarios {
  on_a_machine(() => {
    first = one_wait_into_floor_2()
    remove_folder()
    play(first, ".")
    second = start_command("--new", has_terminal: true)
    expect second.wait_for_exit(2s) == 1 and screen(second).contains("already running")
  })
}

test "a game that's begun after the folder was removed is kept" with scenarios {
  on_a_machine(() => {
    first = start("--seed 42", "You know one spell")
    play(first, "\r.")
    remove_folder()
    second = start("--seed 7", "You know one spell")
    play(second, "\r...")
    expect quit(second) == save_of(waited(7, 1, 3))

    first.type_text(".qn")
    expect first.wait_for_exit(2s) == 1 and read_file(save_path) == save_of(waited(7, 1, 3))
  })
}

test "two copies that are both running only replace each other's save after a y" with scenarios {
  on_a_machine(() => {
    first = one_wait_into_floor_2()
    remove_folder()
    second = start("--seed 7", "You know one spell")
    play(second, "\r")
    for moves in 1..=3 {
      first.type_text(".")
      play(second, ".")
      expect read_file(save_path) == save_of(waited(7, 1, moves))
    }

    first.type_text("qy")
    expect first.wait_for_exit(2s) == 0
    second.type_text("qn")
    expect second.wait_for_exit(2s) == 1 and read_file(save_path) == save_of(waited(42, 2, 4))
  })
}

type Beginning = fresh | resumed | replacing | offered
type Meddling = move | backup | junk | earlier_self | no_save | no_folder | nearly_quit
type Meddlings = List<Meddling> where it.size <= 6
type Leaving = yes | no | interrupt | signal

// Each way leaves me at the start of dungeon 42.
fn begin_by(beginning: Beginning) -> HostProcess {
  match beginning {
    :fresh => {}
    :resumed => write_file(save_path, save_of(waited(42, 1, 0)))
    :replacing => write_file(save_path, "shopping list")
    :offered => write_file(save_path, save_of(waited(42, 1, 0)).replace(`"logged":0`, `"logged":1`))
  }

  game = start_command(
    if beginning == :replacing { "--seed 42 --new" } else { "--seed 42" },
    has_terminal: true,
  )
  wait(1s)
  play(game, if beginning == :offered { "y" } else { "\r" })
  game
}

test "whatever is done to the save during play, no game is lost unless I ask or am told" (
  beginning: Beginning,
  meddlings: Meddlings,
  leaving: Leaving,
) with scenarios {
  set_time_limit(120s)
  on_a_machine(() => {
    game = begin_by(beginning)
    var moves = 0, mine = save_of(waited(42, 1, 0)), theirs: Text? = none
    for meddling in meddlings {
      match meddling {
        :move => {
          play(game, ".")
          moves += 1
          expect read_file(save_path) == (theirs else save_of(waited(42, 1, moves)))
          expect screen(game).contains("Not saved") == (theirs is not none)
          expect bottom_line(game).contains("Another save") == (theirs is not none)
        }
        :backup | :junk | :earlier_self => {
          text = match meddling {
            :backup => save_of(waited(7, 1, 0))
            :earlier_self => save_of(waited(42, 1, 0))
            else => ""
          }

          write_file(save_path, text)
          theirs = if text == mine { none } else { text }
        }
        :no_save | :no_folder => {
          if meddling == :no_save { remove_file(save_path) } else { remove_folder() }
          theirs = none
        }
        :nearly_quit => if theirs is not none {
          press(game, "q", replace_it)
          play(game, "Y")
        }
      }

      wait(1s)
      expect game.exit_code() is none and (theirs is none or read_file(save_path) == theirs)
      if theirs is none and read_file(save_path) is some(saved) { mine = saved }
    }

    match leaving {
      :yes => game.type_text("qy")
      :no => game.type_text("qn")
      :interrupt => game.type_text("\x03")
      :signal => game.signal(:hup)
    }

    exit_code = game.wait_for_exit(2s) else panic("it's still running")
    is_lost = theirs is not none and leaving != :yes
    expect read_file(save_path) == if is_lost { theirs } else { save_of(waited(42, 1, moves)) }
    expect game.terminal_output().contains(not_saved) == is_lost
    if leaving is :yes | :no {
      expect exit_code == if is_lost { 1 } else { 0 }
    }
  })
}
