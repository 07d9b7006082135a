// When the disk won't take a save, play goes on, and I'm told.
import server/scenarios { becomes_true, read_file, set_disk_fault, wait, write_file }
import ./machine {
  bottom_line, one_wait_into_floor_2, play, press, save_path, screen, start, start_and_cast,
  swap_and_step,
}
import ./main { on_a_machine }

test "a full disk is reported, and the game is saved once there's room" with scenarios {
  on_a_machine(() => {
    game = start("--seed 1", "You know one spell")
    wait(1s)
    set_disk_fault(:full)
    press(game, "\r{swap_and_step}", "Not saved")
    set_disk_fault(:ok)
    expect becomes_true(2s, () => read_file(save_path) is some(text) and text.contains("swap"))
  })
}

test "quitting with a full disk isn't a success" with scenarios {
  on_a_machine(() => {
    game = start_and_cast()
    set_disk_fault(:full)
    game.type_text(".q")
    expect game.wait_for_exit(2s) == 1 and screen(game).contains("can't use the save file")
  })
}

test "the warning that nothing is being saved outlasts the next key" with scenarios {
  on_a_machine(() => {
    game = start("--seed 1", "You know one spell")
    wait(1s)
    set_disk_fault(:full)
    press(game, "\r.", "Not saved")
    game.type_text(".")
    wait(1s)
    expect screen(game).contains("Not saved")
  })
}

test "the bottom line gives a reason for not saving until the next key, whatever is showing"
    with scenarios {
  on_a_machine(() => {
    game = one_wait_into_floor_2()
    is_full = each(false, true)
    if is_full { set_disk_fault(:full) } else { write_file(save_path, "shopping list") }
    reason = if is_full { "Saving failed" } else { "Another save" }
    play(game, ".i")
    expect bottom_line(game).starts_with(reason)
    play(game, "h")
    expect bottom_line(game).starts_with("Inspect")

    // Only another save goes on taking the place of the keys. A new game is told afresh.
    play(game, "i")
    expect bottom_line(game).starts_with(if is_full { "arrows move" } else { reason })
    play(game, "Nyi")
    expect bottom_line(game).starts_with(reason)
  })
}

type Happening = move | inspect | help | escape | disk_fills | disk_clears
type Happenings = List<Happening> where it.size <= 8

test "the screen says so whenever the save is behind the game, and only then" (
  happenings: Happenings,
) with scenarios {
  set_time_limit(120s)
  on_a_machine(() => {
    game = start("--seed 1", "You know one spell")
    wait(1s)
    set_disk_fault(:full)
    var moves = 0
    for happening in happenings {
      match happening {
        :move => {
          game.type_text("\x1b")
          wait(1s)
          game.type_text(".")
          moves += 1
        }
        :inspect => game.type_text("i")
        :help => game.type_text("?")
        :escape => game.type_text("\x1b")
        :disk_fills => set_disk_fault(:full)
        :disk_clears => set_disk_fault(:ok)
      }

      wait(1s)
      is_behind = not (read_file(save_path) else "").contains(`"actions":` + "{moves},")
      expect screen(game).contains("Not saved") == is_behind
    }
  })
}
