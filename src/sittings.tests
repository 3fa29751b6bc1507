// These tests play one sitting after another, on one simulated machine.
import file_details
import io
import server/scenarios { HostProcess, becomes_true, main_host, read_file_bytes, write_file }
import ./sitting_tests/machine {
  before_drafts, cp, leave_screen, on_a_machine, play, press, quit_after, quit_unsaved, screen_of,
  start, start_dealt, warning, warns,
}

test "leaving by Ctrl-C, a signal or closing the terminal loses nothing" with scenarios {
  on_a_machine(() => {
    game = start("--seed 7 --save S")
    press(game, "2", ["Ada 2 [ · ]"])
    press(game, "6", ["Ada 2 6 [ · ]"])
    match each(1, 2, 3, 4) {
      1 => game.type_text("\x03")
      2 => game.signal(:term)
      3 => game.signal(:hup)
      else => game.close_input()
    }

    expect game.wait_for_exit(1s) is not none
    press(start("--save S"), "", ["Ada 2 6 [ · ]"])
  })
}

test "if the last save fails, it says so, and q exits with 1" with scenarios {
  on_a_machine(() => {
    game = start("--seed 7 --save S")
    scenarios.set_disk_fault(:full)
    game.type_text("2q")
    expect game.wait_for_exit(1s) == 1
    expect game.terminal_output().contains("round: your progress couldn't be saved in S")
  })
}

test "a game that's killed outright has saved all but the last second" with scenarios {
  on_a_machine(() => {
    killed = start("--seed 7 --save S")
    killed.type_text("26")
    scenarios.wait(each(1s, 2s))
    killed.signal(:kill)

    game = start("--save S --night 4")
    press(game, "", ["Night 4:"])
    press(game, "ppp", ["Night 1:", "Ada 2 6 [ · ]"])
  })
}

test "while saves fail, play goes on under a warning, until a change is saved" with scenarios {
  on_a_machine(() => {
    game = start("--seed 7 --save S")
    scenarios.set_disk_fault(each(scenarios.DiskFault.full, scenarios.DiskFault.error))
    press(game, "2", [warning])
    press(game, "6", [warning, "Ada 2 6 [ · ]"])
    expect screen_of(game).ends_with(warning)

    scenarios.set_disk_fault(:ok)
    press(game, "2", ["q quit"])
    expect not screen_of(game).contains(warning)
    game.signal(:kill)
    press(start("--save S"), "", ["Ada 2 6 2 [ · ]"])
  })
}

test "the try on leaving saves what earlier ones couldn't" with scenarios {
  on_a_machine(() => {
    game = start("--seed 7 --save S")
    scenarios.set_disk_fault(:full)
    press(game, "26", [warning])
    scenarios.set_disk_fault(:ok)
    quit_after(game, "")
    press(start("--save S"), "", ["Ada 2 6 [ · ]"])
  })
}

test "keys don't wait for a slow disk, and quitting in the middle of a save loses nothing"
    with scenarios {
  on_a_machine(() => {
    game = start("--seed 7 --save S")
    scenarios.set_disk_fault(:slow(200ms))
    game.type_text("2")
    scenarios.wait(each(150ms, 350ms, 550ms, 750ms))
    game.type_text("6")
    expect becomes_true(50ms, () => screen_of(game).contains("Ada 2 6 [ · ]"))
    game.type_text("q")
    expect game.wait_for_exit(5s) == 0
    scenarios.set_disk_fault(:ok)
    press(start("--save S"), "", ["Ada 2 6 [ · ]"])
  })
}

test "whatever fails during play, the save opens on a board that I had" with scenarios {
  on_a_machine(() => {
    quit_after(start_dealt(), "2")
    simulate(() => {
      game = scenarios.start_command("--save S", has_terminal: true)
      game.type_text("6")
      scenarios.wait(1s)
      game.type_text("2q")
      _ = game.wait_for_exit(1m)
    })

    screen = screen_of(start("--save S"))
    expect ["Ada 2 [ · ]", "Ada 2 6 [ · ]", "Ada 2 6 2 [ · ]"].any(row => screen.contains(row))
  })
}

test "another game's save that I copy over mine is left alone" with scenarios {
  on_a_machine(() => {
    quit_after(start("--seed 7 --save B"), "2627")
    game = start("--seed 9 --save S")
    cp("B", "S")
    if each(false, true) { press(game, "2", [warning]) }
    quit_unsaved(game, "S", "another save has taken its place")
    expect read_file_bytes("S") == read_file_bytes("B")
    press(start("--save S"), "", ["Ada [ 2 ] 6 2 7", "★ • •"])
  })
}

test "an earlier copy of the same game is left alone, until I delete it" with scenarios {
  on_a_machine(() => {
    game = start("--seed 7 --save S")
    play(game, "2")
    cp("S", "B")
    play(game, "6")
    cp("B", "S")
    play(game, "2")
    expect warns(game) and read_file_bytes("S") == read_file_bytes("B")

    main_host().run_function(() => io.remove("S"))
    play(game, "7")
    expect not warns(game)
    quit_after(game, "")
    press(start("--save S"), "", ["Ada [ 2 ] 6 2 7"])
  })
}

test "a copy of what the game last saved is still its own" with scenarios {
  on_a_machine(() => {
    game = start("--seed 7 --save S")
    play(game, "2")
    cp("S", "B")
    cp("B", "S")
    play(game, "6")
    expect not warns(game)
    quit_after(game, "")
    press(start("--save S"), "", ["Ada 2 6 [ · ] ·"])
  })
}

test "saving resumes once the save's folder is restored from a copy" with scenarios {
  on_a_machine(() => {
    main_host().run_function(() => io.make_folders("d"))
    game = start("--seed 7 --save d/S")
    play(game, "2")
    main_host().run_function(() => {
      io.make_folders("e")
      io.copy_file("d/S", "e/S")
      io.remove_tree("d")
    })

    play(game, "6")
    expect warns(game)
    main_host().run_function(() => io.rename("e", "d"))
    if each(true, false) {
      play(game, "27")
      expect not warns(game)
      quit_after(game, "")
      press(start("--save d/S"), "", ["Ada [ 2 ] 6 2 7", "★ • •"])
    } else {
      quit_after(game, "")
      press(start("--save d/S"), "", ["Ada 2 6 [ · ] ·"])
    }
  })
}

type Millis = Int where 0 <= it <= 300

type Mishap = nothing | slow_disk | full_for_a_while | deleted

table Exit  | key: Str {
  quit      | "q"
  interrupt | "\x03"
  stop      | "\x1a"
}

test "by the time I have my shell back, every move is saved" (
  gaps: (Millis, Millis, Millis),
  mishap: Mishap,
  exit: Exit,
) with scenarios {
  on_a_machine(() => {
    game = start_dealt()
    if mishap is :slow_disk { scenarios.set_disk_fault(:slow(70ms)) }
    if mishap is :full_for_a_while { scenarios.set_disk_fault(:full, optional: true) }
    for (key, gap) in [("2", gaps.0), ("6", gaps.1), ("2", gaps.2)] {
      game.type_text(key)
      if gap > 0 { scenarios.wait(Duration.from_ms(gap)) }
    }

    if mishap is :full_for_a_while { scenarios.set_disk_fault(:ok) }
    if mishap is :deleted { main_host().run_function(() => io.remove("S")) }
    game.type_text(exit.key)
    expect becomes_true(5s, () => game.terminal_output().contains(leave_screen))
    game.signal(:kill)
    scenarios.set_disk_fault(:ok)
    press(start("--save S"), "", ["Ada 2 6 2 [ · ]"])
  })
}

fn chmod(path: Path, mode: Int) {
  main_host().run_function(() => file_details.chmod(path, mode))
}

fn play_read_only_until_warned() -> HostProcess {
  quit_after(start("--seed 7 --save R"), "2")
  chmod("R", 0o444)
  cp("R", "before")
  game = start("--save R")
  scenarios.wait(1s)
  expect screen_of(game).contains("Ada 2 [ · ] · ·") and not warns(game)
  play(game, "6")
  expect warns(game)
  game
}

test "a read-only save opens, and saving then fails" with scenarios {
  on_a_machine(() => {
    quit_unsaved(play_read_only_until_warned(), "R", "access is denied")
    expect read_file_bytes("R") == read_file_bytes("before")
  })
}

test "once a read-only save is made writable, my next change is saved" with scenarios {
  on_a_machine(() => {
    game = play_read_only_until_warned()
    chmod("R", 0o644)
    play(game, "27")
    expect not warns(game)
    quit_after(game, "")
    expect game.terminal_output().ends_with(leave_screen)
    press(start("--save R"), "", ["Ada [ 2 ] 6 2 7", "★ • •"])
  })
}

test "a read-only save from before there were drafts warns only after a move" with scenarios {
  on_a_machine(() => {
    write_file("S", before_drafts)
    chmod("S", 0o444)
    game = start("--save S")
    scenarios.wait(1s)
    expect not warns(game)
    press(game, "u", [warning])
  })
}
