// These tests play one sitting after another, on one simulated machine.
import bytes
import file_details
import io
import server/scenarios { HostProcess, becomes_true, main_host, read_file_bytes, write_file }
import ./app { App }
import ./save_file
import ./sitting_tests/machine {
  before_drafts, cp, leave_screen, on_a_machine, play, play_into_night_2, press, quit_after,
  quit_unsaved, screen_of, start, start_dealt, warning, warns,
}

const home_save = "/here/.a-round-down-the-street"

test "I come back to the night that I left, with its board, lamps and undo" with scenarios {
  on_a_machine(() => {
    play_into_night_2()
    game = start("--save S")
    press(game, "", ["Night 2:", "★ • • • • • • • • •", "Ada 3 5 7 [ · ] · ·", "tray 2 3 7 "])
    press(game, "", ["> Bo · · 3 5 7 ( · )"])
    press(game, "u", ["> Bo · 3 5 7 ( · ) ·"])
    press(game, "u", ["> Ada 3 5 [ · ] · · ·"])
  })
}

test "a save from before there were drafts still opens, and can be saved with one" with scenarios {
  on_a_machine(() => {
    write_file("S", before_drafts)
    game = start("--save S")
    press(game, "", ["Night 2:", "★ • • • • • • • • •", "> Bo · · 3 5 7 ( · )"])
    press(game, "k", ["Draft kept."])
    quit_after(game, "")
    press(start("--save S"), "u", ["> Bo · 3 5 7 ( · ) ·"])
  })
}

test "a draft is still there after quitting, or after a kill a second after k" with scenarios {
  on_a_machine(() => {
    first = start("--seed 7 --save S")
    press(first, "26", ["Ada 2 6 [ · ]"])
    scenarios.wait(1s)
    press(first, "k", ["Draft kept."])
    scenarios.wait(1s)
    if each(false, true) { first.signal(:kill) } else { quit_after(first, "") }

    second = start("--save S")
    expect not screen_of(second).contains("Draft kept.")
    press(second, "cb", ["Ada [ 2 ] 6 · ·", "Back to your draft."])
    quit_after(second, "t")

    third = start("--save S")
    press(third, "b", ["tray 1 2 6 6 ", "There's no draft to go back to."])
    press(third, "ucb", ["Ada [ 2 ] 6 · ·", "Back to your draft."])
  })
}

test "a tray is still helped after quitting" with scenarios {
  on_a_machine(() => {
    quit_after(start("--seed 7 --save S"), "hu")
    game = start("--save S")
    press(game, "2627", [
      "z • • • • • • • • •",
      "A hint helped. Press t for another tray, to try for the star.",
    ])
    press(game, "t", ["tray 1 2 6 6 ", "z • • • • • • • • •"])
    press(game, "1626", ["★ • • • • • • • • •"])
  })
}

test "--seed without --save writes nothing, and lamps still work" with scenarios {
  on_a_machine(() => {
    game = start("--seed 7")
    press(game, "htuu2627", ["z • • • • • • • • •"])
    quit_after(game, "")
    expect main_host().edit_disk(disk => disk.files.is_empty())
  })
}

test "t deals what it would have had I stayed, whatever --seed says" with scenarios {
  on_a_machine(() => {
    first = start("--seed 7 --save S")
    press(first, "t", ["tray 1 2 6 6 "])
    quit_after(first, "")
    second = start("--seed 99 --save S")
    press(second, "", ["tray 1 2 6 6 "])
    press(second, "t", ["tray 1 3 5 7 "])
    press(second, "uu", ["tray 2 2 6 7 "])
  })
}

test "the save is in the home folder, and --no-save or --seed leaves it alone" with scenarios {
  on_a_machine(() => {
    first = start("")
    press(first, "h", ["can go on beat 1."])
    rows = screen_of(first).lines().filter(row => row.contains("> Ada") or row.starts_with("tray"))
    quit_after(first, "")
    second = start("")
    press(second, "", rows.map(row => "{row}"))
    quit_after(second, "")

    before = read_file_bytes(home_save)
    unsaved = start(each("--no-save", "--seed 7"))
    press(unsaved, "", ["Ada [ · ] · · ·"])
    quit_after(unsaved, "nh")
    expect rows.size == 2 and before is not none and read_file_bytes(home_save) == before
  })
}

test "leaving by Ctrl-C, a signal or closing the terminal loses nothing" with scenarios {
  on_a_machine(() => {
    game = start("--seed 7 --save S")
    press(game, "2", ["Ada 2 [ · ]"])
    press(game, "6", ["Ada 2 6 [ · ]"])
    match each(1, 2, 3, 4) {
      1 => game.type_text("\x03")
      2 => game.signal(:term)
      3 => game.signal(:hup)
      else => game.close_input()
    }

    expect game.wait_for_exit(1s) is not none
    press(start("--save S"), "", ["Ada 2 6 [ · ]"])
  })
}

fn expect_refusal(path: Str, reason: Str) {
  before = main_host().edit_disk(disk => copy disk.files)
  ended = scenarios.run_command("--save {path}")
  expect ended.exit_code == 1
  expect ended.stderr
    == "round: can't open the save {path}: {reason}. Use --no-save to play without saving.\n"
  expect main_host().edit_disk(disk => copy disk.files) == before
}

test "a save that's cut short, empty or no save at all is refused, and left alone" with scenarios {
  on_a_machine(() => {
    play_into_night_2()
    whole = read_file_bytes("S") else panic("it wasn't saved")
    write_file("S", whole[..whole.size / 2])
    expect_refusal("S", "it's cut short")
    write_file("S", "")
    expect_refusal("S", "it's empty")
    write_file("S", "hello")
    expect_refusal("S", "it isn't a save of this game")
  })
}

test "a save that's open in another game is refused, and left alone" with scenarios {
  on_a_machine(() => {
    play_into_night_2()
    game = start("--save S")
    expect_refusal("S", "it's open in another running game")
    quit_after(game, "u")
    press(start("--save S"), "", ["> Bo · 3 5 7 ( · ) ·"])
  })
}

test "a save that can't be read or created is refused" with scenarios {
  on_a_machine(() => {
    expect_refusal("nowhere/S", "no such file or folder")
    write_file("folder/S", "hello")
    expect_refusal("folder", "it's a folder")
    main_host().edit_disk(disk => disk.denied.push("folder/S"))
    expect_refusal("folder/S", "access is denied")
  })
}

test "a whole save whose boards break the rules is refused" with scenarios {
  on_a_machine(() => {
    saved = App.new(7, 0).saved()
    out_of_order = app.Saved { ..saved, plays: saved.plays.reversed() }
    main_host().run_function(() => save_file.create("S", bytes.encode(out_of_order)))
    expect_refusal("S", "what it holds breaks the game's rules")
  })
}

test "if the last save fails, it says so, and q exits with 1" with scenarios {
  on_a_machine(() => {
    game = start("--seed 7 --save S")
    scenarios.set_disk_fault(:full)
    game.type_text("2q")
    expect game.wait_for_exit(1s) == 1
    expect game.terminal_output().contains("round: your progress couldn't be saved in S")
  })
}

test "a game that's killed outright has saved all but the last second" with scenarios {
  on_a_machine(() => {
    killed = start("--seed 7 --save S")
    killed.type_text("26")
    scenarios.wait(each(1s, 2s))
    killed.signal(:kill)

    game = start("--save S --night 4")
    press(game, "", ["Night 4:"])
    press(game, "ppp", ["Night 1:", "Ada 2 6 [ · ]"])
  })
}

test "while saves fail, play goes on under a warning, until a change is saved" with scenarios {
  on_a_machine(() => {
    game = start("--seed 7 --save S")
    scenarios.set_disk_fault(each(scenarios.DiskFault.full, scenarios.DiskFault.error))
    press(game, "2", [warning])
    press(game, "6", [warning, "Ada 2 6 [ · ]"])
    expect screen_of(game).ends_with(warning)

    scenarios.set_disk_fault(:ok)
    press(game, "2", ["q quit"])
    expect not screen_of(game).contains(warning)
    game.signal(:kill)
    press(start("--save S"), "", ["Ada 2 6 2 [ · ]"])
  })
}

test "the try on leaving saves what earlier ones couldn't" with scenarios {
  on_a_machine(() => {
    game = start("--seed 7 --save S")
    scenarios.set_disk_fault(:full)
    press(game, "26", [warning])
    scenarios.set_disk_fault(:ok)
    quit_after(game, "")
    press(start("--save S"), "", ["Ada 2 6 [ · ]"])
  })
}

test "keys don't wait for a slow disk, and quitting in the middle of a save loses nothing"
    with scenarios {
  on_a_machine(() => {
    game = start("--seed 7 --save S")
    scenarios.set_disk_fault(:slow(200ms))
    game.type_text("2")
    scenarios.wait(each(150ms, 350ms, 550ms, 750ms))
    game.type_text("6")
    expect becomes_true(50ms, () => screen_of(game).contains("Ada 2 6 [ · ]"))
    game.type_text("q")
    expect game.wait_for_exit(5s) == 0
    scenarios.set_disk_fault(:ok)
    press(start("--save S"), "", ["Ada 2 6 [ · ]"])
  })
}

test "of two games that start at once on a new save, just one plays" with scenarios {
  on_a_machine(() => {
    games = simulate(only: [], () => {
      both = [1, 2].map(_ => scenarios.start_command("--seed 7 --save S", has_terminal: true))
      scenarios.wait(1m)
      both
    })

    expect games.count(game => game.exit_code() == 1) == 1
    expect games.count(game => screen_of(game).contains("tray 2 2 6 7")) == 1
  })
}

test "whatever fails during play, the save opens on a board that I had" with scenarios {
  on_a_machine(() => {
    quit_after(start_dealt(), "2")
    simulate(() => {
      game = scenarios.start_command("--save S", has_terminal: true)
      game.type_text("6")
      scenarios.wait(1s)
      game.type_text("2q")
      _ = game.wait_for_exit(1m)
    })

    screen = screen_of(start("--save S"))
    expect ["Ada 2 [ · ]", "Ada 2 6 [ · ]", "Ada 2 6 2 [ · ]"].any(row => screen.contains(row))
  })
}

test "another game's save that I copy over mine is left alone" with scenarios {
  on_a_machine(() => {
    quit_after(start("--seed 7 --save B"), "2627")
    game = start("--seed 9 --save S")
    cp("B", "S")
    if each(false, true) { press(game, "2", [warning]) }
    quit_unsaved(game, "S", "another save has taken its place")
    expect read_file_bytes("S") == read_file_bytes("B")
    press(start("--save S"), "", ["Ada [ 2 ] 6 2 7", "★ • •"])
  })
}

test "an earlier copy of the same game is left alone, until I delete it" with scenarios {
  on_a_machine(() => {
    game = start("--seed 7 --save S")
    play(game, "2")
    cp("S", "B")
    play(game, "6")
    cp("B", "S")
    play(game, "2")
    expect warns(game) and read_file_bytes("S") == read_file_bytes("B")

    main_host().run_function(() => io.remove("S"))
    play(game, "7")
    expect not warns(game)
    quit_after(game, "")
    press(start("--save S"), "", ["Ada [ 2 ] 6 2 7"])
  })
}

test "a copy of what the game last saved is still its own" with scenarios {
  on_a_machine(() => {
    game = start("--seed 7 --save S")
    play(game, "2")
    cp("S", "B")
    cp("B", "S")
    play(game, "6")
    expect not warns(game)
    quit_after(game, "")
    press(start("--save S"), "", ["Ada 2 6 [ · ] ·"])
  })
}

test "saving resumes once the save's folder is restored from a copy" with scenarios {
  on_a_machine(() => {
    main_host().run_function(() => io.make_folders("d"))
    game = start("--seed 7 --save d/S")
    play(game, "2")
    main_host().run_function(() => {
      io.make_folders("e")
      io.copy_file("d/S", "e/S")
      io.remove_tree("d")
    })

    play(game, "6")
    expect warns(game)
    main_host().run_function(() => io.rename("e", "d"))
    if each(true, false) {
      play(game, "27")
      expect not warns(game)
      quit_after(game, "")
      press(start("--save d/S"), "", ["Ada [ 2 ] 6 2 7", "★ • •"])
    } else {
      quit_after(game, "")
      press(start("--save d/S"), "", ["Ada 2 6 [ · ] ·"])
    }
  })
}

type Millis = Int where 0 <= it <= 300

type Mishap = nothing | slow_disk | full_for_a_while | deleted

table Exit  | key: Str {
  quit      | "q"
  interrupt | "\x03"
  stop      | "\x1a"
}

test "by the time I have my shell back, every move is saved" (
  gaps: (Millis, Millis, Millis),
  mishap: Mishap,
  exit: Exit,
) with scenarios {
  on_a_machine(() => {
    game = start_dealt()
    if mishap is :slow_disk { scenarios.set_disk_fault(:slow(70ms)) }
    if mishap is :full_for_a_while { scenarios.set_disk_fault(:full, optional: true) }
    for (key, gap) in [("2", gaps.0), ("6", gaps.1), ("2", gaps.2)] {
      game.type_text(key)
      if gap > 0 { scenarios.wait(Duration.from_ms(gap)) }
    }

    if mishap is :full_for_a_while { scenarios.set_disk_fault(:ok) }
    if mishap is :deleted { main_host().run_function(() => io.remove("S")) }
    game.type_text(exit.key)
    expect becomes_true(5s, () => game.terminal_output().contains(leave_screen))
    game.signal(:kill)
    scenarios.set_disk_fault(:ok)
    press(start("--save S"), "", ["Ada 2 6 2 [ · ]"])
  })
}

fn chmod(path: Path, mode: Int) {
  main_host().run_function(() => file_details.chmod(path, mode))
}

fn play_read_only_until_warned() -> HostProcess {
  quit_after(start("--seed 7 --save R"), "2")
  chmod("R", 0o444)
  cp("R", "before")
  game = start("--save R")
  scenarios.wait(1s)
  expect screen_of(game).contains("Ada 2 [ · ] · ·") and not warns(game)
  play(game, "6")
  expect warns(game)
  game
}

test "a read-only save opens, and saving then fails" with scenarios {
  on_a_machine(() => {
    quit_unsaved(play_read_only_until_warned(), "R", "access is denied")
    expect read_file_bytes("R") == read_file_bytes("before")
  })
}

test "once a read-only save is made writable, my next change is saved" with scenarios {
  on_a_machine(() => {
    game = play_read_only_until_warned()
    chmod("R", 0o644)
    play(game, "27")
    expect not warns(game)
    quit_after(game, "")
    expect game.terminal_output().ends_with(leave_screen)
    press(start("--save R"), "", ["Ada [ 2 ] 6 2 7", "★ • •"])
  })
}

test "a read-only save from before there were drafts warns only after a move" with scenarios {
  on_a_machine(() => {
    write_file("S", before_drafts)
    chmod("S", 0o444)
    game = start("--save S")
    scenarios.wait(1s)
    expect not warns(game)
    press(game, "u", [warning])
  })
}
