// Saves that can be read but not written.
import file_details
import server/scenarios { HostProcess, main_host, read_file_bytes, write_file }
import ./machine {
  before_drafts, cp, leave_screen, on_a_machine, play, press, quit_after, quit_unsaved, screen_of,
  start, warning, warns,
}

fn chmod(path: Path, mode: Int) {
  main_host().run_function(() => file_details.chmod(path, mode))
}

fn play_read_only_until_warned() -> HostProcess {
  quit_after(start("--seed 7 --save R"), "2")
  chmod("R", 0o444)
  cp("R", "before")
  game = start("--save R")
  scenarios.wait(1s)
  expect screen_of(game).contains("Ada 2 [ · ] · ·") and not warns(game)
  play(game, "6")
  expect warns(game)
  game
}

test "a read-only save opens, and saving then fails" with scenarios {
  on_a_machine(() => {
    quit_unsaved(play_read_only_until_warned(), "R", "access is denied")
    expect read_file_bytes("R") == read_file_bytes("before")
  })
}

test "once a read-only save is made writable, my next change is saved" with scenarios {
  on_a_machine(() => {
    game = play_read_only_until_warned()
    chmod("R", 0o644)
    play(game, "27")
    expect not warns(game)
    quit_after(game, "")
    expect game.terminal_output().ends_with(leave_screen)
    press(start("--save R"), "", ["Ada [ 2 ] 6 2 7", "★ • •"])
  })
}

test "a read-only save from before there were drafts warns only after a move" with scenarios {
  on_a_machine(() => {
    write_file("S", before_drafts)
    chmod("S", 0o444)
    game = start("--save S")
    scenarios.wait(1s)
    expect not warns(game)
    press(game, "u", [warning])
  })
}
