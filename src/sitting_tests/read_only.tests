// Saves that can be read but not written.
import file_details
import server/scenarios { HostProcess, main_host, read_file_bytes, write_file }
import ./machine {
  before_drafts, cp, leave_screen, on_a_machine, play, press, quit_after, quit_unsaved, screen_of,
  start, text_in_window, warning, warns,
}

fn chmod(path: Path, mode: Int) {
  main_host().run_function(() => file_details.chmod(path, mode))
}

// Makes R, which holds 2 · · · on night 1.
fn make_read_only_save() {
  quit_after(start("--seed 7 --save R"), "2")
  chmod("R", 0o444)
  cp("R", "before")
}

fn expect_save_unchanged() { expect read_file_bytes("R") == read_file_bytes("before") }

fn play_read_only_until_warned() -> HostProcess {
  make_read_only_save()
  game = start("--save R")
  scenarios.wait(1s)
  expect screen_of(game).contains("Ada 2 [ · ] · ·") and not warns(game)
  play(game, "6")
  expect warns(game)
  game
}

test "a read-only save opens, and saving then fails" with scenarios {
  on_a_machine(() => {
    quit_unsaved(play_read_only_until_warned(), "R", "access is denied")
    expect_save_unchanged()
  })
}

test "Ctrl-Z tries a save, and so brings the warning, even if nothing has changed" with scenarios {
  on_a_machine(() => {
    make_read_only_save()
    game = start("--save R")
    press(game, "\x1a", [warning])
    expect_save_unchanged()
  })
}

test "--night brings the warning before any key, unless it's the night that I left" with scenarios {
  on_a_machine(() => {
    make_read_only_save()
    (night, is_a_change) = each((3, true), (1, false))
    game = start("--save R --night {night}")
    scenarios.wait(1s)
    expect screen_of(game).contains("Night {night}:") and warns(game) == is_a_change
    quit_unsaved(game, "R", "access is denied")
    expect_save_unchanged()
  })
}

// Types the keys, and returns the rows of a 100×30 window as they then stand.
fn large_window_after(game: HostProcess, keys: Str) -> List<Text> {
  play(game, keys)
  text_in_window(game, 100, 30).lines().map(row => "{row.trim_end()}")
}

test "in a large window the warning is on the page's bottom row, but not on the help's"
    with scenarios {
  on_a_machine(() => {
    make_read_only_save()
    game = scenarios.start_command("--save R", has_terminal: true)
    game.resize(100, 30)
    margin = " ".repeat(12)

    rows = large_window_after(game, "6")
    expect rows[3].starts_with(margin + "A Round Down the Street")
    expect rows[26] == margin + warning.trim()

    help = large_window_after(game, "?")
    expect help[26] == margin + "Any key goes back to the street."
    expect not help.any(row => row.contains(warning.trim()))

    expect large_window_after(game, "x")[26] == margin + warning.trim()
    expect_save_unchanged()
  })
}

test "once a read-only save is made writable, my next change is saved" with scenarios {
  on_a_machine(() => {
    game = play_read_only_until_warned()
    chmod("R", 0o644)
    play(game, "27")
    expect not warns(game)
    quit_after(game, "")
    expect game.terminal_output().ends_with(leave_screen)
    press(start("--save R"), "", ["Ada [ 2 ] 6 2 7", "★ • •"])
  })
}

test "a read-only save from before there were drafts warns only after a move" with scenarios {
  on_a_machine(() => {
    write_file("S", before_drafts)
    chmod("S", 0o444)
    game = start("--save S")
    scenarios.wait(1s)
    expect not warns(game)
    press(game, "u", [warning])
  })
}
