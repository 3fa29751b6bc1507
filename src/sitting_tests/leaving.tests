// What's kept when the game is left, stopped or killed.
import io
import server/scenarios { becomes_true, main_host }
import ./machine { leave_screen, on_a_machine, press, screen_of, start, start_dealt }

test "leaving by Ctrl-C, a signal or closing the terminal loses nothing" with scenarios {
  on_a_machine(() => {
    game = start("--seed 7 --save S")
    press(game, "2", ["Ada 2 [ · ]"])
    press(game, "6", ["Ada 2 6 [ · ]"])
    match each(1, 2, 3, 4) {
      1 => game.type_text("\x03")
      2 => game.signal(:term)
      3 => game.signal(:hup)
      else => game.close_input()
    }

    expect game.wait_for_exit(1s) is not none
    press(start("--save S"), "", ["Ada 2 6 [ · ]"])
  })
}

test "a game that's killed outright has saved all but the last second" with scenarios {
  on_a_machine(() => {
    killed = start("--seed 7 --save S")
    killed.type_text("26")
    scenarios.wait(each(1s, 2s))
    killed.signal(:kill)

    game = start("--save S --night 4")
    press(game, "", ["Night 4:"])
    press(game, "ppp", ["Night 1:", "Ada 2 6 [ · ]"])
  })
}

test "keys don't wait for a slow disk, and quitting in the middle of a save loses nothing"
    with scenarios {
  on_a_machine(() => {
    game = start("--seed 7 --save S")
    scenarios.set_disk_fault(:slow(200ms))
    game.type_text("2")
    scenarios.wait(each(150ms, 350ms, 550ms, 750ms))
    game.type_text("6")
    expect becomes_true(50ms, () => screen_of(game).contains("Ada 2 6 [ · ]"))
    game.type_text("q")
    expect game.wait_for_exit(5s) == 0
    scenarios.set_disk_fault(:ok)
    press(start("--save S"), "", ["Ada 2 6 [ · ]"])
  })
}

type Millis = Int where 0 <= it <= 300
type Mishap = nothing | slow_disk | full_for_a_while | deleted

table Exit  | key: Str {
  quit      | "q"
  interrupt | "\x03"
  stop      | "\x1a"
}

test "by the time I have my shell back, every move is saved" (
  gaps: (Millis, Millis, Millis),
  mishap: Mishap,
  exit: Exit,
) with scenarios {
  on_a_machine(() => {
    game = start_dealt()
    if mishap is :slow_disk { scenarios.set_disk_fault(:slow(70ms)) }
    if mishap is :full_for_a_while { scenarios.set_disk_fault(:full, optional: true) }
    for (key, gap) in [("2", gaps.0), ("6", gaps.1), ("2", gaps.2)] {
      game.type_text(key)
      if gap > 0 { scenarios.wait(Duration.from_ms(gap)) }
    }

    if mishap is :full_for_a_while { scenarios.set_disk_fault(:ok) }
    if mishap is :deleted { main_host().run_function(() => io.remove("S")) }
    game.type_text(exit.key)
    expect becomes_true(5s, () => game.terminal_output().contains(leave_screen))
    game.signal(:kill)
    scenarios.set_disk_fault(:ok)
    press(start("--save S"), "", ["Ada 2 6 2 [ · ]"])
  })
}
