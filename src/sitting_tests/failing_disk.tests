// Playing on while the disk is full or failing.
import server/scenarios
import ./machine { on_a_machine, press, quit_after, screen_of, start, start_dealt, warning }

test "while saves fail, play goes on under a warning, until a change is saved" with scenarios {
  on_a_machine(() => {
    game = start("--seed 7 --save S")
    scenarios.set_disk_fault(each(scenarios.DiskFault.full, scenarios.DiskFault.error))
    press(game, "2", [warning])
    press(game, "6", [warning, "Ada 2 6 [ · ]"])
    expect screen_of(game).ends_with(warning)

    scenarios.set_disk_fault(:ok)
    press(game, "2", ["q quit"])
    expect not screen_of(game).contains(warning)
    game.signal(:kill)
    press(start("--save S"), "", ["Ada 2 6 2 [ · ]"])
  })
}

test "the try on leaving saves what earlier ones couldn't" with scenarios {
  on_a_machine(() => {
    game = start("--seed 7 --save S")
    scenarios.set_disk_fault(:full)
    press(game, "26", [warning])
    scenarios.set_disk_fault(:ok)
    quit_after(game, "")
    press(start("--save S"), "", ["Ada 2 6 [ · ]"])
  })
}

test "if the last save fails, it says so, and q exits with 1" with scenarios {
  on_a_machine(() => {
    game = start("--seed 7 --save S")
    scenarios.set_disk_fault(:full)
    game.type_text("2q")
    expect game.wait_for_exit(1s) == 1
    expect game.terminal_output().contains("round: your progress couldn't be saved in S")
  })
}

test "whatever fails during play, the save opens on a board that I had" with scenarios {
  on_a_machine(() => {
    quit_after(start_dealt(), "2")
    simulate(() => {
      game = scenarios.start_command("--save S", has_terminal: true)
      game.type_text("6")
      scenarios.wait(1s)
      game.type_text("2q")
      _ = game.wait_for_exit(1m)
    })

    screen = screen_of(start("--save S"))
    expect ["Ada 2 [ · ]", "Ada 2 6 [ · ]", "Ada 2 6 2 [ · ]"].any(row => screen.contains(row))
  })
}
