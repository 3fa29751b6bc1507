// What a save brings back.
import server/scenarios { write_file }
import ./machine {
  before_drafts, on_a_machine, play_into_night_2, press, quit_after, screen_of, start,
}

test "I come back to the night that I left, with its board, lamps and undo" with scenarios {
  on_a_machine(() => {
    play_into_night_2()
    game = start("--save S")
    press(game, "", ["Night 2:", "★ • • • • • • • • •", "Ada 3 5 7 [ · ] · ·", "tray 2 3 7 "])
    press(game, "", ["> Bo · · 3 5 7 ( · )"])
    press(game, "u", ["> Bo · 3 5 7 ( · ) ·"])
    press(game, "u", ["> Ada 3 5 [ · ] · · ·"])
  })
}

test "a tray is still helped after quitting" with scenarios {
  on_a_machine(() => {
    quit_after(start("--seed 7 --save S"), "hu")
    game = start("--save S")
    press(game, "2627", [
      "z • • • • • • • • •",
      "A hint helped. Press t for another tray, to try for the star.",
    ])
    press(game, "t", ["tray 1 2 6 6 ", "z • • • • • • • • •"])
    press(game, "1626", ["★ • • • • • • • • •"])
  })
}

test "t deals what it would have had I stayed, whatever --seed says" with scenarios {
  on_a_machine(() => {
    first = start("--seed 7 --save S")
    press(first, "t", ["tray 1 2 6 6 "])
    quit_after(first, "")
    second = start("--seed 99 --save S")
    press(second, "", ["tray 1 2 6 6 "])
    press(second, "t", ["tray 1 3 5 7 "])
    press(second, "uu", ["tray 2 2 6 7 "])
  })
}

test "a draft is still there after quitting, or after a kill a second after k" with scenarios {
  on_a_machine(() => {
    first = start("--seed 7 --save S")
    press(first, "26", ["Ada 2 6 [ · ]"])
    scenarios.wait(1s)
    press(first, "k", ["Draft kept."])
    scenarios.wait(1s)
    if each(false, true) { first.signal(:kill) } else { quit_after(first, "") }

    second = start("--save S")
    expect not screen_of(second).contains("Draft kept.")
    press(second, "cb", ["Ada [ 2 ] 6 · ·", "Back to your draft."])
    quit_after(second, "t")

    third = start("--save S")
    press(third, "b", ["tray 1 2 6 6 ", "There's no draft to go back to."])
    press(third, "ucb", ["Ada [ 2 ] 6 · ·", "Back to your draft."])
  })
}

test "a save from before there were drafts still opens, and can be saved with one" with scenarios {
  on_a_machine(() => {
    write_file("S", before_drafts)
    game = start("--save S")
    press(game, "", ["Night 2:", "★ • • • • • • • • •", "> Bo · · 3 5 7 ( · )"])
    press(game, "k", ["Draft kept."])
    quit_after(game, "")
    press(start("--save S"), "u", ["> Bo · 3 5 7 ( · ) ·"])
  })
}
