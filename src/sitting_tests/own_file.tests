// What the game does when a file is put in its save's place.
import io
import server/scenarios { main_host, read_file_bytes }
import ./machine { cp, on_a_machine, play, press, quit_after, quit_unsaved, start, warning, warns }

test "another game's save that I copy over mine is left alone" with scenarios {
  on_a_machine(() => {
    quit_after(start("--seed 7 --save B"), "2627")
    game = start("--seed 9 --save S")
    cp("B", "S")
    if each(false, true) { press(game, "2", [warning]) }
    quit_unsaved(game, "S", "another save has taken its place")
    expect read_file_bytes("S") == read_file_bytes("B")
    press(start("--save S"), "", ["Ada [ 2 ] 6 2 7", "★ • •"])
  })
}

test "an earlier copy of the same game is left alone, until I delete it" with scenarios {
  on_a_machine(() => {
    game = start("--seed 7 --save S")
    play(game, "2")
    cp("S", "B")
    play(game, "6")
    cp("B", "S")
    play(game, "2")
    expect warns(game) and read_file_bytes("S") == read_file_bytes("B")

    main_host().run_function(() => io.remove("S"))
    play(game, "7")
    expect not warns(game)
    quit_after(game, "")
    press(start("--save S"), "", ["Ada [ 2 ] 6 2 7"])
  })
}

test "a copy of what the game last saved is still its own" with scenarios {
  on_a_machine(() => {
    game = start("--seed 7 --save S")
    play(game, "2")
    cp("S", "B")
    cp("B", "S")
    play(game, "6")
    expect not warns(game)
    quit_after(game, "")
    press(start("--save S"), "", ["Ada 2 6 [ · ] ·"])
  })
}

test "saving resumes once the save's folder is restored from a copy" with scenarios {
  on_a_machine(() => {
    main_host().run_function(() => io.make_folders("d"))
    game = start("--seed 7 --save d/S")
    play(game, "2")
    main_host().run_function(() => {
      io.make_folders("e")
      io.copy_file("d/S", "e/S")
      io.remove_tree("d")
    })

    play(game, "6")
    expect warns(game)
    main_host().run_function(() => io.rename("e", "d"))
    if each(true, false) {
      play(game, "27")
      expect not warns(game)
      quit_after(game, "")
      press(start("--save d/S"), "", ["Ada [ 2 ] 6 2 7", "★ • •"])
    } else {
      quit_after(game, "")
      press(start("--save d/S"), "", ["Ada 2 6 [ · ] ·"])
    }
  })
}
