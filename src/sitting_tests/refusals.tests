// Saves that the game won't start on.
import bytes
import file_details
import io
import server/scenarios { main_host, read_file_bytes, write_file }
import ../app { App }
import ../saving/own_file
import ./machine { on_a_machine, play_into_night_2, press, quit_after, screen_of, start }

fn expect_refusal(path: Str, reason: Str) {
  before = main_host().edit_disk(disk => copy disk.files)
  ended = scenarios.run_command("--save {path}")
  expect ended.exit_code == 1
  expect ended.stderr
    == "round: can't open the save {path}: {reason}. Use --no-save to play without saving.\n"
  expect main_host().edit_disk(disk => copy disk.files) == before
}

test "a save that's cut short, empty or no save at all is refused, and left alone" with scenarios {
  on_a_machine(() => {
    play_into_night_2()
    whole = read_file_bytes("S") else panic("it wasn't saved")
    write_file("S", whole[..whole.size / 2])
    expect_refusal("S", "it's cut short")
    write_file("S", "")
    expect_refusal("S", "it's empty")
    write_file("S", "hello")
    expect_refusal("S", "it isn't a save of this game")
  })
}

test "a whole save whose boards break the rules is refused" with scenarios {
  on_a_machine(() => {
    saved = App.new(7, 0).saved()
    out_of_order = app.Saved { ..saved, plays: saved.plays.reversed() }
    main_host().run_function(() => own_file.create("S", bytes.encode(out_of_order)))
    expect_refusal("S", "what it holds breaks the game's rules")
  })
}

test "a save that can't be read or created is refused" with scenarios {
  on_a_machine(() => {
    expect_refusal("nowhere/S", "no such file or folder")
    write_file("folder/S", "hello")
    expect_refusal("folder", "it's a folder")
    main_host().edit_disk(disk => disk.denied.push("folder/S"))
    expect_refusal("folder/S", "access is denied")
  })
}

test "a link that leads nowhere is refused, and left as it is" with scenarios {
  on_a_machine(() => {
    main_host().run_function(() => file_details.make_symlink("gone", "L"))
    expect_refusal("L", "no such file or folder")
    expect main_host().run_function(() => file_details.link_target("L")) == "gone".bytes
    expect not main_host().run_function(() => io.exists("gone"))
  })
}

test "a save that's open in another game is refused, and left alone" with scenarios {
  on_a_machine(() => {
    play_into_night_2()
    game = start("--save S")
    expect_refusal("S", "it's open in another running game")
    quit_after(game, "u")
    press(start("--save S"), "", ["> Bo · 3 5 7 ( · ) ·"])
  })
}

test "of two games that start at once on a new save, just one plays" with scenarios {
  on_a_machine(() => {
    games = simulate(only: [], () => {
      both = [1, 2].map(_ => scenarios.start_command("--seed 7 --save S", has_terminal: true))
      scenarios.wait(1m)
      both
    })

    expect games.count(game => game.exit_code() == 1) == 1
    expect games.count(game => screen_of(game).contains("tray 2 2 6 7")) == 1
  })
}
