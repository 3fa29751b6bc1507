// Which save the game uses, if any.
import server/scenarios { main_host, read_file_bytes }
import ./machine { on_a_machine, press, quit_after, screen_of, start }

const home_save = "/here/.a-round-down-the-street"

test "the save is in the home folder, and --no-save or --seed leaves it alone" with scenarios {
  on_a_machine(() => {
    first = start("")
    press(first, "h", ["can go on beat 1."])
    rows = screen_of(first).lines().filter(row => row.contains("> Ada") or row.starts_with("tray"))
    quit_after(first, "")
    second = start("")
    press(second, "", rows.map(row => "{row}"))
    quit_after(second, "")

    before = read_file_bytes(home_save)
    unsaved = start(each("--no-save", "--seed 7"))
    press(unsaved, "", ["Ada [ · ] · · ·"])
    quit_after(unsaved, "nh")
    expect rows.size == 2 and before is not none and read_file_bytes(home_save) == before
  })
}

test "--seed without --save writes nothing, and lamps still work" with scenarios {
  on_a_machine(() => {
    game = start("--seed 7")
    press(game, "htuu2627", ["z • • • • • • • • •"])
    quit_after(game, "")
    expect main_host().edit_disk(disk => disk.files.is_empty())
  })
}
