// Falling asleep: the lamps, the words for sleep, and walking on.
import ../app { App }
import ../keystrokes { backspace, down, right }
import ../reading { expect_truthful }
import ./playing { after, lamps_on, last_night, screen_after, truthful_screen_after, winning_keys }

// The third line of the words for sleep.
fn verdict_on(screen: Str) -> Text {
  lines = screen.lines()
  headline = lines.find_where(line => line.contains("falls asleep")) else panic("it's awake")
  lines[headline + 2].trim()
}

test "all ten nights can be won from the keyboard" {
  var state = App.new(2, 0)
  for night in 1..=10 {
    expect not screen_after(edit state, "\r").contains("falls asleep")
    screen = screen_after(edit state, winning_keys(state))
    expect screen.contains("Night {night}:") and screen.contains("The street falls asleep.")
    expect_truthful(screen, state.current())
    expect screen.contains("last lamp in town") == (night == 10)
  }
}

test "a night won unaided has a star, which stays if a move wakes the street" {
  var state = after("nnn")
  expect screen_after(edit state, winning_keys(state)).contains("  • • ★ • • • • • • •")
  expect screen_after(edit state, "n").contains("  • • ★ • • • • • • •")
  screen = truthful_screen_after(edit state, "p" + backspace)
  expect screen.contains("  • • ★ • • • • • • •") and screen.contains("with 1 tile to go.")
}

test "a helped tray earns a z, even if the hint was undone, and another tray can earn the star" {
  var state = App.new(7, 0)
  expect lamps_on(screen_after(edit state, "hu2627")) == "z•••••••••"
  expect lamps_on(screen_after(edit state, "t")) == "z•••••••••"
  expect state.current().board.tray == [1, 2, 6, 6]
  expect lamps_on(screen_after(edit state, "1626")) == "★•••••••••"
}

test "a helped tray that undo brings back earns no star" {
  var state = App.new(7, 0)
  expect lamps_on(screen_after(edit state, "htuu2627")) == "z•••••••••"
}

test "the hint that puts the street to sleep counts as help" {
  var state = App.new(7, 0)
  expect lamps_on(screen_after(edit state, "262h")) == "z•••••••••"
  expect lamps_on(screen_after(edit state, "u7")) == "z•••••••••"
}

test "the words for sleep say whether the night has its star" {
  var state = App.new(7, 0)
  expect verdict_on(screen_after(edit state, "hu2627"))
    == "A hint helped. Press t for another tray, to try for the star."
  expect verdict_on(screen_after(edit state, "t1626h")) == "No hints: this night has its star."

  // This is back on the helped tray.
  screen = screen_after(edit state, "uuuuu")
  expect verdict_on(screen) == "" and lamps_on(screen) == "★•••••••••"
}

test "the longest street has room for the third line" {
  var state = copy last_night
  screen = screen_after(edit state, winning_keys(state))
  expect verdict_on(screen) == "No hints: this night has its star." and screen.contains("q quit")
}

test "Enter passes a night that has slept, even if its street is awake again" {
  var state = App.new(7, 1)
  won = screen_after(edit state, "237573" + down + right)
  expect won.contains("The street falls asleep.") and lamps_on(won) == "•★••••••••"
  awake = screen_after(edit state, "t\r")
  expect not awake.contains("falls asleep") and lamps_on(awake) == "•★••••••••"
  expect state.index == 1
  expect screen_after(edit state, "p2627").contains("Press Enter to walk on to Steep Hill.")
  expect screen_after(edit state, "\r").contains("Night 3:")
}

test "it's the last lamp once every street has slept, though some are awake again" {
  var state = after("n")
  for _ in 1..10 { _ = screen_after(edit state, winning_keys(state) + "cn") }
  screen = screen_after(edit state, winning_keys(state) + "\r")
  expect screen.contains("That was the last lamp in town.") and screen.contains("Night 10:")
}
