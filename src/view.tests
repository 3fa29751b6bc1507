import random
import extra/tui { Key, Mods }
import ./keystrokes { backspace, down, left, right, up }
import ./nights
import ./reading { expect_truthful }
import ./samples { spelled }
import ./screen_tests/playing {
  after, every_key, lamps_on, last_night, muddle_keys, render, render_frame, screen_after,
  shuffled_melody_keys, truthful_screen_after, winning_keys,
}

test "the first screen has the tray, the chart and what to do" {
  var state = App.new(1, 0)
  screen = screen_after(edit state, "")
  tiles = state.current().board.tray.map(tile => "{tile}").join("   ")
  expect screen.contains("Night 1: Two Cottages") and screen.contains("tray       {tiles}")
  expect screen.contains("sweet gaps 0   2   4 5\n")
  expect screen.contains("sour gaps    1   3     6\n")
  expect screen.contains("Type a tile's number")
}

test "the chart is the night's own, and reaches its widest gap" {
  var state = App.new(1, 4)
  screen = screen_after(edit state, "")
  expect screen.contains("sweet gaps 0     3 4     7\n")
  expect screen.contains("sour gaps    1 2     5 6   8 9\n")
}

test "all ten nights can be won from the keyboard" {
  var state = App.new(2, 0)
  for night in 1..=10 {
    expect not screen_after(edit state, "\r").contains("falls asleep")
    screen = screen_after(edit state, winning_keys(state))
    expect screen.contains("Night {night}:") and screen.contains("The street falls asleep.")
    expect_truthful(screen, state.current())
    expect screen.contains("last lamp in town") == (night == 10)
  }
}

test "a number that wasn't dealt says so" {
  var state = App.new(1, 0)
  missing = [1, 2, 3, 4, 5, 6, 7].first_where(tile => not state.current().board.has_tile(tile))
    else panic("4 tiles leave some out")
  expect screen_after(edit state, "{missing}").contains("There's no {missing} among")
}

test "a screen of any size can be drawn, and a small one says what it needs" (
  columns: u8,
  rows: u8,
) {
  var state = copy last_night, session = ui.Session.new((Int(columns), Int(rows)))
  screen = render(edit session, edit state)
  expect screen.contains("q quit") or columns < 31 or rows < 2
  expect screen.contains("The Long Street") == (columns >= 80 and rows >= 24)
}

test "q quits from a small window, as it says, even if the help was open" {
  var state = copy last_night, session = ui.Session.new((80, 24))
  session.send_keys("?")
  _ = render(edit session, edit state)
  session.resize((60, 20))
  expect render(edit session, edit state).contains("q quits")
  session.send_keys("q")
  _ = render(edit session, edit state)
  expect session.has_quit()
}

test "c doesn't clear a melody that a small window hides" {
  var state = after("3 7"), session = ui.Session.new((60, 20))
  session.send_keys("c")
  _ = render(edit session, edit state)
  expect spelled(state.current().board.round) == "3.7........."
}

test "the tray ticks the tiles that would fit at the cursor" {
  var state = App.new(1, 0)
  expect state.current().board.tray == [1, 4, 6, 6]
  expect screen_after(edit state, "").contains("fits [ ]   ✓   ✓   ✓   ✓ ")
  expect screen_after(edit state, "1").contains("fits [ ]       ✓   ✓  ")
}

test "the street sings in time, and goes dark a little after it's solved" {
  var state = App.new(1, 0), session = ui.Session.new((80, 24)), screen = ""
  for beat in 0..20 {
    if beat == 10 { session.send_keys(winning_keys(state)) }
    screen = render(edit session, edit state)
    if beat == 2 { expect screen.contains("♪ 3") }
    if beat == 11 {
      expect screen.count("^o^") >= 1 and not screen.contains("-.-")
    }

    session.advance(beat_time)
  }

  expect screen.count("-.-") == 2 and not screen.contains("♪")
}

test "the key that closes the help does nothing else" {
  var state = App.new(1, 0), session = ui.Session.new((80, 24))
  expect screen_after(edit state, "?").contains("How to play")
  session.send_keys(each("1", "q", "x"))
  expect render(edit session, edit state).contains("Night 1") and not session.has_quit()
  expect state.current().board.tray.size == 4
}

test "Shift-Tab closes the help, as any key should" {
  expect after("?").shows_help and not after("?\x1b[Z").shows_help
}

test "any key closes the help and leaves the game alone, whatever is held with it" (
  key: Key,
  mods: Mods,
) {
  var state = copy last_night, session = ui.Session.new((80, 24))
  state.obey(:open_help)
  session.send_event(:key(key, mods))
  expect not render(edit session, edit state).contains("How to play")
  expect state.plays == last_night.plays and state.index == last_night.index
}

test "Backspace takes a tile back on a terminal that sends it as Ctrl-H" {
  expect melody_after("3 7\x08") == "3..........."
}

test "the arrows pick a house, and move the cursor or its marker the way that they point" {
  expect after(down).current().house == 1 and after(up).current().house == 3
  expect after(right).current().cursor == 1 and after(left).current().cursor == 11
  expect last_night.current().board.round.delays == [0, 3, 2, 1]
  expect after(down + right).current().board.round.delays == [0, 4, 2, 1]
  expect after(down + left).current().board.round.delays == [0, 11, 2, 1]
}

fn melody_after(typed: Str) -> Text { spelled(after(typed).current().board.round) }

test "numbers, Space, Backspace, c and u work on the melody, and Tab leaves it alone" {
  expect melody_after("3 7") == "3.7........."
  expect melody_after("3 7{backspace}") == "3..........."
  expect melody_after("3 7\t") == "3.7........."
  expect melody_after("3 7c") == "............"
  expect melody_after("3 7cu") == "3.7........."
}

test "n and p change the night, t changes the tray, and Enter waits for sleep" {
  expect ["n", "p", "t", "\r"].map(key => Int(after(key).index)) == [0, 8, 9, 9]
  expect after("t").current().board.tray != last_night.current().board.tray
  expect after("np\r").plays == last_night.plays
}

test "whatever is typed, the screen tells the truth about the rows, the tray, clashes and sleep" (
  index: nights.Index,
  choices: List<u8>,
) {
  set_time_limit(120s)
  var state = copy last_night, session = ui.Session.new((80, 24))
  for _ in 0..index { state.obey(:next_night) }
  for choice in choices {
    session.send_keys(every_key[Int(choice) % every_key.size])
    screen = render(edit session, edit state)
    if not state.shows_help { expect_truthful(screen, state.current()) }
  }
}

type Shortfall = Size where 1 <= it <= 23

test "while the window is too small, no key changes the game, and q quits" (
  is_narrow: Bool,
  shortfall: Shortfall,
  has_help_open: Bool,
  choices: List<u8>,
) {
  var state = copy last_night, session = ui.Session.new((80, 24))
  session.send_keys(if has_help_open { "3 7?" } else { "3 7" })
  _ = render(edit session, edit state)
  before = copy state

  session.resize(if is_narrow { (80 - shortfall, 24) } else { (80, 24 - shortfall) })
  for choice in choices {
    session.send_keys(every_key[Int(choice) % every_key.size])
    _ = render(edit session, edit state)
    expect state.plays == before.plays and state.index == before.index
    expect state.shows_help == has_help_open and not session.has_quit()
  }

  session.send_keys("q")
  _ = render(edit session, edit state)
  expect session.has_quit()
}

test "on every night, the screen is truthful with each marker and the cursor on every beat" {
  var state = after("n".repeat(each(0..10))), rng = random.new(1)
  beats = state.night().beats
  _ = truthful_screen_after(edit state, shuffled_melody_keys(state, edit rng))
  for _ in 1..state.night().lifts.size {
    _ = truthful_screen_after(edit state, down)
    for _ in 0..beats { _ = truthful_screen_after(edit state, right) }
  }

  // Each rest returns a tile to the tray, to be ticked or not at the next beat.
  for _ in 0..beats { _ = truthful_screen_after(edit state, " ") }
}

test "Tab traces every clash of a full melody in turn" (index: nights.Index, seed: u32) {
  set_time_limit(120s)
  var state = after("n".repeat(index)), rng = random.new(seed), headings = Set<Text>()
  _ = truthful_screen_after(edit state, muddle_keys(state, edit rng))

  count = clashes.find(state.current().board.round).size
  for _ in 0..count {
    screen = truthful_screen_after(edit state, "\t")
    headings.add(
      screen.lines().first_where(line => line.starts_with("  Clash"))
        else panic("no clash is explained")
    )
  }

  expect headings.size == count
}

test "every night but 1, 2 and 5 says that its markers began where no melody works" {
  for night in 1..=10 {
    var state = copy last_night
    screen = screen_after(edit state, "n".repeat(night))
    expect screen.contains("Night {night}:")
    expect screen.contains("began where no melody works") == (night is not 1 | 2 | 5)
  }
}

test "a night won unaided has a star, which stays if a move wakes the street" {
  var state = after("nnn")
  expect screen_after(edit state, winning_keys(state)).contains("  • • ★ • • • • • • •")
  expect screen_after(edit state, "n").contains("  • • ★ • • • • • • •")
  screen = truthful_screen_after(edit state, "p" + backspace)
  expect screen.contains("  • • ★ • • • • • • •") and screen.contains("with 1 tile to go.")
}

test "a helped tray earns a z, even if the hint was undone, and another tray can earn the star" {
  var state = App.new(7, 0)
  expect lamps_on(screen_after(edit state, "hu2627")) == "z•••••••••"
  expect lamps_on(screen_after(edit state, "t")) == "z•••••••••"
  expect state.current().board.tray == [1, 2, 6, 6]
  expect lamps_on(screen_after(edit state, "1626")) == "★•••••••••"
}

test "a helped tray that undo brings back earns no star" {
  var state = App.new(7, 0)
  expect lamps_on(screen_after(edit state, "htuu2627")) == "z•••••••••"
}

test "the hint that puts the street to sleep counts as help" {
  var state = App.new(7, 0)
  expect lamps_on(screen_after(edit state, "262h")) == "z•••••••••"
  expect lamps_on(screen_after(edit state, "u7")) == "z•••••••••"
}

test "the help explains the lamps, and all of it fits the screen" {
  var state = copy last_night
  lines = screen_after(edit state, "?").lines().map(line => line.words().list().join(" "))
  expect lines[10].ends_with("lamp, at the top, shows your best result there:")
  expect lines[11] == "• never asleep z asleep with hints ★ asleep with no hints"
  expect lines[22] == "q quit" and lines[23] == "Any key goes back to the street."
}

test "the help lists k and b" {
  var state = copy last_night
  expect screen_after(edit state, "?")
    .contains("\n    k  b        keep a draft of the melody and markers, go back to it\n")
}

test "once all have joined, the houses in the picture sing and wince as the rows say" {
  var state = after("n".repeat(each(0..10))), rng = random.new(1)
  _ = screen_after(edit state, shuffled_melody_keys(state, edit rng))
  beats = state.night().beats
  for _ in 0..beats { state.tick() }
  for beat in 0..beats {
    reading.expect_singing(screen_after(edit state, ""), state.current().board.round, beat)
    state.tick()
  }
}

test "a tile keeps its color in every echo, unless it clashes" {
  var state = after("n".repeat(each(0..10))), session = ui.Session.new((80, 24))
  var rng = random.new(1)
  for key in shuffled_melody_keys(state, edit rng).char_list() {
    session.send_keys("{key}")
    reading.expect_colors(render_frame(edit session, edit state), state.current())
  }
}

// The third line of the words for sleep.
fn verdict_on(screen: Str) -> Text {
  lines = screen.lines()
  headline = lines.find_where(line => line.contains("falls asleep")) else panic("it's awake")
  lines[headline + 2].trim()
}

test "the words for sleep say whether the night has its star" {
  var state = App.new(7, 0)
  expect verdict_on(screen_after(edit state, "hu2627"))
    == "A hint helped. Press t for another tray, to try for the star."
  expect verdict_on(screen_after(edit state, "t1626h")) == "No hints: this night has its star."

  // This is back on the helped tray.
  screen = screen_after(edit state, "uuuuu")
  expect verdict_on(screen) == "" and lamps_on(screen) == "★•••••••••"
}

test "the longest street has room for the third line" {
  var state = copy last_night
  screen = screen_after(edit state, winning_keys(state))
  expect verdict_on(screen) == "No hints: this night has its star." and screen.contains("q quit")
}

test "Enter passes a night that has slept, even if its street is awake again" {
  var state = App.new(7, 1)
  won = screen_after(edit state, "237573" + down + right)
  expect won.contains("The street falls asleep.") and lamps_on(won) == "•★••••••••"
  awake = screen_after(edit state, "t\r")
  expect not awake.contains("falls asleep") and lamps_on(awake) == "•★••••••••"
  expect state.index == 1
  expect screen_after(edit state, "p2627").contains("Press Enter to walk on to Steep Hill.")
  expect screen_after(edit state, "\r").contains("Night 3:")
}

test "it's the last lamp once every street has slept, though some are awake again" {
  var state = after("n")
  for _ in 1..10 { _ = screen_after(edit state, winning_keys(state) + "cn") }
  screen = screen_after(edit state, winning_keys(state) + "\r")
  expect screen.contains("That was the last lamp in town.") and screen.contains("Night 10:")
}
