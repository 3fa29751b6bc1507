import random
import ./keystrokes { backspace, down, left, right, up }
import ./nights
import ./reading { expect_truthful }
import ./samples { spelled }
import ./screen_tests/playing {
  after, every_key, last_night, muddle_keys, render, render_frame, screen_after,
  shuffled_melody_keys, truthful_screen_after, winning_keys,
}

test "the first screen has the tray, the chart and what to do" {
  var state = App.new(1, 0)
  screen = screen_after(edit state, "")
  tiles = state.current().board.tray.map(tile => "{tile}").join("   ")
  expect screen.contains("Night 1: Two Cottages") and screen.contains("tray       {tiles}")
  expect screen.contains("sweet gaps 0   2   4 5\n")
  expect screen.contains("sour gaps    1   3     6\n")
  expect screen.contains("Type a tile's number")
}

test "the chart is the night's own, and reaches its widest gap" {
  var state = App.new(1, 4)
  screen = screen_after(edit state, "")
  expect screen.contains("sweet gaps 0     3 4     7\n")
  expect screen.contains("sour gaps    1 2     5 6   8 9\n")
}

test "a number that wasn't dealt says so" {
  var state = App.new(1, 0)
  missing = [1, 2, 3, 4, 5, 6, 7].first_where(tile => not state.current().board.has_tile(tile))
    else panic("4 tiles leave some out")
  expect screen_after(edit state, "{missing}").contains("There's no {missing} among")
}

test "a screen of any size can be drawn, and a small one says what it needs" (
  columns: u8,
  rows: u8,
) {
  var state = copy last_night, session = ui.Session.new((Int(columns), Int(rows)))
  screen = render(edit session, edit state)
  expect screen.contains("q quit") or columns < 31 or rows < 2
  expect screen.contains("The Long Street") == (columns >= 80 and rows >= 24)
}

test "q quits from a small window, as it says, even if the help was open" {
  var state = copy last_night, session = ui.Session.new((80, 24))
  session.send_keys("?")
  _ = render(edit session, edit state)
  session.resize((60, 20))
  expect render(edit session, edit state).contains("q quits")
  session.send_keys("q")
  _ = render(edit session, edit state)
  expect session.has_quit()
}

test "c doesn't clear a melody that a small window hides" {
  var state = after("3 7"), session = ui.Session.new((60, 20))
  session.send_keys("c")
  _ = render(edit session, edit state)
  expect spelled(state.current().board.round) == "3.7........."
}

test "the tray ticks the tiles that would fit at the cursor" {
  var state = App.new(1, 0)
  expect state.current().board.tray == [1, 4, 6, 6]
  expect screen_after(edit state, "").contains("fits [ ]   ✓   ✓   ✓   ✓ ")
  expect screen_after(edit state, "1").contains("fits [ ]       ✓   ✓  ")
}

test "the street sings in time, and goes dark a little after it's solved" {
  var state = App.new(1, 0), session = ui.Session.new((80, 24)), screen = ""
  for beat in 0..20 {
    if beat == 10 { session.send_keys(winning_keys(state)) }
    screen = render(edit session, edit state)
    if beat == 2 { expect screen.contains("♪ 3") }
    if beat == 11 {
      expect screen.count("^o^") >= 1 and not screen.contains("-.-")
    }

    session.advance(beat_time)
  }

  expect screen.count("-.-") == 2 and not screen.contains("♪")
}

test "Backspace takes a tile back on a terminal that sends it as Ctrl-H" {
  expect melody_after("3 7\x08") == "3..........."
}

test "the arrows pick a house, and move the cursor or its marker the way that they point" {
  expect after(down).current().house == 1 and after(up).current().house == 3
  expect after(right).current().cursor == 1 and after(left).current().cursor == 11
  expect last_night.current().board.round.delays == [0, 3, 2, 1]
  expect after(down + right).current().board.round.delays == [0, 4, 2, 1]
  expect after(down + left).current().board.round.delays == [0, 11, 2, 1]
}

fn melody_after(typed: Str) -> Text { spelled(after(typed).current().board.round) }

test "numbers, Space, Backspace, c and u work on the melody, and Tab leaves it alone" {
  expect melody_after("3 7") == "3.7........."
  expect melody_after("3 7{backspace}") == "3..........."
  expect melody_after("3 7\t") == "3.7........."
  expect melody_after("3 7c") == "............"
  expect melody_after("3 7cu") == "3.7........."
}

test "n and p change the night, t changes the tray, and Enter waits for sleep" {
  expect ["n", "p", "t", "\r"].map(key => Int(after(key).index)) == [0, 8, 9, 9]
  expect after("t").current().board.tray != last_night.current().board.tray
  expect after("np\r").plays == last_night.plays
}

test "whatever is typed, the screen tells the truth about the rows, the tray, clashes and sleep" (
  index: nights.Index,
  choices: List<u8>,
) {
  set_time_limit(120s)
  var state = copy last_night, session = ui.Session.new((80, 24))
  for _ in 0..index { state.obey(:next_night) }
  for choice in choices {
    session.send_keys(every_key[Int(choice) % every_key.size])
    screen = render(edit session, edit state)
    if not state.shows_help { expect_truthful(screen, state.current()) }
  }
}

type Shortfall = Size where 1 <= it <= 23

test "while the window is too small, no key changes the game, and q quits" (
  is_narrow: Bool,
  shortfall: Shortfall,
  has_help_open: Bool,
  choices: List<u8>,
) {
  var state = copy last_night, session = ui.Session.new((80, 24))
  session.send_keys(if has_help_open { "3 7?" } else { "3 7" })
  _ = render(edit session, edit state)
  before = copy state

  session.resize(if is_narrow { (80 - shortfall, 24) } else { (80, 24 - shortfall) })
  for choice in choices {
    session.send_keys(every_key[Int(choice) % every_key.size])
    _ = render(edit session, edit state)
    expect state.plays == before.plays and state.index == before.index
    expect state.shows_help == has_help_open and not session.has_quit()
  }

  session.send_keys("q")
  _ = render(edit session, edit state)
  expect session.has_quit()
}

test "on every night, the screen is truthful with each marker and the cursor on every beat" {
  var state = after("n".repeat(each(0..10))), rng = random.new(1)
  beats = state.night().beats
  _ = truthful_screen_after(edit state, shuffled_melody_keys(state, edit rng))
  for _ in 1..state.night().lifts.size {
    _ = truthful_screen_after(edit state, down)
    for _ in 0..beats { _ = truthful_screen_after(edit state, right) }
  }

  // Each rest returns a tile to the tray, to be ticked or not at the next beat.
  for _ in 0..beats { _ = truthful_screen_after(edit state, " ") }
}

test "Tab traces every clash of a full melody in turn" (index: nights.Index, seed: u32) {
  set_time_limit(120s)
  var state = after("n".repeat(index)), rng = random.new(seed), headings = Set<Text>()
  _ = truthful_screen_after(edit state, muddle_keys(state, edit rng))

  count = clashes.find(state.current().board.round).size
  for _ in 0..count {
    screen = truthful_screen_after(edit state, "\t")
    headings.add(
      screen.lines().first_where(line => line.starts_with("  Clash"))
        else panic("no clash is explained")
    )
  }

  expect headings.size == count
}

test "every night but 1, 2 and 5 says that its markers began where no melody works" {
  for night in 1..=10 {
    var state = copy last_night
    screen = screen_after(edit state, "n".repeat(night))
    expect screen.contains("Night {night}:")
    expect screen.contains("began where no melody works") == (night is not 1 | 2 | 5)
  }
}

test "once all have joined, the houses in the picture sing and wince as the rows say" {
  var state = after("n".repeat(each(0..10))), rng = random.new(1)
  _ = screen_after(edit state, shuffled_melody_keys(state, edit rng))
  beats = state.night().beats
  for _ in 0..beats { state.tick() }
  for beat in 0..beats {
    reading.expect_singing(screen_after(edit state, ""), state.current().board.round, beat)
    state.tick()
  }
}

test "a tile keeps its color in every echo, unless it clashes" {
  var state = after("n".repeat(each(0..10))), session = ui.Session.new((80, 24))
  var rng = random.new(1)
  for key in shuffled_melody_keys(state, edit rng).char_list() {
    session.send_keys("{key}")
    reading.expect_colors(render_frame(edit session, edit state), state.current())
  }
}
