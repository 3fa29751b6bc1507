// A Session runs the view with no terminal.
import ./samples { winning_moves }

const down = "\x1b[B"
const right = "\x1b[C"

fn render(edit session: ui.Session, edit state: App) -> Text {
  session.render((edit provider) => with ui.View = edit provider { show(edit state) }).text()
}

// Returns the text on the screen after these keys are typed.
fn screen_after(edit state: App, typed: Str) -> Text {
  var session = ui.Session.new((80, 24))
  session.send_keys(typed)
  render(edit session, edit state)
}

fn winning_keys(state: App) -> Text {
  winning_moves(state.current().board)
    .map(move => match move {
      :lay(tile) => "{tile}"
      :rest => " "
      :down => down
      else => right
    })
    .join("")
}

test "the first screen has the tray, the chart and what to do" {
  var state = App.new(1, 0)
  screen = screen_after(edit state, "")
  tiles = state.current().board.tray.map(tile => "{tile}").join("   ")
  expect screen.contains("Night 1: Two Cottages") and screen.contains("tray       {tiles}")
  expect screen.contains("sweet gaps 0   2   4 5\n")
  expect screen.contains("sour gaps    1   3     6\n")
  expect screen.contains("Type a tile's number")
}

test "the chart is the night's own, and reaches its widest gap" {
  var state = App.new(1, 4)
  screen = screen_after(edit state, "")
  expect screen.contains("sweet gaps 0     3 4     7\n")
  expect screen.contains("sour gaps    1 2     5 6   8 9\n")
}

test "all ten nights can be won from the keyboard" {
  var state = App.new(2, 0)
  for night in 1..=10 {
    expect not screen_after(edit state, "\r").contains("falls asleep")
    screen = screen_after(edit state, winning_keys(state))
    expect screen.contains("Night {night}:") and screen.contains("The street falls asleep.")
    expect screen.contains("last lamp in town") == (night == 10)
  }
}

test "a number that wasn't dealt says so" {
  var state = App.new(1, 0)
  missing = [1, 2, 3, 4, 5, 6, 7].first_where(tile => not state.current().board.has_tile(tile))
    else panic("4 tiles leave some out")
  expect screen_after(edit state, "{missing}").contains("There's no {missing} among")
}

test "a screen of any size can be drawn, and a small one says what it needs" (
  columns: u8,
  rows: u8,
) {
  var state = App.new(1, 9), session = ui.Session.new((Int(columns), Int(rows)))
  screen = render(edit session, edit state)
  expect screen.contains("q quit") or columns < 31 or rows < 2
  expect screen.contains("The Long Street") == (columns >= 80 and rows >= 24)
}

test "the tray ticks the tiles that would fit at the cursor" {
  var state = App.new(1, 0)
  expect state.current().board.tray == [1, 4, 6, 6]
  expect screen_after(edit state, "").contains("fits [ ]   ✓   ✓   ✓   ✓ ")
  expect screen_after(edit state, "1").contains("fits [ ]       ✓   ✓  ")
}

test "a hint makes one move, says what it was, and can be undone" {
  var state = App.new(1, 0)
  dealt = copy state.current().board
  expect screen_after(edit state, "h").contains("The 1 can go on beat 1.")
  expect state.current().board.tray == [4, 6, 6]
  _ = screen_after(edit state, "u")
  expect state.current().board == dealt
  expect screen_after(edit state, "1466h").contains("couldn't all stay")
  expect screen_after(edit state, "hhhhhhhh").contains("The street falls asleep.")
}

test "a night on which a marker has to move says so, and its first hint moves one" {
  var state = App.new(1, 2)
  expect screen_after(edit state, "").contains("began where no melody works")
  expect screen_after(edit state, "h").contains("so Bo now joins on beat")
}

test "the street sings in time, and goes dark a little after it's solved" {
  var state = App.new(1, 0), session = ui.Session.new((80, 24)), screen = ""
  for beat in 0..20 {
    if beat == 10 { session.send_keys(winning_keys(state)) }
    screen = render(edit session, edit state)
    if beat == 2 { expect screen.contains("♪ 3") }
    if beat == 11 {
      expect screen.count("^o^") >= 1 and not screen.contains("-.-")
    }

    session.advance(beat_time)
  }

  expect screen.count("-.-") == 2 and not screen.contains("♪")
}

test "the key that closes the help does nothing else" {
  var state = App.new(1, 0), session = ui.Session.new((80, 24))
  expect screen_after(edit state, "?").contains("How to play")
  session.send_keys(each("1", "q", "x"))
  expect render(edit session, edit state).contains("Night 1") and not session.has_quit()
  expect state.current().board.tray.size == 4
}
