// Windows of other sizes than the page.
import extra/term_ui as ui
import ../samples { spelled }
import ./playing { after, every_key, last_night, render }

type Shortfall = Size where 1 <= it <= 23

test "a screen of any size can be drawn, and a small one says what it needs" (
  columns: u8,
  rows: u8,
) {
  var state = copy last_night, session = ui.Session.new((Int(columns), Int(rows)))
  screen = render(edit session, edit state)
  expect screen.contains("q quit") or columns < 31 or rows < 2
  expect screen.contains("The Long Street") == (columns >= 80 and rows >= 24)
}

test "q quits from a small window, as it says, even if the help was open" {
  var state = copy last_night, session = ui.Session.new((80, 24))
  session.send_keys("?")
  _ = render(edit session, edit state)
  session.resize((60, 20))
  expect render(edit session, edit state).contains("q quits")
  session.send_keys("q")
  _ = render(edit session, edit state)
  expect session.has_quit()
}

test "c doesn't clear a melody that a small window hides" {
  var state = after("3 7"), session = ui.Session.new((60, 20))
  session.send_keys("c")
  _ = render(edit session, edit state)
  expect spelled(state.current().board.round) == "3.7........."
}

test "while the window is too small, no key changes the game, and q quits" (
  is_narrow: Bool,
  shortfall: Shortfall,
  has_help_open: Bool,
  choices: List<u8>,
) {
  var state = copy last_night, session = ui.Session.new((80, 24))
  session.send_keys(if has_help_open { "3 7?" } else { "3 7" })
  _ = render(edit session, edit state)
  before = copy state

  session.resize(if is_narrow { (80 - shortfall, 24) } else { (80, 24 - shortfall) })
  for choice in choices {
    session.send_keys(every_key[Int(choice) % every_key.size])
    _ = render(edit session, edit state)
    expect state.plays == before.plays and state.index == before.index
    expect state.shows_help == has_help_open and not session.has_quit()
  }

  session.send_keys("q")
  _ = render(edit session, edit state)
  expect session.has_quit()
}
