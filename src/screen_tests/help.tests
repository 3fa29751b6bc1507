// What the help page says, and how it closes.
import extra/term_ui as ui
import extra/tui { Key, Mods }
import ../app { App }
import ./playing { after, last_night, render, screen_after }

test "the help explains the lamps, and all of it fits the screen" {
  var state = copy last_night
  lines = screen_after(edit state, "?").lines().map(line => line.words().list().join(" "))
  expect lines[10].ends_with("lamp, at the top, shows your best result there:")
  expect lines[11] == "• never asleep z asleep with hints ★ asleep with no hints"
  expect lines[22] == "q quit" and lines[23] == "Any key goes back to the street."
}

test "the help lists k and b" {
  var state = copy last_night
  expect screen_after(edit state, "?")
    .contains("\n    k  b        keep a draft of the melody and markers, go back to it\n")
}

test "the key that closes the help does nothing else" {
  var state = App.new(1, 0), session = ui.Session.new((80, 24))
  expect screen_after(edit state, "?").contains("How to play")
  session.send_keys(each("1", "q", "x"))
  expect render(edit session, edit state).contains("Night 1") and not session.has_quit()
  expect state.current().board.tray.size == 4
}

test "Shift-Tab closes the help, as any key should" {
  expect after("?").shows_help and not after("?\x1b[Z").shows_help
}

test "any key closes the help and leaves the game alone, whatever is held with it" (
  key: Key,
  mods: Mods,
) {
  var state = copy last_night, session = ui.Session.new((80, 24))
  state.obey(:open_help)
  session.send_event(:key(key, mods))
  expect not render(edit session, edit state).contains("How to play")
  expect state.plays == last_night.plays and state.index == last_night.index
}
