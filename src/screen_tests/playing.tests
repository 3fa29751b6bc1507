// Helpers that play the game through its view. A Session runs that with no terminal.
import random
import extra/term_ui as ui
import extra/tui { Frame }
import ../app { App }
import ../keystrokes { backspace, down, left, right, up }
import ../reading { expect_truthful }
import ../samples { winning_moves }
import ../view

// Dealing is slow in a test build, so the tests with generated inputs share one deal.
pub const last_night = App.new(1, 9)

pub fn render_frame(edit session: ui.Session, edit state: App) -> Frame {
  session.render((edit provider) => with ui.View = edit provider { view.show(edit state) })
}

pub fn render(edit session: ui.Session, edit state: App) -> Text {
  render_frame(edit session, edit state).text()
}

// Returns the text on the screen after these keys are typed.
pub fn screen_after(edit state: App, typed: Str) -> Text {
  var session = ui.Session.new((80, 24))
  session.send_keys(typed)
  render(edit session, edit state)
}

pub fn truthful_screen_after(edit state: App, typed: Str) -> Text {
  screen = screen_after(edit state, typed)
  expect_truthful(screen, state.current())
  screen
}

// The last night after these keys are typed.
pub fn after(typed: Str) -> App {
  var state = copy last_night
  _ = screen_after(edit state, typed)
  state
}

pub const every_key: List<Text> = [
  "1",
  "2",
  "3",
  "4",
  "5",
  "6",
  "7",
  "0",
  "9",
  " ",
  backspace,
  "\t",
  "\r",
  up,
  down,
  right,
  left,
  "c",
  "u",
  "h",
  "k",
  "b",
  "t",
  "n",
  "p",
  "?",
  "é",
]

pub fn winning_keys(state: App) -> Text {
  winning_moves(state.current().board)
    .map(move => match move {
      :lay(tile) => "{tile}"
      :rest => " "
      :down => down
      else => right
    })
    .join("")
}

// Drawn keys seldom fill a long melody or take a marker far, so these keys lay the whole tray.
pub fn shuffled_melody_keys(state: App, edit rng: random.Rng) -> Text {
  var slots = copy state.current().board.answer.melody
  rng.shuffle(edit slots)
  slots.map(slot => if slot is some(tile) { "{tile}" } else { " " }).join("")
}

// These lay the whole tray, and then scatter the markers.
pub fn muddle_keys(state: App, edit rng: random.Rng) -> Text {
  var typed = shuffled_melody_keys(state, edit rng)
  for _ in 1..state.night().lifts.size { typed += down + right.repeat(rng.below(12)) }
  typed
}

pub fn markers(state: App) -> [Size] { state.current().board.round.delays }

// The ten lamps, as the top row shows them.
pub fn lamps_on(screen: Str) -> Text { screen.lines()[0].words().list().last_items(10).join("") }
