// What k and b do, and what the screen then says.
import ../app { App }
import ../keystrokes { down, right }
import ../samples { spelled }
import ./playing { lamps_on, markers, screen_after, truthful_screen_after }

const back_at_draft = "  Back to your draft.\n"
const no_draft = "  There's no draft to go back to. k keeps one.\n"

// The melody, and the beat that the cursor is on.
fn melody_and_beat(state: App) -> (Text, Int) {
  (spelled(state.current().board.round), state.current().cursor + 1)
}

test "k says that the draft is kept, until the next move, and gives u nothing to undo" {
  var state = App.new(7, 0)
  expect truthful_screen_after(edit state, "26k").contains("Draft kept. b brings it back.")
  expect state.current().cursor == 2
  expect not screen_after(edit state, "u").contains("Draft kept")
  expect spelled(state.current().board.round) == "2..."
}

test "b brings the draft back, and one u undoes that" {
  var state = App.new(7, 0)
  expect truthful_screen_after(edit state, "26kc72b").contains(back_at_draft)
  expect melody_and_beat(state) == ("26..", 1) and state.current().board.tray == [2, 7]
  expect not truthful_screen_after(edit state, "u").contains("draft")
  expect melody_and_beat(state) == ("72..", 3)
}

test "b brings the markers back too, and picks Ada" {
  var state = App.new(7, 1)
  _ = truthful_screen_after(edit state, "357" + down + right + "k")
  expect state.current().house == 1 and markers(state) == [0, 2]
  expect truthful_screen_after(edit state, right + "2").contains(" of 2, on beat")
  expect markers(state) == [0, 3]
  expect not truthful_screen_after(edit state, each("", down) + "b").contains("×")
  expect melody_and_beat(state) == ("357...", 1) and state.current().board.tray == [2, 3, 7]
  expect state.current().house == 0 and markers(state) == [0, 2]
}

test "with no draft, b says so, moves nothing and gives u nothing to undo" {
  var state = App.new(7, 0)
  expect truthful_screen_after(edit state, "2b").contains(no_draft)
  expect melody_and_beat(state) == ("2...", 2)
  _ = screen_after(edit state, "u")
  expect melody_and_beat(state) == ("....", 1)
}

test "a draft comes back with its clash, which the next move explains" {
  var state = App.new(7, 0)
  screen = truthful_screen_after(edit state, "67kcb")
  expect melody_and_beat(state) == ("67..", 1)
  expect screen.contains("×") and screen.contains(back_at_draft)
  expect truthful_screen_after(edit state, right).contains("Clash 1 of 1, on beat 2:")
}

test "a draft outlasts undo, and a second b gives u nothing more to undo" {
  var state = App.new(7, 0)
  for (typed, melody) in [("26ku", "2..."), ("bb", "26.."), ("u", "2..."), ("b", "26..")] {
    screen = truthful_screen_after(edit state, typed)
    expect melody_and_beat(state).0 == melody
    expect screen.contains(back_at_draft) == typed.ends_with("b")
  }
}

test "each night has its own draft, which is the last that was kept there" {
  var state = App.new(7, 0)
  expect truthful_screen_after(edit state, "2k6kcnb").contains(no_draft)
  expect melody_and_beat(state) == ("......", 1)
  expect truthful_screen_after(edit state, "pb").contains(back_at_draft)
  expect melody_and_beat(state) == ("26..", 1)
}

test "b finds no draft on another tray, and finds it again once t is undone" {
  var state = App.new(7, 0)
  expect truthful_screen_after(edit state, each("26", "27") + "ktb").contains(no_draft)
  expect melody_and_beat(state) == ("....", 1) and state.current().board.tray == [1, 2, 6, 6]
  expect truthful_screen_after(edit state, "ucb").contains(back_at_draft)
  expect melody_and_beat(state).0.starts_with("2") and state.current().board.tray.size == 2
}

test "a draft is no hint, and a street that's asleep shows only the words for sleep" {
  var state = App.new(7, 0)
  asleep = truthful_screen_after(edit state, "262kcb" + right.repeat(3) + "7")
  expect asleep.contains("The street falls asleep.") and lamps_on(asleep) == "★•••••••••"
  expect screen_after(edit state, each("k", "kb")) == asleep
  again = truthful_screen_after(edit state, "cb")
  expect again.contains("The street falls asleep.") and not again.contains("draft")
  expect melody_and_beat(state) == ("2627", 1)
}

test "going back to a draft from before a hint doesn't take the help back" {
  var state = App.new(7, 0)
  expect lamps_on(screen_after(edit state, "khb2627")) == "z•••••••••"
}
