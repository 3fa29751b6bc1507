// What h does, and what the screen then says.
import random
import ../app { App }
import ../keystrokes { right }
import ../nights
import ../reading
import ../samples { spelled }
import ./playing { markers, muddle_keys, screen_after, truthful_screen_after }

fn expect_hints_told(index: nights.Index, seed: u32) {
  var state = App.new(seed, index), rng = random.new(seed)
  _ = screen_after(edit state, muddle_keys(state, edit rng))
  for _ in 0..state.night().lifts.size + 2 * state.night().tiles {
    before = copy state.current().board.round
    screen = screen_after(edit state, "h")
    reading.expect_hint_told(screen, before, state.current().board.round)
    if screen.contains("falls asleep") { break }
  }

  expect state.current().board.is_asleep()
}

test "a hint makes one move, says what it was, and can be undone" {
  var state = App.new(1, 0)
  dealt = copy state.current().board
  expect screen_after(edit state, "h").contains("The 1 can go on beat 1.")
  expect state.current().board.tray == [4, 6, 6]
  _ = screen_after(edit state, "u")
  expect state.current().board == dealt
  expect screen_after(edit state, "14h").contains("can all stay if one marker slides")
  expect screen_after(edit state, "hhhhhhhh").contains("The street falls asleep.")
}

test "a night on which a marker has to move says so, and its first hint moves one" {
  var state = App.new(1, 2)
  expect screen_after(edit state, "").contains("began where no melody works")
  expect screen_after(edit state, "h").contains("so Bo now joins on beat")
}

test "a hint moves no marker if the tiles can stay without that" {
  var state = App.new(7, 1)
  expect screen_after(edit state, "357h")
    .contains("The 2 can go on beat 4. The rest can be finished from here.")
  expect markers(state) == [0, 1]
}

test "a hint slides the marker that wins at once, and leaves the melody alone" {
  var state = App.new(7, 4)
  screen = truthful_screen_after(edit state, "2313467h")
  expect markers(state) == [0, 2] and spelled(state.current().board.round) == "2313467"
  expect screen.contains("The street falls asleep.") and not screen.contains("now joins")
  expect truthful_screen_after(edit state, "u").contains(" of 7, on beat")
  expect markers(state) == [0, 1]
}

test "a hint slides a marker to save tiles that don't clash yet, but lead nowhere" {
  var state = App.new(7, 1)
  expect screen_after(edit state, "373").contains("All sweet so far")
  expect screen_after(edit state, "h")
    .contains("Your tiles can all stay if one marker slides, so Bo now joins on beat 3.")
  for _ in 0..2 {
    expect screen_after(edit state, "h").contains("can go on beat")
  }

  expect screen_after(edit state, "h").contains("The street falls asleep.")
  expect markers(state) == [0, 2] and spelled(state.current().board.round).starts_with("373")
}

test "of two beats that would save the tiles, a hint picks the earlier" {
  var state = App.new(7, 1)
  expect screen_after(edit state, "237573h").contains("The street falls asleep.")
  expect markers(state) == [0, 2]
  expect screen_after(edit state, right + right).contains("The street falls asleep.")
  expect markers(state) == [0, 4]
}

test "of two houses that could save the tiles, a hint slides the one nearer the top" {
  var state = App.new(7, 6)
  expect screen_after(edit state, "h")
    .contains("No melody worked with those markers, so Bo now joins on beat 3.\n\n")
  cleo = markers(state)[2]
  expect screen_after(edit state, "16h")
    .contains("Your tiles can all stay if one marker slides, so Bo now joins on beat 8.")
  expect markers(state) == [0, 7, cleo]
}

test "a hint that swaps two markers names both, and is one step of undo" {
  var state = App.new(16, 3)
  told = [
    "  No melody worked with those markers, so Bo now joins on beat 3.",
    "  Cleo was on that beat, and now joins on beat 2.",
  ]
  expect screen_after(edit state, "h").contains(told.join("\n"))
  expect markers(state) == [0, 2, 1]
  _ = screen_after(edit state, "u")
  expect markers(state) == [0, 1, 2]
}

test "a hint takes a tile back if no slide would save them all" {
  var state = App.new(7, 1)
  expect screen_after(edit state, "772h")
    .contains("With those markers the tiles couldn't all stay, so the 7 is taken off beat 1.")
  expect markers(state) == [0, 1]
  expect screen_after(edit state, "hhhhhhhh").contains("The street falls asleep.")
}

test "each hint from a muddle to sleep says all that it did" (index: nights.Index, seed: u32) {
  set_time_limit(120s)
  expect_hints_told(index, seed)
}

test "a hint that swaps two markers under a full melody says all that it did" {
  expect_hints_told(7, 93)
}
