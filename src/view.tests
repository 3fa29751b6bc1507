// That the page draws the puzzle faithfully. The screen's other subjects are in screen_tests/.
import random
import ./keystrokes { down, right }
import ./nights
import ./reading { expect_truthful }
import ./screen_tests/playing {
  after, every_key, last_night, muddle_keys, render, render_frame, screen_after,
  shuffled_melody_keys, truthful_screen_after, winning_keys,
}

test "the first screen has the tray, the chart and what to do" {
  var state = App.new(1, 0)
  screen = screen_after(edit state, "")
  tiles = state.current().board.tray.map(tile => "{tile}").join("   ")
  expect screen.contains("Night 1: Two Cottages") and screen.contains("tray       {tiles}")
  expect screen.contains("sweet gaps 0   2   4 5\n")
  expect screen.contains("sour gaps    1   3     6\n")
  expect screen.contains("Type a tile's number")
}

test "the README's first night runs as it's shown" {
  var state = App.new(7, 0)
  rows = screen_after(edit state, "67").lines().map(row => "{row.trim_end()}")
  expect rows[8..20].join("\n") == """
        beat     ♪ 1    2    3    4
                  ▼B────A───────────
      > Ada        6    7! [ · ]  ·
                  ┄┄┄┄┄▼B───────────
        Bo         ·    6!   7  ( · )
                        ×
        tray       2   2                          sweet gaps 0   2   4 5
        fits [ ]   ✓   ✓                          sour gaps    1   3     6

      Clash 1 of 1, on beat 2: 7 against 6 is a gap of 1.
      A Ada sings the 7 from beat 2.
      B Bo sings the 6 from beat 1.
    """
  expect screen_after(edit state, "c2627").contains("No hints: this night has its star.")
}

test "the chart is the night's own, and reaches its widest gap" {
  var state = App.new(1, 4)
  screen = screen_after(edit state, "")
  expect screen.contains("sweet gaps 0     3 4     7\n")
  expect screen.contains("sour gaps    1 2     5 6   8 9\n")
}

test "every night but 1, 2 and 5 says that its markers began where no melody works" {
  for night in 1..=10 {
    var state = copy last_night
    screen = screen_after(edit state, "n".repeat(night))
    expect screen.contains("Night {night}:")
    expect screen.contains("began where no melody works") == (night is not 1 | 2 | 5)
  }
}

test "the tray ticks the tiles that would fit at the cursor" {
  var state = App.new(1, 0)
  expect state.current().board.tray == [1, 4, 6, 6]
  expect screen_after(edit state, "").contains("fits [ ]   ✓   ✓   ✓   ✓ ")
  expect screen_after(edit state, "1").contains("fits [ ]       ✓   ✓  ")
}

test "whatever is typed, the screen tells the truth about the rows, the tray, clashes and sleep" (
  index: nights.Index,
  choices: List<u8>,
) {
  set_time_limit(120s)
  var state = copy last_night, session = ui.Session.new((80, 24))
  for _ in 0..index { state.obey(:next_night) }
  for choice in choices {
    session.send_keys(every_key[Int(choice) % every_key.size])
    screen = render(edit session, edit state)
    if not state.shows_help { expect_truthful(screen, state.current()) }
  }
}

test "on every night, the screen is truthful with each marker and the cursor on every beat" {
  var state = after("n".repeat(each(0..10))), rng = random.new(1)
  beats = state.night().beats
  _ = truthful_screen_after(edit state, shuffled_melody_keys(state, edit rng))
  for _ in 1..state.night().lifts.size {
    _ = truthful_screen_after(edit state, down)
    for _ in 0..beats { _ = truthful_screen_after(edit state, right) }
  }

  // Each rest returns a tile to the tray, to be ticked or not at the next beat.
  for _ in 0..beats { _ = truthful_screen_after(edit state, " ") }
}

test "Tab traces every clash of a full melody in turn" (index: nights.Index, seed: u32) {
  set_time_limit(120s)
  var state = after("n".repeat(index)), rng = random.new(seed), headings = Set<Text>()
  _ = truthful_screen_after(edit state, muddle_keys(state, edit rng))

  count = clashes.find(state.current().board.round).size
  for _ in 0..count {
    screen = truthful_screen_after(edit state, "\t")
    headings.add(
      screen.lines().first_where(line => line.starts_with("  Clash"))
        else panic("no clash is explained")
    )
  }

  expect headings.size == count
}

test "a tile keeps its color in every echo, unless it clashes" {
  var state = after("n".repeat(each(0..10))), session = ui.Session.new((80, 24))
  var rng = random.new(1)
  for key in shuffled_melody_keys(state, edit rng).char_list() {
    session.send_keys("{key}")
    reading.expect_colors(render_frame(edit session, edit state), state.current())
  }
}

test "the street sings in time, and goes dark a little after it's solved" {
  var state = App.new(1, 0), session = ui.Session.new((80, 24)), screen = ""
  for beat in 0..20 {
    if beat == 10 { session.send_keys(winning_keys(state)) }
    screen = render(edit session, edit state)
    if beat == 2 { expect screen.contains("♪ 3") }
    if beat == 11 {
      expect screen.count("^o^") >= 1 and not screen.contains("-.-")
    }

    session.advance(beat_time)
  }

  expect screen.count("-.-") == 2 and not screen.contains("♪")
}

test "once all have joined, the houses in the picture sing and wince as the rows say" {
  var state = after("n".repeat(each(0..10))), rng = random.new(1)
  _ = screen_after(edit state, shuffled_melody_keys(state, edit rng))
  beats = state.night().beats
  for _ in 0..beats { state.tick() }
  for beat in 0..beats {
    reading.expect_singing(screen_after(edit state, ""), state.current().board.round, beat)
    state.tick()
  }
}
