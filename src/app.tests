import ./samples { winning_moves }
import ./harmony { Tile }

fn win(edit state: App) {
  for move in winning_moves(state.current().board) { state.obey(:move(move)) }
}

test "a night is kept as it stands while another is visited" {
  var state = App.new(1, 0)
  state.obey(:move(:lay(state.current().board.tray[0])))
  left = copy state.current()
  state.obey(:previous_night)
  expect state.night().street == "The Long Street" and state.current().board.tray.size == 8
  state.obey(:next_night)
  expect state.current() == left
}

test "carrying on waits for sleep, and visits every street that's still awake" (seed: u32) {
  var state = App.new(seed, 7), visited = List<Int>()
  for _ in 0..10 {
    visited.push(state.index)
    state.obey(:carry_on)
    expect visited.last() == state.index
    win(edit state)
    state.obey(:carry_on)
  }

  expect visited == [7, 8, 9, 0, 1, 2, 3, 4, 5, 6]
  expect state.next_lit() is none and state.index == 6
}

test "a new tray starts the night afresh, and undo brings the old one back" {
  var state = App.new(1, 9)
  state.obey(:move(:lay(state.current().board.tray[0])))
  before = copy state.current().board
  state.obey(:new_tray)
  expect state.current().board.answer != before.answer
  expect state.current().board.tray.size == 8 and state.current().cursor == 0
  state.obey(:move(:undo))
  expect state.current().board == before
}

test "asking for another tray doesn't deal the same tiles again" {
  var state = App.new(0, 0)
  before = copy state.current().board.tray
  state.obey(:new_tray)
  expect state.current().board.tray != before
}

// Dealing is slow in a test build, so the tests with generated inputs share one deal.
const fresh = App.new(7, 0)

fn reopened(state: App) -> App {
  saved = bytes.try_decode<Saved>(bytes.encode(state.saved())) else panic("it can't be read")
  App.resume(saved) else panic("it was refused")
}

test "quitting and coming back, even after every command, changes no board and no lamp" (
  index: nights.Index,
  commands: List<Command>,
) {
  set_time_limit(120s)
  var stayed = copy fresh
  for _ in 0..index { stayed.obey(:next_night) }

  var returned = copy stayed
  for command in commands {
    stayed.obey(command)
    returned.obey(command)
    returned = reopened(returned)
    expect returned.index == stayed.index
    for night, played in stayed.plays {
      back = returned.plays[night]
      expect back.board == played.board and back.lamp == played.lamp
      expect (back.house, back.cursor) == (played.house, played.cursor)
      expect back.is_helped == played.is_helped
    }
  }
}

test "coming back forgets the singing, the help, a hint's words and the clash picked by Tab" {
  var state = App.new(7, 4)
  for tile in [2, 3, 1, 3, 4, 6, 7] { state.obey(:move(:lay(Tile(tile)))) }
  traced = state.current().traced()
  state.obey(:move(:trace_next))
  expect state.current().traced() != traced and reopened(state).current().traced() == traced

  state.obey(:move(:hint))
  state.obey(:open_help)
  state.tick()
  back = reopened(state)
  expect state.current().notice is not none and back.current().notice is none
  expect back.time == 0 and not back.shows_help
}

test "a saved game is refused if its nights are too few, too many or out of order" {
  saved = fresh.saved()
  plays = each(copy saved.plays[..9], saved.plays + saved.plays, saved.plays.reversed())
  expect App.resume(Saved { ..saved, plays }) is none
}
