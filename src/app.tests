import ./samples { winning_moves }

fn win(edit state: App) {
  for move in winning_moves(state.current().board) { state.obey(:move(move)) }
}

test "a night is kept as it stands while another is visited" {
  var state = App.new(1, 0)
  state.obey(:move(:lay(state.current().board.tray[0])))
  left = copy state.current()
  state.obey(:previous_night)
  expect state.night().street == "The Long Street" and state.current().board.tray.size == 8
  state.obey(:next_night)
  expect state.current() == left
}

test "carrying on waits for sleep, and visits every street that's still awake" (seed: u32) {
  var state = App.new(seed, 7), visited = List<Int>()
  for _ in 0..10 {
    visited.push(state.index)
    state.obey(:carry_on)
    expect visited.last() == state.index
    win(edit state)
    state.obey(:carry_on)
  }

  expect visited == [7, 8, 9, 0, 1, 2, 3, 4, 5, 6]
  expect state.next_lit() is none and state.index == 6
}

test "a new tray starts the night afresh, and undo brings the old one back" {
  var state = App.new(1, 9)
  state.obey(:move(:lay(state.current().board.tray[0])))
  before = copy state.current().board
  state.obey(:new_tray)
  expect state.current().board.answer != before.answer
  expect state.current().board.tray.size == 8 and state.current().cursor == 0
  state.obey(:move(:undo))
  expect state.current().board == before
}

test "asking for another tray doesn't deal the same tiles again" {
  var state = App.new(0, 0)
  before = copy state.current().board.tray
  state.obey(:new_tray)
  expect state.current().board.tray != before
}
