import ./samples { winning_moves }
import ./harmony { Tile }

fn win(edit state: App) {
  for move in winning_moves(state.current().board) { state.obey(:move(move)) }
}

test "a night is kept as it stands while another is visited" {
  var state = App.new(1, 0)
  state.obey(:move(:lay(state.current().board.tray[0])))
  left = copy state.current()
  state.obey(:previous_night)
  expect state.night().street == "The Long Street" and state.current().board.tray.size == 8
  state.obey(:next_night)
  expect state.current() == left
}

test "carrying on waits for sleep, and visits every street that's still awake" (seed: u32) {
  var state = App.new(seed, 7), visited = List<Int>()
  for _ in 0..10 {
    visited.push(state.index)
    state.obey(:carry_on)
    expect visited.last() == state.index
    win(edit state)
    state.obey(:carry_on)
  }

  expect visited == [7, 8, 9, 0, 1, 2, 3, 4, 5, 6]
  expect state.next_lit() is none and state.index == 6
}

test "a new tray starts the night afresh, and undo brings the old one back" {
  var state = App.new(1, 9)
  state.obey(:move(:lay(state.current().board.tray[0])))
  before = copy state.current().board
  state.obey(:new_tray)
  expect state.current().board.answer != before.answer
  expect state.current().board.tray.size == 8 and state.current().cursor == 0
  state.obey(:move(:undo))
  expect state.current().board == before
}

test "asking for another tray doesn't deal the same tiles again" {
  var state = App.new(0, 0)
  before = copy state.current().board.tray
  state.obey(:new_tray)
  expect state.current().board.tray != before
}

// Dealing is slow in a test build, so the tests with generated inputs share one deal.
const fresh = App.new(7, 0)

fn reopened(state: App) -> App {
  saved = bytes.try_decode<Saved>(bytes.encode(state.saved())) else panic("it can't be read")
  App.resume(saved) else panic("it was refused")
}

test "quitting and coming back, even after every command, changes no board and no lamp" (
  index: nights.Index,
  commands: List<Command>,
) {
  set_time_limit(120s)
  var stayed = copy fresh
  for _ in 0..index { stayed.obey(:next_night) }

  var returned = copy stayed
  for command in commands {
    stayed.obey(command)
    returned.obey(command)
    returned = reopened(returned)
    expect returned.index == stayed.index
    for night, played in stayed.plays {
      back = returned.plays[night]
      expect back.board == played.board and back.lamp == played.lamp
      expect (back.house, back.cursor) == (played.house, played.cursor)
      expect back.is_helped == played.is_helped
    }
  }
}

// A board, and which of the night's deals it's from.
data Dealt { deal: Int, board: board.Board }

// A slow model of one night: every board that undo can reach, and the one draft.
data NightModel { steps: List<Dealt>, draft: Dealt? = none, deals: Int = 0 }

// Takes the board that the game has after this command, and checks it if that was k, b or u.
fn NightModel.follow(edit self, command: Command, played: Play) {
  now = copy @steps[@steps.size - 1]
  match command {
    :move(:keep_draft) => @draft = now
    :move(:back_to_draft) => if @draft is some(kept) and kept.deal == now.deal {
      expect played.notice == :back_at_draft
      @steps.push(kept)
    } else {
      expect played.notice == :no_draft
    }
    :move(:undo) => @steps.truncate(max(@steps.size - 1, 1))
    :move(_) => @steps.push(Dealt { deal: now.deal, board: played.board })
    :new_tray => {
      @deals += 1
      @steps.push(Dealt { deal: @deals, board: played.board })
    }
    else => {}
  }

  @steps.dedup()
  expect @steps.last()?.board == played.board
}

test "drafts follow a plain model through hints, undo, new trays, other nights and quitting" (
  seed: u32,
) {
  set_time_limit(120s)
  moves: List<Move> = [:keep_draft, :back_to_draft, :back_to_draft, :undo, :undo, :hint, :clear]
  commands = moves.map(move => Command.move(move))
    + [Command.new_tray, Command.move(:down), Command.move(:sideways(:later))]
  var state = copy fresh, rng = random.new(seed)
  var models =
    fresh.plays.map(first => NightModel { steps: [Dealt { deal: 0, board: first.board }] })
  for _ in 0..60 {
    if rng.below(10) == 0 { state = reopened(state) }
    if rng.below(10) == 0 {
      state.obey(if state.index == 0 { :next_night } else { :previous_night })
    }

    command = commands[rng.below(commands.size)]
    state.obey(command)
    models[state.index].follow(command, state.current())
  }
}

test "a melody that hints found wins no star through a draft, even if its tray is dealt again" {
  var state = copy fresh
  for _ in 0..4 { state.obey(:move(:hint)) }
  helped = copy state.current().board
  expect helped.is_asleep()
  state.obey(:move(:keep_draft))
  loop {
    state.obey(:new_tray)
    state.obey(:move(:back_to_draft))
    expect not state.current().board.is_asleep() and state.current().lamp is :out
    if state.current().board.answer == helped.answer { break }
  }
}

test "coming back forgets the singing, the help, a hint's words and the clash picked by Tab" {
  var state = App.new(7, 4)
  for tile in [2, 3, 1, 3, 4, 6, 7] { state.obey(:move(:lay(Tile(tile)))) }
  traced = state.current().traced()
  state.obey(:move(:trace_next))
  expect state.current().traced() != traced and reopened(state).current().traced() == traced

  state.obey(:move(:hint))
  state.obey(:open_help)
  state.tick()
  back = reopened(state)
  expect state.current().notice is not none and back.current().notice is none
  expect back.time == 0 and not back.shows_help
}

test "a saved game is refused if its nights are too few, too many or out of order" {
  saved = fresh.saved()
  plays = each(copy saved.plays[..9], saved.plays + saved.plays, saved.plays.reversed())
  expect App.resume(Saved { ..saved, plays }) is none
}
