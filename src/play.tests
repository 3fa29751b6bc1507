import ./nights
import ./samples { round_of, sample_board, spelled, winning_moves }

fn after(moves: [Move]) -> Play {
  var played = Play.new(sample_board())
  for move in moves { played.make(move) }
  played
}

test "laying a tile or a rest moves the cursor on" {
  played = after([:lay(3), :rest, :lay(5)])
  expect spelled(played.board.round) == "3.5..." and played.cursor == 3
}

test "a tile that wasn't dealt is refused, with a notice that lasts for one move" {
  played = after([:lay(2)])
  expect played.board == sample_board() and played.cursor == 0
  expect played.notice == :no_such_tile(2)
  expect after([:lay(2), :down]).notice is none
}

test "erasing takes the tile under the cursor, or else the one before it" {
  expect spelled(after([:lay(3), :lay(5), :erase]).board.round) == "3....."
  expect spelled(after([:lay(3), :lay(5), :erase, :erase]).board.round) == "......"
  left = Move.sideways(:earlier)
  expect spelled(after([:lay(3), :lay(5), left, left, :erase]).board.round) == ".5...."
}

test "the arrows move the cursor on the first row, and a marker on the others" {
  expect after([:sideways(:earlier)]).cursor == 5
  slid = after([:up, :sideways(:later)])
  expect slid.board.round.delays == [0, 1, 3] and slid.cursor == 0
  expect after([:down, :lay(1)]).house == 0
}

test "no moves lose a tile, or take the cursor off the board" (moves: List<Move>) {
  played = after(moves)
  expect (played.board.tray + played.board.round.melody.filter_map(slot => slot)).sorted()
    == [1, 3, 3, 5, 5]
  expect played.cursor < 6 and played.house < 3
}

// The 1 clashes with the first 5 on the loop's first beat, and with the other 5 on its second.
const two_clashes: List<Move> = [:lay(1), :rest, :lay(3), :lay(3), :lay(5), :lay(5)]

test "stepping visits every clash in turn, and comes back to the first" (moves: List<Move>) {
  var played = after(two_clashes + moves), seen = List<Clash>()
  found = clashes.find(played.board.round)
  first = played.traced()
  for _ in found {
    seen.push(played.traced() else panic("there's a clash"))
    played.make(:trace_next)
  }

  expect found.all(clash => seen.has(clash)) and played.traced() == first
}

test "the traced clash follows the tile that was just laid, the cursor, or the selected house" {
  left = Move.sideways(:earlier)
  expect after(two_clashes).traced()?.beat == 1
  expect after(two_clashes + [left, left]).traced()?.beat == 0
  expect after(two_clashes + [left, left, :down]).traced()?.beat == 1
}

test "clearing returns every tile, and leaves the markers" {
  played = after(two_clashes + [:up, :sideways(:later), :clear])
  expect played.board.tray == [1, 3, 3, 5, 5] and played.board.round.delays == [0, 1, 3]
  expect played.cursor == 0 and played.house == 0
}

test "undo goes back through each change to the board, and stops at the deal" (moves: List<Move>) {
  var played = after([]), boards: List<Board> = [played.board]
  for move in moves.filter(move => move is not :undo) {
    played.make(move)
    boards.push(played.board)
  }

  boards.dedup()
  for earlier in boards.reversed() {
    expect played.board == earlier
    played.make(:undo)
  }

  expect played.board == sample_board()
}

test "undo puts the cursor back where the change was made" {
  expect after([:lay(1), :lay(3), :sideways(:later), :undo]).cursor == 1
  expect after([:up, :sideways(:later), :down, :undo]).house == 2
}

test "a hint helps its tray for good, whatever is undone or cleared" (moves: List<Move>) {
  expect not after(moves.filter(move => move is not :hint)).is_helped
  expect after([:hint, :undo, :clear]).is_helped and after([Move.hint] + moves).is_helped
}

test "asking for a hint while the street is asleep doesn't count" {
  expect not after(winning_moves(sample_board()) + [:hint]).is_helped
}

test "a new tray starts unhelped, and one that undo brings back is as helped as it was left" {
  (first, second) = (each(false, true), each(false, true))
  var played = after(if first { [:hint, :undo] } else { [] })
  played.swap_tray(Board.deal(round_of("1212", [(2, 0)])) else panic("it has no clash"))
  expect not played.is_helped
  played.make(if second { :hint } else { :lay(1) })
  played.make(:undo)
  expect played.is_helped == second
  played.make(:undo)
  expect played.board == sample_board() and played.is_helped == first
}

// A board for the first night's street.
fn cottages(answer: Str) -> Board {
  Board.deal(round_of(answer, [(2, 0)])) else panic("it has a clash")
}

fn resumes(saved: Saved) -> Bool { Play.resume(nights.all[0], saved) is not none }

test "a saved night is refused if it has a board that the night doesn't deal, even under undo" {
  expect resumes(Play.new(cottages("1212")).saved())

  var played = Play.new(each(sample_board(), cottages("121."), cottages("1111")))
  expect not resumes(played.saved())
  played.swap_tray(cottages("1212"))
  expect not resumes(played.saved())
}

test "a saved night is refused if its street sleeps and its lamp doesn't say so" {
  var played = Play.new(cottages("1212"))
  for move in winning_moves(played.board) { played.make(move) }
  expect resumes(played.saved())
  expect not resumes(Saved { ..played.saved(), lamp: each(Lamp.lit, Lamp.out) })
}
