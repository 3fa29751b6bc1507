import random
import ./samples { round_of, sample_board, spelled }

fn typed(edit board: Board, melody: Str) {
  for place, written in melody.bytes {
    if written == '.' { board.take_back(place) } else { board.lay(place, Tile(Int(written - '0'))) }
  }
}

test "a deal gives nothing away, and a round with a clash isn't dealt" {
  board = sample_board()
  expect board.tray == [1, 3, 3, 5, 5] and spelled(board.round) == "......"
  expect board.round.delays == [0, 1, 2]
  expect Board.deal(round_of("12", [(1, 0)])) is none
}

test "a tile that's replaced or taken back returns to the tray" {
  var board = sample_board()
  typed(edit board, "53")
  board.lay(0, 1)
  expect spelled(board.round) == "13...." and board.tray == [3, 5, 5]
  board.take_back(1)
  board.take_back(2)
  expect spelled(board.round) == "1....." and board.tray == [3, 3, 5, 5]
}

test "a tile that isn't in the tray is swapped from the right, or else from the start" {
  var board = sample_board()
  typed(edit board, "35135.")
  board.lay(2, 3)
  expect spelled(board.round) == "35315."
  board.lay(5, 5)
  expect spelled(board.round) == "3.3155"
}

test "any melody can be typed over any other" (seed: u32) {
  var board = sample_board(), rng = random.new(seed), written = copy "13355.".bytes
  for _ in 0..2 {
    rng.shuffle(edit written)
    typed(edit board, written.utf8_lossy())
    expect spelled(board.round) == written.utf8_lossy() and board.tray.is_empty()
  }
}

test "the street sleeps only when the tray is empty and nothing clashes" {
  var board = sample_board()
  expect not board.is_asleep()
  typed(edit board, "33....")
  expect clashes.find(board.round).is_empty() and not board.is_asleep()
  typed(edit board, "33515.")
  expect not board.is_asleep()
  board.slide(2, :later)
  expect board.is_asleep()
}

test "a marker hops over the others, and round the loop's end" {
  var board = sample_board()
  board.slide(1, :later)
  expect board.round.delays == [0, 3, 2]
  board.slide(2, :earlier)
  board.slide(2, :earlier)
  expect board.round.delays == [0, 3, 5]
  board.slide(2, :later)
  expect board.round.delays == [0, 3, 1]
}

test "a marker stays where it is if every beat is taken" {
  dealt = Board.deal(round_of("135", [(1, 0), (2, 0)])) else panic("it has no clash")
  var board = copy dealt
  board.slide(each(1, 2), each(Direction.all))
  expect board == dealt
}

fn board_of(round: Round, tray: [Tile], answer: Round) -> Board? {
  Board.from_stand_in(Parts { round, tray, answer })
}

test "a saved board is refused if it has no working arrangement, or other tiles than its answer" {
  (begun, answer) = (round_of("2...", [(1, 0)]), round_of("1212", [(2, 0)]))
  expect board_of(begun, [1, 1, 2], answer) is not none
  expect board_of(begun, [1, 1, 2], round_of("1212", [(1, 0)])) is none
  expect board_of(begun, [1, 1], answer) is none
  expect board_of(begun, [1, 1, 2, 2], answer) is none
  expect board_of(begun, [1, 2, 2], answer) is none
  expect board_of(begun, [2, 1, 1], answer) is none
  expect board_of(round_of("2...", [(1, 2)]), [1, 1, 2], answer) is none
  expect board_of(round_of("2....", [(1, 0)]), [1, 1, 2], answer) is none
}
