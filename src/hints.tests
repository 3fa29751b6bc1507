import random
import ./clashes
import ./dealer
import ./nights
import ./play { Move, Play }
import ./samples { round_of, sample_board, spelled }

// Follows hints until there are no more, and returns them.
fn follow_all(edit puzzle: Board) -> List<Hint> {
  var followed = List<Hint>()
  while next(puzzle) is some(hint) {
    hint.follow(edit puzzle)
    followed.push(hint)
    expect followed.size < puzzle.round.houses() + 2 * puzzle.round.beats()
  }

  followed
}

test "a marker is moved only if no melody works without that" {
  stuck = Board.deal(round_of("1212", [(2, 0)])) else panic("it has no clash")
  expect next(stuck) == :start_on(1, 2)

  // These markers aren't the answer's, but they can be made to work.
  var puzzle = sample_board()
  expect puzzle.round.delays != puzzle.answer.delays
  expect follow_all(edit puzzle).all(hint => hint is :lay(_, _)) and puzzle.is_asleep()
}

test "a good start is kept, even if it isn't the answer's" {
  var puzzle = sample_board()
  puzzle.start_on(2, 3)
  puzzle.lay(0, 5)
  puzzle.lay(1, 1)
  expect follow_all(edit puzzle).size == 3 and spelled(puzzle.round).starts_with("51")
}

test "a tile that clashes with nothing yet is taken back if it leads nowhere" {
  var puzzle = sample_board()
  puzzle.start_on(2, 3)
  puzzle.lay(0, 1)
  puzzle.lay(1, 3)
  puzzle.lay(2, 3)
  expect clashes.find(puzzle.round).is_empty()
  expect follow_all(edit puzzle).count(hint => hint is :take_back(_, _)) == 1
}

test "a melody that's one slide from sleep isn't torn up to suit the answer's markers" {
  var puzzle = Board.deal(round_of("121436", [(4, 2)])) else panic("it has no clash")
  for place, tile in [1, 2, 1, 6, 3, 4] { puzzle.lay(place, Tile(tile)) }
  expect follow_all(edit puzzle) == [:start_on(1, 2)]
  expect spelled(puzzle.round) == "121634" and puzzle.is_asleep()
}

test "a tile is taken back to suit the markers, if some melody works where they stand" {
  var puzzle = Board.deal(round_of("121436", [(4, 2)])) else panic("it has no clash")
  for place, slot in copy puzzle.answer.melody { puzzle.lay(place, slot else panic("it's full")) }
  puzzle.start_on(1, 2)
  expect next(puzzle) is some(:take_back(_, _))

  // So the hint can't say that the tiles alone were at fault.
  puzzle.start_on(1, 4)
  expect puzzle.is_asleep()
}

fn expect_rescue(index: nights.Index, seed: u32, moves: [Move]) {
  var rng = random.new(seed), played = Play.new(dealer.deal(nights.all[index], edit rng))
  for move in moves { played.make(move) }

  var puzzle = copy played.board
  followed = follow_all(edit puzzle)
  expect puzzle.is_asleep()

  // For the markers that they end with, no melody would have moved fewer tiles.
  var muddle = copy played.board
  for house in 1..muddle.round.houses() { muddle.start_on(house, puzzle.round.delays[house]) }
  closest = solver.closest_melody(muddle) else panic("the street fell asleep with these markers")
  var moved = 0
  for place, slot in muddle.round.melody {
    if slot is not none and closest[place] != slot { moved += 1 }
  }

  expect followed.count(hint => hint is :take_back(_, _)) == moved
}

type ShortNight = Size where it < 7

test "hints lead from any muddle to sleep" (index: ShortNight, seed: u32, moves: List<Move>) {
  expect_rescue(index, seed, moves)
}

test "hints lead to sleep on the longest streets" {
  expect_rescue(each(7, 8, 9), 1, [:lay(1), :lay(2), :lay(3), :lay(4), :lay(5), :lay(6), :lay(7)])
}
