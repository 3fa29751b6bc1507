import random
import ./clashes
import ./dealer
import ./nights
import ./play { Move, Play }
import ./samples { round_of, sample_board, spelled }

// Follows hints until there are no more, and returns them.
fn follow_all(edit puzzle: Board) -> List<Hint> {
  var followed = List<Hint>()
  while next(puzzle) is some(hint) {
    hint.follow(edit puzzle)
    followed.push(hint)
    expect followed.size < puzzle.round.houses() + 2 * puzzle.round.beats()
  }

  followed
}

test "a marker is moved only if no melody works without that" {
  stuck = Board.deal(round_of("1212", [(2, 0)])) else panic("it has no clash")
  expect next(stuck) == :unblock_melody(1, 2, none)

  // These markers aren't the answer's, but they can be made to work.
  var puzzle = sample_board()
  expect puzzle.round.delays != puzzle.answer.delays
  expect follow_all(edit puzzle).all(hint => hint is :lay(_, _)) and puzzle.is_asleep()
}

test "a good start is kept, even if it isn't the answer's" {
  var puzzle = sample_board()
  puzzle.start_on(2, 3)
  puzzle.lay(0, 5)
  puzzle.lay(1, 1)
  expect follow_all(edit puzzle).size == 3 and spelled(puzzle.round).starts_with("51")
}

test "tiles that clash with nothing yet, but lead nowhere, are saved by a slide" {
  var puzzle = sample_board()
  puzzle.start_on(2, 3)
  puzzle.lay(0, 1)
  puzzle.lay(1, 3)
  puzzle.lay(2, 3)
  expect clashes.find(puzzle.round).is_empty()
  expect follow_all(edit puzzle) == [:rescue_tiles(1, 4), :lay(4, 5), :lay(5, 5)]
}

test "a tile that clashes with nothing yet is taken back if it leads nowhere after any slide" {
  var puzzle = Board.deal(round_of("121436", [(4, 2)])) else panic("it has no clash")
  puzzle.start_on(1, 4)
  for place, tile in [1, 2, 4] { puzzle.lay(place, Tile(tile)) }
  expect clashes.find(puzzle.round).is_empty()
  expect follow_all(edit puzzle).count(hint => hint is :take_back(_, _)) == 1
}

test "a melody that's one slide from sleep isn't torn up to suit the answer's markers" {
  var puzzle = Board.deal(round_of("121436", [(4, 2)])) else panic("it has no clash")
  for place, tile in [1, 2, 1, 6, 3, 4] { puzzle.lay(place, Tile(tile)) }
  expect follow_all(edit puzzle) == [:unblock_melody(1, 2, none)]
  expect spelled(puzzle.round) == "121634" and puzzle.is_asleep()
}

test "a slide saves the tiles even if another melody works where the markers stand" {
  var puzzle = Board.deal(round_of("121436", [(4, 2)])) else panic("it has no clash")
  for place, slot in copy puzzle.answer.melody { puzzle.lay(place, slot else panic("it's full")) }
  puzzle.start_on(1, 2)
  expect solver.closest_melody(puzzle) is not none
  expect follow_all(edit puzzle) == [:rescue_tiles(1, 4)] and puzzle.is_asleep()
}

test "once a tile is taken back, a slide can save the others" {
  var puzzle = Board.deal(round_of("121436", [(4, 2)])) else panic("it has no clash")
  puzzle.start_on(1, 4)
  puzzle.lay(0, 4)
  for place, tile in [1, 2, 1, 6] { puzzle.lay(2 + place, Tile(tile)) }
  expect tiles_to_go(puzzle) == 2
  expect follow_all(edit puzzle) == [:take_back(0, 4), :rescue_tiles(1, 2), :lay(0, 3), :lay(1, 4)]
}

// How many of the laid tiles would have to go, with the markers where they stand.
fn tiles_to_go(puzzle: Board) -> Int {
  closest = solver.closest_melody(puzzle) else panic("no melody works with these markers")
  var moved = 0
  for place, slot in puzzle.round.melody {
    if slot is not none and closest[place] != slot { moved += 1 }
  }

  moved
}

fn expect_hints_reach_sleep(index: nights.Index, seed: u32, moves: [Move]) {
  var rng = random.new(seed), played = Play.new(dealer.deal(nights.all[index], edit rng))
  for move in moves { played.make(move) }

  var puzzle = copy played.board
  followed = follow_all(edit puzzle)
  expect puzzle.is_asleep()

  first = followed.find_where(hint => hint is :take_back(_, _)) else return
  var at_first = copy played
  for _ in 0..first { at_first.make(:hint) }

  // They take back just the tiles that had to go by then, or fewer if a later slide saves the rest.
  taken = followed.count(hint => hint is :take_back(_, _))
  if puzzle.round.delays == at_first.board.round.delays {
    expect taken == tiles_to_go(at_first.board)
  } else {
    expect taken < tiles_to_go(at_first.board)
  }
}

type ShortNight = Size where it < 7

test "hints lead from any muddle to sleep" (index: ShortNight, seed: u32, moves: List<Move>) {
  expect_hints_reach_sleep(index, seed, moves)
}

test "hints lead to sleep on the longest streets" {
  moves: List<Move> = [:lay(1), :lay(2), :lay(3), :lay(4), :lay(5), :lay(6), :lay(7)]
  expect_hints_reach_sleep(each(7, 8, 9), 1, moves)
}
