import ./harmony { Tile }
import ./samples { sample_board }

fn laid(melody: [Tile]) -> Board {
  var puzzle = sample_board()
  for place, tile in melody { puzzle.lay(place, tile) }
  puzzle
}

fn moods(puzzle: Board, time: Size) -> List<Mood> {
  List.filled_by(3, house => mood_of(puzzle, house, time))
}

test "the houses join one by one" {
  puzzle = laid([3, 5, 3])
  expect moods(puzzle, 0) == [:singing(3), :listening, :listening]
  expect moods(puzzle, 1) == [:singing(5), :singing(3), :listening]
  expect moods(puzzle, 2) == [:singing(3), :singing(5), :singing(5)]
}

test "a clash across the loop's end is first heard on the second time round" {
  puzzle = laid([1, 3, 3, 5, 5])
  expect moods(puzzle, 0) == [:singing(1), :listening, :listening]
  expect moods(puzzle, 6) == [:wincing(1), :listening, :wincing(7)]
}

test "no light goes out on an unfinished round" (time: u16) {
  for puzzle in [laid([3, 5, 3]), laid([1, 3, 3, 5, 5])] {
    expect not moods(puzzle, time).has(:asleep) and beat_at(puzzle, time) == Int(time) % 6
  }
}

test "a working round is sung through, and the lights go out in turn" {
  var puzzle = laid([3, 5, 1, 3, 5])
  puzzle.start_on(2, 3)
  expect [5, 6, 7, 8, 9].map(time => moods(puzzle, time).count(mood => mood is :asleep))
    == [0, 1, 2, 2, 3]
  expect beat_at(puzzle, 8) == 2 and beat_at(puzzle, 9) is none
}
