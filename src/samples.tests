// Rounds that are written out by hand, for the tests of several modules.
import ./board { Board }
import ./harmony { Lift, Tile }
import ./play { Move, Play }
import ./round { Round }

// Builds a round on the cradle chart. `melody` is as in "13.5", where a dot is a rest, and each
// neighbor is a delay and a lift.
pub fn round_of(melody: Str, neighbors: [(Size, Lift)]) -> Round {
  var lifts: List<Lift> = [0]
  for (_, lift) in neighbors { lifts.push(lift) }

  var built = Round.silent(:cradle, melody.size, lifts)
  for index, (delay, _) in neighbors { built.start_on(index + 1, delay) }
  for place, written in melody.bytes {
    if written != '.' { built.write(place, Tile(Int(written - '0'))) }
  }

  built
}

// The melody as `round_of` takes it.
pub fn spelled(sung: Round) -> Text {
  sung.melody.map(slot => if slot is some(tile) { "{tile}" } else { "." }).join("")
}

// The tray is 1 3 3 5 5, for six beats and three houses.
pub fn sample_board() -> Board {
  Board.deal(round_of("35135.", [(1, 0), (3, 2)])) else panic("the sample has a clash")
}

// The moves that play a fresh board's answer. They fail to if some marker can't be slid into place.
pub fn winning_moves(fresh: Board) -> List<Move> {
  var trial = Play.new(fresh), moves = List<Move>()
  for slot in fresh.answer.melody {
    moves.push(if slot is some(tile) { :lay(tile) } else { :rest })
  }

  // A marker that's in the way is slid on first, which may take a few trips down the street.
  houses = fresh.round.houses()
  for turn in 1..=houses * houses {
    house = turn % houses
    trial.make(:down)
    moves.push(:down)
    for _ in 0..fresh.round.beats() {
      if trial.board.round.delays[house] == fresh.answer.delays[house] { break }
      trial.make(:sideways(:later))
      moves.push(:sideways(:later))
    }
  }

  moves
}
