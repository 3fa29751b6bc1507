// Suggests one step toward sleep. It builds on what the player has laid, and doesn't insist on the
// answer that the tray was made from.
import ./board { Board, is_same_puzzle }
import ./harmony { Tile }
import ./solver

pub type Hint =
  // No melody works with the markers where they are.
  | start_on(house: Size, beat: Size)
  // The tiles that are laid can't all stay.
  | take_back(place: Size, tile: Tile)
  | lay(place: Size, tile: Tile)

// Returns none if the street is asleep.
pub fn next(puzzle: Board) -> Hint? {
  goal = solver.closest_melody(puzzle) else return marker_hint(puzzle)
  for place, slot in puzzle.round.melody {
    if slot is some(tile) and goal[place] != tile { return :take_back(place, tile) }
  }

  for place, slot in goal {
    if slot is some(tile) and puzzle.round.melody[place] is none { return :lay(place, tile) }
  }

  none
}

fn marker_hint(puzzle: Board) -> Hint {
  for house, beat in puzzle.answer.delays {
    if puzzle.round.delays[house] != beat { return :start_on(house, beat) }
  }

  panic("the answer's melody works with the answer's markers")
}

pub fn Hint.follow(self, edit puzzle: Board) {
  claim is_same_puzzle(old puzzle, puzzle)

  // It does what the player is told that it did.
  claim match self {
    :start_on(house, beat) => puzzle.round.delays[house] == beat
    :take_back(place, _) => puzzle.round.melody[place] is none
    :lay(place, tile) => puzzle.round.melody[place] == tile
  }

  match self {
    :start_on(house, beat) => puzzle.start_on(house, beat)
    :take_back(place, _) => puzzle.take_back(place)
    // allow(slow-guard): checking that the tile was dealt looks at a dozen tiles.
    :lay(place, tile) => puzzle.lay(place, tile)
  }
}
