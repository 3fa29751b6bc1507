// Suggests one step toward sleep. It builds on what the player has laid, and turns to the answer
// that the tray was made from only for markers, when no one slide saves those tiles.
import ./board { Board, is_same_puzzle }
import ./clashes { Voices, voices_of, works }
import ./harmony { Tile }
import ./round { Round }
import ./solver { Melody, keeps, must_slide, solves }

// A house whose marker was in the way of another, and the beat on which it joins instead.
pub data Displaced { house: Size, beat: Size }

// The first two both move a marker, and may make the very same move. They differ in their reason.
pub type Hint =
  // No melody works with the markers where they are.
  | unblock_melody(house: Size, beat: Size, displaced: Displaced?)
  // Some melody works with the markers where they are, but the tiles that are laid need this slide.
  | rescue_tiles(house: Size, beat: Size)
  // The tiles that are laid can't all stay, with the markers where they are or after one slide.
  | take_back(place: Size, tile: Tile)
  | lay(place: Size, tile: Tile)

// This melody puts the street to sleep, and moves no marker and no tile that's laid.
spec fn finishes(puzzle: Board, melody: Melody) -> Bool {
  solves(puzzle, melody) and keeps(puzzle.round.melody, melody)
}

// Sliding this marker to this free beat lets the melody be finished with every tile that's laid.
spec fn is_rescue(puzzle: Board, house: Int, beat: Int) -> Bool {
  sung = puzzle.round
  0 < house < sung.houses()
    and 0 < beat < sung.beats()
    and not sung.delays.has(beat)
    and any melody: Melody {
      is_permutation(melody, puzzle.answer.melody)
        and keeps(sung.melody, melody)
        and works(
          Voices { ..voices_of(sung), delays: sung.delays.with_item_at(house, beat) },
          melody,
        )
    }
}

spec fn has_rescue(puzzle: Board) -> Bool {
  any house: Size {
    any beat: Size { is_rescue(puzzle, house, beat) }
  }
}

// No house nearer the top has a rescue, and this house has none on an earlier beat.
spec fn has_no_rescue_before(puzzle: Board, house: Int, beat: Int) -> Bool {
  every earlier_house: Size {
    every earlier_beat: Size {
      if (earlier_house, earlier_beat) < (house, beat) {
        not is_rescue(puzzle, earlier_house, earlier_beat)
      }
    }
  }
}

pub fn next(puzzle: Board) -> Hint? {
  claim (result is none) == puzzle.is_asleep()
  claim if result is some(hint) { hint.suits(puzzle) }

  // A marker moves only if the tiles can't all stay without that.
  claim if result is some(:unblock_melody(house, beat, _) | :rescue_tiles(house, beat)) {
    0 < house < puzzle.round.houses()
      and 0 < beat < puzzle.round.beats()
      and puzzle.round.delays[house] != beat
      and every melody: Melody { not finishes(puzzle, melody) }
  }

  // If one slide can save all that the player has laid, the hint makes the first such slide.
  claim if result is some(:unblock_melody(house, beat, _) | :rescue_tiles(house, beat))
      and has_rescue(puzzle) {
    is_rescue(puzzle, house, beat) and has_no_rescue_before(puzzle, house, beat)
  }

  // The reason that's given for moving a marker is true.
  claim (result is some(:unblock_melody(_, _, _))) == must_slide(puzzle)
  claim if result is some(:rescue_tiles(house, beat)) { is_rescue(puzzle, house, beat) }

  claim if result is some(:take_back(place, tile)) {
    place < puzzle.round.beats()
      and puzzle.round.melody[place] == tile
      and every melody: Melody { not finishes(puzzle, melody) }
  }

  // Good work is never taken apart when one slide would save it.
  claim if result is some(:take_back(_, _)) { not has_rescue(puzzle) }

  // The tile that's taken back is one that a closest working melody moves.
  claim if result is some(:take_back(place, tile)) {
    any melody: Melody { solver.is_closest(puzzle, melody) and melody[place] != tile }
  }

  claim if result is some(:lay(place, tile)) {
    place < puzzle.round.beats()
      and puzzle.round.melody[place] is none
      and puzzle.tray.has(tile)
      and any melody: Melody { finishes(puzzle, melody) and melody[place] == tile }
  }

  proof solver.asleep_if_solved(puzzle)
  proof solver.kept_if_none_moved(puzzle.round.melody)

  goal = solver.closest_melody(puzzle) else return marker_hint(puzzle)
  for place, slot in puzzle.round.melody {
    if slot is some(tile) and goal[place] != tile {
      if first_rescue(puzzle) is some((house, beat)) { return :rescue_tiles(house, beat) }
      return :take_back(place, tile)
    }
  }

  for place, slot in goal {
    if slot is some(tile) and puzzle.round.melody[place] is none {
      proof solver.the_rest_is_in_the_tray(puzzle, goal, place, tile)
      return :lay(place, tile)
    }
  }

  none
}

// Prefers a slide that saves the player's tiles. Failing that, it steps toward the answer's
// markers.
fn marker_hint(puzzle: Board) -> Hint {
  if first_rescue(puzzle) is some((house, beat)) { return :unblock_melody(house, beat, none) }

  for house, beat in puzzle.answer.delays {
    from = puzzle.round.delays[house]
    if from == beat { continue }
    displaced = puzzle.round.delays.find(beat).map(other => Displaced { house: other, beat: from })
    return :unblock_melody(house, beat, displaced)
  }

  panic("the answer's melody works with the answer's markers")
}

fn first_rescue(puzzle: Board) -> (Size, Size)? {
  claim (result is not none) == has_rescue(puzzle)
  claim if result is some((house, beat)) {
    is_rescue(puzzle, house, beat) and has_no_rescue_before(puzzle, house, beat)
  }

  for house in 1..puzzle.round.houses() {
    for beat in 1..puzzle.round.beats() {
      if slide_rescues(puzzle, house, beat) { return (house, beat) }
    }
  }

  none
}

fn slide_rescues(puzzle: Board, house: Size, beat: Size) -> Bool {
  require 0 < house < puzzle.round.houses(), 0 < beat < puzzle.round.beats()
  claim result == is_rescue(puzzle, house, beat)

  if puzzle.round.delays.has(beat) { return false }

  var tried = copy puzzle
  tried.start_on(house, beat)
  can_finish(tried)
}

fn can_finish(puzzle: Board) -> Bool {
  claim result == any melody: Melody { finishes(puzzle, melody) }

  proof solver.kept_if_none_moved(puzzle.round.melody)
  proof clashes.harmonious_if_it_works(puzzle.round)

  // Tiles that already clash can't all stay, which saves most of the searches.
  if not clashes.find(puzzle.round).is_empty() { return false }

  goal = solver.closest_melody(puzzle) else return false
  for place, slot in puzzle.round.melody {
    if slot is not none and goal[place] != slot { return false }
  }

  true
}

// The board has changed as the player is told that it did, and in no other way.
pub spec fn Hint.leads(self, before: Round, after: Round) -> Bool {
  match self {
    :unblock_melody(house, beat, some(other)) => house < before.houses()
      and before.delays.get(other.house) == beat
      and after.delays
        == before.delays.with_item_at(house, beat).with_item_at(other.house, other.beat)
      and after.melody == before.melody
    :unblock_melody(house, beat, none) | :rescue_tiles(house, beat) => house < before.houses()
      and after.delays == before.delays.with_item_at(house, beat)
      and after.melody == before.melody
    :take_back(place, _) => place < before.beats()
      and after.melody == before.melody.with_item_at(place, none)
      and after.delays == before.delays
    :lay(place, tile) => place < before.beats()
      and after.melody == before.melody.with_item_at(place, tile)
      and after.delays == before.delays
  }
}

// A marker's new beat is free unless the hint says who is on it, and a tile to lay is in the tray.
pub spec fn Hint.suits(self, puzzle: Board) -> Bool {
  delays = puzzle.round.delays
  match self {
    :unblock_melody(house, beat, some(other)) =>
      delays.get(other.house) == beat and delays.get(house) == other.beat
    :unblock_melody(_, beat, none) | :rescue_tiles(_, beat) => not delays.has(beat)
    :take_back(_, _) => true
    :lay(_, tile) => puzzle.tray.has(tile)
  }
}

pub fn Hint.follow(self, edit puzzle: Board) {
  proved require @suits(puzzle)
  claim is_same_puzzle(old puzzle, puzzle)
  claim @leads(old puzzle.round, puzzle.round)

  match self {
    :unblock_melody(house, beat, _) | :rescue_tiles(house, beat) => puzzle.start_on(house, beat)
    :take_back(place, _) => puzzle.take_back(place)
    // allow(slow-guard): checking that the tile was dealt looks at a dozen tiles.
    :lay(place, tile) => puzzle.lay(place, tile)
  }
}
