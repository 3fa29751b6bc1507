// Finds melodies that work with a board's markers where they stand.
import ./board { Board, uses }
import ./clashes { Voices, agrees_with_all, voices_of, works }
import ./harmony { Tile }
import ./round { Round }

part proofs/solver

pub type Melody = List<Tile?>

// It uses all the board's tiles, and has no clash with the markers where they stand.
pub spec fn solves(puzzle: Board, melody: [Tile?]) -> Bool {
  melody.size == puzzle.round.beats()
    and is_permutation(melody, puzzle.answer.melody)
    and works(voices_of(puzzle.round), melody)
}

// So the melodies that the search looks for are just those that would put the street to sleep.
pub proof fn asleep_if_solved(puzzle: Board) {
  claim puzzle.is_asleep() == solves(puzzle, puzzle.round.melody)

  clashes.harmonious_if_it_works(puzzle.round)
  same_tiles_leave_the_same_rests(puzzle.round.melody, puzzle.answer.melody)
}

pub spec fn must_slide(puzzle: Board) -> Bool {
  every melody: Melody { not solves(puzzle, melody) }
}

// How many of the tiles that are laid aren't in the same place in this melody.
pub spec fn tiles_moved(laid: [Tile?], melody: [Tile?]) -> Int {
  moved_before(laid, melody, laid.size)
}

// It works, and no melody that works moves fewer of the tiles that are laid.
pub spec fn is_closest(puzzle: Board, closest: [Tile?]) -> Bool {
  solves(puzzle, closest) and every melody: Melody {
    if solves(puzzle, melody) {
      tiles_moved(puzzle.round.melody, closest) <= tiles_moved(puzzle.round.melody, melody)
    }
  }
}

pub spec fn keeps(laid: [Tile?], melody: [Tile?]) -> Bool {
  melody.size == laid.size and every place, slot in laid { slot is none or melody[place] == slot }
}

spec fn is_moved(laid: [Tile?], melody: [Tile?], place: Int) -> Bool {
  laid.get(place) is some(some(_)) and melody.get(place) != laid.get(place)
}

spec fn moved_before(laid: [Tile?], melody: [Tile?], end: Int) -> Int {
  claim 0 <= result <= max(end, 0)

  if end <= 0 { return 0 }
  moved_before(laid, melody, end - 1) + Int(is_moved(laid, melody, end - 1))
}

// Fills the melody a place at a time, and backs out of dead ends.
type Search {
  wanted: List<Tile?>,
  // The round as far as it has been filled.
  partial: Round,
  // The tiles and rests that the partial round has yet to use.
  unused: List<Tile?>,
  best: List<Tile?>? = none,
  // How many of the player's tiles `best` moves. It starts above any real count.
  fewest_moved: Int,
}

// Returns the working melody that moves the fewest of the tiles that are laid, or none if no melody
// works.
pub fn closest_melody(puzzle: Board) -> Melody? {
  claim (result is none) == must_slide(puzzle)
  claim if result is some(closest) { is_closest(puzzle, closest) }

  var partial = copy puzzle.round
  for place in 0..partial.beats() { partial.write(place, none) }

  var search = Search {
    wanted: puzzle.round.melody,
    partial,
    // Sorted, so that equal tiles are side by side, and only one of them is tried.
    unused: puzzle.answer.melody.sorted_by(slot => slot else 0),
    fewest_moved: puzzle.round.beats() + 1,
  }

  prove every melody: Melody { search.leads_to(0, melody) == solves(puzzle, melody) }

  search.fill_from(0, 0)
  search.best
}

fn Search.fill_from(edit self, place: Size, moved: Int) {
  proved require @is_at(place, moved), moved < @fewest_moved
  claim @only_improves_on(old self, place)

  // No better melody is missed.
  claim every melody: Melody {
    if (old self).leads_to(place, melody) { @fewest_moved <= tiles_moved(@wanted, melody) }
  }

  spec start = self
  if place == @partial.beats() {
    (@best, @fewest_moved) = (@partial.melody, moved)
    return
  }

  proof next_slot_is_tried(start, place, moved)
  for index in 0..@unused.size {
    invariant @only_improves_on(start, place)
    invariant every melody: Melody {
      if start.leads_to(place, melody) and start.unused[..index].has(melody[place]) {
        @fewest_moved <= tiles_moved(@wanted, melody)
      }
    }

    slot = @unused[index]
    is_repeat = index > 0 and @unused[index - 1] == slot
    cost = if @wanted[place] is none or @wanted[place] == slot { 0 } else { 1 }
    if is_repeat or moved + cost >= @fewest_moved { continue }
    if slot is some(tile) and not clashes.fits(@partial, place, tile) { continue }

    @unused.remove(index)
    @partial.write(place, slot)
    proof step_narrows(start, self, place, moved, index)
    @fill_from(place + 1, moved + cost)
    @partial.write(place, none)
    @unused.insert(index, slot)
  }
}
