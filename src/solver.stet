// Finds melodies that work with a board's markers where they stand.
import ./board { Board }
import ./clashes
import ./harmony { Tile }
import ./round { Round }

// Fills the melody a place at a time, and backs out of dead ends.
type Search {
  wanted: List<Tile?>,
  draft: Round,
  // The tiles and rests that the draft has yet to use.
  unused: List<Tile?>,
  best: List<Tile?>? = none,
  // How many of the player's tiles `best` moves. It starts above any real count.
  fewest_moved: Int,
}

// Returns the working melody that moves the fewest of the tiles that are laid, or none if no melody
// works.
pub fn closest_melody(puzzle: Board) -> List<Tile?>? {
  var draft = copy puzzle.round
  for place in 0..draft.beats() { draft.write(place, none) }

  var search = Search {
    wanted: puzzle.round.melody,
    draft,
    // Sorted, so that equal tiles are side by side, and only one of them is tried.
    unused: puzzle.answer.melody.sorted_by(slot => slot else 0),
    fewest_moved: puzzle.round.beats() + 1,
  }

  search.fill_from(0, 0)
  search.best
}

fn Search.fill_from(edit self, place: Size, moved: Int) {
  if place == @draft.beats() {
    (@best, @fewest_moved) = (@draft.melody, moved)
    return
  }

  for index in 0..@unused.size {
    slot = @unused[index]
    is_repeat = index > 0 and @unused[index - 1] == slot
    cost = if @wanted[place] is none or @wanted[place] == slot { 0 } else { 1 }
    if is_repeat or moved + cost >= @fewest_moved { continue }
    if slot is some(tile) and not clashes.fits(@draft, place, tile) { continue }

    @unused.remove(index)
    @draft.write(place, slot)
    @fill_from(place + 1, moved + cost)
    @draft.write(place, none)
    @unused.insert(index, slot)
  }
}
