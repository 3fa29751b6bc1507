// Makes puzzles backward: it composes a round that works, and then tips its tiles into the tray.
// Nothing here has to be trusted, since `Board.deal` refuses a round that has a clash.
import random { Rng }
import ./board { Board, has_same_tiles }
import ./clashes
import ./difficulty
import ./harmony { Tile, every_tile }
import ./nights { Night }
import ./round { Round }
import ./solver

// A tray of nearly all one number would be dull.
const max_copies = 2

// It's this night's street, and its markers have to move exactly if the night says so.
pub spec fn is_dealt_for(night: Night, dealt: Board) -> Bool {
  dealt.round.chart == night.chart
    and dealt.round.lifts == night.lifts
    and dealt.round.beats() == night.beats
    and solver.must_slide(dealt) == night.needs_sliding
}

// Whether a board that was saved has this night's street, and a tray such as the night deals.
pub fn belongs_to(night: Night, saved: Board) -> Bool {
  saved.round.chart == night.chart
    and saved.round.lifts == night.lifts
    and saved.round.beats() == night.beats
    and saved.answer.melody.count(slot => slot is not none) == night.tiles
    and every_tile.all(tile => saved.count_of(tile) <= max_copies)
}

// Keeps composing until a tray is as hard as the night asks for.
pub fn deal(night: Night, edit rng: Rng) -> Board {
  claim is_dealt_for(night, result)

  (least, most) = night.effort
  loop {
    answer = compose(night, edit rng) else continue
    var dealt = Board.deal(answer) else panic("a composed round has no clash")
    if night.needs_sliding { scatter_markers(edit dealt, edit rng) }

    effort = difficulty.effort(dealt, most, edit rng) else continue
    if effort < least { continue }
    if (solver.closest_melody(dealt) is none) != night.needs_sliding { continue }
    return dealt
  }
}

// A short night has few enough trays that chance alone would often repeat one.
pub fn deal_another(night: Night, last: Board, edit rng: Rng) -> Board {
  claim is_dealt_for(night, result) and not has_same_tiles(last, result)

  loop {
    dealt = deal(night, edit rng)
    if every_tile.any(tile => dealt.count_of(tile) != last.count_of(tile)) { return dealt }
  }
}

fn scatter_markers(edit dealt: Board, edit rng: Rng) {
  for house in 1..dealt.round.houses() {
    dealt.start_on(house, 1 + rng.below(dealt.round.beats() - 1))
  }
}

// Fills beats in a random order, each with a tile that fits. Returns none at a dead end.
fn compose(night: Night, edit rng: Rng) -> Round? {
  var partial = Round.silent(night.chart, night.beats, night.lifts)
  for house in 1..partial.houses() { partial.start_on(house, 1 + rng.below(night.beats - 1)) }

  var places: List<Size> = List.filled_by(night.beats, place => place), placed = 0
  rng.shuffle(edit places)
  for place in places {
    fitting =
      every_tile.filter(tile => has_room_for(partial, tile) and clashes.fits(partial, place, tile))
    chosen = rng.choice(fitting) else continue
    partial.write(place, chosen)
    placed += 1
    if placed == night.tiles { return partial }
  }

  none
}

fn has_room_for(partial: Round, tile: Tile) -> Bool {
  partial.melody.count(slot => slot == tile) < max_copies
}
