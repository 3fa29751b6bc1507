import random
import ./dealer
import ./nights

// Every order of these slots, some more than once.
fn orders(slots: [Tile?]) -> List<List<Tile?>> {
  if slots.is_empty() { return [[]] }

  var all = List<List<Tile?>>()
  for index, first in slots {
    for rest in orders(slots[..index] + slots[index + 1..]) { all.push([first] + rest) }
  }

  all
}

fn is_clash_free(puzzle: Board, melody: [Tile?]) -> Bool {
  var tried = copy puzzle.round
  for place, slot in melody { tried.write(place, slot) }
  clashes.find(tried).is_empty()
}

fn moved(puzzle: Board, melody: [Tile?]) -> Int {
  var count = 0
  for place, slot in puzzle.round.melody {
    if slot is not none and melody[place] != slot { count += 1 }
  }

  count
}

test "the search agrees with trying every order" (seed: u32) {
  var rng = random.new(seed), puzzle = dealer.deal(nights.all[rng.below(4)], edit rng)
  beats = puzzle.round.beats()
  for house in 1..puzzle.round.houses() { puzzle.start_on(house, 1 + rng.below(beats - 1)) }
  for tile in copy puzzle.tray { puzzle.lay(rng.below(beats), tile) }

  working = orders(puzzle.answer.melody).filter(melody => is_clash_free(puzzle, melody))
  found = closest_melody(puzzle)
  expect found.map(melody => moved(puzzle, melody))
    == working.map(melody => moved(puzzle, melody)).min()
  if found is some(melody) { expect working.has(melody) }
}
