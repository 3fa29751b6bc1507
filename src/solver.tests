import random
import ./dealer
import ./harmony { Chart, Lift }
import ./nights

// Every order of these slots, some more than once.
fn orders(slots: [Tile?]) -> List<List<Tile?>> {
  if slots.is_empty() { return [[]] }

  var all = List<List<Tile?>>()
  for index, first in slots {
    for rest in orders(slots[..index] + slots[index + 1..]) { all.push([first] + rest) }
  }

  all
}

fn is_clash_free(puzzle: Board, melody: [Tile?]) -> Bool {
  var tried = copy puzzle.round
  for place, slot in melody { tried.write(place, slot) }
  clashes.find(tried).is_empty()
}

fn moved(puzzle: Board, melody: [Tile?]) -> Int {
  var count = 0
  for place, slot in puzzle.round.melody {
    if slot is not none and melody[place] != slot { count += 1 }
  }

  count
}

fn muddle(edit puzzle: Board, edit rng: random.Rng) {
  beats = puzzle.round.beats()
  for house in 1..puzzle.round.houses() { puzzle.start_on(house, 1 + rng.below(beats - 1)) }
  for tile in copy puzzle.tray { puzzle.lay(rng.below(beats), tile) }
}

fn expect_closest(puzzle: Board, working: [Melody]) {
  found = closest_melody(puzzle)
  expect found.map(melody => moved(puzzle, melody))
    == working.map(melody => moved(puzzle, melody)).min()
  if found is some(melody) { expect working.has(melody) }
}

fn expect_closest_of_every_order(puzzle: Board) {
  expect_closest(puzzle, orders(puzzle.answer.melody).filter(each => is_clash_free(puzzle, each)))
}

test "the search agrees with trying every order" (seed: u32) {
  var rng = random.new(seed), puzzle = dealer.deal(nights.all[rng.below(4)], edit rng)
  muddle(edit puzzle, edit rng)
  expect_closest_of_every_order(puzzle)
}

test "it agrees with four houses too, on every chart" (chart: Chart, lifts: [Lift; 3], seed: u32) {
  var rng = random.new(seed), answer = Round.silent(chart, 6, [0, lifts[0], lifts[1], lifts[2]])
  for house in 1..4 { answer.start_on(house, 1 + rng.below(5)) }
  for _ in 0..20 {
    var tried = copy answer
    tried.write(rng.below(6), Tile(1 + rng.below(7)))
    if clashes.find(tried).is_empty() { answer = tried }
  }

  var puzzle = Board.deal(answer) else panic("it has no clash")
  muddle(edit puzzle, edit rng)
  expect_closest_of_every_order(puzzle)
}

// The last nights have millions of orders, so this drops each as soon as its start has a clash.
fn working_orders(puzzle: Board, start: [Tile?]) -> List<Melody> {
  if not is_clash_free(puzzle, start) { return [] }
  if start.size == puzzle.round.beats() { return [start] }

  slots = puzzle.answer.melody
  Set.of(slots)
    .keys()
    .filter(next => start.count(slot => slot == next) < slots.count(slot => slot == next))
    .flat_map(next => working_orders(puzzle, start + [next]))
}

test "it agrees on every night, with the markers as they're dealt and as the answer has them" {
  set_time_limit(120s)
  night = nights.all[each(0..10)]
  var rng = random.new(1), puzzle = dealer.deal(night, edit rng)
  as_dealt = working_orders(puzzle, [])
  expect_closest(puzzle, as_dealt)
  if night.needs_sliding { expect as_dealt.is_empty() }

  for house in 1..puzzle.round.houses() { puzzle.start_on(house, puzzle.answer.delays[house]) }
  working = working_orders(puzzle, [])
  expect working.has(puzzle.answer.melody)
  for tile in copy puzzle.tray { puzzle.lay(rng.below(night.beats), tile) }
  expect_closest(puzzle, working)
}
