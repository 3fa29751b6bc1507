// One puzzle in play: the player's round, and the tiles that are still in the tray.
import ./clashes { is_harmonious }
import ./harmony { Tile, every_tile }
import ./round { Round, with_marker_on }

pub type Board {
  pub readonly round: Round,
  pub readonly tray: List<Tile>,
  // One working arrangement. There are usually others, and any of them wins.
  pub readonly answer: Round,
}
  // The answer has no clash, and it's for this very street.
  claim is_harmonious(@answer)
  claim @answer.chart == @round.chart and @answer.lifts == @round.lifts
  claim @answer.beats() == @round.beats()
  // The answer uses exactly the tiles that the player has, whatever moves have been made.
  claim every tile: Tile {
    @tray.count(each => each == tile) + uses(@round.melody, tile) == uses(@answer.melody, tile)
  }
  claim @tray.is_sorted()
  claim every method { is_same_puzzle(old self, self) }

pub spec fn uses(melody: [Tile?], tile: Tile) -> Int { melody.count(slot => slot == tile) }

// How many of this tile the player has, in the tray and the melody together.
spec fn Board.held(self, tile: Tile) -> Int {
  @tray.count(each => each == tile) + uses(@round.melody, tile)
}

pub spec fn has_same_tiles(one: Board, other: Board) -> Bool {
  every tile: Tile { other.held(tile) == one.held(tile) }
}

// No tile has been lost or made, and the same arrangement still works.
pub spec fn is_same_puzzle(before: Board, after: Board) -> Bool {
  after.answer == before.answer and has_same_tiles(before, after)
}

// Makes a puzzle by tipping a working round's tiles into the tray. Returns none if it has a clash.
pub fn Board.deal(answer: Round) -> Board? {
  claim (result is not none) == is_harmonious(answer)
  claim if result is some(dealt) {
    dealt.answer == answer and every slot in dealt.round.melody { slot is none }
  }

  if not clashes.find(answer).is_empty() { return none }

  var tray = List<Tile>()
  for place, slot in answer.melody {
    invariant every tile: Tile {
      tray.count(each => each == tile) == uses(answer.melody[..place], tile)
    }

    if slot is some(tile) { tray.push(tile) }
  }

  tray.sort()
  Board { round: Round.silent(answer.chart, answer.beats(), answer.lifts), tray, answer }
}

pub data Parts { round: Round, tray: List<Tile>, answer: Round }

// A saved board is checked against the rules as it's read, since the file may hold anything.
pub Board is StandIn {
  is_lossless = true

  fn stand_in(self) -> Parts { Parts { round: @round, tray: @tray, answer: @answer } }

  fn from_stand_in(take parts: Parts) -> Board? {
    Parts { round, tray, answer } = take parts
    is_one_street = answer.chart == round.chart
      and answer.lifts == round.lifts
      and answer.beats() == round.beats()
    has_answers_tiles = every_tile.all(tile => {
      tray.count(each => each == tile) + round.melody.count(slot => slot == tile)
        == answer.melody.count(slot => slot == tile)
    })

    if not (is_one_street and has_answers_tiles and tray.is_sorted()) { return none }
    if not clashes.find(answer).is_empty() { return none }
    Board { round, tray, answer }
  }
}

pub fn Board.is_asleep(self) -> Bool {
  claim result
    == (is_harmonious(@round)
      and every tile: Tile { uses(@round.melody, tile) == uses(@answer.melody, tile) })

  @tray.is_empty() and clashes.find(@round).is_empty()
}

// Whether this tile was dealt, wherever it is now.
pub fn Board.has_tile(self, tile: Tile) -> Bool { @tray.has(tile) or @round.melody.has(tile) }

// How many of this tile were dealt.
pub fn Board.count_of(self, tile: Tile) -> Size {
  claim result == @held(tile)

  @answer.melody.count(slot => slot == tile)
}

// Returns the tile at this place, if there is one, to the tray.
pub fn Board.take_back(edit self, place: Size) {
  require place < @round.beats()
  claim @round.melody == (old @round.melody).with_item_at(place, none)
  claim @round.delays == old @round.delays

  tile = @round.melody[place] else return
  @round.write(place, none)
  @tray.push(tile)
  @tray.sort()
}

// Puts a tile in the melody. It comes from the tray if it can, and the tile that it replaces goes
// there. Otherwise it swaps with the next such tile to the right, so a melody can be typed over
// another from left to right.
pub fn Board.lay(edit self, place: Size, tile: Tile) {
  require place < @round.beats(), @has_tile(tile)
  claim @round.melody[place] == tile
  claim @round.delays == old @round.delays
  claim if (old @tray).has(tile) {
    @round.melody == (old @round.melody).with_item_at(place, tile)
  } else {
    was = old @round.melody
    any source in 0..was.size {
      was[source] == tile
        and @round.melody == was.with_item_at(source, was[place]).with_item_at(place, tile)
    }
  }

  replaced = @round.melody[place]
  if replaced == tile { return }

  if @tray.find(tile) is some(index) {
    @tray.remove(index)
    @round.write(place, tile)
    if replaced is some(returned) { @tray.push(returned) }
    @tray.sort()
  } else {
    source = next_place_of(@round.melody, tile, place)
    @round.write(source, replaced)
    @round.write(place, tile)
  }
}

fn next_place_of(melody: [Tile?], tile: Tile, from: Size) -> Size {
  require from < melody.size, melody.has(tile)
  claim result < melody.size and melody[result] == tile

  if melody[from..].find(tile) is some(distance) { return from + distance }
  melody.find(tile) else panic("the melody has the tile")
}

pub fn Board.start_on(edit self, house: Size, beat: Size) {
  require 0 < house < @round.houses(), 0 < beat < @round.beats()
  claim @round.delays == with_marker_on(old @round.delays, house, beat)
  claim @round.melody == old @round.melody

  @round.start_on(house, beat)
}

pub table Direction | step: Int {
  earlier           | -1
  later             | 1
}

// How far a marker travels from one beat to another, round the loop's end if need be.
spec fn journey(from: Int, to: Int, direction: Direction, beats: Int) -> Int {
  ahead = match direction {
    :earlier => from - to
    :later => to - from
  }

  if ahead < 0 { ahead + beats } else { ahead }
}

// Slides a neighbor's marker to the next beat on which nobody starts, round the loop if need be.
pub fn Board.slide(edit self, house: Size, direction: Direction) {
  require 0 < house < @round.houses()
  claim @round.melody == old @round.melody and @tray == old @tray
  claim @round.delays == (old @round.delays).with_item_at(house, @round.delays[house])

  // If any beat is free the marker moves, and it never passes one that is.
  claim every free in 0..@round.beats() {
    if not (old @round.delays).has(free) {
      from = (old @round.delays)[house]
      0
        < journey(from, @round.delays[house], direction, @round.beats())
        <= journey(from, free, direction, @round.beats())
    }
  }

  for distance in 1..@round.beats() {
    invariant every passed in 0..@round.beats() {
      if journey(@round.delays[house], passed, direction, @round.beats()) < distance {
        @round.delays.has(passed)
      }
    }

    beat = (@round.delays[house] + direction.step * distance).floor_mod(@round.beats())
    if not @round.delays.has(beat) { return @start_on(house, beat) }
  }
}
