// Finds where a round sounds sour, and traces each clash to its two tiles.
import ./harmony { Chart, Gap, Lift, Pitch, Tile, gap_between }
import ./round { Round }

part proofs/clashes

// One side of a clash: the house, the place in the melody of the tile that it's singing, and the
// pitch that comes out.
pub data Singer { house: Size, place: Size, pitch: Pitch }

pub data Clash { beat: Size, first: Singer, second: Singer }

pub fn Clash.gap(self) -> Gap {
  claim result == max(@first.pitch, @second.pitch) - min(@first.pitch, @second.pitch)

  gap_between(@first.pitch, @second.pitch)
}

pub fn Clash.singers(self) -> [Singer; 2] { [@first, @second] }

pub fn Clash.has_house(self, house: Size) -> Bool {
  house == @first.house or house == @second.house
}

pub fn Clash.has_place(self, place: Size) -> Bool {
  place == @first.place or place == @second.place
}

// The claims look forward from a tile to where it's heard. The code looks back from a beat.
spec fn is_heard_on(round: Round, house: Int, place: Int, beat: Int) -> Bool {
  0 <= house < round.houses()
    and 0 <= place < round.beats()
    and (place + round.delays[house]) % round.beats() == beat
}

spec fn is_singing(round: Round, singer: Singer, beat: Int) -> Bool {
  is_heard_on(round, singer.house, singer.place, beat)
    and round.melody[singer.place] is some(tile)
    and singer.pitch == tile + round.lifts[singer.house]
}

// Two houses sing these two tiles on this beat, and the chart doesn't call their gap sweet.
pub spec fn is_real(round: Round, clash: Clash) -> Bool {
  clash.first.house < clash.second.house
    and is_singing(round, clash.first, clash.beat)
    and is_singing(round, clash.second, clash.beat)
    and not round.chart.is_sweet(clash.gap())
}

pub spec fn is_harmonious(round: Round) -> Bool {
  every clash: Clash { not is_real(round, clash) }
}

fn singer_on(round: Round, house: Size, beat: Size) -> Singer? {
  require house < round.houses(), beat < round.beats()
  claim if result is some(singer) { singer.house == house and is_singing(round, singer, beat) }
  claim every singer: Singer {
    if singer.house == house and is_singing(round, singer, beat) { result == singer }
  }

  Singer { house, place: round.place_sung(house, beat), pitch: try round.note(house, beat) }
}

fn clash_between(round: Round, beat: Size, one: Size, other: Size) -> Clash? {
  require beat < round.beats(), one < other < round.houses()

  first = try singer_on(round, one, beat)
  second = try singer_on(round, other, beat)
  clash = Clash { beat, first, second }
  if round.chart.is_sweet(clash.gap()) { none } else { clash }
}

spec fn rank(clash: Clash) -> (Int, Int, Int) {
  (clash.beat, clash.second.house, clash.first.house)
}

spec fn has_all_before(round: Round, found: [Clash], beat: Int, other: Int, one: Int) -> Bool {
  every clash: Clash {
    if is_real(round, clash) and rank(clash) < (beat, other, one) { found.has(clash) }
  }
}

// Returns the clashes in the order that they're heard.
pub fn find(round: Round) -> List<Clash> {
  claim every clash in result { is_real(round, clash) }
  claim every clash: Clash {
    if is_real(round, clash) { result.has(clash) }
  }

  claim result.is_empty() == is_harmonious(round)

  // There are always two tiles to blame, so the player is never told that one clashes with itself.
  claim every clash in result { clash.first.place != clash.second.place }

  // None is counted twice.
  claim every later in 0..result.size {
    every earlier in 0..later { rank(result[earlier]) < rank(result[later]) }
  }

  var found = List<Clash>()
  for beat in 0..round.beats() {
    for other in 0..round.houses() {
      for one in 0..other {
        invariant has_all_before(round, found, beat, other, one)
        invariant every clash in found { rank(clash) < (beat, other, one) }

        if clash_between(round, beat, one, other) is some(clash) { found.push(clash) }
      }
    }
  }

  found
}

// Whether this note was carried past the loop's end, to be heard near the start of the next time
// round.
pub fn Clash.is_carried_over(self, singer: Singer) -> Bool { singer.place > @beat }

// All of a round but its melody, so that claims can speak of melodies that haven't been laid.
pub spec data Voices { chart: Chart, beats: Int, lifts: List<Lift>, delays: List<Size> }

pub spec fn voices_of(round: Round) -> Voices {
  Voices { chart: round.chart, beats: round.beats(), lifts: round.lifts, delays: round.delays }
}

// One house sings `place` just as another sings `other_place`.
spec fn meet(voices: Voices, house: Int, place: Int, other_house: Int, other_place: Int) -> Bool {
  house != other_house
    and voices.beats > 0
    and voices.delays.get(house) is some(delay)
    and voices.delays.get(other_house) is some(other_delay)
    and (place + delay) % voices.beats == (other_place + other_delay) % voices.beats
}

// Two tiles at these places are a sweet gap apart, whenever two houses sing them together.
pub spec fn agree(
  voices: Voices,
  place: Int,
  tile: Tile,
  other_place: Int,
  other_tile: Tile,
) -> Bool {
  every house, lift in voices.lifts {
    every other_house, other_lift in voices.lifts {
      if meet(voices, house, place, other_house, other_place) {
        voices.chart.is_sweet(gap_between(tile + lift, other_tile + other_lift))
      }
    }
  }
}

pub spec fn agrees_with_all(voices: Voices, melody: [Tile?], place: Int, tile: Tile) -> Bool {
  every other_place, slot in melody {
    if other_place != place and slot is some(other) {
      agree(voices, place, tile, other_place, other)
    }
  }
}

// Every two of its tiles agree. `harmonious_if_it_works` shows that this means no clash.
pub spec fn works(voices: Voices, melody: [Tile?]) -> Bool {
  every place, slot in melody {
    if slot is some(tile) { agrees_with_all(voices, melody, place, tile) }
  }
}

// Whether this tile would agree with everything that it and its echoes meet, if it were laid here.
pub fn fits(round: Round, place: Size, tile: Tile) -> Bool {
  require place < round.beats()
  claim result == agrees_with_all(voices_of(round), round.melody, place, tile)

  // A hint spends its time here, so this looks only at the beats on which the tile is heard.
  for house in 0..round.houses() {
    for other in 0..round.houses() {
      if other != house and not is_sweet_with(round, house, place, tile, other) { return false }
    }
  }

  true
}

// Whether this house could sing this tile at this place, against what another is singing just then.
fn is_sweet_with(round: Round, house: Size, place: Size, tile: Tile, other: Size) -> Bool {
  require house < round.houses(), other < round.houses(), other != house, place < round.beats()
  claim result == every other_place, slot in round.melody {
    if other_place != place
        and slot is some(met)
        and meet(voices_of(round), house, place, other, other_place) {
      round.chart.is_sweet(gap_between(tile + round.lifts[house], met + round.lifts[other]))
    }
  }

  pitch = round.note(other, round.beat_sung(house, place)) else return true
  round.chart.is_sweet(gap_between(tile + round.lifts[house], pitch))
}
