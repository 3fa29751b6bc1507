// A round: one looping melody, and the houses that sing it. Only the melody is stored, and each
// house's notes are worked out from it.
import bytes { Bytes }
import ./harmony { Chart, Gap, Lift, Pitch, Tile }

// Houses and beats are counted from 0. The first house starts the round.
pub type Round {
  pub readonly chart: Chart,
  // A beat with no tile is a rest.
  pub readonly melody: List<Tile?>,
  // For each house, how far above the melody it sings, and how many beats after the first it joins.
  pub readonly lifts: List<Lift>,
  pub readonly delays: List<Size>,
}
  claim 0 < @lifts.size and @delays.size == @lifts.size
  claim @delays[0] == 0
  claim every delay in @delays { delay < @melody.size }
  // No two houses start on the same beat.
  // allow(slow-guard): a save is read only if its checksum is right, and has four houses at most.
  claim every one in 0..@delays.size {
    every other in 0..one { @delays[one] != @delays[other] }
  }

// A round that's read is refused if it breaks those claims.
pub Round is Bytes

// Returns a round that's all rests, whose houses join one beat apart.
pub fn Round.silent(chart: Chart, beats: Size, lifts: [Lift]) -> Round {
  require 0 < lifts.size <= beats

  Round {
    chart,
    melody: List.filled_by(beats, _ => none),
    lifts,
    delays: List.filled_by(lifts.size, house => house),
  }
}

pub fn Round.beats(self) -> Size { @melody.size }
pub fn Round.houses(self) -> Size { @lifts.size }

// The highest tile at the highest lift, against the lowest tile as it's written.
pub fn Round.widest_gap(self) -> Gap { 6 + (@lifts.max() else panic("there's a first house")) }

// Returns the place in the melody that a house is singing on this beat.
pub fn Round.place_sung(self, house: Size, beat: Size) -> Size {
  require house < @houses(), beat < @beats()
  claim result < @beats() and @beat_sung(house, result) == beat

  delay = @delays[house]
  if beat >= delay { beat - delay } else { beat + @beats() - delay }
}

// Returns the beat on which a house sings this place in the melody.
pub fn Round.beat_sung(self, house: Size, place: Size) -> Size {
  require house < @houses(), place < @beats()
  claim result == (place + @delays[house]) % @beats()

  beat = place + @delays[house]
  if beat < @beats() { beat } else { beat - @beats() }
}

// Returns the pitch that a house sings on this beat, or none for a rest.
pub fn Round.note(self, house: Size, beat: Size) -> Pitch? {
  require house < @houses(), beat < @beats()

  tile = try @melody[@place_sung(house, beat)]
  tile + @lifts[house]
}

// Every house sings exactly the melody, moved by its own delay and pitch.
pub proof fn every_voice_is_the_melody(round: Round, house: Size, place: Size) {
  require house < round.houses(), place < round.beats()

  spec heard = round.note(house, (place + round.delays[house]) % round.beats())
  claim match round.melody[place] {
    some(tile) => heard is some(pitch) and pitch == tile + round.lifts[house]
    none => heard is none
  }
}

pub fn Round.write(edit self, place: Size, tile: Tile?) {
  require place < @beats()

  @melody[place] = tile
}

// The house starts on this beat. If another started there, the two have changed places.
pub spec fn with_marker_on(delays: [Size], house: Size, beat: Size) -> [Size] {
  require house < delays.size

  moved = delays.with_item_at(house, beat)
  if delays.find(beat) is some(other) { moved.with_item_at(other, delays[house]) } else { moved }
}

// Moves a neighbor's starting marker.
pub fn Round.start_on(edit self, house: Size, beat: Size) {
  require 0 < house < @houses(), 0 < beat < @beats()
  claim @delays[house] == beat and @delays == with_marker_on(old @delays, house, beat)

  match @delays.find(beat) {
    some(other) => @delays.swap(house, other)
    none => @delays[house] = beat
  }
}
