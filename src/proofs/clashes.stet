// Why a clash on a beat is the same thing as two tiles that disagree.
part of clashes

spec fn is_blameless(round: Round, place: Size) -> Bool {
  every clash: Clash { not (is_real(round, clash) and clash.has_place(place)) }
}

proof fn blameless_tile_agrees(
  round: Round,
  place: Size,
  tile: Tile,
  other_place: Size,
  other_tile: Tile,
) {
  require place < round.beats(), round.melody[place] == tile, is_blameless(round, place)
  require other_place < round.beats(), round.melody[other_place] == other_tile
  claim agree(voices_of(round), place, tile, other_place, other_tile)

  prove every house, lift in round.lifts {
    every other_house, other_lift in round.lifts {
      if meet(voices_of(round), house, place, other_house, other_place) {
        round.chart.is_sweet(gap_between(tile + lift, other_tile + other_lift))
      }
    }
  } by {
    spec beat = (place + round.delays[house]) % round.beats()
    spec one = Singer { house, place, pitch: tile + lift }
    spec other = Singer { house: other_house, place: other_place, pitch: other_tile + other_lift }
    prove not is_real(round, Clash { beat, first: one, second: other })
    prove not is_real(round, Clash { beat, first: other, second: one })
  }
}

proof fn blamed_if_it_disagrees(round: Round, place: Size, tile: Tile) {
  require place < round.beats(), round.melody[place] == tile
  claim is_blameless(round, place) == agrees_with_all(voices_of(round), round.melody, place, tile)

  if is_blameless(round, place) {
    prove every other_place, slot in round.melody {
      if slot is some(other) { agree(voices_of(round), place, tile, other_place, other) }
    } by {
      if slot is some(other) {
        blameless_tile_agrees(round, place, tile, other_place, other)
      }
    }
  }
}

pub proof fn harmonious_if_it_works(round: Round) {
  claim is_harmonious(round) == works(voices_of(round), round.melody)

  if is_harmonious(round) {
    prove every place, slot in round.melody {
      if slot is some(tile) { agrees_with_all(voices_of(round), round.melody, place, tile) }
    } by {
      if slot is some(tile) { blamed_if_it_disagrees(round, place, tile) }
    }
  }
}
