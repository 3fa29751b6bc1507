// Why a clash on a beat is the same thing as two tiles that disagree.
part of clashes

proof fn clashing_tiles_disagree(round: Round, clash: Clash) {
  require is_real(round, clash)
  claim clash.first.place != clash.second.place
  claim round.melody[clash.first.place] is some(one)
    and round.melody[clash.second.place] is some(other)
    and not agree(voices_of(round), clash.first.place, one, clash.second.place, other)
    and not agree(voices_of(round), clash.second.place, other, clash.first.place, one)

  prove meet(
    voices_of(round),
    clash.first.house,
    clash.first.place,
    clash.second.house,
    clash.second.place,
  )
  prove meet(
    voices_of(round),
    clash.second.house,
    clash.second.place,
    clash.first.house,
    clash.first.place,
  )
}

spec fn is_blameless(round: Round, place: Size) -> Bool {
  every clash: Clash { not (is_real(round, clash) and clash.has_place(place)) }
}

proof fn blameless_tile_agrees(
  round: Round,
  place: Size,
  tile: Tile,
  other_place: Size,
  other_tile: Tile,
) {
  require place < round.beats(), round.melody[place] == tile, is_blameless(round, place)
  require other_place < round.beats(), round.melody[other_place] == other_tile
  claim agree(voices_of(round), place, tile, other_place, other_tile)

  prove every house, lift in round.lifts {
    every other_house, other_lift in round.lifts {
      if meet(voices_of(round), house, place, other_house, other_place) {
        round.chart.is_sweet(gap_between(tile + lift, other_tile + other_lift))
      }
    }
  } by {
    spec beat = (place + round.delays[house]) % round.beats()
    spec one = Singer { house, place, pitch: tile + lift }
    spec other = Singer { house: other_house, place: other_place, pitch: other_tile + other_lift }
    prove not is_real(round, Clash { beat, first: one, second: other })
    prove not is_real(round, Clash { beat, first: other, second: one })
  }
}

proof fn blamed_if_it_disagrees(round: Round, place: Size, tile: Tile) {
  require place < round.beats(), round.melody[place] == tile
  claim is_blameless(round, place) == agrees_with_all(voices_of(round), round.melody, place, tile)

  if is_blameless(round, place) {
    prove every other_place, slot in round.melody {
      if slot is some(other) { agree(voices_of(round), place, tile, other_place, other) }
    } by {
      if slot is some(other) {
        blameless_tile_agrees(round, place, tile, other_place, other)
      }
    }
  } else {
    prove every clash: Clash {
      if is_real(round, clash) and clash.has_place(place) {
        not agrees_with_all(voices_of(round), round.melody, place, tile)
      }
    } by {
      clashing_tiles_disagree(round, clash)
    }
  }
}

pub proof fn agreement_is_mutual(
  voices: Voices,
  place: Int,
  tile: Tile,
  other_place: Int,
  other_tile: Tile,
) {
  claim agree(voices, place, tile, other_place, other_tile)
    == agree(voices, other_place, other_tile, place, tile)
}

pub proof fn harmonious_if_it_works(round: Round) {
  claim is_harmonious(round) == works(voices_of(round), round.melody)

  if is_harmonious(round) {
    prove every place, slot in round.melody {
      if slot is some(tile) { agrees_with_all(voices_of(round), round.melody, place, tile) }
    } by {
      if slot is some(tile) { blamed_if_it_disagrees(round, place, tile) }
    }
  } else {
    prove every clash: Clash {
      if is_real(round, clash) { not works(voices_of(round), round.melody) }
    } by {
      clashing_tiles_disagree(round, clash)
    }
  }
}
