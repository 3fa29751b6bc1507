import ./harmony { Lift, Tile }
import ./samples { round_of }

test "thirds and fifths are sweet, and a rest clashes with nothing" {
  expect find(round_of("1353", [(1, 0)])).is_empty()
  expect find(round_of("1.2.", [(1, 0)])).is_empty()
  expect find(round_of("....", [(1, 0), (2, 1)])).is_empty()
}

test "a lift changes the gap" {
  expect find(round_of("11..", [(1, 0)])).is_empty()
  expect find(round_of("11..", [(1, 1)])).map(clash => clash.gap()) == [1]
}

test "a clash across the loop's end is traced to the first tile and the last" {
  [clash] = find(round_of("1..2", [(1, 0)])) else panic("expected one clash")
  expect clash == Clash {
    beat: 0,
    first: Singer { house: 0, place: 0, pitch: 1 },
    second: Singer { house: 1, place: 3, pitch: 2 },
  }

  expect clash.is_carried_over(clash.second) and not clash.is_carried_over(clash.first)
}

test "two neighbors can clash while the first house rests" {
  found = find(round_of("12......", [(3, 0), (4, 0)]))
  expect found.map(clash => (clash.beat, clash.first.house, clash.second.house)) == [(4, 1, 2)]
}

type Marker = Size where 1 <= it <= 5

test "the clashes are those heard when the round is written out in full" (
  melody: [Tile?; 6],
  markers: [Marker; 3],
  lifts: [Lift; 3],
) {
  var sung = Round.silent(:cradle, 6, [0, lifts[0], lifts[1], lifts[2]])
  for place, tile in melody { sung.write(place, tile) }
  for index, marker in markers { sung.start_on(index + 1, marker) }

  // Each house waits, and then sings the melody twice. All have joined by the second time round.
  var scores = List<List<(Int, Int?)>>()
  for house, delay in sung.delays {
    var score: List<(Int, Int?)> = List.filled_by(delay, _ => (-1, none))
    for _ in 0..2 {
      for place, tile in melody { score.push((place, tile.map(t => t + sung.lifts[house]))) }
    }

    scores.push(score)
  }

  var heard = List<(Int, Int, Int)>()
  for time in 6..12 {
    for other in 0..4 {
      for one in 0..other {
        (place, some(pitch)) = scores[one][time] else continue
        (other_place, some(other_pitch)) = scores[other][time] else continue
        if (pitch - other_pitch).abs() is 1 | 3 | 6 | 8 | 10 {
          heard.push((time - 6, place, other_place))
        }
      }
    }
  }

  expect find(sung).map(c => (Int(c.beat), Int(c.first.place), Int(c.second.place))) == heard
}

test "a tile fits if it causes no clash, whatever else is wrong" {
  sung = round_of("12..3.", [(1, 0)])
  expect harmony.every_tile.filter(tile => fits(sung, 3, tile)) == [1, 3, 5, 7]
  expect harmony.every_tile.filter(tile => fits(sung, 5, tile)) == [1, 3, 5]
}
