import ./samples { round_of }

fn row(sung: Round, house: Size) -> List<Pitch?> {
  List.filled_by(sung.beats(), beat => sung.note(house, beat))
}

test "a neighbor sings the melody later and higher, and carries on round the loop's end" {
  sung = round_of("13.7", [(1, 0), (3, 4)])
  expect row(sung, 0) == [1, 3, none, 7]
  expect row(sung, 1) == [7, 1, 3, none]
  expect row(sung, 2) == [7, none, 11, 5]
}

test "a marker that's moved onto another changes places with it" {
  var sung = round_of("....", [(1, 0), (3, 0)])
  sung.start_on(1, 3)
  expect sung.delays == [0, 3, 1]
  sung.start_on(2, 2)
  expect sung.delays == [0, 3, 2]
}
