import ./samples { round_of }

fn effort_of(melody: Str, seed: u32) -> Size? {
  var rng = random.new(seed)
  effort(round_of(melody, [(1, 0)]), 200, edit rng)
}

test "tiles that work in any order take no effort" (seed: u32) {
  expect effort_of("1355", seed) == 0
}

test "tiles that work in no order are over the limit" (seed: u32) {
  expect effort_of("1112", seed) is none
}

test "tiles that work in few orders take some effort" {
  expect effort_of("1356427.", 1) is some(moves) and moves > 3
}
