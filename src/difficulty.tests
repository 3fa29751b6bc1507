import ./samples { round_of }

fn effort_of(melody: Str, delay: Size, limit: Size, seed: u32) -> Size? {
  var rng = random.new(seed)
  dealt = Board.deal(round_of(melody, [(delay, 0)])) else panic("{melody} has a clash")
  effort(dealt, limit, edit rng)
}

test "tiles that work in any order take no effort" (seed: u32) {
  expect effort_of("1355", 1, 200, seed) == 0
}

test "tiles that work in no order until a marker moves are over a limit of 0" (seed: u32) {
  expect effort_of("1212", 2, 0, seed) is none
}

test "tiles that work in few orders take some effort" {
  expect effort_of("1357246.", 1, 200, 1) is some(moves) and moves > 3
}
