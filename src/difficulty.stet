// Measures how hard a tray is, by letting a clumsy player loose on it. Trays of the same size vary
// from solved by accident to nearly hopeless, so size alone says little.
import random { Rng }
import ./board { Board }
import ./clashes
import ./round { Round }

const attempts = 9

// The clumsy player slides a marker on this share of moves, and otherwise swaps two beats.
const slide_share = 0.25

// It keeps a move that makes things worse with this chance, for each clash that the move adds.
const patience = 0.08

// Returns the median number of moves that it takes to find a working arrangement, or
// none if that's over `limit`.
pub fn effort(dealt: Board, limit: Size, edit rng: Rng) -> Size? {
  var counts = List<Size>()
  for _ in 0..attempts {
    if moves_to_solve(dealt, limit, edit rng) is some(moves) { counts.push(moves) }
  }

  counts.sort()
  counts.get(attempts / 2)
}

fn moves_to_solve(dealt: Board, limit: Size, edit rng: Rng) -> Size? {
  var current = scrambled(dealt, edit rng), clash_count = clashes.find(current).size
  for moves in 0..=limit {
    if clash_count == 0 { return moves }

    tried = after_random_move(current, edit rng)
    added = clashes.find(tried).size - clash_count
    if added <= 0 or rng.chance(patience.powi(added)) {
      current = tried
      clash_count += added
    }
  }

  none
}

// The answer's tiles in a random order, with the markers where a player finds them.
fn scrambled(dealt: Board, edit rng: Rng) -> Round {
  var melody = copy dealt.answer.melody, start = copy dealt.round
  rng.shuffle(edit melody)
  for place, slot in melody { start.write(place, slot) }
  start
}

fn after_random_move(current: Round, edit rng: Rng) -> Round {
  var next = copy current
  if rng.chance(slide_share) {
    next.start_on(1 + rng.below(current.houses() - 1), 1 + rng.below(current.beats() - 1))
  } else {
    one = rng.below(current.beats())
    other = (one + 1 + rng.below(current.beats() - 1)) % current.beats()
    next.write(one, current.melody[other])
    next.write(other, current.melody[one])
  }

  next
}
