// Pitches, and the charts that say which gaps between them sound sweet.

// Pitches are the steps of a scale, so the same note comes round again this many steps higher.
const octave = 7

// A tile is known by the pitch that's written on it.
pub type Tile = Int where 1 <= it <= 7

// How many steps above the written pitch a house sings.
pub type Lift = Int where 0 <= it <= 4

pub type Pitch = Int where 1 <= it <= 11
pub type Gap = Int where 0 <= it <= 10

pub const every_tile: List<Tile> = [1, 2, 3, 4, 5, 6, 7]

pub type Chart = cradle | meadow | bells | hush

pub table Chart.is_sweet_within_octave(self, gap: Int) -> Bool {
  :cradle | 0 or 2 or 4 or 5      => true
  :meadow | 0 or 2 or 3 or 4 or 5 => true
  :bells  | 0 or 3 or 4           => true
  :hush   | 0 or 2 or 5           => true
  _       | _                     => false
}

pub fn Chart.is_sweet(self, gap: Gap) -> Bool { @is_sweet_within_octave(gap % octave) }

pub fn gap_between(one: Pitch, other: Pitch) -> Gap {
  claim result == max(one, other) - min(one, other)

  (one - other).abs()
}

fn sweet_gaps(chart: Chart) -> List<Int> {
  var gaps = List<Int>()
  for gap in 0..=10 {
    if chart.is_sweet(gap) { gaps.push(gap) }
  }

  gaps
}

test sweet_gaps {
  :cradle => [0, 2, 4, 5, 7, 9]
  :meadow => [0, 2, 3, 4, 5, 7, 9, 10]
  :bells  => [0, 3, 4, 7, 10]
  :hush   => [0, 2, 5, 7, 9]
}
