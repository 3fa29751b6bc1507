// The nights, from the first to the last. On the whole, their rounds get harder.
import ./harmony { Chart, Lift }

pub data Night {
  street: Text,
  beats: Size,
  tiles: Size,
  // How far above the melody each house sings.
  lifts: List<Lift>,
  chart: Chart = :cradle,
  // The least and the most that `difficulty.effort` may say of a tray.
  effort: (Size, Size),
  // Whether the markers begin where no melody works. Otherwise they begin where one does.
  needs_sliding: Bool = false,
}

pub const all: List<Night> = [
  Night { street: "Two Cottages", beats: 4, tiles: 4, lifts: [0, 0], effort: (1, 6) },
  Night { street: "Pear Tree Row", beats: 6, tiles: 6, lifts: [0, 0], effort: (5, 20) },
  Night {
    street: "Steep Hill",
    beats: 6,
    tiles: 6,
    lifts: [0, 2],
    effort: (12, 45),
    needs_sliding: true,
  },
  Night {
    street: "Three Chimneys",
    beats: 6,
    tiles: 5,
    lifts: [0, 4, 2],
    effort: (15, 50),
    needs_sliding: true,
  },
  Night {
    street: "Belfry Yard",
    beats: 7,
    tiles: 7,
    lifts: [0, 3],
    chart: :bells,
    effort: (25, 60),
  },
  Night {
    street: "Meadow End",
    beats: 8,
    tiles: 7,
    lifts: [0, 4, 2],
    chart: :meadow,
    effort: (30, 80),
    needs_sliding: true,
  },
  Night {
    street: "Lantern Lane",
    beats: 8,
    tiles: 7,
    lifts: [0, 4, 0],
    effort: (45, 110),
    needs_sliding: true,
  },
  Night {
    street: "Whisper Alley",
    beats: 9,
    tiles: 7,
    lifts: [0, 0, 2],
    chart: :hush,
    effort: (60, 140),
    needs_sliding: true,
  },
  Night {
    street: "Orchard Terrace",
    beats: 10,
    tiles: 7,
    lifts: [0, 2, 0, 4],
    chart: :meadow,
    effort: (75, 170),
    needs_sliding: true,
  },
  Night {
    street: "The Long Street",
    beats: 12,
    tiles: 8,
    lifts: [0, 0, 2, 4],
    effort: (100, 240),
    needs_sliding: true,
  },
]

// A night's position in `all`.
pub type Index = Size where it < 10

expect all.size == 10
