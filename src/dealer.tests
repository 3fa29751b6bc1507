import ./app { App }
import ./nights

test "every night deals its tray, and playing the answer puts the street to sleep" (seed: u32) {
  var rng = random.new(seed)
  for night in nights.all {
    var dealt = deal(night, edit rng)
    expect dealt.tray.size == night.tiles and dealt.round.beats() == night.beats
    expect dealt.round.lifts == night.lifts and dealt.round.chart == night.chart
    expect dealt.tray.all(tile => dealt.tray.count(each => each == tile) <= 2)
    if night.needs_sliding { expect solver.closest_melody(dealt) is none }

    answer = copy dealt.answer
    for house in 1..answer.houses() { dealt.start_on(house, answer.delays[house]) }
    for place, slot in answer.melody {
      if slot is some(tile) { dealt.lay(place, tile) }
    }

    expect dealt.is_asleep()
  }
}

test "a seed repeats its tray, and other seeds give other trays" {
  trays = [1, 1, 2, 3].map(seed => {
    var rng = random.new(seed)
    deal(nights.all[9], edit rng).tray
  })

  expect trays[0] == trays[1] and Set.of(trays).size == 3
}

test "the last night is much harder than the second, when they're measured afresh" {
  var rng = random.new(1)
  for _ in 0..3 {
    early = difficulty.effort(deal(nights.all[1], edit rng), 1000, edit rng)
    late = difficulty.effort(deal(nights.all[9], edit rng), 1000, edit rng)
    expect early is some(few) and late is some(many) and many > 2 * few
  }
}

test "night 2, which doesn't warn of its markers, has a melody that works where they're dealt" {
  expect solver.closest_melody(App.new(40, 1).current().board) is not none
}
