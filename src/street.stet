// Draws the street above the rows, where the houses sing the round as it stands.
import extra/tui { Frame, Style }
import ./board { Board }
import ./clashes
import ./harmony { Pitch }
import ./theme

pub const height = 6
const house_spacing = 17

type Mood = listening | singing(Pitch) | wincing(Pitch) | asleep

// Once the round works, each house sings it through once, and then puts out its light.
fn has_gone_to_bed(puzzle: Board, delay: Size, time: Size) -> Bool {
  puzzle.is_asleep() and time >= delay + puzzle.round.beats()
}

// `time` counts beats since the first house began. Each neighbor waits for its turn to join.
fn mood_of(puzzle: Board, house: Size, time: Size) -> Mood {
  sung = puzzle.round
  if time < sung.delays[house] { return :listening }
  if has_gone_to_bed(puzzle, sung.delays[house], time) { return :asleep }

  beat = time % sung.beats()
  pitch = sung.note(house, beat) else return :listening
  is_sour = clashes.find(sung).any(clash => {
    clash.beat == beat
      and clash.has_house(house)
      and clash.singers().all(singer => sung.delays[singer.house] <= time)
  })

  if is_sour { :wincing(pitch) } else { :singing(pitch) }
}

// Returns the beat that's being sung, or none once every light is out.
pub fn beat_at(puzzle: Board, time: Size) -> Size? {
  last_to_join = puzzle.round.delays.max() else panic("there's a first house")
  if has_gone_to_bed(puzzle, last_to_join, time) { return none }
  time % puzzle.round.beats()
}

pub fn draw(edit frame: Frame, top: Int, puzzle: Board, time: Size) {
  draw_sky(edit frame, top, time)
  frame.put(0, top + height - 1, "▀".repeat(frame.columns), theme.ink(238))

  houses = puzzle.round.houses()
  first = (frame.columns - houses * house_spacing) / 2 + 3
  for house in 0..houses {
    draw_house(
      edit frame,
      first + house * house_spacing,
      top,
      house,
      mood_of(puzzle, house, time),
      time,
    )
  }
}

// Columns and rows, all clear of the roofs.
const stars = [(2, 2), (6, 0), (19, 0), (33, 0), (50, 0), (64, 0), (77, 3)]

fn draw_sky(edit frame: Frame, top: Int, time: Size) {
  for index, (column, row) in stars {
    frame.put(
      column,
      top + row,
      if (time / 2 + 3 * index) % 7 == 0 { "+" } else { "·" },
      theme.ink(103),
    )
  }

  frame.put(76, top + 1, "☾", theme.bold(theme.ink(230)))
}

const roof_colors: [u8; 4] = [131, 67, 65, 97]

fn draw_house(edit frame: Frame, left: Int, top: Int, house: Size, mood: Mood, time: Size) {
  roof = theme.ink(if mood is :asleep { 60 } else { roof_colors[house] })
  wall = theme.ink(if mood is :asleep { 243 } else { 144 })
  frame.put(left, top + 1, "  ▄▄███▄▄█", roof)
  frame.put(left, top + 2, "▄█████████▄", roof)
  frame.put(left + 1, top + 3, "██     ██", wall)
  frame.put(left + 1, top + 4, "   {theme.residents[house].pad_end(6)}", theme.block(wall))

  (face, window) = face_of(mood)
  frame.put(left + 3, top + 3, " {face} ", window)
  match mood {
    :listening => {}
    :singing(pitch) => frame.put(left + 11, top + 1, "♪{pitch}", theme.lamp)
    :wincing(pitch) => frame.put(left + 11, top + 1, "♪{pitch}!", theme.sour)
    :asleep => draw_snores(edit frame, left + 11, top + 2, (time / 2 + house) % 3)
  }
}

fn face_of(mood: Mood) -> (Text, Style) {
  match mood {
    :listening => ("o.o", theme.block(theme.ink(179)))
    :singing(_) => ("^o^", theme.block(theme.lamp))
    :wincing(_) => (">o<", theme.block(theme.sour))
    :asleep => ("-.-", theme.faint)
  }
}

fn draw_snores(edit frame: Frame, column: Int, row: Int, rise: Int) {
  for step in 0..=rise {
    frame.put(column + 1 + step, row - step, if step == 2 { "Z" } else { "z" }, theme.ink(111))
  }
}
