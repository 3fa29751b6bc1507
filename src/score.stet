// Draws the voices in stacked rows, with a column for each beat.
import extra/tui { Frame, Style }
import ./clashes { Clash }
import ./play { Play }
import ./round { Round }
import ./theme

// Room for a house's name and its lift.
pub const left_edge = 13
const beat_width = 5

fn column_of(beat: Size) -> Int { left_edge + beat * beat_width }
fn row_of(top: Int, house: Size) -> Int { top + 2 + 2 * house }

// The beats' numbers, two rows for each house, and a row that marks the sour beats.
pub fn height(sung: Round) -> Int { 2 * sung.houses() + 2 }

pub fn draw(edit frame: Frame, top: Int, played: Play) {
  sung = played.board.round
  found = clashes.find(sung)
  frame.put(4, top, "beat", theme.faint)
  for beat in 0..sung.beats() {
    frame.put(column_of(beat) + 1, top, "{beat + 1}".pad_start(2), theme.faint)
    if found.any(clash => clash.beat == beat) {
      frame.put(column_of(beat) + 2, top + height(sung) - 1, "×", theme.sour)
    }
  }

  for house in 0..sung.houses() {
    row = row_of(top, house)
    draw_name(edit frame, row, played, house)
    draw_marker(edit frame, row - 1, played, house)
    for beat in 0..sung.beats() { draw_note(edit frame, row, sung, found, house, beat) }
    draw_cursor(edit frame, row, played, house)
  }

  if played.traced() is some(clash) { draw_trace(edit frame, top, clash) }
}

// Letters the two notes that clash, and the two tiles in the melody that they come from.
fn draw_trace(edit frame: Frame, top: Int, clash: Clash) {
  frame.put(
    column_of(clash.beat) + 1,
    top,
    "{clash.beat + 1}".pad_start(2) + " ",
    theme.block(theme.sour),
  )
  for index, singer in clash.singers() {
    letter = theme.trace_letters[index]
    frame.put(column_of(singer.place) + 2, row_of(top, 0) - 1, letter, theme.trace)
    frame.put(column_of(clash.beat) + 2, row_of(top, singer.house) - 1, letter, theme.trace)
  }
}

fn row_style(played: Play, house: Size) -> Style {
  if house == played.house { theme.bold(theme.lamp) } else { theme.faint }
}

fn draw_name(edit frame: Frame, row: Int, played: Play, house: Size) {
  style = if house == played.house { theme.bold(theme.lamp) } else { theme.plain }
  lift = played.board.round.lifts[house]
  if house == played.house { frame.put(2, row, ">", style) }
  frame.put(4, row, theme.residents[house], style)
  if lift > 0 { frame.put(9, row, "+{lift}", style) }
}

// A line runs on from the marker, and comes back in dots for the part that's past the loop's end.
fn draw_marker(edit frame: Frame, row: Int, played: Play, house: Size) {
  delay = played.board.round.delays[house]
  line_style = if house == played.house { theme.ink(136) } else { theme.ink(239) }
  solid = (played.board.round.beats() - delay) * beat_width - 3
  frame.put(left_edge + 1, row, "┄".repeat(delay * beat_width), line_style)
  frame.put(column_of(delay) + 1, row, "▼", row_style(played, house))
  frame.put(column_of(delay) + 2, row, "─".repeat(solid), line_style)
}

fn draw_note(edit frame: Frame, row: Int, sung: Round, found: [Clash], house: Size, beat: Size) {
  column = column_of(beat) + 1
  (some(tile), some(pitch)) = (sung.melody[sung.place_sung(house, beat)], sung.note(house, beat))
    else return frame.put(column, row, " · ", theme.faint)

  number = "{pitch}".pad_start(2)
  if found.any(clash => clash.beat == beat and clash.has_house(house)) {
    frame.put(column, row, "{number}!", theme.block(theme.sour))
  } else {
    frame.put(column, row, "{number} ", theme.block(theme.of_tile(tile)))
  }
}

// The cursor is echoed too, which shows what a tile will have to agree with before it's laid.
fn draw_cursor(edit frame: Frame, row: Int, played: Play, house: Size) {
  column = column_of(played.board.round.beat_sung(house, played.cursor))
  style = if played.house == 0 { theme.lamp } else { theme.faint }
  if house == 0 {
    frame.put(column, row, "[", theme.bold(style))
    frame.put(column + 4, row, "]", theme.bold(style))
  } else {
    frame.put(column, row, "(", style)
    frame.put(column + 4, row, ")", style)
  }
}

pub fn draw_playhead(edit frame: Frame, top: Int, beat: Size) {
  frame.put(column_of(beat), top, "♪", theme.lamp)
}
