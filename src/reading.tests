// Reads a screen as a player would, and works out from SPEC.md what it should say. It calls none of
// the game's rules or drawing code, so it can't share their mistakes.
import extra/tui { Color, Frame }
import ./harmony { Tile }
import ./play { Play }
import ./round { Round }

const names: List<Text> = ["Ada", "Bo", "Cleo", "Dev"]

// `top` is the row that numbers the beats. Other rows are counted from there.
type Screen { rows: List<List<Char>>, top: Size, houses: Size, beats: Size }

fn Screen.new(text: Str, sung: Round) -> Screen {
  lines = text.lines()
  top = lines.find_where(line => line.starts_with("    beat ")) else panic("there are no beats")
  rows = lines.map(line => line.pad_end(80).char_list())
  Screen { rows, top, houses: sung.lifts.size, beats: sung.melody.size }
}

fn Screen.text_at(self, row: Int, from: Int, to: Int) -> Text {
  var text = ""
  for cell in @rows[@top + row][from..to] { text.push_char(cell) }
  text.trim()
}

// The columns of this row that hold the symbol.
fn Screen.find_all(self, row: Int, symbol: Char) -> List<Int> {
  var columns = List<Int>()
  for column, cell in @rows[@top + row] {
    if cell == symbol { columns.push(column) }
  }

  columns
}

fn middle_of(beat: Int) -> Int { 15 + 5 * beat }
fn marker_row(house: Int) -> Int { 1 + 2 * house }
fn note_row(house: Int) -> Int { 2 + 2 * house }
fn Screen.cross_row(self) -> Int { 1 + 2 * @houses }
fn Screen.tray_row(self) -> Int { 2 + 2 * @houses }
fn Screen.message(self, line: Int) -> Text { @text_at(@tray_row() + 3 + line, 0, 80) }

fn Screen.cell(self, row: Int, beat: Int) -> Text {
  @text_at(row, middle_of(beat) - 1, middle_of(beat) + 2)
}

data Note { beat: Int, house: Int, place: Int, tile: Int, pitch: Int, is_past_the_end: Bool }

// Every echo of every tile, by beat and then by house.
fn notes_of(sung: Round, melody: [Tile?]) -> List<Note> {
  var notes = List<Note>()
  for house, delay in sung.delays {
    for place, slot in melody {
      tile = slot else continue
      time = place + delay
      pitch = tile + sung.lifts[house]
      is_past_the_end = time >= melody.size
      notes.push(Note { beat: time % melody.size, house, place, tile, pitch, is_past_the_end })
    }
  }

  notes.sorted_by(note => (note.beat, note.house))
}

fn gap(one: Note, other: Note) -> Int { (one.pitch - other.pitch).abs() }

fn sour_pairs(notes: [Note], sweet: [Int]) -> List<(Note, Note)> {
  var pairs = List<(Note, Note)>()
  for index, other in notes {
    for one in notes[..index] {
      if one.beat == other.beat and not sweet.has(gap(one, other)) { pairs.push((one, other)) }
    }
  }

  pairs
}

fn Screen.gaps(self, line: Int, title: Str) -> List<Int> {
  listed = @text_at(@tray_row() + line, 46, 80)
  expect listed.starts_with(title)
  listed.words().filter_map(word => word.to_int())
}

// Checks all that the screen says about the puzzle.
pub fn expect_truthful(text: Str, played: Play) {
  sung = played.board.round
  screen = Screen(text, sung)
  sweet = screen.gaps(0, "sweet gaps")
  notes = notes_of(sung, sung.melody)
  sour = sour_pairs(notes, sweet)

  expect_chart(screen, sung)
  for house in 0..screen.houses {
    expect_labels(screen, played, house)
    expect_notes(screen, house, notes, sour)
  }

  expect_tray(screen, played, sweet)
  expect screen.find_all(screen.cross_row(), '×')
    == Set.of(sour.map(pair => middle_of(pair.0.beat))).keys()
  expect_trace(screen, sour, played.notice is not none)
  expect text.contains("falls asleep") == (played.board.tray.is_empty() and sour.is_empty())
}

fn expect_chart(screen: Screen, sung: Round) {
  sweet: List<Int> = match sung.chart {
    :cradle => [0, 2, 4, 5, 7, 9]
    :meadow => [0, 2, 3, 4, 5, 7, 9, 10]
    :bells => [0, 3, 4, 7, 10]
    :hush => [0, 2, 5, 7, 9]
  }

  highest_pitch = 7 + (sung.lifts.max() else panic("there's a first house"))
  possible: List<Int> = List.filled_by(highest_pitch, each => each)
  expect screen.gaps(0, "sweet gaps") == possible.filter(each => sweet.has(each))
  expect screen.gaps(1, "sour gaps") == possible.filter(each => not sweet.has(each))
}

// A house's name and lift, whether it's picked, its marker, and its echo of the cursor.
fn expect_labels(screen: Screen, played: Play, house: Size) {
  sung = played.board.round
  row = note_row(house)
  expect screen.text_at(row, 0, 4) == if house == played.house { ">" } else { "" }
  expect screen.text_at(row, 4, 9) == names[house]
  expect screen.text_at(row, 9, 13)
    == if sung.lifts[house] > 0 { "+{sung.lifts[house]}" } else { "" }
  expect screen.find_all(marker_row(house), '▼') == [middle_of(sung.delays[house]) - 1]

  cursor = middle_of((played.cursor + sung.delays[house]) % sung.melody.size)
  expect screen.find_all(row, if house == 0 { '[' } else { '(' }) == [cursor - 2]
  expect screen.find_all(row, if house == 0 { ']' } else { ')' }) == [cursor + 2]
}

fn expect_notes(screen: Screen, house: Size, notes: [Note], sour: [(Note, Note)]) {
  for beat in 0..screen.beats {
    expected = match notes.first_where(note => note.house == house and note.beat == beat) {
      some(note) if sour.any(pair => pair.0 == note or pair.1 == note) => "{note.pitch}!"
      some(note) => "{note.pitch}"
      none => "·"
    }

    expect screen.cell(0, beat) == "{beat + 1}" and screen.cell(note_row(house), beat) == expected
  }
}

fn expect_tray(screen: Screen, played: Play, sweet: [Int]) {
  tray = played.board.tray
  if tray.is_empty() {
    expect screen.text_at(screen.tray_row(), 13, 46) == "empty"
  } else {
    expect screen.text_at(screen.tray_row(), 13, 46).words().count() == tray.size
  }

  var ticks = List<Int>()
  for index, tile in tray {
    column = 15 + 4 * index
    expect screen.text_at(screen.tray_row(), column, column + 1) == "{tile}"

    var tried = copy played.board.round.melody
    tried[played.cursor] = tile
    sour = sour_pairs(notes_of(played.board.round, tried), sweet)
    if sour.all(((one, other)) => one.place != played.cursor and other.place != played.cursor) {
      ticks.push(column)
    }
  }

  expect screen.find_all(screen.tray_row() + 1, '✓') == ticks
}

// The letter is over this note, and over its tile in the melody, and nowhere else in the rows.
fn is_lettered(screen: Screen, letter: Char, note: Note) -> Bool {
  var expected: List<(Int, Int)> = [(0, middle_of(note.place))]
  expected.push_unique((note.house, middle_of(note.beat)))
  screen.spots_of(letter) == expected
}

// The house and the column of each place where the letter is.
fn Screen.spots_of(self, letter: Char) -> List<(Int, Int)> {
  var spots = List<(Int, Int)>()
  for house in 0..@houses {
    for column in @find_all(marker_row(house), letter) { spots.push((house, column)) }
  }

  spots
}

// If there are clashes, the letters trace one, and the words explain that same one. A notice takes
// the place of the words.
fn expect_trace(screen: Screen, sour: [(Note, Note)], has_notice: Bool) {
  expect screen.message(0).starts_with("Clash") == (not sour.is_empty() and not has_notice)
  if sour.is_empty() {
    expect screen.spots_of('A').is_empty() and screen.spots_of('B').is_empty()
    return
  }

  index = sour.find_where(
    pair => is_lettered(screen, 'A', pair.0) and is_lettered(screen, 'B', pair.1)
  ) else panic("A at {screen.spots_of('A')} and B at {screen.spots_of('B')} trace no clash")
  if has_notice { return }

  (one, other) = sour[index]
  heading = "Clash {index + 1} of {sour.size}, on beat {one.beat + 1}"
  more = if sour.size > 1 { " Tab shows the next." } else { "" }
  expect screen.message(0)
    == "{heading}: {one.pitch} against {other.pitch} is a gap of {gap(one, other)}.{more}"
  expect screen.message(1) == "A {origin(one)}" and screen.message(2) == "B {origin(other)}"
}

fn origin(note: Note) -> Text {
  raised = if note.pitch > note.tile { ", raised to {note.pitch}" } else { "" }
  carried = if note.is_past_the_end { ", carried round the loop's end" } else { "" }
  "{names[note.house]} sings the {note.tile} from beat {note.place + 1}{raised}{carried}."
}

// A hint's words tell of every change that it made, and of nothing else. So doing as they say turns
// the round before it into the round after it.
pub fn expect_hint_told(text: Str, before: Round, after: Round) {
  screen = Screen(text, after)
  var delays = copy before.delays, melody = copy before.melody
  for line in 0..3 {
    words = screen.message(line)
    for beat in 0..screen.beats {
      for house, delay in before.delays {
        if words.ends_with(", so {names[house]} now joins on beat {beat + 1}.") {
          expect line == 0 and beat != delay
          delays[house] = beat
        } else if words == "{names[house]} was on that beat, and now joins on beat {beat + 1}." {
          expect line == 1 and screen.message(0).ends_with(" joins on beat {delay + 1}.")
          delays[house] = beat
        }
      }

      for tile in 1..=7 {
        if words.starts_with("The {tile} can go on beat {beat + 1}.") {
          melody[beat] = Tile(tile)
        } else if words.ends_with(", so the {tile} is taken off beat {beat + 1}.") {
          expect melody[beat] == Tile(tile)
          melody[beat] = none
        }
      }
    }
  }

  // Sleep has only its own words.
  told = if text.contains("falls asleep") { before } else { after }
  expect delays == told.delays and melody == told.melody
}

// On the second time round, the ♪ is at this beat's number, and the notes by the roofs are those in
// its column. A house that has sung a working round through is silent, and the ♪ goes with the
// last.
pub fn expect_singing(text: Str, sung: Round, beat: Size) {
  screen = Screen(text, sung)
  in_bed = sung.delays.map(delay => text.contains("falls asleep") and beat >= delay)
  playhead: List<Int> = if in_bed.has(false) { [middle_of(beat) - 2] } else { [] }
  expect screen.find_all(0, '♪') == playhead

  var expected = List<Text>()
  for house, is_in_bed in in_bed {
    cell = screen.cell(note_row(house), beat)
    if cell != "·" and not is_in_bed { expected.push(cell) }
  }

  heard = text.lines()[2].words().filter_map(word => word.strip_prefix("♪"))
  expect heard.join(" ") == expected.join(" ")
}

// The color of each cell, by row and column.
fn colors_of(frame: Frame) -> List<List<Color>> {
  frame.runs().map(row => row.flat_map(run => List.filled(run.text.char_count(), run.style.color)))
}

// A number has a color of its own, in the tray and in every echo. Clashes have the color of the
// chart's sour gaps, which no tile has.
pub fn expect_colors(frame: Frame, played: Play) {
  sung = played.board.round
  screen = Screen(frame.text(), sung)
  colors = copy colors_of(frame)[screen.top..]
  (sweet, sour) = (colors[screen.tray_row()][46], colors[screen.tray_row() + 1][46])
  expect sweet != sour
  for line, color in [sweet, sour] {
    row = screen.tray_row() + line
    for column in 46..80 {
      if screen.text_at(row, column, column + 1) != "" { expect colors[row][column] == color }
    }
  }

  var tiles = List<(Int, Color)>()
  for index, tile in played.board.tray {
    tiles.push((tile, colors[screen.tray_row()][15 + 4 * index]))
  }

  for note in notes_of(sung, sung.melody) {
    color = colors[note_row(note.house)][middle_of(note.beat)]
    is_sour = screen.cell(note_row(note.house), note.beat).ends_with("!")
    expect (color == sour) == is_sour
    if not is_sour { tiles.push((note.tile, color)) }
  }

  for (tile, color) in tiles {
    expect color != sour
    expect tiles.all(((other, other_color)) => (other == tile) == (other_color == color))
  }
}
