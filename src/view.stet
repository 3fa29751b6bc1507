// Lays out the screen, and passes keys to the app.
import extra/term_ui as ui
import extra/tui { Event, Frame }
import ./app { App }
import ./clashes
import ./help
import ./keys
import ./messages
import ./play { Play }
import ./score
import ./street
import ./theme

// The game is drawn on a page of this size, in the middle of the terminal.
const page_width = 80
const page_height = 24

const chart_column = 46
const beat_time = 500ms
const key_reminder = "1-7 lay  Space rest  Arrows move  Tab clash  u undo  h hint  ? help  q quit"

// This runs again after every key or timer, so change the state only inside a handler.
pub fn show(edit state: App, is_save_failing: Bool = false) {
  if ui.is_pressed(:char('q')) { ui.quit() }
  if ui.every("beat", beat_time) { state.tick() }

  // The game takes keys only while the player can see what they do.
  ui.with_size((columns, rows) => {
    if columns < page_width or rows < page_height {
      ui.canvas((edit frame) => draw_too_small(edit frame))
    } else {
      ui.intercept_keys(event => take_key(edit state, event))
      ui.canvas((edit frame) => draw(edit frame, state, is_save_failing))
    }
  })
}

// Returns whether the game used this event.
fn take_key(edit state: App, event: Event) -> Bool {
  :key(key, mods) = event else return false
  if state.shows_help {
    state.obey(:close_help)
    return mods is :plain  // Ctrl-C and Ctrl-Z go on to stop the program.
  }

  command = keys.command_with(key, mods) else return false
  state.obey(command)
  true
}

fn draw_too_small(edit frame: Frame) {
  paint_night(edit frame)
  frame.put(0, 0, "The street needs {page_width}×{page_height}.", theme.plain)
  frame.put(0, 1, "Enlarge the window, or q quits.", theme.faint)
}

fn draw(edit frame: Frame, state: App, is_save_failing: Bool) {
  paint_night(edit frame)
  var page = Frame.new((page_width, page_height))
  paint_night(edit page)
  if state.shows_help { help.draw(edit page) } else { draw_page(edit page, state, is_save_failing) }
  frame.put_frame((frame.columns - page_width) / 2, (frame.rows - page_height) / 2, page)
}

fn paint_night(edit frame: Frame) {
  blank = " ".repeat(frame.columns)
  for row in 0..frame.rows { frame.put(0, row, blank, theme.plain) }
}

fn draw_page(edit page: Frame, state: App, is_save_failing: Bool) {
  played = state.current()
  draw_title(edit page, state)
  street.draw(edit page, 1, played.board, state.time)

  // A short street leaves rows to spare, which go between the parts.
  height = score.height(played.board.round)
  spacing = if height < 10 { 1 } else { 0 }
  score_top = 1 + street.height + spacing
  tray_top = score_top + height
  score.draw(edit page, score_top, played)
  if street.beat_at(played.board, state.time) is some(beat) {
    score.draw_playhead(edit page, score_top, beat)
  }

  draw_tray(edit page, tray_top, played)
  draw_chart(edit page, tray_top, played)
  for index, line in messages.of(state) { page.put_row(2, tray_top + 3 + index, line) }

  if is_save_failing {
    page.put(2, page_height - 1, "Your progress isn't being saved.", theme.sour)
  } else {
    page.put(2, page_height - 1, key_reminder, theme.faint)
  }
}

// Each night has a lamp, which shows the best result there.
fn draw_title(edit page: Frame, state: App) {
  page.put(2, 0, "A Round Down the Street", theme.bold(theme.plain))
  page.put(29, 0, "Night {state.index + 1}: {state.night().street}", theme.lamp)
  for index, played in state.plays {
    (symbol, style) = theme.of_lamp(played.lamp)
    page.put(
      59 + 2 * index,
      0,
      symbol,
      if index == state.index { theme.block(style) } else { style },
    )
  }
}

fn draw_tray(edit page: Frame, top: Int, played: Play) {
  page.put(4, top, "tray", theme.faint)
  if played.board.tray.is_empty() {
    return page.put(score.left_edge + 1, top, "empty", theme.faint)
  }

  page.put(4, top + 1, "fits [ ]", theme.faint)
  for index, tile in played.board.tray {
    column = score.left_edge + 1 + 4 * index
    page.put(column, top, " {tile} ", theme.block(theme.of_tile(tile)))
    if clashes.fits(played.board.round, played.cursor, tile) {
      page.put(column + 1, top + 1, "✓", theme.sweet)
    }
  }
}

// Lists every gap that these houses could make, so there's no arithmetic on octaves to do.
fn draw_chart(edit page: Frame, top: Int, played: Play) {
  sung = played.board.round
  page.put(chart_column, top, "sweet gaps", theme.sweet)
  page.put(chart_column, top + 1, "sour gaps", theme.sour)
  for gap in 0..=sung.widest_gap() {
    (row, style) = if sung.chart.is_sweet(gap) { (top, theme.sweet) } else { (top + 1, theme.sour) }
    page.put(chart_column + 11 + 2 * gap, row, "{gap}", theme.bold(style))
  }
}
