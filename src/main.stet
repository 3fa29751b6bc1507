// round [--night N] [--seed N] [--save FILE | --no-save]
//
// Plays A Round Down the Street on the terminal, until the player quits.
import cli
import io
import screen_io { ScreenIo }
import settings
import tasks
import terminal
import extra/term_ui as ui
import ./app { App }
import ./saving/background { Autosave }
import ./saving/saved_game { SavedGame, Trouble }
import ./view

type NightNumber = Int where 1 <= it <= 10

// A Round Down the Street: lay a lullaby that agrees with its own echoes.
data Options {
  night: NightNumber?,  // start on this night
  seed: Int?,           // deal a new game the same trays each time, and save it only with --save
  save: cli.File?,      // keep the game in FILE, and not in ~/.a-round-down-the-street
  no_save: Bool,        // neither read nor write a save
} where save is none or not no_save, "--save can't be used with --no-save"

Options is cli.Cli {
  night as "--night N"
  seed as "--seed N"
  save as "--save FILE"
  no_save as "--no-save"
}

// How long the program has to finish after a signal such as SIGTERM.
const time_to_stop = 5s

const way_round: LogLine = "Use --no-save to play without saving."

// Takes over the terminal, plays until the game ends, and then puts the terminal back. Returns the
// exit code.
fn run_on_screen(play: fn(terminal.Screen) -> ui.Ending) -> u8 {
  (ending, received) = terminal.full_screen(time_to_stop, play) catch e {
    return io.report(1, "round: can't use the terminal: {e}")
  }

  // If a signal stopped the program, it exits by that signal once main has returned.
  if received is some(signal) { Signals.exit_with_signal(signal) }
  match ending {
    :quit => 0
    :interrupted => 130  // as a shell reports Ctrl-C
  }
}

// `ui.run` works through all the keys that it has read before it heeds a signal, and thousands of
// them can take longer than `time_to_stop`. Quitting drops the rest, which haven't been shown.
fn quit_if_signaled() {
  if not tasks.yield_now() { ui.quit() }
}

// Runs the view until the player leaves, and passes `on_shown` each state that the game reaches.
fn run_view(
  edit app: App,
  redraw_on: tasks.Notify?,
  is_save_failing: concurrent fn() -> Bool,
  on_shown: concurrent fn(App),
) -> ui.Ending {
  ui.run(
    edit app,
    ui.Options { uses_mouse: false, redraw_on },
    (edit state, edit provider) => with ui.View = edit provider {
      view.show(edit state, is_save_failing())
      on_shown(state)
      quit_if_signaled()
    },
  )
}

// Runs the view and the saving task side by side, until the player leaves.
fn run_view_and_autosave(edit app: App, edit save: SavedGame) -> ui.Ending {
  with Autosave = background.Mailbox.new(), ScreenIo = background.SaveFirst {} {
    tasks.cancel_when_with(
      edit save,
      () => run_view(
        edit app,
        redraw_on: background.reported,
        is_save_failing: () => Autosave.is_failing(),
        on_shown: state => Autosave.post(state.saved()),
      ),
      (edit held) => background.keep_up(edit held),
    )
  }
}

// Tries a save even if nothing has changed, or a signal has canceled the task.
fn make_last_save(edit save: SavedGame, app: App) -> Trouble? {
  _ = save.update(app.saved())
  as_cleanup(() => save.try_write())
}

// Says that the last save failed, and returns the exit code. An interruption keeps its own.
fn report_unsaved(path: Path, trouble: Trouble, exit_code: u8) -> u8 {
  Log.line("round: your progress couldn't be saved in {path}: {trouble.reason}.")
  if exit_code == 0 { 1 } else { exit_code }
}

fn new_game(options: Options) -> App {
  App.new(options.seed else Random.below(Int.max_value()), (options.night else 1) - 1)
}

fn play_unsaved(options: Options) -> u8 {
  claim never uses files

  var app = new_game(options)
  run_on_screen(screen => with ScreenIo = screen.io() {
    run_view(edit app, redraw_on: none, is_save_failing: () => false, on_shown: _ => {})
  })
}

fn play_saved(options: Options, path: Path) -> u8 {
  var (save, app) = saved_game.open(path, () => new_game(options)) catch e {
    return io.report(1, "round: can't open the save {path}: {e.reason}. {way_round}")
  }

  if options.night is some(night) { app.go_to(night - 1) }

  var last_trouble: Trouble? = none
  exit_code = run_on_screen(screen => {
    ending = with ScreenIo = screen.io() { run_view_and_autosave(edit app, edit save) }

    // This comes before the terminal is put back, while a signal still can't end the program.
    last_trouble = make_last_save(edit save, app)
    ending
  })

  if last_trouble is some(trouble) { report_unsaved(path, trouble, exit_code) } else { exit_code }
}

pub fn main() -> u8 {
  options = cli.read<Options>("round") catch e { return cli.report(e) }
  if options.save is some(file) { return play_saved(options, file.path()) }
  if options.no_save or options.seed is not none { return play_unsaved(options) }

  path = (settings.path("HOME/.a-round-down-the-street") catch _ { none }) else return io.report(
    1,
    "round: can't find ~/.a-round-down-the-street: HOME doesn't name a folder. {way_round}",
  )
  play_saved(options, path)
}
