// Helpers that run the real main for one sitting after another, each on a terminal of its own, on
// one simulated machine.
import bytes
import io
import extra/tui
import server/scenarios { HostProcess, becomes_true, main_host }
import ../app { App }
import ../keystrokes { down, right }
import ../main
import ../meddling
import ../saving/own_file

pub const leave_screen = "\x1b[?1049l"
pub const warning = "\nYour progress isn't being saved."

pub fn on_a_machine(scene: fn()) {
  scenarios.run(main.main, autostart: false, settings: ["HOME=/here"], scene)
}

pub fn text_in_window(game: HostProcess, columns: Size, rows: Size) -> Text {
  var pane = tui.Pane.new(columns, rows, 0)
  _ = pane.push(game.terminal_output().bytes)
  pane.frame(0).text()
}

// The rows of the screen, with each run of spaces as one.
pub fn screen_of(game: HostProcess) -> Text {
  text_in_window(game, 80, 24).lines().map(line => line.words().list().join(" ")).join("\n")
}

pub fn warns(game: HostProcess) -> Bool { screen_of(game).ends_with(warning) }

pub fn start(arguments: Str) -> HostProcess {
  game = scenarios.start_command(arguments, has_terminal: true)
  press(game, "", ["Night"])
  game
}

// Dealing is slow in a test build, so the tests that run many times share one deal.
const dealt = App.new(7, 0)

// Starts seed 7's game in S, without dealing it again.
pub fn start_dealt() -> HostProcess {
  main_host().run_function(() => own_file.create("S", bytes.encode(dealt.saved())))
  start("--save S")
}

// Types the keys, and waits for the screen to show all these texts.
pub fn press(game: HostProcess, keys: Str, expected: [Text]) {
  game.type_text(keys)
  _ = becomes_true(1s, () => expected.all(text => screen_of(game).contains(text)))
  for text in expected { expect screen_of(game).contains(text) }
}

// Types the keys, and gives the game a second to save them.
pub fn play(game: HostProcess, keys: Str) {
  game.type_text(keys)
  scenarios.wait(1s)
}

pub fn quit_after(game: HostProcess, keys: Str) {
  game.type_text(keys + "q")
  expect game.wait_for_exit(1s) == 0
}

// Quits, and expects this line to be all that's printed once the screen has been left.
pub fn quit_unsaved(game: HostProcess, path: Str, reason: Str) {
  game.type_text("q")
  expect game.wait_for_exit(1s) == 1
  (_, printed) = game.terminal_output().cut_text(leave_screen)
  expect printed?.trim() == "round: your progress couldn't be saved in {path}: {reason}."
}

pub fn play_into_night_2() {
  game = start("--seed 7 --save S")
  press(game, "2627", ["★ • • • • • • • • •", "No hints: this night has its star."])
  quit_after(game, "\r357" + down + right)
}

// The last program without drafts wrote this, given the keys of `play_into_night_2`.
pub const before_drafts: [u8] = embed "before_drafts.save"

pub fn cp(from: Path, to: Path) {
  main_host().run_function(() => meddling.copy_over(to, io.read(from)))
}
