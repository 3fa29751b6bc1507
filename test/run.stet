// Plays all ten nights of the built program, PROGRAM, by its hints, on a terminal of its own.
import exec
import net
import settings
import tasks
import extra/tui

// Plays the program's output on `screen`, which is a terminal emulator, until that shows `text`.
fn wait_for(terminal: net.Conn, edit screen: tui.Pane, text: Str) {
  while not screen.frame(0).text().contains(text) {
    output = tasks.limit_waits(10s, () => terminal.next()) catch _ { none }
    _ = screen.push(output else panic("it didn't show {text}, but {screen.frame(0).text()}"))
  }
}

fn main() {
  program = settings.program("PROGRAM") else panic("PROGRAM isn't set")
  options = exec.Start {
    input: :terminal,
    output: :terminal,
    rows: 24,
    columns: 80,
    input_permit: exec.any_input(),
  }

  // Without --no-save, this would play on the real save of whoever runs it.
  command = exec.any_command(program.words() + ["--no-save"])
  :started(child) = exec.start(command, options) else panic("it didn't start")
  terminal = Exec.stream(child, :input) else panic("it has no terminal")
  var screen = tui.Pane.new(80, 24, 0)
  for night in 1..=10 {
    wait_for(terminal, edit screen, "Night {night}:")
    wait_for(terminal, edit screen, "Type a tile's number")
    terminal.add("1234567".bytes)
    terminal.add("h".repeat(20).bytes)
    wait_for(terminal, edit screen, "The street falls asleep.")
    terminal.add("\r".bytes)
  }

  wait_for(terminal, edit screen, "That was the last lamp in town.")
  terminal.add("q".bytes)

  // Read to the end, since it can't end while the terminal's buffer is full.
  while tasks.limit_waits(10s, () => terminal.next()) is not none {}
  if not exec.wait_for_end(child) is :exited(0) { panic("it didn't end cleanly") }
}
