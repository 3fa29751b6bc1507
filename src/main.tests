// These tests run the real main on a fake terminal. Time is simulated, so waiting takes no time.
import sockets { FakeSignals }
import system { FakeDisk, FakeEnv, FakeLog, FakeStdin, FakeStdout }
import unix { FakeTerminal }

with Env = FakeEnv { vars: Map.of_pairs([("HOME", "/here")]) },
  Fs, Disk, FileInfo, FileControl = FakeDisk.new(),
  Log = FakeLog.new(),
  Signals = FakeSignals.new(),
  Stdin = FakeStdin { input: [], stays_open: true },
  Stdout, Console = FakeStdout.new(),
  Terminal = FakeTerminal.new()

test "q quits, and the terminal is put back" {
  // If the q were lost, the program would rightly keep running.
  run_as_written()
  Stdin.after(1s, "n")
  Stdin.after(2s, "q")
  expect main() == 0 and Terminal.mode is :normal
  expect Stdout.out.contains("Pear Tree Row")
}

test "Ctrl-C isn't a success, and stops the game even from the help" {
  run_as_written()
  Stdin.after(1s, each("\x03", "?\x03"))
  expect main() == 130
}

test "the terminal is put back after SIGTERM" {
  run_as_written()  // If the signal were lost, the program would rightly keep running.
  Signals.after(1s, :term)
  _ = main()
  expect Terminal.mode is :normal and Signals.exit_signal == :term
  expect Stdout.out.contains("\x1b[?2004l")  // Bracketed paste is turned off.
}

test "it says so if there's no terminal" {
  Terminal.attached = false
  expect main() == 1 and Log.lines.any(line => line.contains("can't use the terminal"))
}

test "--night starts on that night" {
  run_as_written()
  Env.arguments = ["--night", "10"]
  Stdin.after(1s, "q")
  expect main() == 0 and Stdout.out.contains("The Long Street")
}

test "a night that doesn't exist is refused" {
  Env.arguments = ["--night", each("0", "11", "x")]
  expect main() == 2 and Log.lines.any(line => line.contains("--night"))
}

test "--seed deals that seed's trays" {
  run_as_written()
  Env.arguments = ["--seed", "1"]
  Stdin.after(1s, "2")  // Seed 1's first tray is 1 4 6 6.
  Stdin.after(2s, "q")
  expect main() == 0 and Stdout.out.contains("no 2 among")
}

test "--save with --no-save is a bad option" {
  Env.arguments = ["--save", "S", "--no-save"]
  expect main() == 2 and Log.lines.any(line => line.contains("--no-save")) and Fs.files.is_empty()
}

test "with no home folder, it won't start, and suggests --no-save" {
  Env.vars = Map()
  expect main() == 1 and Log.lines.any(line => line.contains("--no-save"))
}
