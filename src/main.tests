// These tests run the real main on a fake terminal. Time is simulated, so waiting takes no time.
import sockets { FakeSignals }
import system { FakeEnv, FakeLog, FakeStdin, FakeStdout }
import unix { FakeTerminal }

with Env = FakeEnv.new(),
  Log = FakeLog.new(),
  Signals = FakeSignals.new(),
  Stdin = FakeStdin { input: [], stays_open: true },
  Stdout, Console = FakeStdout.new(),
  Terminal = FakeTerminal.new()

test "q quits, and the terminal is put back" {
  // If the q were lost, the program would rightly keep running.
  run_as_written()
  Stdin.after(1s, "\r")
  Stdin.after(2s, "q")
  expect main() == 0 and Terminal.mode is :normal
  expect Stdout.out.contains("BICYCLE")
}

test "a capital Q quits from a terminal that's too small" {
  run_as_written()
  Env.arguments = ["--seed", "7"]
  Terminal.columns = 40
  Terminal.rows = 10
  Stdin.after(1s, "Q")
  expect main() == 0 and Terminal.mode is :normal
  expect Stdout.out.contains("Enlarge")
}

test "Ctrl-C isn't a success" {
  run_as_written()
  Stdin.after(1s, "\x03")
  expect main() == 130
}

test "the terminal is put back after SIGTERM" {
  run_as_written()  // If the signal were lost, the program would rightly keep running.
  Signals.after(1s, :term)
  _ = main()
  expect Terminal.mode is :normal and Signals.exit_signal == :term
}

test "it says so if there's no terminal" {
  Terminal.attached = false
  expect main() == 1 and Log.lines.any(line => line.contains("can't use the terminal"))
}

test "a seed has to be a number" {
  Env.arguments = ["--seed", "shed"]
  expect main() == 2
}

// All that's sent to the terminal in the first two seconds of a meeting.
fn opening_with(seed: Str) -> List<u8> {
  Env.arguments = ["--seed", seed]
  Stdout.out.clear()
  Stdin.after(1s, "\r")
  Stdin.after(3s, "q")
  expect main() == 0
  Stdout.out
}

test "the same seed brings the same meeting, and another seed doesn't" {
  run_as_written()
  first = opening_with("7")
  expect opening_with("7") == first and opening_with("8") != first
}
