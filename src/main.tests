// These tests run the real main on a fake terminal. Time is simulated, so waiting takes no time.
import sockets { FakeSignals }
import system { FakeEnv, FakeLog, FakeStdin, FakeStdout }
import tasks
import unix { FakeTerminal }
import extra/tui
import ./app { Screen }
import ./dodging { play_until }
import ./sheds

with Env = FakeEnv.new(),
  Log = FakeLog.new(),
  Signals = FakeSignals.new(),
  Stdin = FakeStdin { input: [], stays_open: true },
  Stdout, Console = FakeStdout.new(),
  Terminal = FakeTerminal.new()

test "q and then y quits a meeting, and the terminal is put back" {
  // If a key were lost, the program would rightly keep running.
  run_as_written()
  Stdin.after(1s, "\r")
  Stdin.after(2s, each("qy", "QY"))
  expect main() == 0 and Terminal.mode is :normal
  expect Stdout.out.contains("BICYCLE")
}

test "a capital Q quits from a terminal that's too small" {
  run_as_written()
  Env.arguments = ["--seed", "7"]
  Terminal.columns = 40
  Terminal.rows = 10
  Stdin.after(1s, "Q")
  expect main() == 0 and Terminal.mode is :normal
  expect Stdout.out.contains("Enlarge")
}

// The fake terminal doesn't send the signal by itself.
fn resize_after(delay: Duration, columns: Int) {
  Terminal.after(delay, columns, 24)
  Signals.after(delay, :winch)
}

test "one q quits a meeting in a terminal that's a column too narrow" {
  run_as_written()
  Stdin.after(1s, "\r")
  resize_after(2s, columns: 79)
  Stdin.after(3s, "q")
  Stdin.after(4s, "\x03")
  expect main() == 0 and Terminal.mode is :normal
}

test "Ctrl-C isn't a success, and needs no answer to the question" {
  run_as_written()
  Stdin.after(1s, each("\x03", "\r\x03", "\rq\x03"))
  expect main() == 130
}

test "the terminal is put back after SIGTERM" {
  run_as_written()  // If the signal were lost, the program would rightly keep running.
  Signals.after(1s, :term)
  _ = main()
  expect Terminal.mode is :normal and Signals.exit_signal == :term
}

test "it says so if there's no terminal" {
  Terminal.attached = false
  expect main() == 1 and Log.lines.any(line => line.contains("can't use the terminal"))
}

test "a seed has to be a number" {
  Env.arguments = ["--seed", "shed"]
  expect main() == 2
}

test "a seed that's too large, or an operand, is refused, and the screen isn't taken over" {
  (arguments, complaint) = each(
    ("--seed 999999999999999999999999999999", "--seed is out of range"),
    ("junk", "it doesn't take any operands"),
  )

  Env.arguments = arguments.words().map(word => "{word}")
  expect main() == 2 and Stdout.out.is_empty()
  expect Log.lines.any(line => line.contains(complaint))
}

test "the club's shed has to be a square, or the screen isn't taken over" {
  shed = each(
    "41,3000",
    "40,3250",
    "52,3000",
    "40,9000",
    "0,500",
    "40",
    "",
    "40,3,000",
    "40, 3000",
    "-2,500",
    "3000,40",
    "40,3000,",
    "40,99999999999999999999",
  )

  Env.arguments = ["--seed", "7", "--club", shed]
  expect main() == 2 and Stdout.out.is_empty()
  expect Log.lines == [
    "bikeshed: --club must be BIKES,POUNDS: an even number from 2 to 50, and a multiple of 500 "
      + "from 500 to 8500 (see --help)",
  ]
}

test "--help covers the club's shed, the score and the floor" {
  var help = ""
  _ = cli.parse<Options>("bikeshed", ["--help"]) catch e {
    for line in e.help { help.add("{line}\n") }
  }

  for words in ["--club BIKES,POUNDS", "40,3000", "100 points", "Press f"] {
    expect help.contains(words)
  }
}

// All that's sent to the terminal in the first two seconds of a meeting.
fn opening_with(seed: Str) -> List<u8> {
  Env.arguments = ["--seed", seed]
  Stdout.out.clear()
  Stdin.after(1s, "\r")
  Stdin.after(3s, "qy")
  expect main() == 0
  Stdout.out
}

test "the same seed brings the same meeting, and another seed doesn't" {
  run_as_written()
  first = opening_with("7")
  expect opening_with("7") == first and opening_with("8") != first
}

// What the game is showing, or else what it showed last.
fn shown() -> Text {
  leave_full_screen = "\x1b[?1049l"
  var pane = tui.Pane.new(80, 24, 0)
  _ = pane.push(Stdout.out.cut_bytes(leave_full_screen).0)
  pane.frame(0).text()
}

fn shown_after(delay: Duration) -> Text {
  _ = tasks.sleep(delay)
  shown()
}

// Runs the game, which has to end with exit code 0, and returns the last screen that it showed.
fn last_screen() -> Text {
  Stdout.out.clear()
  expect main() == 0 and Terminal.mode is :normal
  shown()
}

fn briefing_with(arguments: List<Text>) -> Text {
  Env.arguments = arguments
  Stdin.after(1s, "q")
  last_screen()
}

test "the club wants the shed that's named, or else the same one whenever the seed is the same" {
  run_as_written()
  expect briefing_with(["--club", "40,3000"]).contains("Club wants 40 bikes, £3,000.")
  for _ in 0..2 {
    expect briefing_with(["--seed", "7"]).contains("Club wants 14 bikes, £6,500.")  // 10 steps
  }
}

test "a seed may be negative" {
  run_as_written()
  expect briefing_with(["--seed", "-1"]).contains("Enter open the meeting")
}

// The cells of the map that hold a councilor's initial. The map lies between the title and the
// size axis, to the right of the cost axis.
fn councilor_cells(screen: Str) -> List<(Int, Int)> {
  var cells = List<(Int, Int)>()
  for row, line in screen.lines()[1..][..sheds.cost_count] {
    for column, cell in line.pad_end(80).char_list()[7..][..2 * sheds.size_count] {
      if cell.lower_ascii() is 'a'..='z' { cells.push((column, row)) }
    }
  }

  cells
}

test "without a seed, each run brings a new council" {
  run_as_written()
  var councils = Set<List<(Int, Int)>>()
  for _ in 0..5 {
    Stdin.after(1s, "\r")
    Stdin.after(1100ms, "qy")
    cells = councilor_cells(last_screen())
    expect cells.size == 5
    councils.add(cells)
  }

  expect councils.size == 5
}

table telltale(screen: Screen) -> Str {
  :briefing => "Enter open the meeting"
  :playing  => "Arrows steer"
  :paused   => "PAUSED"
  :verdict  => "Enter read the minutes"
  :minutes  => "Roll call"
  :finale   => "RESOLVED"
}

test "q and Q quit from every screen, and ask first only at the map" {
  run_as_written()
  screen = each(Screen.all)
  Env.arguments = ["--seed", "7"]
  var rehearsal = App(7), time = 1s
  for keystroke in play_until(edit rehearsal, screen) {
    Stdin.after(time, keystroke.key)
    time += keystroke.delay
  }

  asks_first = screen is :playing | :paused | :verdict
  Stdin.after(time, each("q", "Q"))
  if asks_first { Stdin.after(time + 500ms, "y") }
  Stdin.after(time + 1s, "\x03")  // If the game ignores a key, this ends it with another code.
  (before, last) = tasks.all(() => shown_after(time - 10ms), () => last_screen())
  expect before.contains(telltale(screen))
  expect last.contains(if asks_first { "Quit, and lose this game?" } else { telltale(screen) })
}

// A terminal that takes no output between each of these pairs of times.
type StallingTerminal { stalls: List<(MonotonicTime, MonotonicTime)> }

StallingTerminal is Stdout {
  fn write(self, data: [u8]) { Stdout.write(data) }

  fn flush(self) -> Stdout.flush { Stdout.flush() }

  fn write_unbuffered(self, data: [u8], more_ms: Int) -> Stdout.write_unbuffered {
    for (from, until) in @stalls {
      now = Clock.monotonic()
      if from <= now < until and tasks.sleep(until - now) is not :woke { return :canceled }
    }

    Stdout.write_unbuffered(data, more_ms)
  }
}

// Plays `--seed 7 --club 40,3000` on a terminal that stalls, and returns what it shows at each of
// these times. All the times are counted from now.
fn shown_despite(stalls: [(Duration, Duration)], times: [Duration]) -> List<Text> {
  Env.arguments = ["--seed", "7", "--club", "40,3000"]
  Stdin.after(times[times.size - 1] + 1s, "\x03")
  start = Clock.monotonic()
  stalling = StallingTerminal {
    stalls: stalls.map(((from, until)) => (start + from, start + until)),
  }

  (exit_code, screens) = tasks.all(
    () => with Stdout = stalling { main() },
    () => tasks.map(times, time => shown_after(time)),
  )

  expect exit_code == 130
  screens
}

test "a terminal that stalls in the countdown pauses the meeting, and Enter runs the rest" {
  run_as_written()
  Stdin.after(0s, "\r ")
  Stdin.after(10s, "\r")
  [back, later, last_moment, counted] =
    shown_despite([(1200ms, 7s)], [7100ms, 9900ms, 13700ms, 13900ms]) else panic("four times")
  expect back.contains("VOTE IN 4") and back.contains("PAUSED") and later == back
  expect last_moment.contains("VOTE IN 1") and not last_moment.contains("PAUSED")
  expect counted.contains("0:00.0 Vote called") and counted.contains("0:05.0 Motion lost")
}

test "an Enter that's pressed during a stall resumes the meeting once the stall ends" {
  run_as_written()
  Stdin.after(0s, "\r ")
  Stdin.after(4100ms, "\r")
  [back, counted] = shown_despite([(1200ms, 7s)], [7100ms, 11s]) else panic("two times")
  expect back.contains("VOTE IN 4") and back.contains("Arrows steer")
  expect counted.contains("0:05.0 Motion lost")
}

test "a q that's pressed during a stall asks first, and the meeting is paused behind the question" {
  run_as_written()
  Stdin.after(0s, "\r ")
  Stdin.after(4100ms, "q")
  Stdin.after(8s, "\r")
  Stdin.after(9s, "\r")
  [back, answered, counted] =
    shown_despite([(1200ms, 7s)], [7100ms, 8900ms, 13s]) else panic("three times")
  expect back.contains("VOTE IN 4") and back.contains("Quit, and lose this game?")
  expect answered.contains("PAUSED") and counted.contains("0:05.0 Motion lost")
}

test "a terminal that stalls for a fifth of a second doesn't pause the meeting" {
  run_as_written()
  Stdin.after(0s, "\r ")
  [back, counted] = shown_despite([(1200ms, 1400ms)], [1500ms, 5300ms]) else panic("two times")
  expect back.contains("Arrows steer") and counted.contains("0:05.0 Motion lost")
}

type CountdownMs = Int where 10 <= it <= 4500
type StallMs = Int where 0 <= it <= 8000

// What the player does, blind, halfway through a stall.
table BlindKeys | keys: Str {
  nothing       | ""
  steer         | "a"
  enter         | "\r"
  pause_resume  | "p\r"
  question_back | "q\r"
}

// The countdown's bar loses a block in each eighth of a second. So it has to be drawn within three
// ticks, and a stall of 650 ms holds that up for half a second.
test "no stall, whenever it comes, takes more than a moment of the countdown unseen" (
  from_ms: CountdownMs,
  length_ms: StallMs,
  blind: BlindKeys,
  is_resized: Bool,
) {
  run_as_written()
  set_time_limit(120s)
  (from, length) = (Duration.from_ms(from_ms), Duration.from_ms(length_ms))
  Stdin.after(0s, "\r ")
  if blind is not :nothing { Stdin.after(from + length / 2, blind.keys) }
  if is_resized {
    resize_after(from + length / 4, columns: 79)
    resize_after(from + length / 3, columns: 80)
  }

  [before, after] =
    shown_despite([(from, from + length)], [from, from + length + 10ms]) else panic("two times")
  expect after.contains("VOTE IN") and before.count("█") - after.count("█") <= 3
  if blind is :nothing | :steer and not is_resized {
    if length >= 650ms { expect after.contains("PAUSED") }
    if length <= 200ms { expect not after.contains("PAUSED") }
  }
}

test "a meeting that opens or resumes on a stalled terminal pauses" {
  run_as_written()
  (keys, enter) = each(("", "\r "), ("\r p", "\r"), ("\r q", "\r"))
  if keys != "" { Stdin.after(0s, keys) }
  Stdin.after(2s, enter)
  [back] = shown_despite([(1s, 9s)], [10s]) else panic("one time")
  expect back.contains("PAUSED") and back.contains("VOTE IN 5")
}

test "every long stall pauses the meeting, in the debate too, and short ones don't add up" {
  run_as_written()
  Stdin.after(0s, "\r")
  Stdin.after(80s, "\r")
  Stdin.after(160s, "\r")
  stutters = List.filled_by(20, turn => (161s + 250ms * turn, 161200ms + 250ms * turn))
  [first, second, last] = shown_despite([(1400ms, 70s), (81400ms, 150s)] + stutters, [
    79s,
    159s,
    167s,
  ]) else {
    panic("three times")
  }

  // The frames that are held up are the next to change, at 0:01.5 and 0:03.0.
  expect first.contains("PAUSED") and first.contains("vote in 59 s")
  expect second.contains("PAUSED") and second.contains("vote in 57 s")
  expect last.contains("Arrows steer")
}

// The game hears of the first resize at once, and of the second only after the q.
test "q asks first in a terminal that was too small for a moment while it was stalled" {
  run_as_written()
  (from, length) = each((79ms, 78ms), (1100ms, 1s))
  Stdin.after(0s, "\r")
  resize_after(from + length / 4, columns: 79)
  resize_after(from + length / 3, columns: 80)
  Stdin.after(from + length / 2, "q")
  [back] = shown_despite([(from, from + length)], [3s]) else panic("one time")
  expect back.contains("Quit, and lose this game?")
}
