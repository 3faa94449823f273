// These tests run the real main on a fake terminal. Time is simulated, so waiting takes no time.
import random
import sim
import sockets { FakeSignals }
import system { FakeEnv, FakeLog, FakeStdin, FakeStdout }
import tasks
import unix { FakeTerminal }
import extra/tui

with Env = FakeEnv.new(),
  Log = FakeLog.new(),
  Signals = FakeSignals.new(),
  Stdin = FakeStdin { input: [], stays_open: true },
  Stdout, Console = FakeStdout.new(),
  Terminal = FakeTerminal.new()

test "q quits, and the terminal is put back" {
  // If the q were lost, the program would rightly keep running.
  run_as_written()
  Stdin.after(1s, " ")
  Stdin.after(2s, "q")
  expect main() == 0 and Terminal.mode is :normal
  expect Stdout.out.contains("Bramble")
}

test "Ctrl-C isn't a success" {
  run_as_written()
  Stdin.after(1s, "\x03")
  expect main() == 130
}

test "the terminal is put back after SIGTERM" {
  run_as_written()  // If the signal were lost, the program would rightly keep running.
  Signals.after(1s, :term)
  _ = main()
  expect Terminal.mode is :normal and Signals.exit_signal == :term
}

test "it says so if there's no terminal" {
  Terminal.attached = false
  expect main() == 1 and Log.lines.any(line => line.contains("can't use the terminal"))
}

test "the options choose the town" {
  run_as_written()
  Env.arguments = ["--size", "city", "--number", "4294967295"]
  Stdin.after(1s, " ")
  Stdin.after(2s, "q")
  expect main() == 0 and Stdout.out.contains("city no. 4294967295")
}

test "with no options, the game starts in a hamlet whose number is from 1 to 9999" {
  run_as_written()
  (drawn, number) = each((0, 1), (9998, 9999))
  Random.below.answer_next(drawn)
  Stdin.after(1s, " ")
  Stdin.after(2s, "q")
  expect main() == 0 and Stdout.out.contains("hamlet no. {number}\x1b")
  expect Random.below.calls.map(call => call.args.n) == [9999]
}

test "a size or a number that doesn't exist is refused" {
  (option, value) = each(("--size", "planet"), ("--number", "-1"), ("--number", "4294967296"))
  Env.arguments = [option, value]
  expect main() == 2
}

fn quit_after(time: Duration) {
  Stdin.after(time, "q")
  Stdin.after(time + 1s, "\r")
}

test "once there's a move to lose, q and Enter end the program, and so does Ctrl-C" {
  run_as_written()
  (key, status) = each(("\r", 0), ("\x03", 130))
  Stdin.after(1s, "  q")
  Stdin.after(2s, key)
  expect main() == status and Terminal.mode is :normal and Stdout.out.contains("Nothing is saved")
}

test "a leak is drawn, and nothing is lost, if Enter arrives along with the move" {
  run_as_written()
  Env.arguments = ["--number", "1"]
  Stdin.after(1s, " k lj")
  Stdin.after(2s, "l\r")
  quit_after(3s)
  expect main() == 0 and Stdout.out.contains("Leak!") and not Stdout.out.contains("took")
}

test "Enter goes ahead with a leak that's been drawn" {
  run_as_written()
  Env.arguments = ["--number", "1"]
  Stdin.after(1s, " k ljl")
  Stdin.after(2s, "\r")
  quit_after(3s)
  expect main() == 0 and Stdout.out.contains("Leak!") and Stdout.out.contains("took")
}

// A terminal that takes `delay` over each frame, and takes no output during each of its stops, as
// after tcflow. They're in order, and are counted from `start`. It stamps each frame as it takes
// it, with a bell and the milliseconds.
type SlowTerminal { start: MonotonicTime, delay: Duration, stops: List<(Duration, Duration)> }

fn SlowTerminal.new(delay: Duration = 0ms, stops: [(Duration, Duration)] = []) -> SlowTerminal {
  SlowTerminal { start: Clock.monotonic(), delay, stops }
}

SlowTerminal is Stdout {
  fn write(self, data: [u8]) { Stdout.write(data) }
  fn flush(self) -> Stdout.flush { Stdout.flush() }

  fn write_unbuffered(self, data: [u8], more_ms: Int) -> Stdout.write_unbuffered {
    if @delay > 0ms { _ = tasks.sleep(@delay) }
    for (from, until) in @stops {
      now = Clock.monotonic() - @start
      if from <= now < until { _ = tasks.sleep(until - now) }
    }

    Stdout.write("\x07{(Clock.monotonic() - @start).ms()} ")
    Stdout.write_unbuffered(data, more_ms)
  }
}

// Returns when a SlowTerminal first had that text on its screen. A frame leaves out the letters
// that stay the same, so they're played on a terminal emulator.
fn time_taken(text: Str) -> Duration? {
  var screen = tui.Pane.new(80, 24, 0)
  for stamped in Stdout.out.split('\x07') {
    (stamp, frame) = stamped.cut(' ')
    _ = screen.push(frame else continue)
    if screen.frame(0).text().contains(text) { return (try stamp.to_int()) * 1ms }
  }

  none
}

test "nothing is lost if Enter is typed while a leak is still being drawn" {
  run_as_written()
  Env.arguments = ["--number", "1"]
  Stdin.after(1s, " k lj")
  Stdin.after(2s, "l")
  Stdin.after(2200ms, "\r")
  quit_after(4s)
  with Stdout = SlowTerminal(delay: 300ms) { expect main() == 0 }
  expect Stdout.out.contains("Leak!") and not Stdout.out.contains("took")
}

test "a ribbon isn't skipped by an Enter that's typed while it's still being drawn" {
  run_as_written()
  Env.arguments = ["--number", "1"]
  Stdin.after(1s, " k lj  hjllk1l")
  Stdin.after(2s, "k\r")
  Stdin.after(2200ms, "\r")
  quit_after(4s)
  with Stdout = SlowTerminal(delay: 300ms) { expect main() == 0 }
  expect time_taken("GOLD") is not none and time_taken("village") is none
}

test "an Enter is dropped while the terminal's output is stopped, and works once it's resumed" {
  run_as_written()
  Env.arguments = ["--number", "1"]
  Stdin.after(1s, " k lj")
  Stdin.after(2s, each("l", "L"))
  if each(false, true) { Stdin.after(2050ms, "\r") }
  Stdin.after(2700ms, "\r")
  presses_again = each(false, true)
  if presses_again { Stdin.after(4200ms, "\r") }
  quit_after(5s)
  with Stdout = SlowTerminal(stops: [(1900ms, 4s)]) { expect main() == 0 }
  expect Stdout.out.contains("Leak!") and Stdout.out.contains("took") == presses_again
}

// Returns a time that's often near one that matters, and may be far longer than any timer waits.
fn some_time(edit rng: random.Rng) -> Duration {
  [0ms, 0ms, 90ms, 490ms, 1s, 5s][rng.below(6)] + rng.between(1, 20) * 1ms
}

test "whenever the output stops, Enter counts just when its warning has been taken and looked at" (
  seed: u32,
) {
  run_as_written()
  set_time_limit(120s)
  var rng = random.new(seed)
  (start, key, warning, outcome) = [
    (" k lj", "l", "Leak!", "took"),
    (" k lj", "s", "Give up", "village"),
    (" k lj  hjllk1l", "k", "GOLD", "village"),
  ][rng.below(3)]
  Env.arguments = ["--number", "1"]
  Stdin.after(1s, start)

  // An earlier frame may be the one that's held up, and the warning's may be held up again.
  var time = 2s, stops = List<(Duration, Duration)>()
  for _ in 0..3 {
    from = time + rng.below(2) * some_time(edit rng)
    time = from + some_time(edit rng)
    stops.push((from, time))
  }

  var pressed_at = 2s + some_time(edit rng)
  Stdin.after(pressed_at, ["", "i"][rng.below(2)])
  pressed_at += some_time(edit rng)
  Stdin.after(pressed_at, key)
  for _ in 0..3 {
    pressed_at += some_time(edit rng)
    Stdin.after(pressed_at, "\r")
  }

  Stdin.after(max(time, pressed_at) + 1s, "\x03")
  with Stdout = SlowTerminal(stops: stops) { expect main() == 130 }

  // The game may take a few milliseconds to notice that the frame is out.
  taken_at = time_taken(warning) else panic("the warning never reached the terminal")
  has_gone_ahead = time_taken(outcome) is not none
  if pressed_at < taken_at + 100ms { expect not has_gone_ahead }
  if pressed_at >= taken_at + 115ms { expect has_gone_ahead }
}

// Hands over the waiting keys a few at a time, and keeps the program busy with each few.
data Backlog {}

Backlog is Stdin {
  fn read(self, max_bytes: Int) -> Stdin.read {
    sim.block_core(1ms)
    Stdin.read(min(max_bytes, 4))
  }

  fn read_into(self, edit into: [u8]) -> Stdin.read_into {
    sim.block_core(1ms)
    Stdin.read_into(edit into[..min(into.size, 4)])
  }

  fn open_file(self) -> Stdin.open_file { :stream }
  fn stat_file(self) -> Stdin.stat_file { :stream }
}

test "an Enter that's typed before a leak is drawn is dropped, however late it's read" {
  run_as_written()

  // A read that waited, though there were keys for it, would look just like a lagging link.
  sim.set_max_delay(0ms)
  Env.arguments = ["--number", "1"]
  Stdin.after(1s, " k lj")
  Stdin.after(2s, "l{"x".repeat(1000)}\r")
  quit_after(4s)
  with Stdin = Backlog {} { expect main() == 0 }
  expect Stdout.out.contains("Leak!") and not Stdout.out.contains("took")
}

fn resize_after(time: Duration, columns: Int, rows: Int) {
  Terminal.after(time, columns, rows)
  Signals.after(time, :winch)
}

test "nothing is lost if Enter is typed as a leak comes out from behind a small window" {
  run_as_written()
  Env.arguments = ["--number", "1"]
  Stdin.after(1s, " k lj")
  Stdin.after(2s, "l")
  resize_after(2001ms, 40, 10)
  resize_after(3s, 80, 24)
  Stdin.after(3080ms, "\r")
  quit_after(4s)
  expect main() == 0 and Stdout.out.contains("Enlarge")
  expect Stdout.out.contains("Leak!") and not Stdout.out.contains("took")
}
