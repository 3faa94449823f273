// These tests run the real main on a fake terminal. Time is simulated, so waiting takes no time.
import sockets { FakeSignals }
import system { FakeEnv, FakeLog, FakeStdin, FakeStdout }
import tasks
import unix { FakeTerminal }

with Env = FakeEnv.new(),
  Log = FakeLog.new(),
  Signals = FakeSignals.new(),
  Stdin = FakeStdin { input: [], stays_open: true },
  Stdout, Console = FakeStdout.new(),
  Terminal = FakeTerminal.new()

test "q quits, and the terminal is put back" {
  // If the q were lost, the program would rightly keep running.
  run_as_written()
  Stdin.after(1s, " ")
  Stdin.after(2s, "q")
  expect main() == 0 and Terminal.mode is :normal
  expect Stdout.out.contains("Bramble")
}

test "Ctrl-C isn't a success" {
  run_as_written()
  Stdin.after(1s, "\x03")
  expect main() == 130
}

test "the terminal is put back after SIGTERM" {
  run_as_written()  // If the signal were lost, the program would rightly keep running.
  Signals.after(1s, :term)
  _ = main()
  expect Terminal.mode is :normal and Signals.exit_signal == :term
}

test "it says so if there's no terminal" {
  Terminal.attached = false
  expect main() == 1 and Log.lines.any(line => line.contains("can't use the terminal"))
}

test "the options choose the town" {
  run_as_written()
  Env.arguments = ["--size", "city", "--number", "4294967295"]
  Stdin.after(1s, " ")
  Stdin.after(2s, "q")
  expect main() == 0 and Stdout.out.contains("city no. 4294967295")
}

test "a size or a number that doesn't exist is refused" {
  (option, value) = each(("--size", "planet"), ("--number", "-1"), ("--number", "4294967296"))
  Env.arguments = [option, value]
  expect main() == 2
}

fn quit_after(time: Duration) {
  Stdin.after(time, "q")
  Stdin.after(time + 1s, "\r")
}

test "once there's a move to lose, q and Enter end the program, and so does Ctrl-C" {
  run_as_written()
  (key, status) = each(("\r", 0), ("\x03", 130))
  Stdin.after(1s, "  q")
  Stdin.after(2s, key)
  expect main() == status and Terminal.mode is :normal and Stdout.out.contains("Nothing is saved")
}

test "a leak is drawn, and nothing is lost, if Enter arrives along with the move" {
  run_as_written()
  Env.arguments = ["--number", "1"]
  Stdin.after(1s, " k lj")
  Stdin.after(2s, "l\r")
  quit_after(3s)
  expect main() == 0 and Stdout.out.contains("Leak!") and not Stdout.out.contains("took")
}

test "Enter goes ahead with a leak that's been drawn" {
  run_as_written()
  Env.arguments = ["--number", "1"]
  Stdin.after(1s, " k ljl")
  Stdin.after(2s, "\r")
  quit_after(3s)
  expect main() == 0 and Stdout.out.contains("Leak!") and Stdout.out.contains("took")
}

// A terminal that takes this long over each frame.
type SlowTerminal { delay: Duration }

SlowTerminal is Stdout {
  fn write(self, data: [u8]) { Stdout.write(data) }
  fn flush(self) -> Stdout.flush { Stdout.flush() }

  fn write_unbuffered(self, data: [u8], more_ms: Int) -> Stdout.write_unbuffered {
    _ = tasks.sleep(@delay)
    Stdout.write_unbuffered(data, more_ms)
  }
}

test "nothing is lost if Enter is typed while a leak is still being drawn" {
  run_as_written()
  Env.arguments = ["--number", "1"]
  Stdin.after(1s, " k lj")
  Stdin.after(2s, "l")
  Stdin.after(2200ms, "\r")
  quit_after(4s)
  with Stdout = SlowTerminal { delay: 300ms } { expect main() == 0 }
  expect Stdout.out.contains("Leak!") and not Stdout.out.contains("took")
}

test "a ribbon isn't skipped by an Enter that's typed while it's still being drawn" {
  run_as_written()
  Env.arguments = ["--number", "1"]
  Stdin.after(1s, " k lj  hjllk1l")
  Stdin.after(2s, "k\r")
  Stdin.after(2200ms, "\r")
  quit_after(4s)
  with Stdout = SlowTerminal { delay: 300ms } { expect main() == 0 }
  expect Stdout.out.contains("GOLD") and not Stdout.out.contains("village")
}

// A terminal that takes no output during each of its stops, as after tcflow. They're in order, and
// are counted from `start`.
type StoppedTerminal { start: MonotonicTime, stops: List<(Duration, Duration)> }

StoppedTerminal is Stdout {
  fn write(self, data: [u8]) { Stdout.write(data) }
  fn flush(self) -> Stdout.flush { Stdout.flush() }

  fn write_unbuffered(self, data: [u8], more_ms: Int) -> Stdout.write_unbuffered {
    for (from, until) in @stops {
      now = Clock.monotonic() - @start
      if from <= now < until { _ = tasks.sleep(until - now) }
    }

    Stdout.write_unbuffered(data, more_ms)
  }
}

test "an Enter is dropped while the terminal's output is stopped, and works once it's resumed" {
  run_as_written()
  Env.arguments = ["--number", "1"]
  Stdin.after(1s, " k lj")
  Stdin.after(2s, each("l", "L"))
  if each(false, true) { Stdin.after(2050ms, "\r") }
  Stdin.after(2700ms, "\r")
  presses_again = each(false, true)
  if presses_again { Stdin.after(4200ms, "\r") }
  quit_after(5s)
  with Stdout = StoppedTerminal { start: Clock.monotonic(), stops: [(1900ms, 4s)] } {
    expect main() == 0
  }

  expect Stdout.out.contains("Leak!") and Stdout.out.contains("took") == presses_again
}

fn resize_after(time: Duration, columns: Int, rows: Int) {
  Terminal.after(time, columns, rows)
  Signals.after(time, :winch)
}

test "nothing is lost if Enter is typed as a leak comes out from behind a small window" {
  run_as_written()
  Env.arguments = ["--number", "1"]
  Stdin.after(1s, " k lj")
  Stdin.after(2s, "l")
  resize_after(2001ms, 40, 10)
  resize_after(3s, 80, 24)
  Stdin.after(3080ms, "\r")
  quit_after(4s)
  expect main() == 0 and Stdout.out.contains("Enlarge")
  expect Stdout.out.contains("Leak!") and not Stdout.out.contains("took")
}
