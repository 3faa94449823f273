// Types into the built program, PROGRAM, on a terminal of its own, and checks what it draws.
import exec
import net
import tasks
import extra/tui

// Plays the program's output on `screen`, which is a terminal emulator, until that shows `text`.
fn wait_for(terminal: net.Conn, edit screen: tui.Pane, text: Str) {
  while not screen.frame(0).text().contains(text) {
    output = tasks.limit_waits(10s, () => terminal.next()) catch _ { none }
    _ = screen.push(output else panic("it didn't show {text}, but {screen.frame(0).text()}"))
  }
}

// Starts the program, closes its help page, plays, and then quits, which it's asked about.
fn with_game<E>(command: exec.Command, play: fn(net.Conn, edit tui.Pane) fails E) {
  options = exec.Start {
    input: :terminal,
    output: :terminal,
    rows: 24,
    columns: 80,
    input_permit: exec.any_input(),
  }

  :started(child) = exec.start(command, options) else panic("it didn't start")
  terminal = Exec.stream(child, :input) else panic("it has no terminal")
  var screen = tui.Pane.new(80, 24, 0)
  wait_for(terminal, edit screen, "Press Space to dance")
  terminal.add(" ".bytes)
  wait_for(terminal, edit screen, "Choose a junction")
  play(terminal, edit screen)
  terminal.add("q".bytes)
  wait_for(terminal, edit screen, "Nothing is saved")
  _ = tasks.sleep(500ms)
  terminal.add("\r".bytes)

  // Read to the end, since it can't end while the terminal's buffer is full.
  while tasks.limit_waits(10s, () => terminal.next()) is not none {}
  if not exec.wait_for_end(child) is :exited(0) { panic("it didn't end cleanly") }
}

fn watch_a_city(terminal: net.Conn, edit screen: tui.Pane) {
  terminal.add(" ".bytes)
  wait_for(terminal, edit screen, "Bramble is ready")

  // An Enter that's in the same write as the r doesn't answer its question.
  terminal.add("r\r".bytes)
  wait_for(terminal, edit screen, "Give up this dance")

  // This steps through the whole demonstration of a town of the largest size.
  terminal.add("usssd{"l".repeat(200)}".bytes)
  wait_for(terminal, edit screen, "All clear with 5 dancers")
  terminal.add("d ".bytes)
}

fn ask_after_a_long_game(terminal: net.Conn, edit screen: tui.Pane) {
  // Two dancers share a junction and one is in a dead end, so no gathering of the two strays wins
  // gold. One of those paces, and the hint has to try every board since.
  terminal.add("j    l  ljj  kkkk {"jk".repeat(500)}1".bytes)
  wait_for(terminal, edit screen, "Bramble is ready")
  asked_at = Clock.monotonic()
  terminal.add("i".bytes)
  wait_for(terminal, edit screen, "with 1,002 undos for gold")
  if Clock.monotonic() - asked_at > 1s { panic("the hint took over a second") }
}

fn run_across_a_city(terminal: net.Conn, edit screen: tui.Pane) {
  // Bramble runs the longest road 1,000 times, by L and by Shift and Left, and ends at its left.
  terminal.add(" H{"L\x1b[1;2D".repeat(500)}H".bytes)
  wait_for(terminal, edit screen, "No street goes that way")

  // Tusk joins there, and Shift and Right takes them as far as the first leak.
  terminal.add("  \x1b[1;2C".bytes)
  wait_for(terminal, edit screen, "snow takes back 1 street")
}

// This gives the program no terminal, and fails unless it exits with 0.
fn ask_for_usage(command: exec.Command) {
  usage = exec.output(command, timeout: 10s)
  if not usage.contains("--size") or not usage.contains("--number") { panic("it printed {usage}") }
}

fn main() {
  program = Env.get("PROGRAM") else panic("PROGRAM isn't set")
  ask_for_usage("{program} --help")
  with_game("{program}", (terminal, edit screen) => watch_a_city(terminal, edit screen))
  with_game(
    "{program} --size city --number 3",
    (terminal, edit screen) => ask_after_a_long_game(terminal, edit screen),
  )
  with_game(
    "{program} --size city --number 3",
    (terminal, edit screen) => run_across_a_city(terminal, edit screen),
  )
}
