// stomp [--size SIZE] [--number N]
//
// Plays Stomp Winter Out of Town on the terminal until the player quits.
import cli
import io
import screen_io { ScreenIo }
import terminal
import extra/term_ui as ui
import ./app { App }
import ./generate { Scale }
import ./glance { Traffic, Watch, WatchedScreen }
import ./view

// Stomp Winter Out of Town: a puzzle about clearing streets of snow that keeps creeping back.
data Options {
  size: Scale = :hamlet,  // how large a town to start in
  number: u32?,           // which town of that size, instead of a random one
}

Options is cli.Cli { size as "--size", number as "--number N" }

// A town that's picked at random gets a number that's short enough to tell a friend.
const random_towns = 9999

// How long the program has to finish after a signal such as SIGTERM.
const time_to_stop = 5s

// Takes over the terminal, runs the view until it ends, and then puts the terminal back.
fn run_on_screen(edit app: App) -> ui.Ending {
  (ending, received) = terminal.full_screen(time_to_stop, screen => with ScreenIo = screen.io() {
    with Traffic = Watch.new() {
      with ScreenIo = WatchedScreen {} {
        ui.run(
          edit app,
          ui.Options { uses_mouse: false, uses_alt: false },
          (edit draft, edit provider) => with ui.View = edit provider { view.show(edit draft) },
        )
      }
    }
  })

  // If a signal stopped the program, it exits by that signal once main has returned.
  if received is some(signal) { Signals.exit_with_signal(signal) }
  ending
}

fn main() -> u8 {
  options = cli.read<Options>("stomp") catch e { return cli.report(e) }
  var app = App.new(options.size, options.number else u32(1 + Random.below(random_towns)))
  app.open_help()
  ending = run_on_screen(edit app) catch e {
    return io.report(1, "stomp: can't use the terminal: {e}")
  }

  match ending {
    :quit => 0
    :interrupted => 130  // as a shell reports Ctrl-C
  }
}
