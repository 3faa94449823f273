// Lets a test play the game by its keys, and see its screen, with no terminal. The other files in
// this folder each test one subject in that way.
import random
import extra/term_ui as ui
import ../app { App }
import ../board { Move }
import ../costumes { costumes }
import ../generate { Scale }
import ../glance { Traffic, Watch }
import ../view
import ./way { Way }

// The smallest window that README.md allows.
pub const min_columns = 76
pub const min_rows = 20

// How long the demonstration shows each move.
pub const demo_beat = 600ms

pub const quit_question = "Nothing is saved"

// The first hamlet, where the cursor starts at C:
//
//     A-+ +
//       | |
//     C-B-+
//     |   |
//     +-+-+
//
// These keys place a dancer at A and walk them to B.
pub const to_the_fork = "k lj"
pub const from_the_fork = "  hjllk1lk"

pub data Player { app: App, session: ui.Session }

pub fn Player.new(scale: Scale = :hamlet, number: u32 = 1) -> Player {
  Player { app: App.new(scale, number), session: ui.Session.new((80, 24)) }
}

// Types the keys, and returns the text on the screen.
pub fn Player.press(edit self, keys: Str) -> Text {
  @session.send_keys(keys, uses_alt: false)
  edit app = @app

  // With no terminal, every frame is taken at once, and so there's no traffic.
  frame = with Traffic = Watch.new() {
    @session.render((edit provider) => with ui.View = edit provider { view.show(edit app) })
  }

  frame.text()
}

// Lets the time pass with the program idle, so that it wakes for each timer as the real one does.
pub fn Player.wait(edit self, time: Duration) {
  var left = time
  while @session.next_timeout() is some(due) and due <= left {
    @session.advance(due)
    left -= due
    _ = @press("")
  }

  @session.advance(left)
}

// Looks at the screen for a moment, and then presses Enter.
pub fn Player.confirm(edit self) -> Text {
  @wait(1s)
  @press("\r")
}

// Types what a player would to make the move.
pub fn Player.make(edit self, move: Move) {
  match move {
    :place(goal) => {
      if @app.focus is :leader(_) { _ = @press(" ") }
      var rng = random.new(0)
      while @app.focus != :cursor(goal) { _ = @press(Way.all[rng.below(4)].letter) }
      _ = @press(" ")
    }
    :walk(dancer, street) => {
      here = @app.game.board.dancers[dancer]
      there = @app.game.board.streets[street].far_end(here)
      _ = @press("{dancer + 1}{Way.between(here, there).letter}")
    }
  }
}

// Presses i and Enter until the town is clear, and returns the last screen. Each hint has to name
// that ribbon and the move that Enter then makes.
pub fn Player.follow_hints(edit self, ribbon: Str) -> Text {
  while not @app.game.board.is_clear() {
    before = copy @app.game.board
    hint = @press("i")
    screen = @press("\r")
    after = copy @app.game.board
    :leader(dancer) = @app.focus else panic("nobody took the lead")
    there = after.dancers[dancer]
    deed = match before.dancers.get(dancer) {
      none => "joins"
      some(here) => "walks {Way.between(here, there)}"
    }

    expect hint.contains("Hint for {ribbon}: {costumes[dancer].name} {deed}")
    expect hint.contains("go back with") == (ribbon != "gold")
    expect not hint.contains("…") and not screen.contains("Hint for")
    for street, was_frozen in before.frozen { expect was_frozen or not after.frozen[street] }
  }

  @press("")
}
