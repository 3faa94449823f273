// q asks before it throws away a game or a ribbon.
import random
import extra/tui
import ./player { Player, from_the_fork, min_columns, min_rows, quit_question, to_the_fork }

test "q quits at once if there's nothing to lose, or if the window is too small" {
  (keys, window) = each(
    ("", (80, 24)),
    ("?", (80, 24)),
    ("d", (80, 24)),
    (" u", (80, 24)),
    (to_the_fork, (40, 10)),
    ("{to_the_fork}{from_the_fork}", (40, 10)),
  )
  var player = Player.new()
  _ = player.press(keys)
  player.session.resize(window)
  _ = player.press("q")
  expect player.session.has_quit()
}

test "q asks before it ends an unfinished game, and only a later Enter quits" {
  var player = Player.new()
  player.session.resize((min_columns, min_rows))
  before = player.press(" ")
  question = player.press("{each("", "d", "?")}q")
  expect question.contains(quit_question) and question.contains(`\{1}/`)
  expect not question.contains("…") and not question.contains("DEMONSTRATION")
  player.wait(1s)
  expect player.press("q") == question
  player.wait(1s)
  expect player.press("\x1b") == before and player.confirm() == before
  expect player.press("q\r") == question and not player.session.has_quit()
  player.wait(200ms)
  _ = player.press("\r")
  expect player.session.has_quit()
}

test "q asks in place of the congratulations, and goes on asking while there's a ribbon" {
  var player = Player.new()
  won = player.follow_hints("gold")
  player.wait(1s)
  question = player.press("q\r")
  expect question.contains(quit_question) and not question.contains("Spring has come")
  expect question.contains("hamlet no. 1")

  // The time that the question was up for doesn't count toward the congratulations'.
  player.wait(1s)
  expect player.press("\x1b\r") == won
  player.wait(200ms)
  expect player.press("\r").contains("village no. 1  1 gold")
  expect player.press("q").contains(quit_question) and not player.session.has_quit()
}

test "n leaves a cleared town at once, even from the question of q" {
  var player = Player.new()
  expect player.press("{to_the_fork}{from_the_fork}q").contains(quit_question)
  expect player.press("n").contains("hamlet no. 2  1 gold") and not player.app.is_asking()
}

test "u withdraws the question of q in a cleared town, and the tally keeps its ribbon" {
  var player = Player.new()
  expect player.press("{to_the_fork}{from_the_fork}q").contains(quit_question)
  screen = player.press("u")
  expect screen.contains("8 of 9 streets clear") and screen.contains("hamlet no. 1  1 gold")
  expect not screen.contains(quit_question) and not player.app.is_asking()
  app = copy player.app
  expect player.confirm() == screen and player.app == app and not player.session.has_quit()
}

test "whatever is typed, it only quits with nothing to lose, or once its question has been seen" (
  seed: u32,
) {
  var player = Player.new(), rng = random.new(seed)
  _ = player.press(["", to_the_fork, "{to_the_fork}{from_the_fork}"][rng.below(3)])
  var has_seen_question = false
  for _ in 0..40 {
    game = player.app.game
    has_stake = not player.app.ribbons.is_empty() or not game.past.is_empty()
    events = player.session.active_events()
    event: tui.Event = match rng.below(4) {
      0 => :key(:char('q'), :plain)
      1 => :key(:enter, :plain)
      else => events[rng.below(events.size)]
    }

    player.session.send_event(event)
    screen = player.press("")
    should_quit = match event {
      :key(:char('q'), _) => not has_stake
      :key(:enter, _) => has_seen_question
      else => false
    }

    expect player.session.has_quit() == should_quit
    if should_quit { return }
    is_asked = screen.contains(quit_question)
    if event is :key(:char('q'), _) { expect is_asked }

    // The next key comes either at once or after a good look.
    has_seen_question = is_asked and rng.below(2) == 0
    if has_seen_question or not is_asked { player.wait(200ms) }
  }
}
