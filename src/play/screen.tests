// What the screen says, and that it fits the window.
import random
import ../generate { Scale }
import ./player { Player, demo_beat, min_columns, min_rows, to_the_fork }

test "the sidebar says what each move would do before it's tried" {
  var player = Player.new()
  expect player.press(" ").contains("→ refreezes behind you")
  alone = player.press("u{to_the_fork}")
  expect alone.contains("↑ loses 1 street")
    and alone.contains("→ loses 2 streets")
    and not alone.contains("↓")
  guarded = player.press("  ")
  expect guarded.contains("↑ safe to walk") and guarded.contains("→ clears a street")
}

test "the screen says why a key did nothing useful" {
  var player = Player.new()
  expect player.press(" k").contains("No street goes that way")
  expect player.press("j").contains("The snow closed in right behind")
  expect player.press("       ").contains("The whole troupe is out")
  expect player.app.game.board.dancers.size == 4
}

test "the help page fits the smallest window, and the game waits behind it" {
  var player = Player.new()
  player.session.resize((min_columns, min_rows))
  before = player.press(to_the_fork)
  page = player.press("?lu")
  expect page.contains("STOMP WINTER")
    and page.contains("Press Space to dance")
    and not page.contains("…")
  expect player.press(each(" ", "?", "\r", "\x1b")) == before
}

test "a window that's too small says so, and takes no moves" {
  var player = Player.new()
  player.session.resize(each((75, 24), (80, 19)))
  expect player.press(" ").contains("The dancers need 76 columns")
  expect player.app.game.board.dancers.is_empty()
}

test "the largest troupe and the whole of a city fit the smallest window" {
  var player = Player.new(:city, u32(each(1..=5)))
  player.session.resize((min_columns, min_rows))
  expect player.press("").count("*") == Scale.city.junctions
  for move in copy player.app.game.puzzle.sweep {
    player.make(move)
    screen = player.press("")
    expect screen.contains("Puddle   green") and not screen.contains("…")
  }
}

test "a city has houses and trees only if there's room for them, and all its junctions anyway" {
  (rows, has_scenery) = each((22, false), (23, true))
  var player = Player.new(:city)
  player.session.resize((76, rows))
  screen = player.press("")
  for sight in ["|__|", `\/`, ".__."] { expect screen.contains(sight) == has_scenery }
  expect screen.count("*") == 28
}

test "no keys break the screen or cut anything off it, from the smallest window up" (
  scale: Scale,
  number: u32,
  seed: u32,
  extra_columns: u8,
  extra_rows: u8,
) {
  var player = Player.new(scale, number), rng = random.new(seed)
  player.session.resize((min_columns + extra_columns, min_rows + extra_rows / 4))
  _ = player.press("")
  for _ in 0..60 {
    events = player.session.active_events()
    player.session.send_event(events[rng.below(events.size)])
    player.wait(demo_beat)
    expect not player.press("").contains("…")
  }
}
