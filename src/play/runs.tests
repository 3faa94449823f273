// Shift makes the leader run.
import random
import ../generate { Scale }
import ../sketch { at }
import ./player { Player, from_the_fork, min_columns, min_rows, to_the_fork }
import ./reader { Reader }
import ./way { Way }

test "a run goes to the end of the road, and u takes back one street" {
  var player = Player.new()
  screen = player.press("   j{each("L", "\x1b[1;2C")}")
  expect screen.contains("3 of 9 streets clear") and screen.contains("Tusk is ready")
  expect player.app.game.board.dancers == [at(1, 1), at(3, 2)]
  expect player.press("u").contains("2 of 9 streets clear")
  expect player.app.game.board.dancers == [at(1, 1), at(2, 2)]
}

test "a run stops at another dancer, and the next one goes on from there" {
  var player = Player.new()
  expect player.press("  l 1L").contains("0 of 9 streets clear")
  expect player.app.game.board.dancers == [at(2, 1), at(2, 1)]
  expect player.press("L").contains("1 of 9 streets clear")
  expect player.app.game.board.dancers == [at(3, 1), at(2, 1)]
}

test "a run follows clear streets, says if there's no street, and can win gold" {
  var player = Player.new()
  expect player.press("k lj  hjLk1l").contains("8 of 9 streets clear")
  expect player.app.game.board.dancers == [at(3, 1), at(3, 1)]
  expect player.press("H").contains("Bramble is ready")
  game = copy player.app.game
  expect game.board.dancers == [at(1, 1), at(3, 1)]
  expect player.press("H").contains("No street goes that way.") and player.app.game == game
  _ = player.press("L")
  expect player.app.game.board.dancers == [at(3, 1), at(3, 1)]
  won = player.press("K")
  expect won.contains("GOLD") and won.contains("1 gold")
}

test "a run that clears the town enters its ribbon in the tally" {
  var player = Player.new()
  expect player.press("k lj lk j  h1hj2j").contains("7 of 9 streets clear")
  expect player.app.game.board.dancers.size == 3
  won = player.press("H")
  expect won.contains("9 of 9 streets clear") and won.contains("1 silver")
  app = copy player.app
  expect player.press("L") == won and player.app == app
}

test "a run withdraws a hint, and crosses a city through the snow" {
  var player = Player.new(:city, 3)
  player.session.resize((min_columns, min_rows))
  reader = Reader.new(copy player.app.game.board.streets, player.press(""))
  expect reader.shows_leader(player.press(" H"), 0, at(0, 1))
  moves = player.app.game.past.size
  expect player.press("i").contains("Hint for")
  screen = player.press("L")
  expect reader.shows_leader(screen, 0, at(5, 1)) and player.app.game.past.size == moves + 5
  expect screen.contains(" 0 of 40 streets clear") and not screen.contains("Hint for")
  expect screen.contains("The snow closed in right behind")
}

test "a run withdraws a question, even if no street goes that way" {
  var player = Player.new()
  expect player.press(" {each("r", "n", "s")}").contains("Give up")
  screen = player.press(each("L", "H"))
  expect not screen.contains("Give up") and player.confirm() == screen
}

test "L moves the cursor by one junction, and doesn't step the demonstration" {
  var player = Player.new()
  _ = player.press("L")
  expect player.app.focus == :cursor(at(2, 1)) and player.app.game.board.dancers.is_empty()
  paused = player.press("d ")
  expect paused.contains("move 0 of") and player.press("L") == paused
}

test "nobody runs in a cleared town, the demonstration, the help page or a small window" {
  (keys, window) =
    each((from_the_fork, (80, 24)), ("dll", (80, 24)), ("?", (80, 24)), ("l", (40, 10)))
  var player = Player.new()
  _ = player.press("{to_the_fork}{keys}")
  player.session.resize(window)
  (screen, app) = (player.press(""), copy player.app)
  for way in Way.all {
    for key in [way.capital, way.shifted_arrow] {
      expect player.press(key) == screen and player.app == app
    }
  }
}

test "a run stops at a leak, even if its key is held, and Esc keeps what it cleared" {
  // Tusk clears the street from C to B, and would lose it by running on.
  var runner = Player.new(), walker = Player.new()
  warning = runner.press("   {each("L", "LLLL", "L\r")}")
  expect warning.contains("snow takes back 1 street") and warning == walker.press("   ll")
  expect runner.press("\x1b").contains("1 of 9 streets clear")
  expect runner.app.game.board.dancers == [at(1, 1), at(2, 1)]
}

test "Enter walks just the street that a run stopped at, once that leak has been seen" {
  var player = Player.new(:city, 3)

  // The time that a question was up for doesn't count toward the leak's.
  _ = player.press("   r")
  player.wait(1m)
  expect player.press("H\r").contains("Leak!")
  expect player.app.game.board.dancers == [at(3, 1), at(2, 1)]
  expect player.confirm().contains("The snow took back 1 street")
  expect player.app.game.board.dancers == [at(3, 1), at(1, 1)]
}

// A plain model of a run. It presses the key for one street until there's a reason to stop, and
// returns the last screen.
fn walk_straight(edit player: Player, way: Way) -> Text {
  loop {
    screen = player.press(way.letter)
    :leader(dancer) = player.app.focus else return screen
    if screen.contains("Leak!") or screen.contains("RIBBON") { return screen }
    board = player.app.game.board
    here = board.dancers[dancer]
    for other, place in board.dancers {
      if other != dancer and place == here { return screen }
    }

    next = way.step(here)
    if not board.streets.any(street => street.touches(here) and street.touches(next)) {
      return screen
    }
  }
}

test "a run leaves the same game and screen as walking its streets" (
  scale: Scale,
  number: u32,
  seed: u32,
) {
  set_time_limit(120s)
  var runner = Player.new(scale, number), walker = Player.new(), rng = random.new(seed)

  // It starts partway through the sweep, so that there's clear ground to cross or to lose.
  sweep = copy runner.app.game.puzzle.sweep
  for move in sweep[..rng.below(sweep.size)] { runner.make(move) }
  for _ in 0..20 {
    _ = runner.press(["", "", "\t", "\t", " ", "  ", "u", "r", "j", "l"][rng.below(10)])
    walker.app = runner.app
    way = Way.all[rng.below(4)]
    expect runner.press([way.capital, way.shifted_arrow][rng.below(2)])
      == walk_straight(edit walker, way)
    expect runner.app == walker.app
  }
}

test "the keys for a run are listed at the foot of the screen and on the help page" {
  var player = Player.new(:city)
  player.session.resize((min_columns, min_rows))
  (screen, page) = (player.press(" "), player.press("?"))
  expect screen.contains("shift+arrow/HJKL run") and screen.contains("switch dancer")
  expect page.contains("shift+arrow, HJKL  run") and page.contains("Press Space to dance")
  expect screen.contains("q quit") and not screen.contains("…") and not page.contains("…")
}
