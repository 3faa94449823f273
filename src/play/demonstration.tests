// The program shows its own sweep, and the player's game waits.
import ../generate { Scale }
import ./player { Player, demo_beat, to_the_fork }

test "the demonstration clears the town by itself, wins nothing and leaves the game alone" {
  var player = Player.new(each(Scale.all))
  before = player.press(" ")
  var screen = player.press("d")
  for _ in player.app.game.puzzle.sweep {
    expect not screen.contains("All clear")
    player.session.advance(demo_beat)
    screen = player.press("")
  }

  expect screen.contains("All clear with {player.app.scale.par} dancers")
  expect not screen.contains("░") and not screen.contains("RIBBON")
  expect player.press("\x1b") == before
}

test "the demonstration can be paused, and stepped both ways" {
  var player = Player.new()
  start = player.press("d ")
  player.session.advance(10s)
  expect player.press("h") == start and start.contains("move 0 of")
  first = player.press("l")
  expect first.contains("Bramble joins the dance") and first.contains(`\{1}/`)
  third = player.press("ll")
  expect third.contains("move 3 of") and player.press("lh") == third
  expect player.press("l".repeat(50)).contains("All clear")
}

test "the demonstration says what each move is for, and plays on when Space is pressed again" {
  var player = Player.new()
  start = player.press("d ")
  expect start.contains("move 0 of 13, paused")
    and start.contains("The town's own troupe shows how it's done.")
  expect player.press("ll").contains("Tusk joins the dance.")
  expect player.press("l").contains("Tusk stomps a street clear.")
  expect player.press("l").contains("move 4 of 13, paused")
  if each(false, true) {
    expect player.press("l").contains("move 5 of 13, paused")
  } else {
    expect player.press(" ").contains("move 4 of 13\n")
    player.wait(demo_beat)
    expect player.press("").contains("move 5 of 13\n")
  }

  expect player.press("").contains("Tusk is free, and hurries along the clear streets to help.")
}

test "the first town of each size has a demonstration of a known length" {
  (scale, moves) = each((Scale.hamlet, 13), (Scale.village, 28), (Scale.town, 44), (Scale.city, 67))
  var player = Player.new(scale)
  expect player.press("d").contains("move 0 of {moves}\n")
}

test "no key that's typed during the demonstration reaches the game" {
  var player = Player.new()
  before = player.press(to_the_fork)
  game = copy player.app.game
  _ = player.press("ld")
  for key in "hjkl \ti\r\x7fu1rns?".chars {
    player.wait(1s)
    expect player.press("{key}").contains("DEMONSTRATION")
  }

  expect player.press(each("d", "\x1b")) == before and player.app.game == game
}
