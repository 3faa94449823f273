// Enter waits until a leak, a question or a ribbon has been seen. The terminal never lags here, as
// it does in main.tests.
import random
import ./player { Player, from_the_fork, to_the_fork }

test "Enter does nothing until a leak or a question has been up for a tenth of a second" {
  (key, warning, outcome) = each(
    ("l", "Leak!", "The snow took back 2 streets"),
    ("r", "Give up this dance", "Choose a junction for Bramble"),
  )
  var player = Player.new()
  _ = player.press(to_the_fork)
  player.wait(1m)
  expect player.press("{key}\r\r").contains(warning)

  // The frame takes a millisecond to go out.
  player.wait(1ms + 99ms)
  expect player.press("\r").contains(warning)
  player.wait(1ms)
  expect player.press("\r").contains(outcome)
}

test "having seen one warning doesn't let Enter through the next" {
  var player = Player.new()
  _ = player.press("{to_the_fork}{each("k", "n")}")
  board = copy player.app.game.board
  player.wait(1m)
  _ = player.press("{each("l", "s")}\r")
  expect player.app.game.board == board and player.app.is_asking()
}

test "Enter counts exactly when its warning has been on the screen for a tenth of a second" (
  seed: u32,
) {
  var player = Player.new(), rng = random.new(seed), is_small = false
  _ = player.press(to_the_fork)
  at_the_fork = copy player.app

  // How long the player has had the current warning in front of them.
  var up_for: Duration? = none
  for _ in 0..60 {
    if rng.below(if is_small { 2 } else { 8 }) == 0 { is_small = not is_small }
    player.session.resize(if is_small { (40, 10) } else { (80, 24) })
    keys = ["", "x", "\r", "\r", "\r", "l", "r", "l\r", "r\r", "\x1b"][rng.below(10)]
    screen = player.press(keys)
    should_go = keys == "\r" and not is_small and up_for is some(time) and time >= 100ms
    expect (player.app.game.board != at_the_fork.game.board) == should_go
    if should_go { player.app = at_the_fork }

    // Handling the keys and sending the frame take time, and the player has the old frame
    // meanwhile.
    busy = [1ms, 50ms, 300ms][rng.below(3)]
    player.session.advance(busy)
    idle = [0ms, 0ms, 50ms, 99ms, 100ms][rng.below(5)]
    player.wait(idle)

    is_new = keys.has('l') or keys.has('r')
    up_for = if not (screen.contains("Leak!") or screen.contains("Give up this dance")) {
      none
    } else if up_for is some(time) and not is_new {
      time + busy + idle
    } else {
      idle
    }
  }
}

test "Enter doesn't leave a cleared town until its ribbon has been up for a tenth of a second" {
  var player = Player.new()

  // The time that a leak was up for doesn't count toward the ribbon's.
  _ = player.press("{to_the_fork}l")
  player.wait(1m)
  expect player.press("{from_the_fork}\r\r").contains("GOLD")

  // The frame takes a millisecond to go out. A key that leaves the ribbon up doesn't delay Enter.
  key = each("", "l", " ", "\t", "\x1b")
  player.wait(1ms + 99ms)
  expect player.press("{key}\r").contains("GOLD")
  player.wait(1ms)
  expect player.press("{key}\r").contains("village no. 1  1 gold")
}

test "a ribbon's time starts over once it's been out of sight" {
  (away, window, back) =
    each(("u", (80, 24), "k"), ("?", (80, 24), "\r"), ("d", (80, 24), "d"), ("", (40, 10), ""))
  var player = Player.new()
  _ = player.press("{to_the_fork}{from_the_fork}")
  player.wait(50ms)
  player.session.resize(window)
  expect not player.press(away).contains("GOLD")
  player.wait(100ms)
  player.session.resize((80, 24))
  expect player.press("{back}\r").contains("GOLD")
  expect player.confirm().contains("village no. 1")
}
