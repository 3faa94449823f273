// Leaving one town for another, or for a fresh start.
import ../generate { Scale }
import ./player { Player, quit_question, to_the_fork }

test "leaving an unfinished game has to be confirmed" {
  (key, arrival) = each(("r", "hamlet no. 1"), ("n", "hamlet no. 2"), ("s", "village no. 1"))
  var player = Player.new()
  before = player.press("{to_the_fork} ")
  expect player.press(key.repeat(2)).contains("Give up this dance")
  expect player.press("\x1b") == before and player.confirm() == before
  _ = player.press(key)
  expect player.confirm().contains(arrival) and player.app.game.past.is_empty()
}

test "each question takes the place of the last, and Enter answers only the one that's up" {
  var player = Player.new()
  restart = player.press("{to_the_fork}r")
  expect restart.contains("Give up this dance, and start this town again?")
  expect player.press("n").contains("Give up this dance, and go to the next town?")
  expect player.press("s").contains("Give up this dance, and go to a town of another size?")
  expect player.press("q").contains(quit_question)
  player.wait(1s)
  expect player.press("r\r") == restart
  player.wait(200ms)
  expect player.press("\r").contains("hamlet no. 1\n")
  expect player.app.game.past.is_empty() and not player.session.has_quit()
}

test "a restart keeps the town, and n and s each change only the number or the size" {
  (key, arrival) = each(("r", "village no. 7"), ("n", "village no. 8"), ("s", "town no. 7"))
  var player = Player.new(:village, 7)
  expect player.press(key).contains(arrival)
}

test "n passes over a town whose map looks the same, though its number still gives it" {
  (scale, from, to) = each(
    (Scale.hamlet, 1, 2),
    (Scale.hamlet, 226, 228),
    (Scale.hamlet, 2813, 2815),
    (Scale.hamlet, 4061, 4063),
    (Scale.hamlet, 4705, 4707),
    (Scale.hamlet, 5752, 5754),
    (Scale.village, 1783, 1785),
  )
  var player = Player.new(scale, u32(from))
  expect player.press(each("n", " n")).contains("{scale} no. ")
  expect player.confirm().contains("{scale} no. {to}\n")
  var passed_over = Player.new(scale, u32(to - 1))
  expect passed_over.press("").contains("{scale} no. {to - 1}\n")
}

test "sizes and numbers go round" {
  var player = Player.new(:city, u32.max_value())
  expect player.press("ns").contains("hamlet no. 0")
}
