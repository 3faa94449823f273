// Clearing a town wins a ribbon, which goes into the tally.
import ../generate { Scale }
import ./player { Player, from_the_fork, to_the_fork }

test "two dancers clear the first hamlet" {
  var player = Player.new()
  expect player.press("").contains("Choose a junction for Bramble")
  expect player.press(to_the_fork).contains(`\{1}/`)
  expect player.press(from_the_fork).contains("Spring has come to Little Crocusthorpe!")

  // The finished dance can't be spoiled by more keys.
  won = copy player.app.game
  _ = player.press("hjkl  ")
  expect player.app.game == won
}

test "the ribbon goes by how many dancers came out" {
  (extras, ribbon, verdict) =
    each(("", "GOLD", "matches"), ("  ", "SILVER", "done with 2"), ("    ", "GREEN", "done with 2"))
  var player = Player.new()
  expect not player.press(to_the_fork).contains("RIBBON")
  screen = player.press("  hjllk1l{extras}1k")
  expect screen.contains(ribbon)
    and screen.contains(verdict)
    and screen.contains("9 of 9 streets clear")
}

test "a town keeps its best ribbon, which counts once" {
  var player = Player.new()
  expect player.press("{to_the_fork}  hjllk1l  1k").contains("1 silver")
  gold = player.press("r{to_the_fork}{from_the_fork}uk")
  expect gold.contains("1 gold") and not gold.contains("1 silver")
  _ = player.press("r{to_the_fork}  hjllk1l  1k")
  later = player.confirm()
  expect later.contains("village no. 1  1 gold") and not later.contains("1 silver")
}

test "the header counts each kind of ribbon, best first" {
  var player = Player.new()
  expect player.press("{to_the_fork}  hjllk1l  1k").contains("SILVER")
  _ = player.confirm()
  expect player.follow_hints("gold").contains("village no. 1  1 gold  1 silver")
}

test "a player who copies the sweeps wins gold in each size of town, and goes on to more cities" {
  var player = Player.new(:hamlet, u32(each(1..=3)))
  for scale in [Scale.hamlet, Scale.village, Scale.town, Scale.city, Scale.city] {
    expect player.app.scale == scale
    for move in copy player.app.game.puzzle.sweep { player.make(move) }
    expect player.press("").contains("GOLD")
    _ = player.confirm()
  }

  expect player.press("").contains("5 gold")
}
