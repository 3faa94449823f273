// The keys that steer, choose a dancer and undo.
import random
import ../costumes { costumes }
import ../puzzle { max_troupe }
import ../town { Street, junctions }
import ./player { Player, to_the_fork }

test "the arrows do what hjkl do" {
  var arrows = Player.new(), letters = Player.new()
  expect arrows.press("\x1b[A \x1b[C\x1b[B  \x1b[D") == letters.press("k lj  h")
}

test "the cursor jumps a gap where no street goes, and stays put if no junction lies that way" {
  var player = Player.new(:town, 6253)
  start = player.press("")
  expect player.press("j") == start
  places = junctions(player.app.game.board.streets).sorted_by(place => (place.y, place.x))
  [left, right] = places.filter(place => place.y == places[places.size - 1].y)
    else panic("the bottom row has two junctions")
  expect not player.app.game.board.streets.has(Street { from: left, to: right })
  _ = player.press("hhj")
  expect player.app.focus == :cursor(left)
  across = player.press("l")
  expect player.app.focus == :cursor(right) and player.press("l") == across
}

test "Tab and the digits choose among the dancers on the map" {
  var player = Player.new()
  expect player.press("\t1\x1b").contains("Choose a junction for Bramble")
  expect player.press("  l 3").contains("Tusk is ready")
  expect player.press("\t").contains("Bramble is ready")
  expect player.press("2 h\x1b").contains("Bramble is ready")
}

test "each dancer of the largest troupe has a digit, and Tab visits them all in turn" {
  var player = Player.new(:city)
  _ = player.press("  ".repeat(max_troupe))
  expect player.app.game.board.dancers.size == max_troupe
  for dancer, costume in costumes {
    expect player.press("{dancer + 1}").contains("{costume.name} is ready")
  }

  for costume in costumes {
    expect player.press("\t").contains("{costume.name} is ready")
  }

  expect player.press("").contains("tab/1-{max_troupe}")
  expect player.press("?").contains("tab, 1-{max_troupe}")
}

test "undoing a placement brings back the cursor" {
  var player = Player.new()
  before = player.press("k")
  expect player.press(" lu\x7f") == before
}

test "Backspace undoes, whichever byte it sends, and doesn't step the demonstration" {
  key = each("u", "\x7f", "\x08")
  var player = Player.new()
  expect player.press("{to_the_fork}{key}").contains("1 of 9 streets clear")
  paused = player.press("dll")
  expect paused.contains("paused") and player.press(key) == paused
}

// Each letter, and all that terminals send for the key that README.md gives beside it.
const spellings: List<(Text, List<Text>)> = [
  ("u", ["\x7f", "\x08"]),
  ("h", ["\x1b[D", "\x1bOD"]),
  ("j", ["\x1b[B", "\x1bOB"]),
  ("k", ["\x1b[A", "\x1bOA"]),
  ("l", ["\x1b[C", "\x1bOC"]),
]

test "on any screen and any terminal, Backspace and the arrows do just what their letters do" (
  seed: u32,
) {
  var by_letter = Player.new(), by_key = Player.new(), rng = random.new(seed)
  for _ in 0..20 {
    other = ["", " ", " ", "\t", "\x1b", "i", "r", "d", "?"][rng.below(9)]
    (letter, codes) = spellings[rng.below(spellings.size)]
    code = codes[rng.below(codes.size)]
    expect by_key.press(other) == by_letter.press(other)
    expect by_key.press(code) == by_letter.press(letter) and by_key.app == by_letter.app
  }
}
