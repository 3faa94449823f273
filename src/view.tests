import random
import ./generate { Scale }
import ./play/player { Player, from_the_fork, quit_question, to_the_fork }
import ./puzzle { max_troupe }
import ./town { Junction, Street, junctions }

test "the sidebar says what each move would do before it's tried" {
  var player = Player.new()
  expect player.press(" ").contains("→ refreezes behind you")
  alone = player.press("u{to_the_fork}")
  expect alone.contains("↑ loses 1 street")
    and alone.contains("→ loses 2 streets")
    and not alone.contains("↓")
  guarded = player.press("  ")
  expect guarded.contains("↑ safe to walk") and guarded.contains("→ clears a street")
}

test "the arrows do what hjkl do" {
  var arrows = Player.new(), letters = Player.new()
  expect arrows.press("\x1b[A \x1b[C\x1b[B  \x1b[D") == letters.press("k lj  h")
}

test "undoing a placement brings back the cursor" {
  var player = Player.new()
  before = player.press("k")
  expect player.press(" lu\x7f") == before
}

test "Backspace undoes, whichever byte it sends, and doesn't step the demonstration" {
  key = each("u", "\x7f", "\x08")
  var player = Player.new()
  expect player.press("{to_the_fork}{key}").contains("1 of 9 streets clear")
  paused = player.press("dll")
  expect paused.contains("paused") and player.press(key) == paused
}

// Each letter, and all that terminals send for the key that README.md gives beside it.
const spellings: List<(Text, List<Text>)> = [
  ("u", ["\x7f", "\x08"]),
  ("h", ["\x1b[D", "\x1bOD"]),
  ("j", ["\x1b[B", "\x1bOB"]),
  ("k", ["\x1b[A", "\x1bOA"]),
  ("l", ["\x1b[C", "\x1bOC"]),
]

test "on any screen and any terminal, Backspace and the arrows do just what their letters do" (
  seed: u32,
) {
  var by_letter = Player.new(), by_key = Player.new(), rng = random.new(seed)
  for _ in 0..20 {
    other = ["", " ", " ", "\t", "\x1b", "i", "r", "d", "?"][rng.below(9)]
    (letter, codes) = spellings[rng.below(spellings.size)]
    code = codes[rng.below(codes.size)]
    expect by_key.press(other) == by_letter.press(other)
    expect by_key.press(code) == by_letter.press(letter) and by_key.app == by_letter.app
  }
}

test "the screen says why a key did nothing useful" {
  var player = Player.new()
  expect player.press(" k").contains("No street goes that way")
  expect player.press("j").contains("The snow closed in right behind")
  expect player.press("       ").contains("The whole troupe is out")
  expect player.app.game.board.dancers.size == 4
}

test "Tab and the digits choose among the dancers on the map" {
  var player = Player.new()
  expect player.press("\t1\x1b").contains("Choose a junction for Bramble")
  expect player.press("  l 3").contains("Tusk is ready")
  expect player.press("\t").contains("Bramble is ready")
  expect player.press("2 h\x1b").contains("Bramble is ready")
}

test "each dancer of the largest troupe has a digit, and Tab visits them all in turn" {
  var player = Player.new(:city)
  _ = player.press("  ".repeat(max_troupe))
  expect player.app.game.board.dancers.size == max_troupe
  for dancer, costume in costumes {
    expect player.press("{dancer + 1}").contains("{costume.name} is ready")
  }

  for costume in costumes {
    expect player.press("\t").contains("{costume.name} is ready")
  }

  expect player.press("").contains("tab/1-{max_troupe}")
  expect player.press("?").contains("tab, 1-{max_troupe}")
}

test "the help page fits the smallest window, and the game waits behind it" {
  var player = Player.new()
  player.session.resize((min_columns, min_rows))
  before = player.press(to_the_fork)
  page = player.press("?lu")
  expect page.contains("STOMP WINTER")
    and page.contains("Press Space to dance")
    and not page.contains("…")
  expect player.press(each(" ", "?", "\r", "\x1b")) == before
}

test "a window that's too small says so, and takes no moves" {
  var player = Player.new()
  player.session.resize(each((75, 24), (80, 19)))
  expect player.press(" ").contains("The dancers need 76 columns")
  expect player.app.game.board.dancers.is_empty()
}

test "no keys break the screen or cut anything off it, from the smallest window up" (
  scale: Scale,
  number: u32,
  seed: u32,
  extra_columns: u8,
  extra_rows: u8,
) {
  var player = Player.new(scale, number), rng = random.new(seed)
  player.session.resize((min_columns + extra_columns, min_rows + extra_rows / 4))
  _ = player.press("")
  for _ in 0..60 {
    events = player.session.active_events()
    player.session.send_event(events[rng.below(events.size)])
    player.wait(demo_beat)
    expect not player.press("").contains("…")
  }
}

test "the largest troupe and the whole of a city fit the smallest window" {
  var player = Player.new(:city, u32(each(1..=5)))
  player.session.resize((min_columns, min_rows))
  expect player.press("").count("*") == Scale.city.junctions
  for move in copy player.app.game.puzzle.sweep {
    player.make(move)
    screen = player.press("")
    expect screen.contains("Puddle   green") and not screen.contains("…")
  }
}

test "the cursor jumps a gap where no street goes, and stays put if no junction lies that way" {
  var player = Player.new(:town, 6253)
  start = player.press("")
  expect player.press("j") == start
  places = junctions(player.app.game.board.streets).sorted_by(place => (place.y, place.x))
  [left, right] = places.filter(place => place.y == places[places.size - 1].y)
    else panic("the bottom row has two junctions")
  expect not player.app.game.board.streets.has(Street { from: left, to: right })
  _ = player.press("hhj")
  expect player.app.focus == :cursor(left)
  across = player.press("l")
  expect player.app.focus == :cursor(right) and player.press("l") == across
}

test "a city has houses and trees only if there's room for them, and all its junctions anyway" {
  (rows, has_scenery) = each((22, false), (23, true))
  var player = Player.new(:city)
  player.session.resize((76, rows))
  screen = player.press("")
  for sight in ["|__|", `\/`, ".__."] { expect screen.contains(sight) == has_scenery }
  expect screen.count("*") == 28
}
