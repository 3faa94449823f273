import random
import ./generate { Scale }
import ./play/player { Player, from_the_fork, quit_question, to_the_fork }
import ./puzzle { max_troupe }
import ./town { Junction, Street, junctions }

test "two dancers clear the first hamlet" {
  var player = Player.new()
  expect player.press("").contains("Choose a junction for Bramble")
  expect player.press(to_the_fork).contains(`\{1}/`)
  expect player.press(from_the_fork).contains("Spring has come to Little Crocusthorpe!")

  // The finished dance can't be spoiled by a stray key.
  won = copy player.app.game
  _ = player.press("hjkl  ")
  expect player.app.game == won
}

test "the ribbon goes by how many dancers came out" {
  (extras, ribbon, verdict) =
    each(("", "GOLD", "matches"), ("  ", "SILVER", "done with 2"), ("    ", "GREEN", "done with 2"))
  var player = Player.new()
  expect not player.press(to_the_fork).contains("RIBBON")
  screen = player.press("  hjllk1l{extras}1k")
  expect screen.contains(ribbon)
    and screen.contains(verdict)
    and screen.contains("9 of 9 streets clear")
}

test "the sidebar says what each move would do before it's tried" {
  var player = Player.new()
  expect player.press(" ").contains("→ refreezes behind you")
  alone = player.press("u{to_the_fork}")
  expect alone.contains("↑ loses 1 street")
    and alone.contains("→ loses 2 streets")
    and not alone.contains("↓")
  guarded = player.press("  ")
  expect guarded.contains("↑ safe to walk") and guarded.contains("→ clears a street")
}

test "the arrows do what hjkl do" {
  var arrows = Player.new(), letters = Player.new()
  expect arrows.press("\x1b[A \x1b[C\x1b[B  \x1b[D") == letters.press("k lj  h")
}

test "undoing a placement brings back the cursor" {
  var player = Player.new()
  before = player.press("k")
  expect player.press(" lu\x7f") == before
}

test "Backspace undoes, whichever byte it sends, and doesn't step the demonstration" {
  key = each("u", "\x7f", "\x08")
  var player = Player.new()
  expect player.press("{to_the_fork}{key}").contains("1 of 9 streets clear")
  paused = player.press("dll")
  expect paused.contains("paused") and player.press(key) == paused
}

// Each letter, and all that terminals send for the key that README.md gives beside it.
const spellings: List<(Text, List<Text>)> = [
  ("u", ["\x7f", "\x08"]),
  ("h", ["\x1b[D", "\x1bOD"]),
  ("j", ["\x1b[B", "\x1bOB"]),
  ("k", ["\x1b[A", "\x1bOA"]),
  ("l", ["\x1b[C", "\x1bOC"]),
]

test "on any screen and any terminal, Backspace and the arrows do just what their letters do" (
  seed: u32,
) {
  var by_letter = Player.new(), by_key = Player.new(), rng = random.new(seed)
  for _ in 0..20 {
    other = ["", " ", " ", "\t", "\x1b", "i", "r", "d", "?"][rng.below(9)]
    (letter, codes) = spellings[rng.below(spellings.size)]
    code = codes[rng.below(codes.size)]
    expect by_key.press(other) == by_letter.press(other)
    expect by_key.press(code) == by_letter.press(letter) and by_key.app == by_letter.app
  }
}

test "the screen says why a key did nothing useful" {
  var player = Player.new()
  expect player.press(" k").contains("No street goes that way")
  expect player.press("j").contains("The snow closed in right behind")
  expect player.press("       ").contains("The whole troupe is out")
  expect player.app.game.board.dancers.size == 4
}

test "Tab and the digits choose among the dancers on the map" {
  var player = Player.new()
  expect player.press("\t1\x1b").contains("Choose a junction for Bramble")
  expect player.press("  l 3").contains("Tusk is ready")
  expect player.press("\t").contains("Bramble is ready")
  expect player.press("2 h\x1b").contains("Bramble is ready")
}

test "each dancer of the largest troupe has a digit, and Tab visits them all in turn" {
  var player = Player.new(:city)
  _ = player.press("  ".repeat(max_troupe))
  expect player.app.game.board.dancers.size == max_troupe
  for dancer, costume in costumes {
    expect player.press("{dancer + 1}").contains("{costume.name} is ready")
  }

  for costume in costumes {
    expect player.press("\t").contains("{costume.name} is ready")
  }

  expect player.press("").contains("tab/1-{max_troupe}")
  expect player.press("?").contains("tab, 1-{max_troupe}")
}

test "a town keeps its best ribbon, which counts once" {
  var player = Player.new()
  expect player.press("{to_the_fork}  hjllk1l  1k").contains("1 silver")
  gold = player.press("r{to_the_fork}{from_the_fork}uk")
  expect gold.contains("1 gold") and not gold.contains("1 silver")
  _ = player.press("r{to_the_fork}  hjllk1l  1k")
  later = player.confirm()
  expect later.contains("village no. 1  1 gold") and not later.contains("1 silver")
}

test "leaving an unfinished game has to be confirmed" {
  (key, arrival) = each(("r", "hamlet no. 1"), ("n", "hamlet no. 2"), ("s", "village no. 1"))
  var player = Player.new()
  before = player.press("{to_the_fork} ")
  expect player.press(key.repeat(2)).contains("Give up this dance")
  expect player.press("\x1b") == before and player.confirm() == before
  _ = player.press(key)
  expect player.confirm().contains(arrival) and player.app.game.past.is_empty()
}

test "q quits at once if there's nothing to lose, or if the window is too small" {
  (keys, window) = each(
    ("", (80, 24)),
    ("?", (80, 24)),
    ("d", (80, 24)),
    (" u", (80, 24)),
    (to_the_fork, (40, 10)),
    ("{to_the_fork}{from_the_fork}", (40, 10)),
  )
  var player = Player.new()
  _ = player.press(keys)
  player.session.resize(window)
  _ = player.press("q")
  expect player.session.has_quit()
}

test "q asks before it ends an unfinished game, and only a later Enter quits" {
  var player = Player.new()
  player.session.resize((min_columns, min_rows))
  before = player.press(" ")
  question = player.press("{each("", "d", "?")}q")
  expect question.contains(quit_question) and question.contains(`\{1}/`)
  expect not question.contains("…") and not question.contains("DEMONSTRATION")
  player.wait(1s)
  expect player.press("q") == question
  player.wait(1s)
  expect player.press("\x1b") == before and player.confirm() == before
  expect player.press("q\r") == question and not player.session.has_quit()
  player.wait(200ms)
  _ = player.press("\r")
  expect player.session.has_quit()
}

test "q asks in place of the congratulations, and goes on asking while there's a ribbon" {
  var player = Player.new()
  won = player.follow_hints("gold")
  player.wait(1s)
  question = player.press("q\r")
  expect question.contains(quit_question) and not question.contains("Spring has come")
  expect question.contains("hamlet no. 1")

  // The time that the question was up for doesn't count toward the congratulations'.
  player.wait(1s)
  expect player.press("\x1b\r") == won
  player.wait(200ms)
  expect player.press("\r").contains("village no. 1  1 gold")
  expect player.press("q").contains(quit_question) and not player.session.has_quit()
}

test "whatever is typed, it only quits with nothing to lose, or once its question has been seen" (
  seed: u32,
) {
  var player = Player.new(), rng = random.new(seed)
  _ = player.press(["", to_the_fork, "{to_the_fork}{from_the_fork}"][rng.below(3)])
  var has_seen_question = false
  for _ in 0..40 {
    game = player.app.game
    has_stake = not player.app.ribbons.is_empty() or not game.past.is_empty()
    events = player.session.active_events()
    event: tui.Event = match rng.below(4) {
      0 => :key(:char('q'), :plain)
      1 => :key(:enter, :plain)
      else => events[rng.below(events.size)]
    }

    player.session.send_event(event)
    screen = player.press("")
    should_quit = match event {
      :key(:char('q'), _) => not has_stake
      :key(:enter, _) => has_seen_question
      else => false
    }

    expect player.session.has_quit() == should_quit
    if should_quit { return }
    is_asked = screen.contains(quit_question)
    if event is :key(:char('q'), _) { expect is_asked }

    // The next key comes either at once or after a good look.
    has_seen_question = is_asked and rng.below(2) == 0
    if has_seen_question or not is_asked { player.wait(200ms) }
  }
}

test "a restart keeps the town, and n and s each change only the number or the size" {
  (key, arrival) = each(("r", "village no. 7"), ("n", "village no. 8"), ("s", "town no. 7"))
  var player = Player.new(:village, 7)
  expect player.press(key).contains(arrival)
}

test "n passes over a town whose map looks the same, though its number still gives it" {
  (scale, from, to) = each(
    (Scale.hamlet, 1, 2),
    (Scale.hamlet, 226, 228),
    (Scale.hamlet, 2813, 2815),
    (Scale.hamlet, 4061, 4063),
    (Scale.hamlet, 4705, 4707),
    (Scale.hamlet, 5752, 5754),
    (Scale.village, 1783, 1785),
  )
  var player = Player.new(scale, u32(from))
  expect player.press(each("n", " n")).contains("{scale} no. ")
  expect player.confirm().contains("{scale} no. {to}\n")
  var passed_over = Player.new(scale, u32(to - 1))
  expect passed_over.press("").contains("{scale} no. {to - 1}\n")
}

test "sizes and numbers go round" {
  var player = Player.new(:city, u32.max_value())
  expect player.press("ns").contains("hamlet no. 0")
}

test "a player who copies the sweeps wins gold in each size of town, and goes on to more cities" {
  var player = Player.new(:hamlet, u32(each(1..=3)))
  for scale in [Scale.hamlet, Scale.village, Scale.town, Scale.city, Scale.city] {
    expect player.app.scale == scale
    for move in copy player.app.game.puzzle.sweep { player.make(move) }
    expect player.press("").contains("GOLD")
    _ = player.confirm()
  }

  expect player.press("").contains("5 gold")
}

test "the help page fits the smallest window, and the game waits behind it" {
  var player = Player.new()
  player.session.resize((min_columns, min_rows))
  before = player.press(to_the_fork)
  page = player.press("?lu")
  expect page.contains("STOMP WINTER")
    and page.contains("Press Space to dance")
    and not page.contains("…")
  expect player.press(each(" ", "?", "\r", "\x1b")) == before
}

test "a window that's too small says so, and takes no moves" {
  var player = Player.new()
  player.session.resize(each((75, 24), (80, 19)))
  expect player.press(" ").contains("The dancers need 76 columns")
  expect player.app.game.board.dancers.is_empty()
}

test "no keys break the screen or cut anything off it, from the smallest window up" (
  scale: Scale,
  number: u32,
  seed: u32,
  extra_columns: u8,
  extra_rows: u8,
) {
  var player = Player.new(scale, number), rng = random.new(seed)
  player.session.resize((min_columns + extra_columns, min_rows + extra_rows / 4))
  _ = player.press("")
  for _ in 0..60 {
    events = player.session.active_events()
    player.session.send_event(events[rng.below(events.size)])
    player.wait(demo_beat)
    expect not player.press("").contains("…")
  }
}

test "the largest troupe and the whole of a city fit the smallest window" {
  var player = Player.new(:city, u32(each(1..=5)))
  player.session.resize((min_columns, min_rows))
  expect player.press("").count("*") == Scale.city.junctions
  for move in copy player.app.game.puzzle.sweep {
    player.make(move)
    screen = player.press("")
    expect screen.contains("Puddle   green") and not screen.contains("…")
  }
}

test "each question takes the place of the last, and Enter answers only the one that's up" {
  var player = Player.new()
  restart = player.press("{to_the_fork}r")
  expect restart.contains("Give up this dance, and start this town again?")
  expect player.press("n").contains("Give up this dance, and go to the next town?")
  expect player.press("s").contains("Give up this dance, and go to a town of another size?")
  expect player.press("q").contains(quit_question)
  player.wait(1s)
  expect player.press("r\r") == restart
  player.wait(200ms)
  expect player.press("\r").contains("hamlet no. 1\n")
  expect player.app.game.past.is_empty() and not player.session.has_quit()
}

test "n leaves a cleared town at once, even from the question of q" {
  var player = Player.new()
  expect player.press("{to_the_fork}{from_the_fork}q").contains(quit_question)
  expect player.press("n").contains("hamlet no. 2  1 gold") and not player.app.is_asking()
}

test "u withdraws the question of q in a cleared town, and the tally keeps its ribbon" {
  var player = Player.new()
  expect player.press("{to_the_fork}{from_the_fork}q").contains(quit_question)
  screen = player.press("u")
  expect screen.contains("8 of 9 streets clear") and screen.contains("hamlet no. 1  1 gold")
  expect not screen.contains(quit_question) and not player.app.is_asking()
  app = copy player.app
  expect player.confirm() == screen and player.app == app and not player.session.has_quit()
}

test "the header counts each kind of ribbon, best first" {
  var player = Player.new()
  expect player.press("{to_the_fork}  hjllk1l  1k").contains("SILVER")
  _ = player.confirm()
  expect player.follow_hints("gold").contains("village no. 1  1 gold  1 silver")
}

test "the cursor jumps a gap where no street goes, and stays put if no junction lies that way" {
  var player = Player.new(:town, 6253)
  start = player.press("")
  expect player.press("j") == start
  places = junctions(player.app.game.board.streets).sorted_by(place => (place.y, place.x))
  [left, right] = places.filter(place => place.y == places[places.size - 1].y)
    else panic("the bottom row has two junctions")
  expect not player.app.game.board.streets.has(Street { from: left, to: right })
  _ = player.press("hhj")
  expect player.app.focus == :cursor(left)
  across = player.press("l")
  expect player.app.focus == :cursor(right) and player.press("l") == across
}

test "a city has houses and trees only if there's room for them, and all its junctions anyway" {
  (rows, has_scenery) = each((22, false), (23, true))
  var player = Player.new(:city)
  player.session.resize((76, rows))
  screen = player.press("")
  for sight in ["|__|", `\/`, ".__."] { expect screen.contains(sight) == has_scenery }
  expect screen.count("*") == 28
}
