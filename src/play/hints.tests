// What a hint shows, and what the keys do while it's up. The search has its own tests in
// finish.tests, and the hint's promises have theirs in hint.tests.
import random { Rng }
import ../app { App }
import ../bad_play { bad_move }
import ../board { Move }
import ../generate { Scale }
import ../hint { best_offer }
import ../puzzle { Puzzle }
import ../town { Junction, Street, junctions }
import ./player { Player, min_columns, min_rows, to_the_fork }
import ./reader { Reader }
import ./way { Way }

test "following the hints from the start wins gold" {
  (scale, number, streets, dancers) = each((Scale.hamlet, 1, 9, 2), (Scale.city, 3, 40, 5))
  var player = Player.new(scale, u32(number))
  player.session.resize((min_columns, min_rows))
  reader = Reader.new(copy player.app.game.board.streets, player.press(""))
  hint = player.press("i")
  expect hint.contains("Hint for gold: Bramble joins") and not hint.contains("\{1}")
  expect reader.joining_places(hint).size == 1 and reader.streets_marked(hint, '•').size == 1
  expect player.app.game.board.dancers.is_empty()
  screen = player.follow_hints("gold")
  expect screen.contains("{streets} of {streets} streets clear")
    and screen.contains("You used {dancers} dancers")
    and screen.contains("1 gold")
}

test "the hints win gold in the first town of each size in a known number of moves" {
  (scale, moves) = each((Scale.hamlet, 13), (Scale.village, 26), (Scale.town, 41), (Scale.city, 66))
  var player = Player.new(scale)
  expect player.follow_hints("gold").contains("1 gold") and player.app.game.past.size == moves
}

test "a poor start can still win gold, with no undos" {
  var player = Player.new()
  hint = player.press(" i")
  expect hint.contains("Hint for gold: Bramble walks") and hint.contains("make that move.")
  expect player.follow_hints("gold").contains("1 gold")
}

test "dancers who are apart in the snow can gather, and win gold with no undos" {
  (scale, number, keys, clear, streets, dancers) = each(
    (Scale.hamlet, 1, "  l ", 0, 9, 2),
    (Scale.village, 1, "   l j ", 1, 15, 3),
    (Scale.city, 3, "  l  l  j  j ", 0, 40, 5),
  )
  var player = Player.new(scale, u32(number))
  player.session.resize((min_columns, min_rows))
  hint = player.press("{keys}i")
  expect hint.contains(" {clear} of {streets} streets clear") and not hint.contains("for gold.")
  expect player.app.game.board.dancers.size == dancers and hint.contains("Hint for gold")
  screen = player.follow_hints("gold")
  expect screen.contains("{streets} of {streets} streets clear")
    and screen.contains("You used {dancers} dancers")
    and screen.contains("1 gold")
}

test "a whole troupe that's spread out can still win green, or gold with two undos" {
  var player = Player.new()
  hint = player.press("  l  l  j i")
  expect Set.of(player.app.game.board.dancers).size == 4
  expect hint.contains("Hint for green") and hint.contains("with 2 undos for gold")
  expect player.follow_hints("green").contains("1 green")
}

test "a hint counts down the undos for gold" {
  var player = Player.new(:village)
  expect player.press("   l  lj2j").contains("4 of 15 streets clear")
  expect player.app.game.board.dancers.size == 3
  first = player.press("i")
  expect first.contains("Hint for silver") and first.contains("with 3 undos for gold")
  second = player.press("uui")
  expect second.contains("Hint for silver") and second.contains("with 1 undo for gold")
  third = player.press("ui")
  expect third.contains("Hint for gold") and third.contains("make that move.")
}

test "hints for silver bring out no more dancers than that allows" {
  var player = Player.new()
  hint = player.press("   l1jllk  i")
  expect hint.contains("5 of 9 streets clear") and player.app.game.board.dancers.size == 3
  expect hint.contains("Hint for silver") and hint.contains("with 7 undos for gold")
  expect player.follow_hints("silver").contains("1 silver")
  expect player.app.game.board.dancers.size == 3
}

test "a hint that sees no way offers no move" {
  var player = Player.new(:village, 3)
  player.session.resize((min_columns, min_rows))
  green = player.press("   1j  hk1l  1k  i")
  expect green.contains("5 of 15 streets clear") and player.app.game.board.dancers.size == 5
  expect green.contains("Hint for green") and green.contains("with 8 undos for gold")
  walked = player.press("l")
  expect walked.contains("6 of 15 streets clear") and walked.contains("Old Horn is ready")
  stuck = player.press("i")
  expect stuck.contains("sees no way") and stuck.contains("with 9 undos for gold")
  expect stuck.lines()[..min_rows - 4] == walked.lines()[..min_rows - 4]
  expect not stuck.contains("Enter") and not stuck.contains("…")
  app = copy player.app
  expect player.confirm() == stuck and player.app == app
}

test "the same board gives the same hint, wherever the focus is and however often it's asked" {
  var first = Player.new(:town), second = Player.new(:town)
  _ = first.press("   i")
  _ = second.press("   i\ru1 ii")
  expect first.app.hint is not none and first.app.hint == second.app.hint
}

// Expects the hint to have changed nothing on the map but cells of its own marks, which cover no
// dancer and no cursor.
fn expect_only_hint_marks(plain: Str, hinted: Str) {
  (before, after) = (plain.lines(), hinted.lines())
  for row in 0..before.size - 4 {
    (was, now) = (before[row].char_list(), after[row].char_list())
    expect now.size >= was.size
    for column, sign in now {
      if sign == (was.get(column) else ' ') { continue }

      // A cottage's windows aren't a cursor.
      covered = before[row].replace("|[]|", "|__|").char_list().get(column) else ' '
      expect sign is '←' | '↑' | '→' | '↓' | '•' | '+'
      expect covered is not '1'..='7' | '{' | '}' | '[' | ']' | '*' | 'o' | '┃'
      expect sign == '+' or covered is not '░' | '━'
    }
  }
}

// Follows the hints until the town is clear or one sees no way, and checks the marks of each.
fn expect_hints_are_marked(edit player: Player, reader: Reader, edit rng: Rng) {
  streets = copy player.app.game.board.streets
  var pointed_out = List<Street>()
  while not player.app.game.board.is_clear() {
    // The cursor or any leader may be next to the marks.
    plain = player.press(["\x1b", "\x1b ", "\t"][rng.below(3)])
    hinted = player.press("i")
    expect_only_hint_marks(plain, hinted)
    expect reader.looks(hinted) == reader.looks(plain)
    if hinted.contains("sees no way") {
      expect hinted.lines()[..hinted.lines().size - 4] == plain.lines()[..plain.lines().size - 4]
      return
    }

    before = copy player.app.game.board
    _ = player.press("\r")
    after = copy player.app.game.board
    :leader(dancer) = player.app.focus else panic("nobody took the lead")
    (here, there) = (before.dancers.get(dancer), after.dancers[dancer])
    expect reader.joining_places(hinted) == if here is none { [there] } else { [] }
    for way in Way.all {
      walked = streets.filter(street => {
        here is some(from)
          and way.step(from) == there
          and street.touches(from)
          and street.touches(there)
      })

      expect reader.streets_marked(hinted, way.sign) == walked
    }

    ahead = reader.streets_marked(hinted, '•')
    if after.frozen == before.frozen {
      expect ahead.size == 1 and hinted.contains("marked • next")
      expect pointed_out.is_empty() or ahead == pointed_out
    } else {
      expect ahead.is_empty() and hinted.contains("and clears a street")
      for street in pointed_out {
        expect not after.frozen[streets.find(street) else panic("it's on the map")]
      }
    }

    pointed_out = ahead
  }
}

// Looks for a way to place the whole troupe that leaves a hint with no finish. It tries the
// junctions that have the fewest streets, where dancers are often stuck.
fn hopeless_start(puzzle: Puzzle, edit rng: Rng) -> List<Move>? {
  places = junctions(puzzle.streets)
    .sorted_by(place => puzzle.streets.count(street => street.touches(place)))
  for _ in 0..12 {
    moves = List.filled_by(puzzle.troupe, _ => Move.place(places[rng.below(puzzle.troupe)]))
    var board = puzzle.start()
    for move in moves { board = board.after(move) }
    if best_offer(board, puzzle.par) is none { return moves }
  }

  none
}

test "the map marks the move that Enter makes and the next street cleared, and hides nothing" (
  scale: Scale,
  number: u32,
  seed: u32,
) {
  set_time_limit(120s)
  var player = Player.new(scale, number), rng = random.new(seed)
  player.session.resize(
    (min_columns + rng.below(2) * rng.below(30), min_rows + rng.below(2) * rng.below(12))
  )
  reader = Reader.new(copy player.app.game.board.streets, player.press(""))
  for _ in 0..rng.below(10) {
    player.make(bad_move(player.app.game.board, edit rng))
    if player.app.is_asking() { _ = player.confirm() }
  }

  expect_hints_are_marked(edit player, reader, edit rng)

  // Such play almost never leaves a hint with no way, so this starts again and looks for a board
  // that does. It finds one in some of the larger towns.
  moves = hopeless_start(player.app.game.puzzle, edit rng) else return
  player.app = App.new(scale, number)
  for move in moves { player.make(move) }
  expect_hints_are_marked(edit player, reader, edit rng)
  expect player.press("").contains("sees no way")
}

test "a hint takes a leak away, and one u takes its move back" {
  var player = Player.new()
  expect player.press("llk j").contains("1 of 9 streets clear")
  game = copy player.app.game
  expect player.press("j").contains("Leak!")
  player.wait(1s)
  hint = player.press("i")
  expect hint.contains("Hint for gold") and not hint.contains("Leak!") and not hint.contains("xxx")
  expect player.press("\r").contains("1 of 9 streets clear") and player.app.game != game
  _ = player.press("u")
  expect player.app.game == game and game.board.dancers == [Junction { x: 3, y: 1 }]
  _ = player.press("i\x1b")
  expect not player.confirm().contains("Hint for") and player.app.game == game
}

test "a hint takes a question away" {
  var player = Player.new()
  _ = player.press("{to_the_fork}{each("r", "n", "s", "q")}")
  player.wait(1s)
  expect not player.press("i").contains("Esc to stay")
  expect player.confirm().contains("hamlet no. 1") and player.app.game.past.size == 4
}

test "two Enters on the last hint leave the ribbon on the screen" {
  var player = Player.new()
  _ = player.press("i")
  while player.app.hint?.offer is some(offer) and offer.moves.size > 1 { _ = player.press("\ri") }
  player.wait(1s)
  won = player.press("\r\r")
  expect won.contains("GOLD") and player.press("i") == won
  player.wait(200ms)
  expect player.press("{each("", "i")}\r").contains("village no. 1  1 gold")
}

test "any other key withdraws a hint, and does what it would have done without one" {
  start = each("", to_the_fork, "{to_the_fork} ", "{to_the_fork}  h", "{to_the_fork}l")
  var asker = Player.new(), other = Player.new()
  _ = asker.press("{start}i")
  _ = other.press(start)
  (with_hint, without) = (copy asker.app, copy other.app)
  expect with_hint.game.board == without.game.board and with_hint.game.past == without.game.past
  for key in "hjklHJKL \t127\x1bu\x7fd?rnsq".chars {
    (asker.app, other.app) = (with_hint, without)
    expect asker.press("{key}") == other.press("{key}") and asker.app == other.app
  }
}

test "i does nothing on the help page or in a window that's too small" {
  (keys, window) = each(("?", (80, 24)), ("l", (40, 10)))
  var player = Player.new()
  _ = player.press("{to_the_fork}{keys}")
  player.session.resize(window)
  (screen, app) = (player.press(""), copy player.app)
  expect player.press("i") == screen and player.app == app
}

test "the hint's key is listed at the foot of the screen and on the help page" {
  var player = Player.new()
  player.session.resize((min_columns, min_rows))
  expect player.press("").contains("i hint") and player.press("?").contains("ask for a hint")
}
