// A move that would lose ground is shown first, and only Enter goes ahead with it.
import random
import ../board { Board }
import ../generate { Scale }
import ../town { Junction, Street }
import ./player { Player, min_columns, min_rows, to_the_fork }
import ./reader { Reader, Seen }
import ./way { Way }

test "a held key stops at a leak, and Esc backs away" {
  var player = Player.new()
  before = player.press(to_the_fork)
  warning = player.press("llll")
  expect warning.contains("snow takes back 2 streets")
  expect warning.contains(`>>>\{1}/░░░`) and warning.contains("xoxxxx")
  expect player.press("\x1b") == before
}

test "no key but Enter goes ahead with a leak, however long it's been up" {
  var player = Player.new()
  _ = player.press("{to_the_fork}l")
  player.wait(1m)
  for event in player.session.active_events() {
    if event is :key(:enter | :backspace | :char('u'), _) | :key(:char('h'), :ctrl) { continue }
    var trial = Player.new()
    _ = trial.press("{to_the_fork}l")
    trial.wait(1m)
    trial.session.send_event(event)
    _ = trial.press("")
    expect trial.app.game.board == player.app.game.board
  }
}

test "a leak that another key has withdrawn is gone from the map, and Enter does nothing" {
  var player = Player.new()

  // Tusk waits in the snow, and Bramble is about to leave the fork.
  expect player.press("{to_the_fork} l 1h").contains("Leak!")
  board = copy player.app.game.board
  screen = player.press(each(" ", "\t", "1", "2", "7", "j", "\x1b", "??", "dd", "r\x1b", "q\x1b"))
  expect not screen.contains("Leak!") and not screen.contains("xxx")
  expect player.confirm() == screen and player.app.game.board == board
}

test "Enter goes ahead with a leak, and u takes it back" {
  var player = Player.new()
  before = player.press(to_the_fork)
  _ = player.press("l")
  expect player.confirm().contains("The snow took back 2 streets")
  expect not player.app.game.board.frozen.has(false)
  expect player.press("u") == before
}

// A plain model of a walk, from the spec alone. It returns which streets are frozen afterward.
fn snow_after(board: Board, dancer: Size, walked: Size, goal: Junction) -> List<Bool> {
  var dancers = copy board.dancers, frozen = copy board.frozen
  dancers[dancer] = goal
  frozen[walked] = false

  var snowy = List<Junction>(), next = 0
  for index, street in board.streets {
    if frozen[index] { snowy.extend([street.from, street.to]) }
  }

  while snowy.get(next) is some(junction) {
    next += 1
    if dancers.has(junction) { continue }
    for index, street in board.streets {
      if not frozen[index] and (street.from == junction or street.to == junction) {
        frozen[index] = true
        snowy.extend([street.from, street.to])
      }
    }
  }

  frozen
}

// How the streets should look, if the snow is at `now` and a move would take it to `next`.
fn expected_looks(now: [Bool], next: [Bool]) -> List<Seen> {
  List.filled_by(now.size, i => if now[i] {
    Seen.snow
  } else if next[i] {
    :at_stake
  } else {
    :clear
  })
}

// Tries each of the dancer's moves, checks the screen against the model, and takes the move back.
// Returns the streets that were marked as at stake.
fn try_each_way(edit player: Player, reader: Reader, dancer: Size) -> List<Street> {
  board = copy player.app.game.board
  here = board.dancers[dancer]
  var marked = List<Street>()
  choices = player.press("{dancer + 1}")
  for way in Way.all {
    goal = way.step(here)
    walked = board.streets.find(Street { from: here, to: goal })
      else board.streets.find(Street { from: goal, to: here })
      else continue
    frozen = snow_after(board, dancer, walked, goal)
    warning = expected_looks(board.frozen, frozen)
    at_stake = warning.count(look => look is :at_stake)
    expect choices.contains("{way.sign} loses") == (at_stake > 0)

    var screen = player.press(way.letter)
    if at_stake > 0 {
      expect reader.looks(screen) == warning and reader.shows_leader(screen, dancer, here)
      expect screen.contains("takes back {at_stake} street")
        and choices.contains("{way.sign} loses {at_stake} street")
      for index, look in warning {
        if look is :at_stake { marked.push(board.streets[index]) }
      }

      screen = player.confirm()
    }

    expect reader.looks(screen) == expected_looks(frozen, frozen)
    expect reader.shows_leader(screen, dancer, goal)
    player.app.undo()
    expect player.app.game.board == board
  }

  marked
}

test "the map marks just the streets at stake, and Enter loses just those" {
  (scale, window) = each(
    (Scale.hamlet, (80, 24)),
    (Scale.village, (120, 40)),
    (Scale.town, (80, 24)),
    (Scale.city, (min_columns, min_rows)),
  )
  var player = Player.new(scale), marked = List<Street>()
  player.session.resize(window)
  puzzle = copy player.app.game.puzzle
  reader = Reader.new(puzzle.streets, player.press(""))

  // At each stage of the sweep, every dancer tries each of their moves.
  for move in puzzle.sweep[..puzzle.sweep.size - 1] {
    player.make(move)
    placed = player.app.game.board.dancers.size
    for dancer in 0..placed { marked += try_each_way(edit player, reader, dancer) }
  }

  expect marked.any(street => street.from.x == street.to.x)
  expect marked.any(street => street.from.y == street.to.y)
}

test "whatever is typed, ground is lost only by Enter or undo, and Enter loses what the screen said" (
  scale: Scale,
  number: u32,
  seed: u32,
) {
  var player = Player.new(scale, number), rng = random.new(seed)
  var screen = player.press("")
  for _ in 0..80 {
    key = rng.choice([
      "h", "j", "k", "l", "h", "j", "k", "l", " ", " ", "\r", "\t", "2", "\x1b", "u",
    ]) else panic("there are keys")
    before = copy player.app.game.board.frozen
    player.wait(1s)
    next_screen = player.press(key)

    var lost = 0
    for street, was_frozen in before {
      if not was_frozen and player.app.game.board.frozen[street] { lost += 1 }
    }

    if key == "\r" and screen.contains("Leak!") {
      expect lost > 0 and screen.contains("takes back {lost} street")
    } else if key != "u" {
      expect lost == 0
    }

    screen = next_screen
  }
}

test "however keys are bunched, no street is lost unless the last frame marked it" (
  scale: Scale,
  number: u32,
  seed: u32,
) {
  var player = Player.new(scale, number), rng = random.new(seed)
  puzzle = copy player.app.game.puzzle
  reader = Reader.new(puzzle.streets, player.press(""))

  // Random keys seldom win much ground, so they start from halfway through the sweep.
  for move in puzzle.sweep[..puzzle.sweep.size / 2] { player.make(move) }
  var shown = reader.looks(player.press(""))
  for _ in 0..30 {
    var keys = ""
    for _ in 0..rng.between(1, 4) { keys.push("hjklhjkl\r\r\r\t\t 1"[rng.below(15)]) }
    player.wait(1s)
    screen = player.press(keys)

    // Once the town is won, Enter goes on to another.
    if not player.app.ribbons.is_empty() { return }
    looks = reader.looks(screen)
    for street, look in shown {
      if look is :clear { expect looks[street] is not :snow }
    }

    shown = looks
  }
}
