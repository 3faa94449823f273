import random { Rng }
import ./bad_play { bad_move, placements }
import ./generate { Scale }
import ./puzzle { Puzzle }
import ./sketch { at, fork, lane, streets_of }

fn Game.make(edit self, move: Move) {
  @attempt(move)
  @insist()
}

fn game_after(drawing: Str, moves: [Move]) -> Game {
  var game = Game.new(Puzzle.new("Sketch", streets_of(drawing)))
  for move in moves { game.make(move) }
  game
}

// A game that follows the sweep for a while, and then makes bad moves, and may scatter more
// dancers. It stops short of clearing the town.
fn badly_played_game(scale: Scale, number: u32, edit rng: Rng) -> Game {
  puzzle = Puzzle.numbered(scale, number)
  var game = Game.new(puzzle)
  for move in puzzle.sweep[..rng.below(2) * rng.below(puzzle.sweep.size)] { game.make(move) }
  for _ in 0..rng.below([5, 25][rng.below(2)]) {
    game.make(bad_move(game.board, edit rng))
    if game.board.is_clear() { game.undo() }
  }

  total = rng.below(2) * rng.between(2, puzzle.troupe)
  for move in placements(game.board, total, edit rng) { game.make(move) }
  game
}

test "each dancer who's on the map already counts toward the ribbon" {
  (dancers, ribbon, undos) = each((2, Ribbon.gold, 0), (3, Ribbon.silver, 1), (4, Ribbon.green, 2))
  hint = Hint.new(game_after(fork, List.filled(dancers, Move.place(at(0, 0)))))
  expect hint.offer?.ribbon == ribbon and hint.undos_for_gold == undos
}

test "there's no offer if the whole troupe is stuck in dead ends" {
  comb = """
    +-+-+-+-+-+
    | | | | | |
    + + + + + +
    """
  stuck = [1, 2, 3, 4].map(x => Move.place(at(x, 1)))
  expect Hint.new(game_after(comb, stuck)) == Hint { offer: none, undos_for_gold: 3 }
}

test "a street is only pointed out if the move doesn't clear one" {
  var game = game_after(lane, [:place(at(1, 0))])
  expect Hint.new(game).offer is some(back)
    and back.move() == :walk(0, 0)
    and back.street_ahead == 0
  game.make(:walk(0, 0))
  expect Hint.new(game).offer is some(on) and on.move() == :walk(0, 0) and on.street_ahead is none
}

test "following the hints wins their ribbon, loses no ground, and clears what they point out" (
  scale: Scale,
  number: u32,
  seed: u32,
) {
  var rng = random.new(seed)
  _ = ribbon_won_by_hints(badly_played_game(scale, number, edit rng))
}

test "the hints clear what they point out even if a better ribbon comes into reach on the way" {
  var game = Game.new(Puzzle.numbered(:town, 6253))
  for place in [at(5, 1), at(4, 0), at(2, 2), at(5, 2)] { game.make(:place(place)) }
  expect Hint.new(game).offer?.ribbon == :silver and ribbon_won_by_hints(game) == :gold
}

// Checks each hint against those that come after it, and returns the ribbon that they win.
fn ribbon_won_by_hints(take game: Game) -> Ribbon? {
  var named = (try Hint.new(game).offer).ribbon, pointed_out: Size? = none
  while not game.board.is_clear() {
    offer = Hint.new(game).offer else panic("the hints gave out")
    expect offer.ribbon.rank >= named.rank
    named = offer.ribbon
    before = copy game.board.frozen
    game.attempt(offer.move())
    expect game.leak is none

    if game.board.frozen == before {
      expect offer.street_ahead is some(street) and (pointed_out else street) == street
    } else {
      expect offer.street_ahead is none
      if pointed_out is some(street) { expect before[street] and not game.board.frozen[street] }
    }

    pointed_out = offer.street_ahead
  }

  expect game.ribbon() == named
  named
}

test "a hint says gold after just as many undos as it gave, and not before" (
  scale: Scale,
  number: u32,
  seed: u32,
) {
  var rng = random.new(seed)
  var game = badly_played_game(scale, number, edit rng)
  for left in reverse 0..=Hint.new(game).undos_for_gold {
    hint = Hint.new(game)
    expect hint.undos_for_gold == left and (hint.offer?.ribbon == :gold) == (left == 0)
    game.undo()
  }
}
