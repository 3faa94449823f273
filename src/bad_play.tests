// Lets a test play badly, to reach boards that no sweep would.
import random { Rng }
import ./board { Board, Move }
import ./puzzle { Puzzle }
import ./town { junctions }

pub fn allowed_moves(board: Board) -> List<Move> {
  var moves: List<Move> = junctions(board.streets).map(junction => Move.place(junction))
  for dancer in 0..board.dancers.size {
    for street in 0..board.streets.size { moves.push(:walk(dancer, street)) }
  }

  moves.filter(move => board.allows(move))
}

// Picks a move at random. It's mostly a walk and seldom leaks, so that some ground gets held.
pub fn bad_move(board: Board, edit rng: Rng) -> Move {
  moves = allowed_moves(board)
  loop {
    move = moves[rng.below(moves.size)]
    odds = match move {
      :place(junction) => if board.dancers.has(junction) { 4 } else { 4 * board.streets.size }
      :walk(..) => if board.losses(move).is_empty() { 1 } else { 10 }
    }

    if rng.below(odds) == 0 { return move }
  }
}

// Places some of the troupe at random, after a few bad moves or none.
pub fn scattered(puzzle: Puzzle, edit rng: Rng) -> Board {
  var board = puzzle.start()
  for _ in 0..rng.below(2) * rng.below(8) { board = board.after(bad_move(board, edit rng)) }
  for move in placements(board, rng.between(2, puzzle.troupe), edit rng) {
    board = board.after(move)
  }

  board
}

// Returns moves that place dancers at random, until the map has at least `total` on it.
pub fn placements(board: Board, total: Int, edit rng: Rng) -> List<Move> {
  places = junctions(board.streets)
  var moves = List<Move>()
  for _ in board.dancers.size..total { moves.push(:place(places[rng.below(places.size)])) }
  moves
}
