// What a hint says about a game. The search isn't trusted, so before a ribbon is named, all the
// moves that further hints would give are played out under the real rules.
import ./board { Board, Move }
import ./finish { Search, first_move }
import ./game { Game, Ribbon, ribbon_for }

// A finish with at most `limit` dancers, and the ribbon that that many win.
pub data Offer {
  limit: Size,
  ribbon: Ribbon,
  moves: List<Move>,
  // The street that will be cleared next, unless the first move clears one itself.
  street_ahead: Size?,
} where moves.size > 0

pub fn Offer.move(self) -> Move { @moves[0] }

// `undos_for_gold` is 0 if the offer is gold.
pub data Hint { offer: Offer?, undos_for_gold: Size }

pub fn Hint.new(game: Game) -> Hint {
  require not game.board.is_clear()

  offer = best_offer(game.board, game.puzzle.par)
  Hint { offer, undos_for_gold: if offer?.ribbon == :gold { 0 } else { undos_for_gold(game) } }
}

// One search serves for all the earlier boards, since a long game keeps meeting the same positions.
fn undos_for_gold(game: Game) -> Size {
  var search = Search.new(game.puzzle.streets, game.puzzle.par)
  for index, earlier in reverse game.past {
    if search.can_finish(earlier.value) { return game.past.size - index }
  }

  panic("the town's own sweep is a finish from the first board")
}

pub fn best_offer(board: Board, par: Size) -> Offer? {
  require not board.is_clear()

  for limit in par..=board.troupe {
    if first_move(board, limit) is none { continue }
    moves = play_out(board, limit)
    return Offer {
      limit,
      ribbon: ribbon_for(limit, par),
      moves,
      street_ahead: street_ahead(moves, board),
    }
  }

  none
}

// Asks the search afresh for each move, just as further hints would.
fn play_out(start: Board, limit: Size) -> List<Move> {
  var board = copy start, moves = List<Move>()
  while not board.is_clear() {
    move = first_move(board, limit) else panic("the search lost its finish")
    if not board.allows(move) or not board.losses(move).is_empty() {
      panic("the search's move isn't safe")
    }

    board = board.after(move)
    moves.push(move)
  }

  if board.dancers.size > limit { panic("the search used too many dancers") }
  moves
}

fn street_ahead(moves: [Move], start: Board) -> Size? {
  var board = copy start
  for done, move in moves {
    board = board.after(move)
    if move is :walk(_, street) and start.frozen[street] and not board.frozen[street] {
      return if done == 0 { none } else { street }
    }
  }

  panic("a finish clears the town")
}
