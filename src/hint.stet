// What a hint says about a game. The search isn't trusted, so before a ribbon is named, a whole
// finish for it is played out under the real rules. Further hints give that finish's moves, unless
// one of them turns to a better ribbon, whose own finish is then played out in the same way.
import ./board { Board, Move, keeps_ground }
import ./finish { FinishSearch, first_move }
import ./game { Game, Ribbon, ribbon_for }

// A finish with at most `limit` dancers, and the ribbon that that many win.
pub data Offer {
  limit: Size,
  ribbon: Ribbon,
  moves: List<Move>,
  // The street that will be cleared next, unless the first move clears one itself.
  street_ahead: Size?,
} where moves.size > 0

pub fn Offer.move(self) -> Move { @moves[0] }

// `undos_for_gold` is 0 if the offer is gold.
pub data Hint { offer: Offer?, undos_for_gold: Size }

pub fn Hint.new(game: Game) -> Hint {
  require not game.board.is_clear()

  claim result.offer == best_offer(game.board, game.puzzle.par)
  claim (result.undos_for_gold == 0) == (result.offer?.ribbon == :gold)
  claim result.undos_for_gold <= game.past.size

  offer = best_offer(game.board, game.puzzle.par)
  Hint { offer, undos_for_gold: if offer?.ribbon == :gold { 0 } else { undos_for_gold(game) } }
}

// One search serves for all the earlier boards, since a long game keeps meeting the same positions.
fn undos_for_gold(game: Game) -> Size {
  claim 1 <= result <= game.past.size

  var search = FinishSearch.new(game.puzzle.streets, game.puzzle.par)
  for index, earlier in reverse game.past {
    if search.can_finish(earlier.value) { return game.past.size - index }
  }

  panic("the town's own sweep is a finish from the first board")
}

// Whether the moves are those that the search picks one after another, are all allowed, never lose
// ground, and end as soon as the town is clear, with at most `limit` dancers on it.
spec fn is_played_out(moves: [Move], board: Board, limit: Size) -> Bool {
  move = moves.first() else return not board.frozen.has(true) and board.dancers.size <= limit
  step = safe_step(board, limit) else return false
  step.move == move and is_played_out(moves[1..], step.next, limit)
}

pub fn best_offer(board: Board, par: Size) -> Offer? {
  require not board.is_clear()

  claim if result is some(offer) {
    par <= offer.limit <= board.troupe
      and offer.ribbon == ribbon_for(offer.limit, par)
      and is_played_out(offer.moves, board, offer.limit)
      and board.allows(offer.move())
  }

  // No finish that the search finds with fewer dancers is passed over.
  claim every limit in par..=board.troupe {
    if first_move(board, limit) is not none { result is some(offer) and offer.limit <= limit }
  }

  limit = (try best_opening(board, par)).limit
  moves = play_out(board, limit)
  Offer { limit, ribbon: ribbon_for(limit, par), moves, street_ahead: street_ahead(board, par) }
}

data Opening { limit: Size, move: Move }

// Returns the fewest dancers that the search has a finish for, and that finish's first move.
fn best_opening(board: Board, par: Size) -> Opening? {
  claim if result is some(opening) { par <= opening.limit <= board.troupe }
  claim every limit in par..=board.troupe {
    if first_move(board, limit) is not none { result is some(opening) and opening.limit <= limit }
  }

  for limit in par..=board.troupe {
    if first_move(board, limit) is some(move) { return Opening { limit, move } }
  }

  none
}

// Asks the search afresh for each move, as further hints do while they name the same ribbon.
fn play_out(board: Board, limit: Size) -> List<Move> {
  claim is_played_out(result, board, limit)

  if board.is_clear() and board.dancers.size <= limit { return [] }
  step = safe_step(board, limit) else panic("the search's finish doesn't work")
  [step.move] + play_out(step.next, limit)
}

data Step { move: Move, next: Board }

// Returns the search's move and the board after it, if the rules allow it and it loses nothing.
fn safe_step(board: Board, limit: Size) -> Step? {
  claim if result is some(step) {
    not board.is_clear()
      and first_move(board, limit) == step.move
      and board.allows(step.move)
      and step.next == board.after(step.move)
      and keeps_ground(board, step.next)
  }

  move = try first_move(board, limit)
  if board.is_clear() or not board.allows(move) or not board.losses(move).is_empty() { return none }
  Step { move, next: board.after(move) }
}

// It follows the hints, which leave one finish for a better if that comes up as strays gather.
fn street_ahead(start: Board, par: Size) -> Size? {
  var board = copy start
  loop {
    move = best_opening(board, par)?.move else panic("the hints go on until the town is clear")
    next = board.after(move)
    if move is :walk(_, street) and board.frozen[street] and not next.frozen[street] {
      return if board == start { none } else { street }
    }

    board = next
  }
}

// A hinted move loses no ground. It either clears the town for that ribbon or a better one, or else
// the next hint names as good a ribbon and is nearer the end: it has fewer dancers, or as many and
// fewer moves. Neither can go down forever, so following the hints wins.
pub proof fn following_hints_wins(board: Board, par: Size, offer: Offer, next: Board) {
  require not board.is_clear() and best_offer(board, par) == offer
  require board.allows(offer.move()) and next == board.after(offer.move())

  claim keeps_ground(board, next)
  claim if next.is_clear() { ribbon_for(next.dancers.size, par).rank >= offer.ribbon.rank }
  claim if not next.is_clear() {
    if best_offer(next, par) returns found {
      found is some(later)
        and later.ribbon.rank >= offer.ribbon.rank
        and (later.limit < offer.limit
          or (later.limit == offer.limit and later.moves == offer.moves[1..]))
    }
  }

  // With the same limit, the next hint can only play out the rest of this one.
  prove every moves: List<Move> {
    if is_played_out(moves, next, offer.limit) { moves == offer.moves[1..] }
  } by {
    plays_out_one_way(moves, offer.moves[1..], next, offer.limit)
  }
}

proof fn plays_out_one_way(some_moves: [Move], others: [Move], board: Board, limit: Size) {
  require is_played_out(some_moves, board, limit) and is_played_out(others, board, limit)

  claim some_moves == others
  decreases some_moves.size

  if some_moves.size > 0 and others.size > 0 and safe_step(board, limit) is some(step) {
    plays_out_one_way(some_moves[1..], others[1..], step.next, limit)
  }
}
