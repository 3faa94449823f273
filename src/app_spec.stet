// The terms that App's claims are written in, and a lemma about runs. None of this is built into
// the program, and the code that it checks never calls it.
part of app

// Whether `to` is the first number after `from`, going round, whose map doesn't look the same.
spec fn is_next_town(scale: Scale, from: u32, to: u32) -> Bool {
  left = Puzzle.numbered(scale, from).streets
  not look_alike(Puzzle.numbered(scale, to).streets, left) and every passed: u32 {
    if 0 < passed -% from < to -% from { look_alike(Puzzle.numbered(scale, passed).streets, left) }
  }
}

// Whether the game is as it was, apart from any leak.
pub spec fn is_untouched(before: Game, after: Game) -> Bool {
  after.puzzle == before.puzzle and after.board == before.board and after.past == before.past
}

// Whether that one move has been made, and can be undone.
spec fn has_made(move: Move, before: Game, after: Game) -> Bool {
  before.board.allows(move)
    and after.puzzle == before.puzzle
    and after.board == before.board.after(move)
    and after.past == before.past + [Frozen.of(before.board)]
}

// Whether the ribbon for a town that's just been cleared is in the tally, unless a better one was
// there, and the tally is otherwise as it was.
spec fn keeps_tally(before: App, after: App) -> Bool {
  won = after.game.ribbon() else return after.ribbons == before.ribbons
  town = (before.scale, before.number)
  after.ribbons.get(town)
      == (if before.ribbons.get(town) is some(best) and best.rank > won.rank { best } else { won })
    and every other: (Scale, u32) {
      other == town or after.ribbons.get(other) == before.ribbons.get(other)
    }
}

// The rest is for `App.run`.

// The board after that many of the game's moves.
spec fn board_at(game: Game, moves: Int) -> Board {
  if 0 <= moves < game.past.size { game.past[moves].value } else { game.board }
}

spec fn has_company(dancer: Size, board: Board) -> Bool {
  any other, place in board.dancers { other != dancer and board.dancers.get(dancer) == place }
}

spec fn street_ahead(dancer: Size, direction: Direction, board: Board) -> Size? {
  board.street_from(try board.dancers.get(dancer), direction)
}

// Whether the dancer walked the street that goes that way, just as steering would have them do.
spec fn is_stride(dancer: Size, direction: Direction, before: Board, after: Board) -> Bool {
  street = street_ahead(dancer, direction, before) else return false
  not before.is_clear()
    and before.allows(:walk(dancer, street))
    and after == before.after(:walk(dancer, street))
    and keeps_ground(before, after)
}

// Whether the game has gone on by nothing but such walks, each of which can be undone, and only the
// first of which may leave another dancer's junction.
spec fn has_run(dancer: Size, direction: Direction, before: Game, after: Game) -> Bool {
  start = before.past.size
  start <= after.past.size
    and every i in 0..=start { board_at(after, i) == board_at(before, i) }
    and every i in start..after.past.size {
      is_stride(dancer, direction, board_at(after, i), board_at(after, i + 1))
        and (i == start or not has_company(dancer, board_at(after, i)))
    }
}

// Whether there was no street to go on by, the town is clear, the runner has come to another
// dancer, or else the next street's leak is up.
spec fn had_to_stop(dancer: Size, direction: Direction, before: Game, after: Game) -> Bool {
  street = street_ahead(dancer, direction, after.board) else return after.leak is none
  has_met = after.past.size > before.past.size and has_company(dancer, after.board)
  if after.board.is_clear() or has_met { return after.leak is none }
  after.leak?.move == :walk(dancer, street)
}

spec fn only_advances(dancer: Size, direction: Direction, before: Board, after: Board) -> Bool {
  after.dancers.size == before.dancers.size and every other, place in before.dancers {
    after.dancers[other] == place
      or (other == dancer and is_ahead(after.dancers[other], place, direction))
  }
}

proof fn run_grows(dancer: Size, direction: Direction, start: Game, so_far: Game, next: Game) {
  require has_run(dancer, direction, start, so_far) and not so_far.board.is_clear()
  require so_far.past.size == start.past.size or not has_company(dancer, so_far.board)
  require keeps_ground(so_far.board, next.board)
  require is_untouched(so_far, next)
    or (street_ahead(dancer, direction, so_far.board) is some(street)
      and has_made(:walk(dancer, street), so_far, next))

  claim has_run(dancer, direction, start, next)
}
