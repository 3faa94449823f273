// Plays a puzzle's own sweep, on a board of its own.
import ./board { Board, Move, keeps_ground }
import ./puzzle { Puzzle, sweeps }

pub type Demo {
  pub readonly puzzle: Puzzle,
  // How many of the sweep's moves have been made.
  pub readonly done: Size = 0,
  pub readonly board: Board,
  pub is_paused: Bool = false,
} where done <= puzzle.sweep.size
  // It has the player's town and troupe.
  claim @board.streets == @puzzle.streets and @board.troupe == @puzzle.troupe
  claim every method { @puzzle == old @puzzle }
  // However it's been stepped, it shows the moves so far, and the rest will clear the town.
  claim replay(@puzzle.sweep[..@done], @puzzle.start()) == @board
  claim sweeps(@puzzle.sweep[@done..], @board, @puzzle.par)

// The board after the moves, or none if one of them isn't allowed.
spec fn replay(moves: [Move], start: Board) -> Board? {
  latest = moves.last() else return start
  before = try replay(moves[..moves.size - 1], start)
  if before.allows(latest) { before.after(latest) } else { none }
}

pub fn Demo.new(puzzle: Puzzle) -> Demo {
  claim result.puzzle == puzzle and result.done == 0

  Demo { puzzle, board: puzzle.start() }
}

pub fn Demo.is_over(self) -> Bool {
  claim if result { @board.is_clear() and @board.dancers.size == @puzzle.par }

  @done == @puzzle.sweep.size
}

pub fn Demo.step(edit self) {
  claim @done == min(old @done + 1, @puzzle.sweep.size)
  claim keeps_ground(old @board, @board)

  if @is_over() { return }
  @board = @board.after(@puzzle.sweep[@done])
  @done += 1
}

pub fn Demo.step_back(edit self) {
  claim @done == max(old @done - 1, 0)

  if @done == 0 { return }
  @done -= 1
  @board = @puzzle.start()
  for move in @puzzle.sweep[..@done] { @board = @board.after(move) }
}

// The dancer who made the latest move.
pub fn Demo.mover(self) -> Size? {
  match try @puzzle.sweep[..@done].last() {
    :place(_) => @board.dancers.size - 1
    :walk(dancer, _) => dancer
  }
}

// What the latest move was for.
pub type Purpose = joining | clearing | coming_to_help

pub fn Demo.purpose(self) -> Purpose? {
  :walk(_, street) = try @puzzle.sweep[..@done].last() else return :joining

  // A sweep never loses ground, so a street is cleared the first time that it's walked.
  was_clear = @puzzle.sweep[..@done - 1].any(move => move is :walk(_, walked) and walked == street)
  if was_clear { :coming_to_help } else { :clearing }
}
