// Plays a puzzle's own sweep, on a board of its own.
import ./board { Board, Move }
import ./puzzle { Puzzle }

pub type Demo {
  pub readonly sweep: List<Move>,
  // How many of the sweep's moves have been made.
  pub readonly done: Size = 0,
  pub readonly board: Board,
  pub is_paused: Bool = false,
}

pub fn Demo.new(puzzle: Puzzle) -> Demo { Demo { sweep: puzzle.sweep, board: puzzle.start() } }

pub fn Demo.is_over(self) -> Bool { @done == @sweep.size }

pub fn Demo.step(edit self) {
  if @is_over() { return }
  @board = @board.after(@sweep[@done])
  @done += 1
}

pub fn Demo.step_back(edit self) {
  if @done == 0 { return }
  @done -= 1
  @board = Board.new(@board.streets, @board.troupe)
  for move in @sweep[..@done] { @board = @board.after(move) }
}

// The dancer who made the latest move.
pub fn Demo.mover(self) -> Size? {
  match try @sweep[..@done].last() {
    :place(_) => @board.dancers.size - 1
    :walk(dancer, _) => dancer
  }
}

// What the latest move was for.
pub type Purpose = joining | clearing | coming_to_help

pub fn Demo.purpose(self) -> Purpose? {
  :walk(_, street) = try @sweep[..@done].last() else return :joining

  // A sweep never loses ground, so a street is cleared the first time that it's walked.
  was_clear = @sweep[..@done - 1].any(move => move is :walk(_, walked) and walked == street)
  if was_clear { :coming_to_help } else { :clearing }
}
