// One attempt at a puzzle. A move that would lose ground is held back as a leak, until the player
// insists.
import ./board { Board, Move, keeps_ground }
import ./puzzle { Puzzle }

// A move that hasn't been made, and the cleared streets that it would lose.
pub data Leak { move: Move, lost: List<Size> }

pub table Ribbon | rank: Int {
  gold           | 3
  silver         | 2
  green          | 1
}

// The ribbon for clearing a town with this many dancers.
pub fn ribbon_for(dancers: Size, par: Size) -> Ribbon {
  claim (result is :gold) == (dancers <= par)
  claim (result is :silver) == (dancers == par + 1)

  if dancers <= par { :gold } else if dancers == par + 1 { :silver } else { :green }
}

pub proof fn fewer_dancers_are_never_worse(fewer: Size, more: Size, par: Size) {
  require fewer <= more

  claim ribbon_for(fewer, par).rank >= ribbon_for(more, par).rank
}

pub type Game {
  pub readonly puzzle: Puzzle,
  pub readonly board: Board,
  pub readonly leak: Leak? = none,
  // The board before each move. They're shared, since the screen copies the game for every key.
  pub readonly past: List<Frozen<Board>> = [],
}
  // The player has the town and the troupe that the sweep was checked with.
  claim @board.streets == @puzzle.streets and @board.troupe == @puzzle.troupe
  claim every earlier in @past {
    earlier.streets == @puzzle.streets and earlier.troupe == @puzzle.troupe
  }
  claim every method { @puzzle == old @puzzle }
  // The board was reached from the snowy town by allowed moves, one at a time.
  claim if @past.is_empty() {
    is_start(@board)
  } else {
    is_start(@past[0].value) and follows(@past[@past.size - 1].value, @board)
  }
  claim every i in 1..@past.size { follows(@past[i - 1].value, @past[i].value) }
  // A leak is never out of date, and never a false alarm.
  claim if @leak is some(shown) {
    @board.allows(shown.move) and is_accurate(shown, @board, @board.after(shown.move))
  }
  claim if @leak is some(shown) {
    any street in shown.lost { street < @board.streets.size }
  }

spec fn is_start(board: Board) -> Bool {
  board.dancers.is_empty() and every is_frozen in board.frozen { is_frozen }
}

spec fn follows(before: Board, after: Board) -> Bool {
  any move: Move { before.allows(move) and after == before.after(move) }
}

spec fn is_accurate(leak: Leak, before: Board, after: Board) -> Bool {
  before.frozen.size == after.frozen.size and every street, was_frozen in before.frozen {
    leak.lost.has(street) == (not was_frozen and after.frozen[street])
  }
}

pub fn Game.new(puzzle: Puzzle) -> Game {
  claim result.puzzle == puzzle and result.leak is none and result.past.is_empty()

  Game { puzzle, board: puzzle.start() }
}

// Makes the move if it loses nothing, and otherwise only records its leak.
pub fn Game.attempt(edit self, move: Move) {
  require @board.allows(move)

  claim keeps_ground(old @board, @board)
  claim if (old @board).losses(move).is_empty() {
    @board == (old @board).after(move)
      and @leak is none
      and @past == old @past + [Frozen.of(old @board)]
  } else {
    @board == old @board and @past == old @past and @leak is some(shown) and shown.move == move
  }

  lost = @board.losses(move)
  if not lost.is_empty() {
    @leak = Leak { move, lost }
    return
  }

  @leak = none
  @past.push(Frozen.of(@board))
  @board = @board.after(move)
}

// Makes the move whose leak is showing, if there is one.
pub fn Game.insist(edit self) {
  claim every street, was_frozen in old @board.frozen {
    (not was_frozen and @board.frozen[street])
      == (old @leak is some(shown) and shown.lost.has(street))
  }

  claim if old @leak is some(shown) {
    @board == (old @board).after(shown.move) and @past == old @past + [Frozen.of(old @board)]
  } else {
    @board == old @board and @past == old @past
  }

  claim @leak is none

  shown = @leak.take() else return
  @past.push(Frozen.of(@board))
  @board = @board.after(shown.move)
}

pub fn Game.back_away(edit self) {
  claim @leak is none and @board == old @board and @past == old @past

  @leak = none
}

// Takes back the latest move, if there is one.
pub fn Game.undo(edit self) {
  claim if (old @past).is_empty() {
    @board == old @board and @past.is_empty()
  } else {
    old @past == @past + [Frozen.of(@board)]
  }

  claim @leak is none

  @leak = none
  if @past.pop() is some(earlier) { @board = earlier.value }
}

pub fn Game.ribbon(self) -> Ribbon? {
  claim (result is not none) == every is_frozen in @board.frozen { not is_frozen }
  claim if result is some(won) { won == ribbon_for(@board.dancers.size, @puzzle.par) }

  if @board.is_clear() { ribbon_for(@board.dancers.size, @puzzle.par) } else { none }
}
