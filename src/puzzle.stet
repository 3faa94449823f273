// A town, with a troupe and a sweep that shows the troupe is large enough.
import random
import ./board { Board, Move, keeps_ground }
import ./generate { Scale }
import ./sweep
import ./town { Street }

// How many more dancers the troupe has than the sweep uses.
const spare_dancers = 2

// There's a costume and a key for each of this many dancers, and room for them on the screen.
pub const max_troupe = 7

// How many street plans to draw in search of one with its scale's par.
const max_plans = 40

pub type Puzzle {
  pub readonly name: Text,
  pub readonly streets: List<Street>,
  pub readonly sweep: List<Move>,
  // How many dancers the sweep uses.
  pub readonly par: Size,
  pub readonly troupe: Size,
}
  claim @par <= @troupe
  claim sweeps(@sweep, Board.new(@streets, @troupe), @par)

// Whether the moves are all allowed from that board, never lose ground, and leave the town clear
// with `par` dancers on it.
pub spec fn sweeps(moves: [Move], board: Board, par: Int) -> Bool {
  move = moves.first() else return board.is_clear() and board.dancers.size == par
  if not board.allows(move) { return false }
  next = board.after(move)
  keeps_ground(board, next) and sweeps(moves[1..], next, par)
}

fn is_solution(moves: [Move], streets: [Street], troupe: Size, par: Size) -> Bool {
  claim result == sweeps(moves, Board.new(streets, troupe), par)

  var board = Board.new(streets, troupe)
  for done, move in moves {
    invariant sweeps(moves[done..], board, par) == sweeps(moves, Board.new(streets, troupe), par)

    if not board.allows(move) or not board.losses(move).is_empty() { return false }
    board = board.after(move)
  }

  board.is_clear() and board.dancers.size == par
}

// The search isn't trusted, so its sweep is played out under the real rules before anyone sees the
// town.
pub fn Puzzle.new(name: Str, streets: [Street]) -> Puzzle {
  moves = sweep.find(streets)
  par = moves.count(move => move is :place(_))
  troupe = par + spare_dancers
  if not is_solution(moves, streets, troupe, par) { panic("the sweep doesn't clear the town") }
  Puzzle { name, streets, sweep: moves, par, troupe }
}

// The same scale and number always give the same puzzle.
pub fn Puzzle.numbered(scale: Scale, number: u32) -> Puzzle {
  claim result.troupe <= max_troupe

  choose_plan(scale, number, max_plans)
}

// Returns the first plan that has the scale's par. From plan number `settle_at` onward, any will do
// if there are enough costumes for it, as there are for all but about one city in a hundred.
fn choose_plan(scale: Scale, number: u32, settle_at: Size) -> Puzzle {
  var rng = random.stream(number, Int(scale)), plans = 0
  name = generate.name(edit rng)
  loop {
    puzzle = Puzzle.new(name, generate.streets(scale, edit rng))
    plans += 1
    if puzzle.troupe > max_troupe { continue }
    if puzzle.par == scale.par or plans >= settle_at { return puzzle }
  }
}

pub fn Puzzle.start(self) -> Board { Board.new(@streets, @troupe) }
