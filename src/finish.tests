import random
import ./bad_play { allowed_moves, bad_move, scattered }
import ./board { Move }
import ./generate { Scale }
import ./puzzle { Puzzle }
import ./sketch { at, board_after, fork, lane }
import ./town { junctions }

fn has_finish(drawing: Str, moves: [Move], limit: Size) -> Bool {
  board = board_after(drawing, moves, troupe: 7)
  var search = FinishSearch.new(board.streets, limit)
  search.can_finish(board)
}

test "the limit counts the dancers who are on the map" {
  expect has_finish(fork, [], 2) and not has_finish(fork, [], 1) and not has_finish(lane, [], 0)
  crowd = List.filled(3, Move.place(at(0, 0)))
  expect has_finish(fork, crowd, 3) and not has_finish(fork, crowd, 2)
}

test "a lone dancer can walk through the snow to a better start" {
  expect has_finish(lane, [:place(at(1, 0))], 1)
}

const spectacles = """
  +-+-+-+-+
  | | | | |
  +-+ + +-+
  """

test "a lone dancer in a dead end has to start there" {
  expect has_finish(spectacles, [:place(at(2, 0))], 2)
  expect not has_finish(spectacles, [:place(at(2, 1))], 2)
}

const comb = """
  +-+-+-+-+
  | | | | |
  + + + + +
  """

test "two strays can gather, but two dancers in dead ends can't" {
  expect has_finish(comb, [:place(at(1, 0)), :place(at(3, 0))], 2)
  in_dead_ends = [Move.place(at(1, 1)), Move.place(at(3, 1))]
  expect has_finish(comb, in_dead_ends, 3) and not has_finish(comb, in_dead_ends, 2)
}

test "the last newcomer isn't spent on a dead end in a patch that can't get any further" {
  expect has_finish(comb, [:place(at(2, 0)), :place(at(each(0, 4), 0))], 3)
}

// Hamlet 38. Two dancers come out of dead ends, and each guards one end of the middle street.
fn with_two_guards() -> Board {
  drawing = """
    +-+ +
      | |
    +-+-+-+
        | |
        +-+
    """
  board_after(drawing, [:place(at(2, 0)), :walk(0, 2), :place(at(0, 1)), :walk(1, 3)], troupe: 5)
}

test "strays can gather though one has to pass a guard, and so clears a street on the way" {
  board = with_two_guards().after(:place(at(1, 0))).after(:place(at(3, 2)))
  var search = FinishSearch.new(board.streets, 4)
  expect search.can_finish(board)
}

// Whether a hint has to consider the move, once any strays have gathered.
fn is_in_scope(board: Board, move: Move) -> Bool {
  if not board.losses(move).is_empty() { return false }
  match move {
    :walk(_, street) => board.dancers.size == 1 or not board.after(move).frozen[street]
    :place(junction) => {
      var has_clear_street = false
      for index, street in board.streets {
        if street.touches(junction) and not board.frozen[index] { has_clear_street = true }
      }

      board.dancers.is_empty() or board.dancers.has(junction) or has_clear_street
    }
  }
}

fn is_stray(board: Board, dancer: Size) -> Bool {
  here = board.dancers[dancer]
  var streets = 0
  for index, street in board.streets {
    if not street.touches(here) { continue }
    if not board.frozen[index] { return false }
    streets += 1
  }

  streets >= 2 and board.dancers.count(place => place == here) == 1
}

// Tries every way for the strays to walk that leaves the snow as it is, and returns the boards on
// which they've all come to one junction, or each has come to a dancer who wasn't a stray.
fn model_gatherings(start: Board) -> List<Board> {
  strays = List.filled_by(start.dancers.size, i => i).filter(dancer => is_stray(start, dancer))
  var waiting: List<Board> = [start], seen = Set<List<(Int, Int)>>(), gatherings = List<Board>()
  while waiting.pop() is some(board) {
    goals = Set.of(strays.map(dancer => board.dancers[dancer]))
    have_joined = goals.all(goal => start.dancers.find(goal) is some(host) and not strays.has(host))
    if goals.size == 1 or have_joined { gatherings.push(board) }
    for dancer in strays {
      for street in 0..board.streets.size {
        if not board.allows(:walk(dancer, street)) { continue }
        next = board.after(:walk(dancer, street))
        places = next.dancers.map(place => (place.x, place.y)).sorted()
        if next.frozen == start.frozen and not seen.has(places) {
          seen.add(places)
          waiting.push(next)
        }
      }
    }
  }

  gatherings
}

// A plain model, which tries every run of such moves under the real rules.
fn model_has_finish(start: Board, limit: Size) -> Bool {
  var waiting = model_gatherings(start), seen = Set<(List<(Int, Int)>, List<Bool>)>()
  waiting.push(start)
  while waiting.pop() is some(board) {
    if board.dancers.size > limit { continue }
    if board.is_clear() { return true }
    for move in allowed_moves(board) {
      if not is_in_scope(board, move) { continue }
      next = board.after(move)
      position = (next.dancers.map(dancer => (dancer.x, dancer.y)).sorted(), next.frozen)
      if not seen.has(position) {
        seen.add(position)
        waiting.push(next)
      }
    }
  }

  false
}

test "the search finds a finish exactly when trying every game does" (number: u32, seed: u32) {
  set_time_limit(120s)
  var rng = random.new(seed)
  puzzle = Puzzle.numbered([Scale.hamlet, Scale.village][rng.below(2)], number)
  limit = rng.between(puzzle.par, puzzle.troupe)

  // One search sees all the boards, as it does when it counts undos.
  var board = Board.new(puzzle.streets, limit), search = FinishSearch.new(puzzle.streets, limit)
  for _ in 0..12 {
    expect search.can_finish(board) == model_has_finish(board, limit)
    board = board.after(bad_move(board, edit rng))
  }
}

test "the search agrees with trying every game when dancers are placed at random" (
  number: u32,
  seed: u32,
) {
  set_time_limit(120s)
  var rng = random.new(seed)
  puzzle = Puzzle.numbered([Scale.hamlet, Scale.village][rng.below(2)], number)
  board = scattered(puzzle, edit rng)
  limit = rng.between(max(puzzle.par, board.dancers.size), puzzle.troupe)
  var search = FinishSearch.new(puzzle.streets, limit)
  expect search.can_finish(board) == model_has_finish(board, limit)
}

test "the search agrees with trying every game with two more dancers anywhere around two guards" {
  var board = with_two_guards()
  places = junctions(board.streets)
  for _ in 0..2 { board = board.after(:place(places[each(0..places.size)])) }
  var search = FinishSearch.new(board.streets, 4)
  expect search.can_finish(board) == model_has_finish(board, 4)
  expect_first_moves_finish(board, 4)
}

test "wherever there's a finish, taking the first move again and again clears the town" (
  scale: Scale,
  number: u32,
  seed: u32,
) {
  var rng = random.new(seed)
  puzzle = Puzzle.numbered(scale, number)
  limit = rng.between(puzzle.par, puzzle.troupe)
  var board = Board.new(puzzle.streets, limit)
  for _ in 0..rng.below(12) { board = board.after(bad_move(board, edit rng)) }
  if rng.below(2) == 0 { board = scattered(puzzle, edit rng) }
  expect_first_moves_finish(board, limit)
}

fn expect_first_moves_finish(take board: Board, limit: Size) {
  var search = FinishSearch.new(board.streets, limit)
  if not search.can_finish(board) {
    expect first_move(board, limit) is none
    return
  }

  var seen = List<Board>(), is_gathering = true
  while not board.is_clear() {
    expect not seen.has(board)
    seen.push(board)
    move = first_move(board, limit) else panic("the finish was lost")
    expect board.allows(move)

    // Snow only follows strays, and only before anything else is done.
    is_gathering = is_gathering
      and move is :walk(dancer, _)
      and is_stray(board, dancer)
      and board.after(move).frozen == board.frozen
    expect is_gathering or is_in_scope(board, move)
    board = board.after(move)
  }

  expect board.dancers.size <= limit
}

test "an empty town of any size has a finish with its par" (scale: Scale, number: u32) {
  puzzle = Puzzle.numbered(scale, number)
  var search = FinishSearch.new(puzzle.streets, puzzle.par)
  expect search.can_finish(puzzle.start())
}
