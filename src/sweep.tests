import random
import ./bad_play { allowed_moves }
import ./sketch { at, fork, lane, ring, streets_of }
import ./town { junctions }

// Plays the sweep, and returns how many dancers it took.
fn dancers_in_sweep(streets: [Street]) -> Size {
  var board = Board.new(streets, 99)
  for move in find(streets) {
    expect board.losses(move).is_empty()
    board = board.after(move)
  }

  expect board.is_clear()
  board.dancers.size
}

// Tries every game that the rules allow, even those that lose ground.
fn can_be_won(streets: [Street], troupe: Size) -> Bool {
  var waiting: List<Board> = [Board.new(streets, troupe)]
  var seen = Set<(List<(Int, Int)>, List<Bool>)>()
  while waiting.pop() is some(board) {
    if board.is_clear() { return true }
    for move in allowed_moves(board) {
      next = board.after(move)
      position = (next.dancers.map(dancer => (dancer.x, dancer.y)).sorted(), next.frozen)
      if not seen.has(position) {
        seen.add(position)
        waiting.push(next)
      }
    }
  }

  false
}

const grid = """
  +-+-+
  | | |
  +-+-+
  | | |
  +-+-+
  """

test "well-known shapes take their well-known numbers of dancers" {
  expect dancers_in_sweep(streets_of(lane)) == 1
  expect dancers_in_sweep(streets_of(fork)) == 2
  expect dancers_in_sweep(streets_of(ring)) == 2
  expect dancers_in_sweep(streets_of(grid)) == 4
}

test "a town with no streets needs no moves" { expect find([]).is_empty() }

test "no way of playing a tiny town takes fewer dancers than its sweep" {
  var rng = random.new(each(0..40)), shuffled = streets_of(grid)
  rng.shuffle(edit shuffled)

  var streets: List<Street> = [shuffled[0]]
  for _ in 0..rng.between(4, 10) {
    known = junctions(streets)
    next = shuffled.first_where(street => {
      not streets.has(street) and (known.has(street.from) or known.has(street.to))
    })

    streets.push(next else panic("the grid has twelve streets"))
  }

  dancers = dancers_in_sweep(streets)
  expect can_be_won(streets, dancers) and not can_be_won(streets, dancers - 1)
}
