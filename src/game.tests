import ./sketch { at, fork, streets_of }

// One dancer has cleared the street into a fork.
fn at_the_fork() -> Game {
  var game = Game.new(Puzzle.new("Fork", streets_of(fork)))
  game.attempt(:place(at(0, 0)))
  game.attempt(:walk(0, 0))
  game
}

test "a losing move is only shown, however often it's tried" {
  var game = at_the_fork()
  for _ in 0..3 { game.attempt(:walk(0, 1)) }
  expect game.leak == Leak { move: :walk(0, 1), lost: [0] } and game.board == at_the_fork().board
  game.back_away()
  expect game == at_the_fork()
}

test "insisting loses the street, and undoing gets it back" {
  var game = at_the_fork()
  game.attempt(:walk(0, 1))
  game.insist()
  expect game.board.frozen == [true, true, true] and game.board.dancers == [at(2, 0)]
  game.undo()
  expect game == at_the_fork()
}

test "another move withdraws the leak, so there's nothing to insist on" {
  var game = at_the_fork()
  game.attempt(:walk(0, 1))
  game.attempt(:place(at(1, 0)))
  game.insist()
  expect game.board.dancers == [at(1, 0), at(1, 0)]
}

test "undo stops at the empty town" {
  var game = at_the_fork()
  for _ in 0..5 { game.undo() }
  expect game == Game.new(game.puzzle)
}

test "each extra dancer costs a grade of ribbon" {
  (extras, ribbon) = each((0, Ribbon.gold), (1, Ribbon.silver), (2, Ribbon.green))
  var game = at_the_fork()
  for _ in 0..=extras { game.attempt(:place(at(1, 0))) }
  game.attempt(:walk(0, 1))
  expect game.ribbon() is none
  game.attempt(:walk(1, 2))
  expect game.ribbon() == ribbon
}
