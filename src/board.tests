import ./sketch { at, board_after, fork, lane, ring }

test "one dancer clears a lane from its end" {
  expect not board_after(lane, [:place(at(0, 0)), :walk(0, 0), :walk(0, 1)]).is_clear()
  expect board_after(lane, [:place(at(0, 0)), :walk(0, 0), :walk(0, 1), :walk(0, 2)]).is_clear()
}

test "snow follows a dancer who leaves a snowy junction, but that loses nothing" {
  board = board_after(ring, [:place(at(0, 0))])
  expect board.after(:walk(0, 0)).frozen == [true, true, true, true]
  expect board.losses(:walk(0, 0)).is_empty()
}

test "leaving a fork loses the street behind" {
  board = board_after(fork, [:place(at(0, 0)), :walk(0, 0)])
  expect board.frozen == [false, true, true]
  expect board.losses(:walk(0, 1)) == [0] and board.losses(:walk(0, 0)) == [0]
}

test "a second dancer holds the fork" {
  board = board_after(fork, [:place(at(0, 0)), :walk(0, 0), :place(at(1, 0))])
  expect board.losses(:walk(0, 1)).is_empty()
  expect board.after(:walk(0, 1)).after(:walk(1, 2)).is_clear()
}

test "a dancer can't start off the map, outnumber the troupe or walk a distant street" {
  board = board_after(lane, [:place(at(0, 0))])
  expect not board.allows(:place(at(0, 1)))
  expect not board.after(:place(at(0, 0))).allows(:place(at(1, 0)))
  expect not board.allows(:walk(0, 1)) and not board.allows(:walk(0, 3))
  expect not board.allows(:walk(1, 0))
}
