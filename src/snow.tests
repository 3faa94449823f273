import ./sketch { at, fork, lane, ring, streets_of }

test "snow runs down a lane until it meets a dancer" {
  streets = streets_of(lane)
  expect spread(streets, [], [true, false, false]) == [true, true, true]
  expect spread(streets, [at(2, 0)], [true, false, false]) == [true, true, false]
  expect spread(streets, [at(2, 0)], [false, false, true]) == [false, false, true]
}

test "one dancer guards every street of a junction" {
  expect spread(streets_of(fork), [at(1, 0)], [true, false, false]) == [true, false, false]
  expect spread(streets_of(fork), [at(0, 0)], [true, false, false]) == [true, true, true]
}

test "snow comes the long way round a ring" {
  frozen = [true, false, false, false]
  expect spread(streets_of(ring), [at(0, 0)], frozen) == [true, true, true, true]
  expect spread(streets_of(ring), [at(0, 0), at(1, 0)], frozen) == frozen
}

test "snow doesn't come from nowhere" {
  expect spread(streets_of(lane), [], [false, false, false]) == [false, false, false]
  expect spread([], [], []).is_empty()
}
