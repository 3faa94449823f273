import codec
import sha256
import ./sketch { at, drawing_of, fork, lane, streets_of }
import ./town { junctions }

test "any number gives a town of the right size and par, with dancers to spare" (
  scale: Scale,
  number: u32,
) {
  puzzle = Puzzle.numbered(scale, number)
  expect junctions(puzzle.streets).size == scale.junctions
  expect Set.of(puzzle.streets).size == puzzle.streets.size
  expect puzzle.par == scale.par and puzzle.troupe == scale.par + 2
  for street in puzzle.streets {
    expect street.from.distance_to(street.to) == 1
    expect 0 <= street.from.x <= street.to.x < scale.columns
    expect 0 <= street.from.y <= street.to.y < scale.rows
  }
}

test "a number always gives the same town, and the next gives another" {
  scale = each(Scale.all)
  expect Puzzle.numbered(scale, 7) == Puzzle.numbered(scale, 7)
  expect Puzzle.numbered(scale, 7).streets != Puzzle.numbered(scale, 8).streets
}

// Players tell each other a town's number, so the towns have to be the same in every version. If
// one of the next three tests fails, the generator has changed what the numbers mean.
fn portrait(scale: Scale, number: u32) -> Text {
  puzzle = Puzzle.numbered(scale, number)
  "{puzzle.name}, par {puzzle.par} of {puzzle.troupe}\n{drawing_of(puzzle.streets)}"
}

test "the first hamlet and the first city are as they've always been" {
  expect portrait(:hamlet, 1) == """
    Little Crocusthorpe, par 2 of 4
      +-+ +
        | |
      +-+-+
      |   |
      +-+-+
    """
  expect portrait(:city, 1) == """
    Thawmere, par 5 of 7
    +-+-+-+ +-+
      | | | |
    +-+-+-+-+
    | | | | |
    +-+-+-+-+
    | | | | |
    + +-+-+-+-+
    | | | | |
    +-+-+-+-+-+
    """
}

test "a hamlet that has the same map as the one before is as it's always been" {
  expect portrait(:hamlet, 227) == """
    Bellstow, par 2 of 4
      +-+-+
        | |
        +-+
        |
    +-+-+-+
    """
}

test "the first and last fifty towns of each size are as they've always been" {
  (scale, digest) = each(
    (Scale.hamlet, "a658096369ea4287"),
    (Scale.village, "2b754d4598e48d19"),
    (Scale.town, "d86e59524c3c197a"),
    (Scale.city, "659479b7289d8b13"),
  )
  var hash = sha256.Sha256.new()
  for offset in -50..50 { hash.add(portrait(scale, u32.wrap(offset))) }
  expect codec.hex(hash.digest()[..8]) == digest
}

// A lower limit would change only the rare towns that miss many times, which a sample doesn't meet.
expect max_plans == 40

// Returns a town's first street plans, whatever their pars.
fn first_plans(scale: Scale, number: u32, count: Size) -> List<Puzzle> {
  var rng = random.stream(number, Int(scale))
  name = generate.name(edit rng)
  List.filled_by(count, _ => Puzzle.new(name, generate.streets(scale, edit rng)))
}

// No number is known to miss 40 times in a row, so these tests settle sooner.
test "if every plan misses the par, the last is used, with its own sweep and troupe" {
  (scale, missed) =
    each((Scale.hamlet, 34), (Scale.village, 159), (Scale.town, 2), (Scale.city, 21))
  number = u32(missed)
  plans = first_plans(scale, number, 2)
  expect plans.all(plan => plan.par != scale.par)
  puzzle = choose_plan(scale, number, settle_at: 2)
  expect puzzle == plans[1] and puzzle.troupe == puzzle.par + 2
}

test "a plan that needs more dancers than there are costumes is never used" {
  plans = first_plans(:city, 401, 2)
  expect plans[0].troupe == 8
  expect choose_plan(:city, 401, settle_at: 1) == plans[1]
}

test "the check rejects a sweep that's unfinished, illegal, miscounted or leaky" {
  streets = streets_of(lane)
  moves: List<Move> = [:place(at(0, 0)), :walk(0, 0), :walk(0, 1), :walk(0, 2)]
  expect is_solution(moves, streets, 1, 1)
  expect not is_solution(moves[..3], streets, 1, 1)
  expect not is_solution(moves, streets, 0, 1)
  expect not is_solution(moves, streets, 2, 2)

  // This does clear the fork, but only after losing its first street.
  leaky: List<Move> = [
    :place(at(0, 0)),
    :walk(0, 0),
    :walk(0, 1),
    :place(at(1, 0)),
    :walk(0, 1),
    :walk(0, 0),
    :walk(1, 2),
  ]
  expect not is_solution(leaky, streets_of(fork), 2, 2)
}
