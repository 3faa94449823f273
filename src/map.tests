import random
import ./board { Move }
import ./generate { Scale }
import ./puzzle { Puzzle }
import ./sketch { at, board_after, fork, ring, streets_of }
import ./town { look_alike }

fn picture(moves: [Move], marks: Marks) -> Text {
  var frame = Frame.new((23, 3))
  draw(edit frame, board_after(fork, moves, troupe: 4), marks)
  frame.text().lines().map(line => "|{line}".trim_end().replace("\\", "/")).join("\n")
}

test "a new town is all snow, and the cursor is in brackets" {
  expect picture([], Marks { cursor: at(1, 1) }) == """
    |  ░*░░░░░░░*░░░░░░░*░
    |          ░░░
    |         [░*░]
    """
}

test "a cleared street is a line, and the leader's arms are up" {
  expect picture([:place(at(0, 0)), :walk(0, 0), :place(at(1, 1))], Marks { leader: 0 }) == """
    |   o━━━━━/\{1}/░░░░░*░
    |          ░░░
    |          \{2}
    """
}

test "a leak shows what would be lost, and where the snow would come from" {
  marks = Marks { leak: Leak { move: :walk(0, 2), lost: [0] } }
  expect picture([:place(at(0, 0)), :walk(0, 0)], marks) == """
    |  xoxxxxxx\{1}<<<<<░*░
    |          ░░░
    |          ░*░
    """
}

test "snow that would leak in points at the junction from each side" {
  streets = streets_of("""
      +
      |
    +-+-+
      |
      +
    """)
  (start, walked, arrow) = each((at(1, 0), 0, "^^^"), (at(1, 2), 3, "vvv"))
  board = Board.new(streets, 1).after(:place(start)).after(:walk(0, walked))
  var frame = Frame.new((23, 7))
  draw(edit frame, board, Marks { leak: Leak { move: :walk(0, walked), lost: [walked] } })
  expect frame.text().contains(">\{1}<") and frame.text().count(arrow) == 2
}

test "a hint marks where a newcomer joins, outside the cursor, and the street that's next" {
  expect picture([], Marks { cursor: at(1, 0), hinted: :place(at(1, 0)), street_ahead: 0 }) == """
    |  ░*░░░░+[░*░]+░░░░*░
    |      ••• ░░░
    |          ░*░
    """
}

test "a street that's both walked and cleared next has both marks" {
  expect picture([:place(at(1, 0))], Marks { hinted: :walk(0, 1), street_ahead: 1 }) == """
    |  ░*░░░░░░\{1}░░░░░░*░
    |          ░░░ →•→
    |          ░*░
    """
}

test "dancers share a junction, with the leader first" {
  crowd = List.filled(4, Move.place(at(1, 0)))
  expect picture(crowd[..3], Marks { leader: 1 }).contains("\{213}")
  expect picture(crowd, Marks { leader: 3 }).contains("\{41+}")
}

test "a block comes to life when the snow has left all of its corners" {
  var board = Board.new(streets_of(ring), 2).after(:place(at(0, 0))).after(:place(at(0, 0)))
  for street in [0, 2, 3, 1] {
    var frame = Frame.new((30, 6))
    draw(edit frame, board, Marks {})
    expect frame.text().contains("|__|")
    board = board.after(:walk(1, street))
  }

  var frame = Frame.new((30, 6))
  draw(edit frame, board, Marks {})
  expect frame.text().contains("|[]|")
}

test "the largest troupe has a costume each" (number: u32) {
  expect Puzzle.numbered(Scale.city, number).troupe <= costumes.size
}

// The cells that the snowy streets take up.
fn streets_drawn(streets: [Street]) -> List<(Int, Int)> {
  var frame = Frame.new((52, 14))
  draw(edit frame, Board.new(streets, 1), Marks {})
  var cells = List<(Int, Int)>()
  for row, line in frame.text().lines() {
    for column, sign in line.char_list() {
      if sign == '░' { cells.push((column, row)) }
    }
  }

  cells
}

test "two maps count as alike exactly when their streets are drawn in the same places" (
  scale: Scale,
  number: u32,
  seed: u32,
) {
  var rng = random.new(seed)
  streets = copy Puzzle.numbered(scale, number).streets

  // The other is built in another order and another place, and may be mirrored or lack a street.
  (dx, dy, change) = (rng.between(-2, 2), rng.between(-2, 2), rng.below(4))
  var other = streets.map(street => {
    (from, to) = (street.from, street.to)
    (left, right) = if change == 0 { (-to.x, -from.x) } else { (from.x, to.x) }
    Street { from: at(left + dx, from.y + dy), to: at(right + dx, to.y + dy) }
  })

  rng.shuffle(edit other)
  if change == 1 { _ = other.pop() }
  expect look_alike(streets, other) == (streets_drawn(streets) == streets_drawn(other))
  if change > 1 { expect look_alike(streets, other) }
}
