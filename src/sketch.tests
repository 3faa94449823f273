// Lets a test draw its town, and make moves in it.
import ./board { Board, Move }
import ./town { Junction, Street }

pub fn at(x: Int, y: Int) -> Junction { Junction { x, y } }

// Reads a drawing in which + is a junction, and - and | are streets. The streets are numbered in
// reading order.
pub fn streets_of(drawing: Str) -> List<Street> {
  var streets = List<Street>()
  for row, line in drawing.lines() {
    for column, mark in line.bytes {
      from = at(column / 2, row / 2)
      if mark == '-' { streets.push(Street { from, to: at(from.x + 1, from.y) }) }
      if mark == '|' { streets.push(Street { from, to: at(from.x, from.y + 1) }) }
    }
  }

  streets
}

pub fn board_after(drawing: Str, moves: [Move], troupe: Size = 2) -> Board {
  var board = Board.new(streets_of(drawing), troupe)
  for move in moves { board = board.after(move) }
  board
}

// Draws streets that run east or south, as `streets_of` reads them.
pub fn drawing_of(streets: [Street]) -> Text {
  var rows = List<List<u8>>()
  for street in streets {
    (from, to) = (street.from, street.to)
    rows.grow_to(2 * to.y + 1, [])
    for (column, row, mark) in [
      (2 * from.x, 2 * from.y, u8('+')),
      (from.x + to.x, from.y + to.y, if from.y == to.y { u8('-') } else { u8('|') }),
      (2 * to.x, 2 * to.y, u8('+')),
    ] {
      rows[row].grow_to(column + 1, ' ')
      rows[row][column] = mark
    }
  }

  rows.map(row => row.utf8_lossy()).join("\n")
}

pub const lane = "+-+-+-+"

pub const fork = """
  +-+-+
    |
    +
  """

pub const ring = """
  +-+
  | |
  +-+
  """
