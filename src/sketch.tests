// Lets a test draw its town.
import ./town { Junction, Street }

pub fn at(x: Int, y: Int) -> Junction { Junction { x, y } }

// Reads a drawing in which + is a junction, and - and | are streets. The streets are numbered in
// reading order.
pub fn streets_of(drawing: Str) -> List<Street> {
  var streets = List<Street>()
  for row, line in drawing.lines() {
    for column, mark in line.bytes {
      from = at(column / 2, row / 2)
      if mark == '-' { streets.push(Street { from, to: at(from.x + 1, from.y) }) }
      if mark == '|' { streets.push(Street { from, to: at(from.x, from.y + 1) }) }
    }
  }

  streets
}

pub const lane = "+-+-+-+"

pub const fork = """
  +-+-+
    |
    +
  """

pub const ring = """
  +-+
  | |
  +-+
  """
