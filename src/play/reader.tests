// Lets a test read the map off the screen, as a player would. It shares no code with the drawing.
import ../town { Junction, Street, junctions }

pub type Reader { streets: List<Street>, cells: Map<Junction, (Int, Int)> }

// Finds the junctions on a screen with no dancers yet, where each is a star.
pub fn Reader.new(streets: [Street], screen: Str) -> Reader {
  var stars = List<(Int, Int)>()
  for row, line in screen.lines() {
    for column, mark in line.char_list() {
      if mark == '*' { stars.push((column, row)) }
    }
  }

  in_reading_order = junctions(streets).sorted_by(junction => (junction.y, junction.x))
  expect stars.size == in_reading_order.size
  var cells = Map<Junction, (Int, Int)>()
  for index, junction in in_reading_order { cells[junction] = stars[index] }
  Reader { streets, cells }
}

pub type Seen = snow | clear | at_stake

// Returns how each street looks halfway along.
pub fn Reader.looks(self, screen: Str) -> List<Seen> {
  rows = screen.lines().map(line => line.char_list())
  @streets.map(street => {
    (from, to) = (@cells[street.from], @cells[street.to])
    (column, row) = ((from.0 + to.0) / 2, (from.1 + to.1) / 2)
    match rows[row][column] {
      'x' => Seen.at_stake
      '━' | '┃' => Seen.clear
      '░' | '>' | '<' | 'v' | '^' => Seen.snow
      else => panic("no street is drawn at column {column} of row {row}:\n{screen}")
    }
  })
}

// Whether that dancer is drawn on that junction with their arms up.
pub fn Reader.shows_leader(self, screen: Str, dancer: Size, junction: Junction) -> Bool {
  (column, row) = @cells[junction]
  line = screen.lines()[row].char_list()
  [column - 3, column - 2].any(left => {
    line[left] == '\\' and line[left + 1] == '{' and "{line[left + 2]}" == "{dancer + 1}"
  })
}

// Returns the streets that have that sign right beside them.
pub fn Reader.streets_marked(self, screen: Str, sign: Char) -> List<Street> {
  rows = screen.lines().map(line => line.char_list())
  @streets.filter(street => {
    ((left, top), (right, bottom)) = (@cells[street.from], @cells[street.to])
    var beside = List<(Int, Int)>()
    for column in left + 3..=right - 3 { beside.extend([(column, top - 1), (column, top + 1)]) }
    for row in top + 1..bottom { beside.extend([(left - 2, row), (left + 2, row)]) }
    beside.any(((column, row)) => rows[row].get(column) == sign)
  })
}

// Returns the junctions that have a plus on each side.
pub fn Reader.joining_places(self, screen: Str) -> List<Junction> {
  rows = screen.lines().map(line => line.char_list())
  @cells.keys().filter(junction => {
    (column, row) = @cells[junction]
    [2, 3].any(gap => rows[row].get(column - gap) == '+' and rows[row].get(column + gap) == '+')
  })
}
