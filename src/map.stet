// Draws the town. Snow, clear streets, leaks and hints each have their own characters, so the map
// can be read without color.
import extra/tui { Frame, Style }
import ./board { Board, Move }
import ./costumes { costumes }
import ./game { Leak }
import ./scenery
import ./sidebar { arrow }
import ./town { Junction, Street, junctions }

// What to point out on the map.
pub data Marks {
  leader: Size? = none,
  cursor: Junction? = none,
  leak: Leak? = none,
  // A hint's move, and the street that will be cleared next if that move clears none.
  hinted: Move? = none,
  street_ahead: Size? = none,
}

pub const join_mark = "+"
pub const ahead_mark = "•"

const snow_style = Style { color: :numbered(231), background: :numbered(110) }
const spring_style = Style { color: :numbered(70) }
const lost_style = Style { color: :numbered(231), background: :numbered(160), bold: true }
const source_style = Style { color: :numbered(160), background: :numbered(153), bold: true }
const hint_style = Style { color: :numbered(231), background: :numbered(91), bold: true }

// The widest group of dancers, with its leader's arms, takes this many columns.
const group_width = 7
const max_block_width = 12
const max_block_height = 5
const min_scenic_height = 4

// Where the town's grid falls on the frame.
data Layout { left: Int, top: Int, block_width: Int, block_height: Int }

// Centers the junctions, as far apart as there's room for.
fn Layout.new(frame: Frame, points: [Junction]) -> Layout {
  xs = points.map(point => point.x).sorted()
  ys = points.map(point => point.y).sorted()
  (width, height) = (xs[xs.size - 1] - xs[0], ys[ys.size - 1] - ys[0])
  block_width = min((frame.columns - group_width) / max(width, 1), max_block_width)
  block_height = min((frame.rows - 1) / max(height, 1), max_block_height)
  Layout {
    left: (frame.columns - 1 - width * block_width) / 2 - xs[0] * block_width,
    top: (frame.rows - 1 - height * block_height) / 2 - ys[0] * block_height,
    block_width,
    block_height,
  }
}

fn Layout.cell(self, junction: Junction) -> (Int, Int) {
  (@left + junction.x * @block_width, @top + junction.y * @block_height)
}

pub fn draw(edit frame: Frame, board: Board, marks: Marks) {
  points = junctions(board.streets)
  layout = Layout.new(frame, points)
  draw_scenery(edit frame, layout, board, points)
  for index, street in board.streets {
    draw_street(edit frame, layout, street, look_of(board, index, marks.leak))
  }

  for index, street in board.streets {
    draw_beside(edit frame, layout, street, hint_marks(board, index, marks))
  }

  for junction in points { draw_junction(edit frame, layout, board, junction, marks) }
}

// Fills each block that has junctions on at least three of its corners.
fn draw_scenery(edit frame: Frame, layout: Layout, board: Board, points: [Junction]) {
  if layout.block_height < min_scenic_height { return }
  var blocks = List<Junction>()
  for point in points {
    for x in point.x - 1..=point.x { blocks.push_unique(Junction { x, y: point.y }) }
  }

  for block in blocks {
    corners = points.filter(point => 0 <= point.x - block.x <= 1 and 0 <= point.y - block.y <= 1)
    if corners.size < 3 { continue }
    scenery.draw(
      edit frame,
      layout.cell(block),
      (layout.block_width, layout.block_height),
      variety: block.x + 2 * block.y + block.x * block.y / 3 + board.streets.size,
      is_spring: not corners.any(corner => board.has_snow_at(corner)),
    )
  }
}

// A street's characters when it runs across the screen and when it runs down. A `source` is a
// frozen street whose snow would leak, and it points at the junction that would let it in.
table Look        | across: Str | down: Str | style: Style {
  frozen          | "░"         | "░░░"     | snow_style
  clear           | "━"         | "┃"       | spring_style
  lost            | "x"         | "xxx"     | lost_style
  source_forward  | ">"         | "vvv"     | source_style
  source_backward | "<"         | "^^^"     | source_style
}

fn look_of(board: Board, index: Size, leak: Leak?) -> Look {
  require index < board.streets.size

  claim (result is :lost)
    == (leak is some(shown) and shown.move is :walk(..) and shown.lost.has(index))
  claim (result is :clear) == (not board.frozen[index] and result is not :lost)

  if leak is some(shown) and shown.move is :walk(dancer, walked) {
    if shown.lost.has(index) { return :lost }
    if board.frozen[index] and index != walked {
      if board.streets[index].to == board.dancers[dancer] { return :source_forward }
      if board.streets[index].from == board.dancers[dancer] { return :source_backward }
    }
  }

  if board.frozen[index] { :frozen } else { :clear }
}

// The street has to run east or south.
fn draw_street(edit frame: Frame, layout: Layout, street: Street, look: Look) {
  (left, top) = layout.cell(street.from)
  (right, bottom) = layout.cell(street.to)
  for column in left + 1..right { frame.put(column, top, look.across, look.style) }
  for row in top + 1..bottom {
    frame.put(left - look.down.char_count() / 2, row, look.down, look.style)
  }
}

// A street can have both marks, as when a lone dancer walks it to start from its other end.
fn hint_marks(board: Board, index: Size, marks: Marks) -> List<Str> {
  var signs = List<Str>()
  if marks.hinted is some(move) and move is :walk(_, walked) and walked == index {
    signs.push(arrow(board.heading(move) else panic("a street runs along the grid")))
  }

  if marks.street_ahead == index { signs.push(ahead_mark) }
  signs
}

// Lines both sides of the street with the signs in turn. Unlike a leak's, they leave the street
// itself showing.
fn draw_beside(edit frame: Frame, layout: Layout, street: Street, signs: [Str]) {
  if signs.is_empty() { return }
  (left, top) = layout.cell(street.from)
  (right, bottom) = layout.cell(street.to)
  for side in [-1, 1] {
    if top == bottom {
      first = (left + right) / 2 - 1
      for i in 0..3 {
        frame.put(first + i, top + side, signs[i % signs.size], hint_style)
      }
    } else {
      for i in 0..bottom - top - 1 {
        frame.put(left + 2 * side, top + 1 + i, signs[i % signs.size], hint_style)
      }
    }
  }
}

fn draw_junction(
  edit frame: Frame,
  layout: Layout,
  board: Board,
  junction: Junction,
  marks: Marks,
) {
  (column, row) = layout.cell(junction)
  group = group_at(board, junction, marks.leader)
  badge = if group.is_empty() {
    empty_junction(board, junction, marks.leak)
  } else {
    dancer_badge(group)
  }

  width = badge.sum(run => run.text.char_count())
  left = column - width / 2
  frame.put_row(left, row, badge)

  if marks.cursor == junction {
    style = Style { color: :numbered(16), background: :numbered(226), bold: true }
    frame.put(min(left, column - 1) - 1, row, "[", style)
    frame.put(max(left + width, column + 2), row, "]", style)
  }

  // A newcomer never joins more than one dancer, so this is no wider than the widest group.
  if marks.hinted == :place(junction) {
    is_framed = marks.cursor == junction or (marks.leader is some(leader) and group.has(leader))
    reach = width / 2 + if is_framed { 2 } else { 1 }
    for side in [-1, 1] { frame.put(column + side * reach, row, join_mark, hint_style) }
  }

  if marks.leader is some(leader) and group.has(leader) {
    style = Style { color: costumes[leader].fur, bold: true }
    frame.put(left - 1, row, "\\", style)
    frame.put(left + width, row, "/", style)
  }
}

// Returns the dancers on a junction, with the leader first.
fn group_at(board: Board, junction: Junction, leader: Size?) -> List<Size> {
  var group = List<Size>()
  for dancer, place in board.dancers {
    if place == junction { group.push(dancer) }
  }

  group.sorted_by(dancer => leader != dancer)
}

fn empty_junction(board: Board, junction: Junction, leak: Leak?) -> List<tui.Run> {
  if board.has_snow_at(junction) {
    [tui.Run { text: "░*░", style: Style { ..snow_style, bold: true } }]
  } else if leak is some(shown)
      and shown.lost.any(street => board.streets[street].touches(junction)) {
    [tui.Run { text: "xox", style: lost_style }]
  } else {
    [tui.Run { text: "o", style: spring_style }]
  }
}

// Shows the dancers' numbers in shaggy braces. A crowd ends in a plus, so that it doesn't hide the
// streets.
fn dancer_badge(group: [Size]) -> List<tui.Run> {
  shown = if group.size > 3 { group[..2] } else { group }
  var badge: List<tui.Run> = [in_fur("\{", group[0])]
  for dancer in shown { badge.push(in_fur("{dancer + 1}", dancer)) }
  if shown.size < group.size { badge.push(in_fur("+", group[shown.size])) }
  badge + [in_fur("}", group[group.size - 1])]
}

fn in_fur(text: Str, dancer: Size) -> tui.Run {
  tui.Run {
    text,
    style: Style { color: :numbered(16), background: costumes[dancer].fur, bold: true },
  }
}
