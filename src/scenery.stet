// The houses and trees between the streets. They come to life once the snow has left their block.
import extra/tui { Color, Frame, Style }

// Each picture is two rows of this many columns.
const width = 4

table Sight | winter: [Str; 2] | spring: [Str; 2] | color: Color {
  cottage   | [` /\ `, `|__|`] | [` /\ `, `|[]|`] | :numbered(173)
  tree      | [` \/ `, ` || `] | [`(@@)`, ` || `] | :numbered(211)
  hall      | [`/^^\`, `|__|`] | [`/^^\`, `|nn|`] | :numbered(179)
  garden    | [`    `, `.__.`] | [`@ @@`, `Y,YY`] | :numbered(220)
}

// Draws a sight in the middle of the block whose top left junction is at that cell. `variety`
// chooses which.
pub fn draw(
  edit frame: Frame,
  corner: (Int, Int),
  block: (Int, Int),
  variety: Int,
  is_spring: Bool,
) {
  sight = Sight.all[variety.floor_mod(Sight.all.size)]
  (picture, style) = if is_spring {
    (sight.spring, Style { color: sight.color })
  } else {
    (sight.winter, Style { color: :numbered(242) })
  }

  for row, line in picture {
    frame.put(corner.0 + (block.0 + 1 - width) / 2, corner.1 + block.1 / 2 + row, line, style)
  }
}
