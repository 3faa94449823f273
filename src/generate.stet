// Invents towns.
import random { Rng }
import ./town { Junction, Street, junctions }

// A town fits a grid of `columns` by `rows` junctions. `loops` is how many more streets it has than
// it needs to be connected, if there's room for them, and `par` is how many dancers it's meant to
// take.
pub table Scale | columns: Size | rows: Size | junctions: Size | loops: Size | par: Size {
  hamlet        | 4             | 3          | 9               | 1           | 2
  village       | 5             | 3          | 13              | 3           | 3
  town          | 6             | 4          | 20              | 6           | 4
  city          | 6             | 5          | 28              | 13          | 5
}

const name_starts = [
  "Bram", "Tuss", "Wool", "Clod", "Thaw", "Mud", "Crocus", "Bell", "Horn", "Rattle", "Drip",
  "Catkin",
]

const name_ends = [
  "wick", "bury", "ford", "stow", "combe", "thorpe", "by", "mere", "holt", "minster",
]

const name_prefixes = ["", "", "", "Upper ", "Nether ", "Little ", "Old ", "Much "]

pub fn name(edit rng: Rng) -> Text {
  prefix = name_prefixes[rng.below(name_prefixes.size)]
  "{prefix}{name_starts[rng.below(name_starts.size)]}{name_ends[rng.below(name_ends.size)]}"
}

// Grows a tree of streets from the middle of the grid, and then closes some loops in it.
pub fn streets(scale: Scale, edit rng: Rng) -> List<Street> {
  plots = grid(scale)
  var built = List<Street>()
  var reached: List<Junction> = [Junction { x: scale.columns / 2, y: scale.rows / 2 }]
  while reached.size < scale.junctions {
    outward = plots.filter(street => reached.has(street.from) != reached.has(street.to))
    built.push(rng.choice(outward) else panic("a scale's junctions fit its grid"))
    reached = junctions(built)
  }

  shortcuts = plots.filter(
    street => reached.has(street.from) and reached.has(street.to) and not built.has(street)
  )
  built + rng.sample(shortcuts, scale.loops)
}

// Returns every street that the grid has room for. Each runs east or south.
fn grid(scale: Scale) -> List<Street> {
  var plots = List<Street>()
  for y in 0..scale.rows {
    for x in 0..scale.columns {
      from = Junction { x, y }
      if x + 1 < scale.columns { plots.push(Street { from, to: Junction { x: x + 1, y } }) }
      if y + 1 < scale.rows { plots.push(Street { from, to: Junction { x, y: y + 1 } }) }
    }
  }

  plots
}
