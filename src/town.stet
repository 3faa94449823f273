// The street map. Junctions are points on a grid, with y growing downward as it does on the screen.

pub data Junction { x: Int, y: Int }

// How far apart two junctions are along the grid, whether or not there are streets that way.
pub fn Junction.distance_to(self, other: Junction) -> Int {
  (@x - other.x).abs() + (@y - other.y).abs()
}

// A street can be walked either way.
pub data Street { from: Junction, to: Junction }

pub fn Street.touches(self, junction: Junction) -> Bool { @from == junction or @to == junction }

pub fn Street.far_end(self, near: Junction) -> Junction {
  if @from == near { @to } else { @from }
}

// Returns each junction that has a street, once.
pub fn junctions(streets: [Street]) -> List<Junction> {
  claim every junction in result {
    any street in streets { street.touches(junction) }
  }

  var found = List<Junction>()
  for street in streets {
    found.push_unique(street.from)
    found.push_unique(street.to)
  }

  found
}

// Whether the two maps are drawn with the same streets. A map is centered on the screen, so it
// doesn't matter where on the grid it lies. Each street has to run east or south.
pub fn look_alike(one: [Street], other: [Street]) -> Bool { outline(one) == outline(other) }

// The streets as they'd be with the map moved to the grid's top left corner.
fn outline(streets: [Street]) -> Set<Street> {
  left = streets.map(street => street.from.x).min() else return Set()
  top = streets.map(street => street.from.y).min() else return Set()
  Set.of(streets.map(street => Street {
    from: Junction { x: street.from.x - left, y: street.from.y - top },
    to: Junction { x: street.to.x - left, y: street.to.y - top },
  }))
}

pub table Direction | dx: Int | dy: Int {
  north             | 0       | -1
  east              | 1       | 0
  south             | 0       | 1
  west              | -1      | 0
}

// Whether `other` is straight ahead in that direction, at any distance.
pub fn Junction.faces(self, other: Junction, direction: Direction) -> Bool {
  (other.x - @x).sign() == direction.dx and (other.y - @y).sign() == direction.dy
}
