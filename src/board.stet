// Where the dancers and the snow are, and what a move does to them.
import ./snow
import ./town { Direction, Junction, Street }

// Dancers are numbered from 0 in the order that they were placed.
pub type Move = place(Junction) | walk(dancer: Size, street: Size)

pub type Board {
  pub readonly streets: List<Street>,
  // How many dancers there are, counting those who haven't been placed.
  pub readonly troupe: Size,
  pub readonly dancers: List<Junction>,
  pub readonly frozen: List<Bool>,
} where frozen.size == streets.size
  claim @dancers.size <= @troupe
  // No dancer is ever off the map.
  claim every place in @dancers {
    any street in @streets { street.touches(place) }
  }
  // Snow returns at once, so it's never waiting at an unguarded junction.
  claim snow.is_settled(@streets, @dancers, @frozen)

pub fn Board.new(streets: [Street], troupe: Size) -> Board {
  claim result.streets == streets and result.troupe == troupe
  claim result.dancers.is_empty() and every is_frozen in result.frozen { is_frozen }

  Board { streets, troupe, dancers: [], frozen: List.filled(streets.size, true) }
}

pub fn Board.is_clear(self) -> Bool {
  claim result == every is_frozen in @frozen { not is_frozen }

  not @frozen.has(true)
}

pub fn Board.has_snow_at(self, junction: Junction) -> Bool {
  for index, street in @streets {
    if @frozen[index] and street.touches(junction) { return true }
  }

  false
}

pub fn Board.is_alone(self, dancer: Size) -> Bool {
  require dancer < @dancers.size

  claim result == every other, place in @dancers { other == dancer or place != @dancers[dancer] }

  @dancers.count(place => place == @dancers[dancer]) == 1
}

// Whether the street has one end at `start`, and its other end straight ahead.
spec fn leaves(street: Street, start: Junction, direction: Direction) -> Bool {
  (street.from == start and is_ahead(street.to, start, direction))
    or (street.to == start and is_ahead(street.from, start, direction))
}

pub spec fn is_ahead(end: Junction, start: Junction, direction: Direction) -> Bool {
  match direction {
    :north => end.x == start.x and end.y < start.y
    :east => end.y == start.y and end.x > start.x
    :south => end.x == start.x and end.y > start.y
    :west => end.y == start.y and end.x < start.x
  }
}

// Returns the street that leaves the junction in that direction.
pub fn Board.street_from(self, junction: Junction, direction: Direction) -> Size? {
  claim if result is some(found) {
    found < @streets.size and leaves(@streets[found], junction, direction)
  } else {
    every street in @streets { not leaves(street, junction, direction) }
  }

  @streets.find_where(
    street => street.touches(junction) and junction.faces(street.far_end(junction), direction)
  )
}

pub fn Board.allows(self, move: Move) -> Bool {
  // Anyone who's left in the troupe can start on any junction.
  claim if move is :place(start) {
    result
      == (@dancers.size < @troupe
        and any street in @streets { street.from == start or street.to == start })
  }

  // A dancer can walk any street that ends where they stand.
  claim if move is :walk(dancer, street) {
    result
      == (dancer < @dancers.size
        and street < @streets.size
        and (@streets[street].from == @dancers[dancer] or @streets[street].to == @dancers[dancer]))
  }

  match move {
    :place(junction) => @dancers.size < @troupe and @streets.any(street => street.touches(junction))
    :walk(dancer, street) => dancer < @dancers.size
      and street < @streets.size
      and @streets[street].touches(@dancers[dancer])
  }
}

// The dancer who would make the move.
pub fn Board.mover(self, move: Move) -> Size {
  match move {
    :place(_) => @dancers.size
    :walk(dancer, _) => dancer
  }
}

// Which way the move goes, if it's a walk.
pub fn Board.heading(self, move: Move) -> Direction? {
  :walk(dancer, street) = move else return none
  here = @dancers[dancer]
  Direction.all.first_where(direction => here.faces(@streets[street].far_end(here), direction))
}

// Returns the board after the move, once the snow has answered it.
pub fn Board.after(self, move: Move) -> Board {
  require @allows(move)

  claim result.streets == @streets and result.troupe == @troupe
  claim if move is :place(junction) {
    result.dancers == @dancers + [junction] and result.frozen == @frozen
  }

  // Only that dancer moves, and goes from one end of the street to the other.
  claim if move is :walk(dancer, walked) {
    result.dancers == @dancers.with_item_at(dancer, result.dancers[dancer])
      and (@streets[walked] == Street { from: @dancers[dancer], to: result.dancers[dancer] }
        or @streets[walked] == Street { from: result.dancers[dancer], to: @dancers[dancer] })
  }

  // With the walked street cleared, the frozen streets are exactly those that connect to snow.
  claim if move is :walk(_, walked) {
    every street in 0..@streets.size {
      result.frozen[street] == snow.connects_to_snow(
        street,
        @streets,
        result.dancers,
        @frozen.with_item_at(walked, false),
      )
    }
  }

  // No street thaws unless it's walked.
  claim every street in 0..@streets.size {
    if @frozen[street] and not result.frozen[street] {
      move is :walk(_, walked) and walked == street
    }
  }

  var dancers = copy @dancers, frozen = copy @frozen
  match move {
    :place(junction) => dancers.push(junction)
    :walk(dancer, street) => {
      dancers[dancer] = @streets[street].far_end(dancers[dancer])
      frozen[street] = false
      frozen = snow.spread(@streets, dancers, frozen)
    }
  }

  Board { streets: copy @streets, troupe: @troupe, dancers, frozen }
}

// Whether every street that was clear still is.
pub spec fn keeps_ground(before: Board, after: Board) -> Bool {
  after.streets == before.streets
    and every street, was_frozen in before.frozen { was_frozen or not after.frozen[street] }
}

// Returns the clear streets that the move would give back to the snow.
pub fn Board.losses(self, move: Move) -> List<Size> {
  require @allows(move)

  claim every street: Size {
    result.has(street)
      == (street < @streets.size and not @frozen[street] and @after(move).frozen[street])
  }

  claim result.is_empty() == keeps_ground(self, @after(move))

  next = @after(move)
  var lost = List<Size>()
  for street in 0..@streets.size {
    if not @frozen[street] and next.frozen[street] { lost.push(street) }
  }

  lost
}
