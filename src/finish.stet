// Searches for a finish: moves that clear the town from any board, and never lose ground. It looks
// at those in which each newcomer starts on a junction with a dancer or a clear street, or anywhere
// on an empty map. Snow follows nobody, except that a finish may begin with a gathering of the
// strays. A stray is alone on a junction that has two or more streets, all frozen.
//
// From then on, the ground that's held is in patches, which only grow and merge. Each junction
// of a patch that has a frozen street ties up one dancer as its guard, and the others can walk
// anywhere in that patch. So the search only counts them, and looks for an order in which to clear
// the streets.
//
// The search in sweep.stet can't do this job, since it knows only one patch, and nothing of where
// the dancers stand. Nor does this one make the towns, so it can change without changing them.
import ./bit_sets { Corner, corners_of, has, max_streets, only }
import ./board { Board, Move }
import ./town { Street }

// Here a junction is known by its position in `corners`.
pub type FinishSearch {
  corners: List<Corner>,
  // The junctions at the ends of each street.
  ends: List<(Size, Size)>,
  // How many dancers a finish may have, counting those who are on the map.
  limit: Size,
  // The positions that are known to have no finish, whichever board they came from.
  hopeless: Set<Position> = Set(),
}

// Junctions that are joined by clear streets, or just one that has a dancer in the snow. `spare`
// counts the dancers there who aren't guards.
data Patch { junctions: u64, spare: Size }

// `reserve` counts the dancers who may still join.
data Position { cleared: u64, patches: List<Patch>, reserve: Size }

// A street that a patch gains, by a walk from its junction `from`. That junction's guard can only
// go if it's their last frozen street. Otherwise the walk takes a spare dancer or a newcomer.
data Gain { street: Size, from: Size, patch: Size, needs_helper: Bool }

pub fn FinishSearch.new(streets: [Street], limit: Size) -> FinishSearch {
  require streets.size <= max_streets

  corners = corners_of(streets)
  points = corners.map(corner => corner.junction)
  FinishSearch {
    corners,
    ends: streets.map(
      street => (
        points.find(street.from) else panic("every end is a junction"),
        points.find(street.to) else panic("every end is a junction"),
      )
    ),
    limit,
  }
}

// Whether there's a finish from that board, which has to be of this town.
pub fn FinishSearch.can_finish(edit self, board: Board) -> Bool {
  @beginning(@places(board), cleared_on(board)) is not none
}

// Returns the first move of a finish that has at most `limit` dancers.
pub fn first_move(board: Board, limit: Size) -> Move? {
  var search = FinishSearch.new(board.streets, limit)
  (places, cleared) = (search.places(board), cleared_on(board))
  match try search.beginning(places, cleared) {
    :first_dancer(start) => :place(search.corners[start].junction)
    :gains(position) => search.move_to_gain(position, places)
    :gathering(move) => move
  }
}

// How a finish begins: with a dancer on an empty map, by gaining streets from where the dancers
// stand, or else with that move toward a gathering.
type Beginning = first_dancer(start: Size) | gains(Position) | gathering(Move)

fn FinishSearch.beginning(edit self, places: [Size], cleared: u64) -> Beginning? {
  if max(places.size, 1) > @limit { return none }
  if places.is_empty() { return :first_dancer(try @first_start()) }
  position = @position(places, cleared)
  if @is_winnable(copy position) { return :gains(position) }
  :gathering(try @move_to_gather(places, cleared))
}

fn FinishSearch.far_end(self, street: Size, near: Size) -> Size {
  (from, to) = @ends[street]
  if from == near { to } else { from }
}

fn FinishSearch.frozen_at(self, junction: Size, cleared: u64) -> u64 {
  @corners[junction].streets & ~cleared
}

// Returns the junction that each dancer is on.
fn FinishSearch.places(self, board: Board) -> List<Size> {
  board.dancers.map(place => {
    @corners.find_where(corner => corner.junction == place) else panic("no dancer is off the map")
  })
}

fn cleared_on(board: Board) -> u64 {
  var cleared = u64(0)
  for street, is_frozen in board.frozen {
    if not is_frozen { cleared |= only(street) }
  }

  cleared
}

// Returns a junction from which the snowy town can be cleared.
fn FinishSearch.first_start(edit self) -> Size? {
  for start in 0..@corners.size {
    if @is_winnable(@position([start], 0)) { return start }
  }

  none
}

fn FinishSearch.position(self, places: [Size], cleared: u64) -> Position {
  var patches = List<Patch>()

  // In this order, the same position always has the same list.
  for place in places.sorted() {
    if patches.any(patch => has(patch.junctions, place)) { continue }
    held = @joined_to(place, cleared)
    guards = Set.of(places.filter(at => has(held, at) and @frozen_at(at, cleared) != 0)).size
    patches.push(Patch { junctions: held, spare: places.count(at => has(held, at)) - guards })
  }

  Position { cleared, patches, reserve: @limit - places.size }
}

// Returns the junctions that can be reached from `start` by clear streets.
fn FinishSearch.joined_to(self, start: Size, cleared: u64) -> u64 {
  var reached = only(start), before = u64(0)
  while reached != before {
    before = reached
    for street, (from, to) in @ends {
      both = only(from) | only(to)
      if has(cleared, street) and (reached & both) != 0 { reached |= both }
    }
  }

  reached
}

fn FinishSearch.is_winnable(edit self, take position: Position) -> Bool {
  var gains = @possible_gains(position)
  while gains.first_where(gain => @is_free(position, gain)) is some(free) {
    position = @after(position, free)
    gains = @possible_gains(position)
  }

  if position.cleared.count_ones() == @ends.size { return true }
  if @hopeless.has(position) { return false }
  for gain in gains {
    if @is_winnable(@after(copy position, gain)) { return true }
  }

  @hopeless.add(position)
  false
}

fn FinishSearch.possible_gains(self, position: Position) -> List<Gain> {
  var gains = List<Gain>()
  for index, patch in position.patches {
    for from in 0..@corners.size {
      if not has(patch.junctions, from) { continue }
      var frozen = @frozen_at(from, position.cleared)
      needs_helper = frozen.count_ones() > 1
      if needs_helper and patch.spare == 0 and position.reserve == 0 { continue }
      while frozen != 0 {
        street = frozen.trailing_zeros()
        gains.push(Gain { street, from, patch: index, needs_helper })
        frozen ^= only(street)
      }
    }
  }

  gains
}

// Whether the gain can't make anything harder later, so that no other need be tried. A guard only
// moves on, or a helper ends up spare again. A newcomer isn't free, since another patch may need
// them more.
fn FinishSearch.is_free(self, position: Position, gain: Gain) -> Bool {
  if not gain.needs_helper { return true }
  to = @far_end(gain.street, gain.from)
  position.patches[gain.patch].spare > 0
    and (@corners[to].streets == only(gain.street)
      or position.patches.any(patch => has(patch.junctions, to)))
}

fn FinishSearch.after(self, take position: Position, gain: Gain) -> Position {
  var patch = position.patches[gain.patch]
  if gain.needs_helper {
    if patch.spare > 0 { patch.spare -= 1 } else { position.reserve -= 1 }
  }

  // The walker is spare if there's a guard at the far end already, and that junction's guard is if
  // this was its last frozen street.
  to = @far_end(gain.street, gain.from)
  met = position.patches.find_where(other => has(other.junctions, to))
  position.cleared |= only(gain.street)
  patch.junctions |= only(to)
  if met is not none { patch.spare += 1 }
  if @frozen_at(to, position.cleared) == 0 { patch.spare += 1 }
  position.patches[gain.patch] = patch

  if met is some(other) and other != gain.patch {
    gone = position.patches.remove(max(other, gain.patch))
    edit kept = position.patches[min(other, gain.patch)]
    kept.junctions |= gone.junctions
    kept.spare += gone.spare
  }

  // With just one patch, there's nowhere else to join.
  if position.patches.size == 1 {
    position.patches[0].spare += replace(edit position.reserve, 0)
  }

  position
}

// Returns a move toward the gain that takes the fewest moves to reach, of those that leave the town
// winnable. That one is then a move nearer, so asking again after each move can't go round in
// circles.
fn FinishSearch.move_to_gain(edit self, position: Position, places: [Size]) -> Move? {
  trips = @trips(@spare_dancers(places, position.cleared), places, position.cleared)
  approaches = @possible_gains(position).map(gain => @approach(gain, places, trips))
  for approach in approaches.sorted_by(approach => approach.delay) {
    if @is_winnable(@after(position, approach.gain)) { return approach.move }
  }

  none
}

// A stray can walk off with the snow behind them. Anyone else would clear the street, or lose one.
fn FinishSearch.is_stray(self, dancer: Size, places: [Size], cleared: u64) -> Bool {
  streets = @corners[places[dancer]].streets
  streets.count_ones() > 1
    and (streets & cleared) == 0
    and places.count(place => place == places[dancer]) == 1
}

// Returns a move toward the nearest gathering that leaves the town winnable, which is then a
// move nearer. The stray with the shortest way to go moves. No other is in their way, or the two
// could swap goals for a gathering that sorts earlier.
fn FinishSearch.move_to_gather(edit self, places: [Size], cleared: u64) -> Move? {
  var gatherings = @gatherings(places, cleared)
  gatherings.sort_by(
    trips => (trips.sum(trip => trip.length), trips.map(trip => trip.length).sorted())
  )
  for trips in gatherings {
    next = trips.filter(trip => trip.length > 0).min_by(trip => trip.length) else continue
    var gathered = copy places
    for trip in trips { gathered[trip.dancer] = trip.goal }
    if @is_winnable(@position(gathered, cleared)) {
      return :walk(next.dancer, try next.first_street)
    }
  }

  none
}

// A gathering has a trip for each stray. Either they all go to one junction, or each joins a dancer
// who isn't a stray. The snow follows nobody past such a dancer, so any further walk is a gain.
fn FinishSearch.gatherings(self, places: [Size], cleared: u64) -> List<List<Trip>> {
  var strays = List<Size>(), held = u64(0)
  for dancer, place in places {
    if @is_stray(dancer, places, cleared) { strays.push(dancer) } else { held |= only(place) }
  }

  var gatherings: List<List<Trip>> = [[]]
  for stray in strays {
    trips = @trips([stray], places, ~cleared, stops: held)
    for so_far in replace(edit gatherings, []) {
      for trip in trips {
        all_meet = so_far.all(other => other.goal == trip.goal)
        all_join = has(held, trip.goal) and so_far.all(other => has(held, other.goal))
        if all_meet or all_join { gatherings.push(so_far + [trip]) }
      }
    }
  }

  gatherings
}

// The first dancer on a junction is its guard, if it needs one.
fn FinishSearch.spare_dancers(self, places: [Size], cleared: u64) -> List<Size> {
  var spares = List<Size>()
  for dancer, place in places {
    if places[..dancer].has(place) or @frozen_at(place, cleared) == 0 { spares.push(dancer) }
  }

  spares
}

// A dancer's shortest walk to a junction. It has no first street if they're there already.
data Trip { goal: Size, dancer: Size, length: Size = 0, first_street: Size? = none }

// Returns a trip to each junction that those dancers can reach by those streets, shortest first.
// None goes on past a junction in `stops`.
fn FinishSearch.trips(
  self,
  dancers: [Size],
  places: [Size],
  streets: u64,
  stops: u64 = 0,
) -> List<Trip> {
  var trips = dancers.map(dancer => Trip { goal: places[dancer], dancer }), next = 0
  while trips.get(next) is some(trip) {
    next += 1
    if has(stops, trip.goal) { continue }
    for street in 0..@ends.size {
      if not has(streets & @corners[trip.goal].streets, street) { continue }
      goal = @far_end(street, trip.goal)
      if trips.any(known => known.goal == goal) { continue }
      first_street = trip.first_street else street
      trips.push(Trip { goal, dancer: trip.dancer, length: trip.length + 1, first_street })
    }
  }

  trips
}

// The next move toward a gain, and how many moves come before the one that clears its street.
data Approach { gain: Gain, move: Move, delay: Size }

// `trips` are those of the spare dancers. A newcomer only joins a patch that has none.
fn FinishSearch.approach(self, gain: Gain, places: [Size], trips: [Trip]) -> Approach {
  if not gain.needs_helper {
    guard = places.find(gain.from) else panic("a junction on the edge of the snow has a guard")
    return Approach { gain, move: :walk(guard, gain.street), delay: 0 }
  }

  trip = trips.first_where(trip => trip.goal == gain.from)
    else return Approach { gain, move: :place(@corners[gain.from].junction), delay: 1 }

  street = trip.first_street else gain.street
  Approach { gain, move: :walk(trip.dancer, street), delay: trip.length }
}
