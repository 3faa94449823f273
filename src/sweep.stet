// Finds a sweep: moves that clear a town from one junction outward, and never lose ground.
//
// While the cleared streets are all in one piece, spare dancers can walk anywhere in it. So the
// search ignores where they stand, and only looks for an order in which to clear the streets. The
// dancers' steps are filled in afterward.
//
// Hints have another search, in finish.stet, since a player's ground may be in several pieces. This
// one only starts from an empty town. Its count of dancers decides which street plan a town's
// number gives, and its moves are the demonstration, so it has to stay as it is when hints improve.
import ./bit_sets { Corner, corners_of, has, max_streets, only }
import ./board { Board, Move }
import ./town { Junction, Street }

// Clearing one street. It needs a helper unless it's the last frozen street at `from`, in which
// case that junction's guard can go.
data Stomp { street: Size, from: Junction, needs_helper: Bool }

type SweepSearch {
  streets: List<Street>,
  corners: List<Corner>,
  troupe: Size,
  order: List<Stomp> = [],
  // The sets of cleared streets that have been tried.
  seen: Set<u64> = Set(),
}

// Returns a sweep with as few dancers as any such sweep has. The streets have to be connected.
pub fn find(streets: [Street]) -> List<Move> {
  require streets.size <= max_streets

  corners = corners_of(streets)

  // A guard on every junction and one helper can clear any town.
  for troupe in 1..=corners.size + 1 {
    var search = SweepSearch { streets, corners, troupe }
    if search.complete_order(0) { return choreograph(streets, troupe, search.order) }
  }

  panic("the streets aren't connected")
}

fn needs_guard(corner: Corner, cleared: u64) -> Bool {
  (corner.streets & cleared) != 0 and (corner.streets & ~cleared) != 0
}

fn SweepSearch.guard_count(self, cleared: u64) -> Size {
  @corners.count(corner => needs_guard(corner, cleared))
}

// Tries to extend `order` until it has every street, and leaves it as it was if that can't be done.
fn SweepSearch.complete_order(edit self, cleared: u64) -> Bool {
  if @order.size == @streets.size { return true }
  if @seen.has(cleared) { return false }
  @seen.add(cleared)

  for stomp in @stomps_to_try(cleared) {
    @order.push(stomp)
    if @complete_order(cleared | only(stomp.street)) { return true }
    _ = @order.pop()
  }

  false
}

fn SweepSearch.stomps_to_try(self, cleared: u64) -> List<Stomp> {
  var stomps = @possible_stomps(cleared)
  latest = @order.last() else return stomps

  // This order keeps the helpers' walks short, and the action in one place.
  arrival = @streets[latest.street].far_end(latest.from)
  stomps.sort_by(stomp => (stomp.needs_helper, stomp.from.distance_to(arrival)))

  // A stomp that ties up no more guards can't make anything harder later, so no other need be
  // tried.
  guards = @guard_count(cleared)
  free = stomps.first_where(stomp => @guard_count(cleared | only(stomp.street)) <= guards)
  if free is some(stomp) { [stomp] } else { stomps }
}

fn SweepSearch.possible_stomps(self, cleared: u64) -> List<Stomp> {
  is_first = cleared == 0
  guards = if is_first { 1 } else { @guard_count(cleared) }

  var stomps = List<Stomp>()
  for corner in @corners {
    if not (is_first or needs_guard(corner, cleared)) { continue }
    frozen = corner.streets & ~cleared
    needs_helper = frozen.count_ones() > 1
    if needs_helper and guards >= @troupe { continue }
    for street in 0..@streets.size {
      if has(frozen, street) {
        stomps.push(Stomp { street, from: corner.junction, needs_helper })
      }
    }
  }

  stomps
}

// Turns an order of streets into the moves that clear them.
fn choreograph(streets: [Street], troupe: Size, order: [Stomp]) -> List<Move> {
  var board = Board.new(streets, troupe), moves = List<Move>()
  for stomp in order {
    wanted = if stomp.needs_helper { 2 } else { 1 }
    while board.dancers.count(junction => junction == stomp.from) < wanted {
      move = step_toward(board, stomp.from)
      board = board.after(move)
      moves.push(move)
    }

    dancer = board.dancers.find_last_where(junction => junction == stomp.from)
      else panic("one was fetched")
    board = board.after(:walk(dancer, stomp.street))
    moves.push(:walk(dancer, stomp.street))
  }

  moves
}

// Brings the nearest spare dancer one cleared street closer to `goal`, or places a new one there if
// nobody can be spared.
fn step_toward(board: Board, goal: Junction) -> Move {
  var reached: List<Junction> = [goal], next = 0
  while reached.get(next) is some(near) {
    next += 1
    for index, street in board.streets {
      far = street.far_end(near)
      if board.frozen[index] or not street.touches(near) or reached.has(far) { continue }
      if spare_dancer_at(board, far) is some(dancer) { return :walk(dancer, index) }
      reached.push(far)
    }
  }

  :place(goal)
}

fn spare_dancer_at(board: Board, junction: Junction) -> Size? {
  guards = if board.has_snow_at(junction) { 1 } else { 0 }
  if board.dancers.count(here => here == junction) <= guards { return none }
  board.dancers.find_last_where(here => here == junction)
}
