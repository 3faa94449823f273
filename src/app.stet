// The state of the interface, and what the player can do to it. This module knows nothing about the
// screen.
import ./demo { Demo }
import ./game { Game }
import ./generate { Scale }
import ./puzzle { Puzzle }
import ./town { Direction, Junction, junctions }

// What the arrow keys move: a cursor that chooses where the next dancer starts, or a dancer.
pub type Focus = cursor(Junction) | leader(Size)

// What the latest key did, where the map alone doesn't make that plain.
pub type Notice = no_street | nobody_left | snow_followed | lost(streets: Size)

pub type App {
  pub readonly scale: Scale,
  pub readonly number: u32,
  pub readonly game: Game,
  pub readonly focus: Focus,
  pub readonly notice: Notice? = none,
  // While there's a demonstration, it's shown in place of the game.
  pub demo: Demo? = none,
}

pub fn App.new(scale: Scale, number: u32) -> App {
  puzzle = Puzzle.numbered(scale, number)
  App { scale, number, game: Game.new(puzzle), focus: :cursor(puzzle.streets[0].from) }
}

// Every action but `confirm` begins here, so a leak or a notice only lasts until the next one.
fn App.dismiss(edit self) {
  @game.back_away()
  @notice = none
}

pub fn App.steer(edit self, direction: Direction) {
  // An arrow key never loses ground, even if it's held down.
  claim every street, was_frozen in old @game.board.frozen {
    was_frozen or not @game.board.frozen[street]
  }

  @dismiss()
  if @game.board.is_clear() { return }
  match @focus {
    :cursor(here) => {
      ahead = junctions(@game.board.streets).filter(junction => here.faces(junction, direction))
      if ahead.min_by(junction => here.distance_to(junction)) is some(next) {
        @focus = :cursor(next)
      }
    }
    :leader(dancer) => {
      street = @game.board.street_from(@game.board.dancers[dancer], direction) else {
        @notice = :no_street
        return
      }

      @game.attempt(:walk(dancer, street))
      if @game.leak is none and @game.board.frozen[street] { @notice = :snow_followed }
    }
  }
}

// Brings out the cursor, or places the next dancer if it's out already.
pub fn App.call_dancer(edit self) {
  @dismiss()
  if @game.board.is_clear() { return }
  if @game.board.dancers.size == @game.board.troupe {
    @notice = :nobody_left
    return
  }

  match @focus {
    :leader(dancer) => @focus = :cursor(@game.board.dancers[dancer])
    :cursor(here) => {
      @focus = :leader(@game.board.dancers.size)
      @game.attempt(:place(here))
    }
  }
}

// Hands the lead to that dancer, if they're on the map.
pub fn App.lead(edit self, dancer: Size) {
  @dismiss()
  if dancer < @game.board.dancers.size { @focus = :leader(dancer) }
}

pub fn App.lead_next(edit self) {
  @lead(if @focus is :leader(dancer) { (dancer + 1) % @game.board.dancers.size } else { 0 })
}

// Goes ahead with the move whose leak is showing.
pub fn App.confirm(edit self) {
  leak = @game.leak else return
  @notice = :lost(leak.lost.size)
  @game.insist()
}

// Backs away from a leak, or puts the cursor away.
pub fn App.cancel(edit self) {
  @dismiss()
  if @focus is :cursor(here)
      and @game.board.dancers.find_min_by(place => here.distance_to(place)) is some(nearest) {
    @focus = :leader(nearest)
  }
}

// Takes back a move, and leaves the focus where that move can be made again.
pub fn App.undo(edit self) {
  @dismiss()
  before = @game.board.dancers
  @game.undo()
  for dancer, place in before {
    now = @game.board.dancers.get(dancer)
    if now is none { @focus = :cursor(place) } else if now != place { @focus = :leader(dancer) }
  }
}

pub fn App.start_demo(edit self) {
  claim @game.board == old @game.board and @game.past == old @game.past

  @dismiss()
  @demo = Demo.new(@game.puzzle)
}
