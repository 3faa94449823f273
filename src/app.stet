// The state of the interface, and what the player can do to it. This module knows nothing about the
// screen. The spec functions that its claims use are in app_spec.stet.
part app_spec

import ./board { Board, Move, is_ahead, keeps_ground }
import ./demo { Demo }
import ./game { Game, Ribbon }
import ./generate { Scale }
import ./hint { Hint, best_offer }
import ./puzzle { Puzzle, max_troupe }
import ./town { Direction, Junction, junctions, look_alike }

// What the arrow keys move: a cursor that chooses where the next dancer starts, or a dancer.
pub type Focus = cursor(Junction) | leader(Size)

// What the latest key did, where the map alone doesn't make that plain.
pub type Notice = no_street | nobody_left | snow_followed | lost(streets: Size)

// A way to leave the game that's being played for another.
pub type Departure = restart | next_town | next_size

// What the player is asked to confirm, before an unfinished game or the tally is thrown away.
pub type Question = depart(Departure) | quit

// How long a leak, a question or a ribbon has to be on the screen before Enter answers it. Nobody
// can react any sooner than this.
const glance = 100ms

pub type App {
  pub readonly scale: Scale,
  pub readonly number: u32,
  pub readonly game: Game,
  pub readonly focus: Focus,
  pub readonly notice: Notice? = none,
  pub readonly question: Question? = none,
  pub readonly hint: Hint? = none,
  // Since when the leak, the question or the ribbon has been on the screen, or none if it's yet to
  // be drawn. Times are counted from the start of the program, and glance.stet says how they're
  // set.
  pub readonly shown_at: Duration? = none,
  // The best ribbon for each town that's been cleared.
  pub readonly ribbons: Map<(Scale, u32), Ribbon> = Map(),
  // While there's a demonstration, it's shown in place of the game.
  pub demo: Demo? = none,
  pub is_reading_help: Bool = false,
  pub readonly has_quit: Bool = false,
}
  claim @game.puzzle == Puzzle.numbered(@scale, @number) and @game.puzzle.troupe <= max_troupe
  // The leader is on the map, and the cursor is only out while there's somebody to place.
  claim match @focus {
    :leader(dancer) => dancer < @game.board.dancers.size
    :cursor(here) => @game.board.allows(:place(here))
  }
  // A leak is about the leader, and no cursor or question is in its way.
  claim if @game.leak is some(leak) {
    leak.move is :walk(dancer, _) and @focus == :leader(dancer) and @question is none
  }
  // A hint is never out of date, and no leak or question is in its way.
  claim if @hint is some(shown) {
    not @game.board.is_clear()
      and shown.offer == best_offer(@game.board, @game.puzzle.par)
      and @game.leak is none
      and @question is none
  }
  // These rules cover any action that's added later, unless it's listed.
  claim every method except [steer, run, make, ask_to_depart, ask_to_quit, confirm, note_shown] {
    @game.leak is none and @question is none
  }
  claim every method except [ask_for_hint, confirm, note_shown] { @hint is none }
  // Only a ribbon that stays on the screen, with no question over it, keeps its time.
  claim every method except [confirm, note_shown] {
    @shown_at is none
      or (@shown_at == old @shown_at
        and @game.board.is_clear()
        and is_untouched(old @game, @game)
        and old @question is none
        and @question is none)
  }
  // An arrow key never loses ground, even if it's held down.
  claim every method except [confirm, undo, ask_to_depart, depart] {
    @game.puzzle == old @game.puzzle and keeps_ground(old @game.board, @game.board)
  }
  claim every method except [steer, run, call_dancer, make, confirm, undo, ask_to_depart, depart] {
    is_untouched(old @game, @game)
  }
  claim every method except [steer, run, make, confirm] { @ribbons == old @ribbons }
  claim every method except [confirm, ask_to_quit, quit, ask_to_depart, depart] {
    @has_quit == old @has_quit
  }
  // Another number never brings the map that's just been left, and no fresh map is passed over.
  claim every method {
    @number == old @number or (@scale == old @scale and is_next_town(@scale, old @number, @number))
  }

pub fn App.new(scale: Scale, number: u32) -> App {
  claim result.scale == scale and result.number == number
  claim result.game.past.is_empty() and result.ribbons.is_empty() and not result.has_quit

  puzzle = Puzzle.numbered(scale, number)
  App { scale, number, game: Game.new(puzzle), focus: :cursor(puzzle.streets[0].from) }
}

// What the player can do.

// Moves the cursor to the next junction that way, or walks the leader.
pub fn App.steer(edit self, direction: Direction) {
  // The leader walks the street that goes that way, or else its leak comes up.
  spec board = old @game.board
  claim if not board.is_clear()
      and old @focus is :leader(dancer)
      and board.street_from(board.dancers[dancer], direction) is some(street) {
    if board.losses(:walk(dancer, street)).is_empty() {
      has_made(:walk(dancer, street), old @game, @game) and @game.leak is none
    } else {
      is_untouched(old @game, @game) and @game.leak?.move == :walk(dancer, street)
    }
  } else {
    is_untouched(old @game, @game) and @game.leak is none
  }

  claim if board.is_clear() { @ribbons == old @ribbons } else { keeps_tally(old self, self) }
  claim (@scale, @number) == (old @scale, old @number)
  claim @question is none
  claim if old @focus is :leader(_) { @focus == old @focus }

  @dismiss()
  if @game.board.is_clear() { return }
  match @focus {
    :cursor(here) => {
      ahead = junctions(@game.board.streets).filter(junction => here.faces(junction, direction))
      if ahead.min_by(junction => here.distance_to(junction)) is some(next) {
        @focus = :cursor(next)
      }
    }
    :leader(dancer) => {
      street = @game.board.street_from(@game.board.dancers[dancer], direction) else {
        @notice = :no_street
        return
      }

      // allow(slow-guard): it looks at a few dozen streets, once for each key
      @make(:walk(dancer, street))
    }
  }
}

// Steers the same way for as long as the leader can run on. Each street is an ordinary move, so one
// that would lose ground only brings up its leak, and the run ends there.
pub fn App.run(edit self, direction: Direction) {
  spec board = old @game.board
  claim if not board.is_clear() and old @focus is :leader(dancer) {
    has_run(dancer, direction, old @game, @game)
      and had_to_stop(dancer, direction, old @game, @game)
      and @focus == :leader(dancer)
  } else {
    is_untouched(old @game, @game) and @game.leak is none
  }

  // Nobody else moves, and the runner never leaves their line.
  claim if old @focus is :leader(dancer) { only_advances(dancer, direction, board, @game.board) }

  claim if board.is_clear() { @ribbons == old @ribbons } else { keeps_tally(old self, self) }
  claim (@scale, @number) == (old @scale, old @number)
  claim @question is none

  loop {
    // Only a leader in an unfinished town goes round again, and only from a junction of their own.
    invariant if not board.is_clear() and old @focus is :leader(dancer) {
      has_run(dancer, direction, old @game, @game)
        and @focus == :leader(dancer)
        and not @game.board.is_clear()
        and (@game.past.size == (old @game.past).size or not has_company(dancer, @game.board))
    } else {
      identical(self, old self)
    }

    invariant if old @focus is :leader(dancer) {
      only_advances(dancer, direction, board, @game.board)
    }

    spec so_far = @game
    @steer(direction)
    prove if not board.is_clear() and old @focus is :leader(dancer) {
      has_run(dancer, direction, old @game, @game)
    } by {
      if old @focus is :leader(dancer) { run_grows(dancer, direction, old @game, so_far, @game) }
    }

    if not @can_run_on(direction) { return }
  }
}

// Brings out the cursor, or places the next dancer if it's out already.
pub fn App.call_dancer(edit self) {
  claim if old @focus is :cursor(here) and not (old @game.board).is_clear() {
    has_made(:place(here), old @game, @game)
  } else {
    is_untouched(old @game, @game)
  }

  // Nobody in the troupe is kept off the map.
  spec board = old @game.board
  claim if old @focus is :leader(_) and board.dancers.size < board.troupe and not board.is_clear() {
    @focus is :cursor(_)
  }

  @dismiss()
  if @game.board.is_clear() { return }
  if @game.board.dancers.size == @game.board.troupe {
    @notice = :nobody_left
    return
  }

  match @focus {
    :leader(dancer) => @focus = :cursor(@game.board.dancers[dancer])
    // allow(slow-guard): it looks at a few dozen streets, once for each key
    :cursor(here) => @make(:place(here))
  }
}

// Hands the lead to that dancer, if they're on the map.
pub fn App.lead(edit self, dancer: Size) {
  claim if dancer < @game.board.dancers.size { @focus == :leader(dancer) }

  @dismiss()
  if dancer < @game.board.dancers.size { @focus = :leader(dancer) }
}

pub fn App.lead_next(edit self) {
  @lead(if @focus is :leader(dancer) { (dancer + 1) % @game.board.dancers.size } else { 0 })
}

pub fn App.ask_for_hint(edit self) {
  claim (@hint is none) == @game.board.is_clear()
  claim @focus == old @focus

  @dismiss()
  if not @game.board.is_clear() { @hint = Hint.new(@game) }
}

// Goes ahead with whatever is on offer: a question, a move that leaks, a hinted move, or the town
// after a cleared one.
pub fn App.confirm(edit self, now: Duration) {
  spec has_looked = old @shown_at is some(shown_at) and now - shown_at >= 100ms
  claim if ((old self).is_asking() or (old @game.board).is_clear()) and not has_looked {
    identical(self, old self)
  } else {
    not @is_asking()
  }

  // Going ahead with a leak makes its move, and loses just the streets that it lists.
  claim if old @game.leak is some(leak) and has_looked {
    has_made(leak.move, old @game, @game) and every street, was_frozen in old @game.board.frozen {
      (not was_frozen and @game.board.frozen[street]) == leak.lost.has(street)
    }
  }

  // A hinted move is made at once, like any other. Its dancer leads, and if it wins a ribbon, that
  // has yet to be seen.
  claim if old @hint?.offer is some(offer) {
    has_made(offer.move(), old @game, @game)
      and keeps_ground(old @game.board, @game.board)
      and keeps_tally(old self, self)
      and @focus == :leader((old @game.board).mover(offer.move()))
      and @hint is none
      and @shown_at is none
  } else {
    @ribbons == old @ribbons
  }

  // Enter only quits in answer to that very question.
  claim if not old @has_quit { @has_quit == (old @question == :quit and has_looked) }

  // With nothing on offer, Enter does no harm.
  claim if not (old self).is_asking()
      and not (old @game.board).is_clear()
      and old @hint?.offer is none {
    identical(self, old self)
  }

  has_had_a_glance = @shown_at is some(since) and now - since >= glance
  if @needs_a_glance() and not has_had_a_glance { return }
  if @question is some(question) {
    match question {
      :depart(departure) => @depart(departure)
      :quit => @quit()
    }
  } else if @game.leak is some(leak) {
    @notice = :lost(leak.lost.size)
    @game.insist()
  } else if @hint?.offer is some(offer) {
    // allow(slow-guard): it looks at a few dozen streets, once for each key
    @make(offer.move())
  } else if @game.board.is_clear() {
    @depart(if @scale is :city { :next_town } else { :next_size })
  }
}

// Backs away from a leak or a question, or puts the cursor away.
pub fn App.cancel(edit self) {
  had_question = @question is not none
  @dismiss()
  if had_question { return }
  if @focus is :cursor(here)
      and @game.board.dancers.find_min_by(place => here.distance_to(place)) is some(nearest) {
    @focus = :leader(nearest)
  }
}

// Takes back a move, and leaves the focus where that move can be made again.
pub fn App.undo(edit self) {
  claim if (old @game.past).is_empty() {
    is_untouched(old @game, @game)
  } else {
    @game.puzzle == old @game.puzzle and old @game.past == @game.past + [Frozen.of(@game.board)]
  }

  @dismiss(hides_ribbon: true)
  before = @game.board.dancers
  @game.undo()
  for dancer, place in before {
    // If the leader has left the map, the loop has yet to come to them.
    invariant match @focus {
      :leader(leader) => leader < @game.board.dancers.size or dancer <= leader < before.size
      :cursor(here) => @game.board.allows(:place(here))
    }

    now = @game.board.dancers.get(dancer)
    if now is none { @focus = :cursor(place) } else if now != place { @focus = :leader(dancer) }
  }
}

pub fn App.ask_to_depart(edit self, departure: Departure) {
  // An unfinished game is never thrown away unasked.
  claim if not (old @game.past).is_empty() and not (old @game.board).is_clear() {
    is_untouched(old @game, @game)
      and @question == :depart(departure)
      and @has_quit == old @has_quit
  } else {
    not @is_asking() and not @has_quit
  }

  @dismiss()
  if @is_under_way() { @question = :depart(departure) } else { @depart(departure) }
}

// Its question is asked over the player's own game, so this closes the help page or the
// demonstration.
pub fn App.ask_to_quit(edit self) {
  // An unfinished game is never thrown away unasked, and nor is the tally.
  claim if (not (old @game.past).is_empty() and not (old @game.board).is_clear())
      or not (old @ribbons).is_empty() {
    @question == :quit and @has_quit == old @has_quit
  } else {
    @question is none and @has_quit
  }

  claim @game.leak is none

  @dismiss(hides_ribbon: true)
  @is_reading_help = false
  @demo = none
  if @is_under_way() or not @ribbons.is_empty() { @question = :quit } else { @quit() }
}

pub fn App.start_demo(edit self) {
  claim @demo is some(demo) and demo.puzzle == @game.puzzle and demo.done == 0
  claim @shown_at is none

  @dismiss(hides_ribbon: true)
  @demo = Demo.new(@game.puzzle)
}

pub fn App.open_help(edit self) {
  claim @shown_at is none

  @dismiss(hides_ribbon: true)
  @is_reading_help = true
}

// What the screen asks and reports.

// Whether a leak or a question is waiting for an answer.
pub fn App.is_asking(self) -> Bool { @game.leak is not none or @question is not none }

// Whether there's something on the screen that Enter has to wait for the player to see.
pub fn App.needs_a_glance(self) -> Bool { @is_asking() or @game.board.is_clear() }

// Records since when the leak, the question or the ribbon has been on the screen, or that it's out
// of sight.
pub fn App.note_shown(edit self, since: Duration?) {
  claim @shown_at == since and @game == old @game and @question == old @question
  claim @hint == old @hint

  @shown_at = since
}

// The steps that the actions are made of.

// Every action but `confirm` begins here, so a leak, a notice, a question or a hint only lasts
// until the next one.
//
// Whatever comes up next has yet to be seen, so this is also where `shown_at` starts over. Only a
// ribbon that stays in sight keeps its time. It doesn't if a question has had its place, or if the
// action `hides_ribbon`, by covering it or taking it back.
fn App.dismiss(edit self, hides_ribbon: Bool = false) {
  ribbon_stays = @game.board.is_clear() and @question is none and not hides_ribbon
  if not ribbon_stays { @shown_at = none }
  @game.back_away()
  @notice = none
  @question = none
  @hint = none
}

// Gives that dancer the lead, and makes their move or brings up its leak.
fn App.make(edit self, move: Move) {
  require @game.board.allows(move) and not @game.board.is_clear()

  @dismiss()
  @focus = :leader(@game.board.mover(move))

  // allow(slow-guard): it looks at a few dozen streets, once for each key
  @game.attempt(move)
  if move is :walk(_, street) and @game.leak is none and @game.board.frozen[street] {
    @notice = :snow_followed
  }

  if @game.ribbon() is some(won) {
    keep_best(edit @ribbons.get_or_insert((@scale, @number), won), won)
  }
}

fn keep_best(edit best: Ribbon, won: Ribbon) {
  if won.rank > best.rank { best = won }
}

fn App.can_run_on(self, direction: Direction) -> Bool {
  :leader(dancer) = @focus else return false
  board = @game.board
  @game.leak is none
    and not board.is_clear()
    and board.is_alone(dancer)
    and board.street_from(board.dancers[dancer], direction) is not none
}

fn App.is_under_way(self) -> Bool { not @game.past.is_empty() and not @game.board.is_clear() }

// Both the sizes and the numbers go round, so there's always a next one.
fn App.depart(edit self, departure: Departure) {
  (scale, number) = match departure {
    :restart => (@scale, @number)
    :next_town => (@scale, @next_number())
    :next_size => (Scale.all[(Int(@scale) + 1) % Scale.all.size], @number)
  }

  self = App { ..App.new(scale, number), ribbons: @ribbons }
}

fn App.next_number(self) -> u32 {
  claim is_next_town(@scale, @number, result)

  var next = @number +% 1
  while look_alike(Puzzle.numbered(@scale, next).streets, @game.puzzle.streets) { next +%= 1 }
  next
}

fn App.quit(edit self) {
  @dismiss()
  @has_quit = true
}
