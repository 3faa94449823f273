// The words of the message under the map.
import ./app { App, Departure, Question }
import ./board { Board, Move }
import ./costumes { costumes }
import ./demo { Demo }
import ./game { Game }
import ./hint { Hint }
import ./map { ahead_mark, join_mark }

pub fn for_game(app: App) -> Text {
  if app.question is some(question) { return question_in_words(question) }
  if app.game.board.is_clear() { return congratulations(app.game) }
  if app.game.leak is some(leak) {
    return "Leak! If this junction is left unguarded, snow takes back {streets(leak.lost.size)}, marked xxx. Press Enter to go anyway, or Esc to stay."
  }

  if app.hint is some(hint) { return hint_in_words(hint, app.game.board) }

  match (app.notice, app.focus) {
    (some(:no_street), _) => "No street goes that way."
    (some(:nobody_left), _) => "The whole troupe is out on the streets already."
    (some(:snow_followed), _) => "The snow closed in right behind. To keep a street clear, leave another dancer on guard where it meets the snow."
    (some(:lost(count)), _) => "The snow took back {streets(count)}. Press u to undo."
    (none, :cursor(_)) =>
      "Choose a junction for {costumes[app.game.board.dancers.size].name}, and press Space."
    (none, :leader(dancer)) => "{costumes[dancer].name} is ready to stomp."
  }
}

fn question_in_words(question: Question) -> Text {
  match question {
    :depart(departure) =>
      "Give up this dance, and {departure_in_words(departure)}?\nPress Enter to go, or Esc to stay."
    :quit => "Quit the festival? Nothing is saved.\nPress Enter to quit, or Esc to stay."
  }
}

table departure_in_words(departure: Departure) -> Str {
  :restart   => "start this town again"
  :next_town => "go to the next town"
  :next_size => "go to a town of another size"
}

fn hint_in_words(hint: Hint, board: Board) -> Text {
  way_back = "back with {hint.undos_for_gold.with_noun("undo", "undos")} for gold"
  offer = hint.offer
    else return "The hint sees no way to finish from here without losing ground.\nYou can go {way_back}."

  alternative = if offer.ribbon is :gold { "" } else { ", or go {way_back}" }
  point = if offer.street_ahead is none {
    "and clears a street"
  } else {
    "to clear the street marked {ahead_mark} next"
  }

  "Hint for {offer.ribbon}: {move_in_words(offer.move(), board)}, {point}.\nPress Enter to make that move{alternative}."
}

fn move_in_words(move: Move, board: Board) -> Text {
  name = costumes[board.mover(move)].name
  match board.heading(move) {
    none => "{name} joins at {join_mark}"
    some(:north) => "{name} walks up"
    some(:east) => "{name} walks right"
    some(:south) => "{name} walks down"
    some(:west) => "{name} walks left"
  }
}

fn congratulations(game: Game) -> Text {
  used = game.board.dancers.size
  verdict = if used > game.puzzle.par {
    "It can be done with {game.puzzle.par}."
  } else if used == game.puzzle.par {
    "That matches the town record."
  } else {
    "That beats the town record!"
  }

  "Spring has come to {game.puzzle.name}! You used {used.with_noun("dancer", "dancers")}.\n{verdict} Press Enter to dance on, or r to try again."
}

pub fn for_demo(demo: Demo) -> Text {
  (some(dancer), some(purpose)) =
    (demo.mover(), demo.purpose()) else return "The town's own troupe shows how it's done."
  if demo.is_over() {
    return "All clear with {demo.board.dancers.size} dancers, and no ground lost. Your turn!"
  }

  name = costumes[dancer].name
  match purpose {
    :joining => "{name} joins the dance."
    :clearing => "{name} stomps a street clear."
    :coming_to_help => "{name} is free, and hurries along the clear streets to help."
  }
}

fn streets(count: Size) -> Text { count.with_noun("street", "streets") }
