// The column beside the map: the troupe, and then either the leader's choices or the ribbon that
// was won.
import extra/term_ui as ui
import extra/tui { Color, Run, Style }
import ./board { Board }
import ./costumes { costumes }
import ./game { Ribbon, ribbon_for }
import ./town { Direction }

const width = 28

pub const muted = Style { dim: true }
pub const alarm = Style { color: :numbered(203), bold: true }
const gain = Style { color: :numbered(70) }

pub table ribbon_color(ribbon: Ribbon) -> Color {
  :gold   => :numbered(178)
  :silver => :numbered(247)
  :green  => :numbered(70)
}

pub table arrow(direction: Direction) -> Str {
  :north => "↑"
  :east  => "→"
  :south => "↓"
  :west  => "←"
}

pub fn show(board: Board, par: Size, leader: Size?, below: fn()) {
  ui.column(width: :fixed(width), padding: (1, 0), () => {
    ui.label(
      "{board.frozen.count(is_frozen => not is_frozen)} of {board.streets.size} streets clear"
    )
    ui.label("")
    for dancer in 0..board.troupe { troupe_line(board, dancer, par, leader == dancer) }
    ui.label("")
    below()
  })
}

// Each dancer from the par onward is marked with the ribbon that a troupe of that many wins.
fn troupe_line(board: Board, dancer: Size, par: Size, is_leader: Bool) {
  costume = costumes[dancer]
  is_out = dancer < board.dancers.size
  style = if is_out { Style { color: costume.fur, bold: is_leader } } else { muted }
  face = if is_out { costume.face } else { " (zz) " }
  var runs: List<Run> = [
    Run {
      text: "{if is_leader { ">" } else { " " }}{dancer + 1} {face} {costume.name.pad_end(9)}",
      style,
    },
  ]

  if dancer + 1 >= par {
    ribbon = ribbon_for(dancer + 1, par)
    is_missed = board.dancers.size > dancer + 1
    runs.push(Run {
      text: ribbon.name,
      style: Style { color: ribbon_color(ribbon), dim: is_missed, strike: is_missed },
    })
  }

  ui.styled_text(runs, wraps: false)
}

// Says what each of the dancer's moves would do, before any key is pressed.
pub fn show_choices(board: Board, dancer: Size) {
  for direction in Direction.all {
    street = board.street_from(board.dancers[dancer], direction) else continue
    (outcome, style) = forecast(board, dancer, street)
    ui.label(" {arrow(direction)} {outcome}", style: style)
  }
}

fn forecast(board: Board, dancer: Size, street: Size) -> (Text, Style) {
  lost = board.losses(:walk(dancer, street)).size
  if lost > 0 {
    ("loses {lost.with_noun("street", "streets")}", alarm)
  } else if not board.frozen[street] {
    ("safe to walk", Style {})
  } else if board.after(:walk(dancer, street)).frozen[street] {
    ("refreezes behind you", muted)
  } else {
    ("clears a street", gain)
  }
}

pub fn show_ribbon(ribbon: Ribbon) {
  style = Style { color: ribbon_color(ribbon), bold: true }
  ui.label("    .-~~~-.", style: style)
  ui.label("   ( * * * )  {ribbon.name.upper_ascii()}", style: style)
  ui.label("    '-___-'   RIBBON", style: style)
  ui.label(`     /_/\_\`, style: style)
}
