// Chooses which screen to show, and lays it out. Its keys are in keys.stet, and the words of its
// message are in messages.stet.
import extra/term_ui as ui
import extra/tui { Style }
import ./app { App, is_untouched }
import ./board { Board }
import ./demo { Demo }
import ./game { Ribbon }
import ./glance
import ./help
import ./keys
import ./map { Marks }
import ./messages
import ./sidebar { alarm, muted, ribbon_color }

// The largest town needs this much room for its streets to show between its dancers.
const min_columns = 76
const min_rows = 20

// This runs again after every key or timer, so change the state only inside a handler, such as
// `if ui.is_pressed(…)` or `if ui.every(…)`.
pub fn show(edit app: App) {
  // No key makes a move or brings up a leak from the help page or the demonstration.
  claim if old app.is_reading_help or old app.demo is not none {
    app.game == old app.game or (is_untouched(old app.game, app.game) and app.game.leak is none)
  }

  ui.with_size((columns, rows) => {
    is_too_small = columns < min_columns or rows < min_rows
    if is_too_small {
      // The game takes no keys here, since the player couldn't see a leak. One that's waiting
      // is timed afresh when it's back. That needs no handler, since it does no harm to repeat it.
      app.note_shown(none)
      ui.text(
        "The dancers need {min_columns} columns and {min_rows} rows. Enlarge the window, or press q to quit."
      )
    } else if app.is_reading_help {
      help.show()
      keys.handle_help(edit app)
    } else if app.demo is some(shown) {
      header(app)
      show_demo(shown)
      keys.handle_demo(edit app)
    } else {
      show_game(app)
      glance.note_once_shown(edit app)
      keys.handle_game(edit app)
    }

    keys.handle_quit(edit app, is_too_small)
  })

  if app.has_quit { ui.quit() }
}

fn marks_for(app: App) -> Marks {
  // The map is given any leak that Enter would go ahead with, and points at the dancer who'd move.
  claim result.leak == app.game.leak
  claim if result.leak is some(leak) { leak.move is :walk(dancer, _) and result.leader == dancer }

  // It's also given any hinted move that Enter would make.
  claim result.hinted == app.hint?.offer?.move()
  claim result.street_ahead == app.hint?.offer?.street_ahead

  hint = Marks { hinted: app.hint?.offer?.move(), street_ahead: app.hint?.offer?.street_ahead }
  match app.focus {
    :cursor(junction) => Marks { ..hint, cursor: junction }
    :leader(dancer) => Marks { ..hint, leader: dancer, leak: app.game.leak }
  }
}

fn show_game(app: App) {
  // The map is drawn from the player's board, and with any leak that Enter would go ahead with.
  claim before map.draw(_, board, given) { board == app.game.board and given == marks_for(app) }

  marks = marks_for(app)
  header(app)
  show_board(app.game.board, app.game.puzzle.par, marks, () => {
    if app.game.ribbon() is some(ribbon) {
      sidebar.show_ribbon(ribbon)
    } else if marks.leader is some(dancer) {
      sidebar.show_choices(app.game.board, dancer)
    }
  })

  message(messages.for_game(app), if app.is_asking() { alarm } else { Style {} })
  key_line([
    ("arrows", "move"),
    ("shift+arrow/HJKL", "run"),
    ("space", "new dancer"),
    ("tab/1-7", "switch dancer"),
  ])
  key_line([
    ("u", "undo"),
    ("i", "hint"),
    ("d", "demo"),
    ("r", "restart"),
    ("n", "next town"),
    ("s", "size"),
    ("?", "help"),
    ("q", "quit"),
  ])
}

fn show_demo(demo: Demo) {
  show_board(demo.board, demo.puzzle.par, Marks { leader: demo.mover() }, () => {
    ui.label("DEMONSTRATION", style: Style { bold: true })
    ui.label(
      "move {demo.done} of {demo.puzzle.sweep.size}{if demo.is_paused { ", paused" } else { "" }}"
    )
  })

  message(messages.for_demo(demo), Style {})
  key_line([("space", if demo.is_paused { "play" } else { "pause" }), ("←/→", "step")])
  key_line([("esc", "back to your game"), ("q", "quit")])
}

fn show_board(board: Board, par: Size, marks: Marks, below_troupe: fn()) {
  ui.row(height: :fill, () => {
    ui.canvas((edit frame) => map.draw(edit frame, board, marks))
    sidebar.show(board, par, marks.leader, below_troupe)
  })
}

fn header(app: App) {
  ui.label(" Stomp Winter Out of {app.game.puzzle.name}", style: Style { bold: true })
  ui.row(gap: 2, padding: (1, 0), () => {
    ui.label("{app.scale} no. {app.number}", style: muted)
    for ribbon in Ribbon.all {
      count = app.ribbons.count((_, won) => won == ribbon)
      if count > 0 {
        ui.label("{count} {ribbon}", style: Style { color: ribbon_color(ribbon) })
      }
    }
  })
}

// It always takes two rows, so that the map doesn't jump.
fn message(text: Str, style: Style) {
  ui.column(height: :fixed(2), padding: (1, 0), () => ui.text(text, style: style))
}

fn key_line(entries: [(Str, Str)]) {
  ui.row(gap: 2, padding: (1, 0), () => {
    for (key, action) in entries {
      ui.styled_text(
        [
          tui.Run { text: key, style: Style { bold: true } },
          tui.Run { text: " {action}", style: muted },
        ],
        wraps: false,
      )
    }
  })
}
