// The page that opens the game and explains it. It fits the smallest window that the game does.
import extra/term_ui as ui
import extra/tui { Run, Style }
import ./costumes { costumes }

const story = """
  It's the spring festival, and the shaggy dancers have come to chase the
  snow away. Every street that a dancer walks is cleared. But snow comes
  straight back through any junction that has no dancer on it.

  Clear the whole town at once. The fewer dancers, the better the ribbon.
  """

const keys = [
  ("arrows, hjkl", "move the [cursor], or walk the leading dancer"),
  ("shift+arrow, HJKL", "run straight to a dancer, a leak or the road's end"),
  ("space", "bring out the cursor, then place a dancer there"),
  ("tab, 1-7", "choose which dancer leads"),
  ("enter, esc", "go ahead with a move that leaks, or back away"),
  ("i", "ask for a hint, whose move enter then makes"),
  ("u, r", "undo a move, or restart the town"),
  ("n, s", "go to the next town, or to another size"),
  ("d", "watch a demonstration"),
]

pub fn show() {
  ui.row(height: :fill, () => {
    ui.spacer()
    ui.column(width: :fixed(72), () => {
      ui.spacer()
      ui.label("STOMP WINTER OUT OF TOWN", style: Style { bold: true }, align: :center)
      parade = costumes.map(costume => Run {
        text: " {costume.face} ",
        style: Style { color: costume.fur },
      })

      ui.styled_text(parade, wraps: false, align: :center)
      ui.label("")
      ui.text(story)
      ui.label("")
      for (key, action) in keys {
        ui.styled_text([
          Run { text: "  {key.pad_end(19)}", style: Style { bold: true } },
          Run { text: action },
        ])
      }

      ui.label("")
      ui.label("Press Space to dance, or q to quit.", style: Style { bold: true }, align: :center)
      ui.spacer()
    })

    ui.spacer()
  })
}
