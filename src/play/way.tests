// The four ways that a dancer can go, as a player knows them. The game has its own table of
// directions, and this one is kept apart so that it can check it.
import ../town { Junction }

// A way's name is the word that a hint uses for it, and `sign` is its arrow on the screen.
// `shifted_arrow` is what a terminal sends for Shift with its arrow key.
pub table Way | letter: Str | capital: Str | shifted_arrow: Str | sign: Char | dx: Int | dy: Int {
  left        | "h"         | "H"          | "\x1b[1;2D"        | '←'        | -1      | 0
  down        | "j"         | "J"          | "\x1b[1;2B"        | '↓'        | 0       | 1
  up          | "k"         | "K"          | "\x1b[1;2A"        | '↑'        | 0       | -1
  right       | "l"         | "L"          | "\x1b[1;2C"        | '→'        | 1       | 0
}

// The next point of the grid, whether or not a street goes there.
pub fn Way.step(self, here: Junction) -> Junction { Junction { x: here.x + @dx, y: here.y + @dy } }

pub fn Way.between(here: Junction, there: Junction) -> Way {
  Way.all.first_where(way => way.step(here) == there) else panic("they aren't a street apart")
}
