// What each key does, on each of the screens.
import extra/term_ui as ui
import extra/tui { Key }
import ./app { App }
import ./demo { Demo }
import ./town { Direction }

// How long the demonstration shows each move.
const demo_beat = 600ms

// Each direction has an arrow, a letter and that letter's capital.
table keys_for(direction: Direction) -> (Key, Key, Key) {
  :north => (:up, :char('k'), :char('K'))
  :east  => (:right, :char('l'), :char('L'))
  :south => (:down, :char('j'), :char('J'))
  :west  => (:left, :char('h'), :char('H'))
}

pub fn handle_game(edit app: App) {
  for direction in Direction.all {
    if is_steered(direction) { app.steer(direction) }
    if is_steered_with_shift(direction) { app.run(direction) }
  }

  for dancer, digit in "1234567".char_list() {
    if ui.is_pressed(:char(digit)) { app.lead(dancer) }
  }

  if ui.is_pressed(:tab) { app.lead_next() }
  if ui.is_pressed(:char(' ')) { app.call_dancer() }
  if ui.is_pressed(:char('i')) { app.ask_for_hint() }
  if ui.is_pressed(:enter) { app.confirm(ui.elapsed()) }
  if ui.is_pressed(:escape) { app.cancel() }
  if ui.is_pressed(:char('u')) or is_backspace_pressed() { app.undo() }
  if ui.is_pressed(:char('d')) { app.start_demo() }
  if ui.is_pressed(:char('?')) { app.open_help() }
  if ui.is_pressed(:char('r')) { app.ask_to_depart(:restart) }
  if ui.is_pressed(:char('n')) { app.ask_to_depart(:next_town) }
  if ui.is_pressed(:char('s')) { app.ask_to_depart(:next_size) }
}

pub fn handle_help(edit app: App) {
  closing_keys: [Key; 4] = [:char(' '), :char('?'), :enter, :escape]
  if closing_keys.any(key => ui.is_pressed(key)) { app.is_reading_help = false }
}

pub fn handle_demo(edit app: App) {
  if edit app.demo is some(demo) { play(edit demo) }
  if ui.is_pressed(:escape) or ui.is_pressed(:char('d')) { app.demo = none }
}

// This key works on every screen. A window that's too small has no room for its question.
pub fn handle_quit(edit app: App, is_too_small: Bool) {
  if ui.is_pressed(:char('q')) {
    if is_too_small { ui.quit() } else { app.ask_to_quit() }
  }
}

// The demonstration steps by itself, until a key pauses it.
fn play(edit demo: Demo) {
  if not demo.is_paused and not demo.is_over() and ui.every("beat", demo_beat) { demo.step() }
  if ui.is_pressed(:char(' ')) { demo.is_paused = not demo.is_paused }
  if is_steered(:east) {
    demo.is_paused = true
    demo.step()
  }

  if is_steered(:west) {
    demo.is_paused = true
    demo.step_back()
  }
}

fn is_steered(direction: Direction) -> Bool {
  (arrow, letter, _) = keys_for(direction)
  ui.is_pressed(arrow) or ui.is_pressed(letter)
}

fn is_steered_with_shift(direction: Direction) -> Bool {
  (arrow, _, capital) = keys_for(direction)
  ui.is_pressed(arrow, mods: :shift) or ui.is_pressed(capital)
}

// Some terminals send Ctrl-H for it.
fn is_backspace_pressed() -> Bool {
  ui.is_pressed(:backspace) or ui.is_pressed(:char('h'), mods: :ctrl)
}
