// Works out when the player has had a leak, a question or a ribbon in front of them, so that an
// Enter that was pressed before they could see it doesn't answer it.
//
// 1. An action brings one of them up, and App's `shown_at` becomes none. App drops every Enter
//    until that has a time.
// 2. The view draws it, but that doesn't mean that it's been seen. The clock is read once for a
//    whole bunch of keys, and their frame is only sent afterward. The event loop also goes on
//    taking keys and running timers while the terminal holds that frame up.
// 3. So main puts `WatchedScreen` between the event loop and the terminal, and it tells `Traffic`
//    about each frame and each key that goes by.
// 4. `note_once_shown` asks `Traffic` at each beat of a timer. At the first beat with no activity
//    since the one before, the terminal has taken every frame, and no earlier keys are left to
//    read. That moment becomes `shown_at`.
// 5. `App.confirm` takes an Enter that comes a tenth of a second or more after `shown_at`.
//
// It all starts over with the next action, except for a ribbon that stays in sight, as
// `App.dismiss` decides. It also does when the view finds that the window is too small.
import colors
import screen_io { ScreenIo }
import extra/term_ui as ui
import ./app { App }

// How often to look for a quiet moment. A frame may be held up for long, so it's less often then.
const usual_beat = 1ms
const beat_while_drawing = 10ms

// The view calls this each time that it draws the game.
pub fn note_once_shown(edit app: App) {
  if not app.needs_a_glance() or app.shown_at is not none { return }

  period = if Traffic.is_drawing() { beat_while_drawing } else { usual_beat }
  if ui.every("drawn", period) and not Traffic.take_activity() { app.note_shown(ui.elapsed()) }
}

pub shared port Traffic = Watch

pub port type Watch {
  is_frame_waiting: Bool = false,
  // Whether a frame has gone out or keys have come in since the last `take_activity`.
  has_stirred: Bool = false,
}

pub fn Watch.new() -> Watch { Watch {} }

// Whether the terminal has yet to take a frame that's been sent.
pub fn Watch.is_drawing(self) -> Bool { @is_frame_waiting }

// Returns whether anything has been on its way in or out since the last call, and starts watching
// afresh. A frame or a key that's waiting its turn would have been by now, if the event loop has
// run in between.
pub fn Watch.take_activity(edit self) -> Bool {
  replace(edit @has_stirred, false) or @is_frame_waiting
}

internal fn Watch.note_drawing(edit self, is_drawing: Bool) {
  @is_frame_waiting = is_drawing
  @has_stirred = true
}

internal fn Watch.note_keys(edit self) { @has_stirred = true }

// Passes everything on to the real terminal, and tells `Traffic` what goes by.
pub data WatchedScreen {}

pub WatchedScreen is ScreenIo {
  fn draw(self, text: Str) -> ScreenIo.draw {
    Traffic.note_drawing(true)
    outcome = ScreenIo.draw(text)
    Traffic.note_drawing(false)
    outcome
  }

  fn read(self, max_bytes: Size) -> ScreenIo.read {
    keys = ScreenIo.read(max_bytes)
    if keys is :bytes(_) { Traffic.note_keys() }
    keys
  }

  fn size(self) -> (Int, Int) { ScreenIo.size() }
  fn palette(self) -> colors.ColorSupport { ScreenIo.palette() }
  fn is_full_screen(self) -> Bool { ScreenIo.is_full_screen() }
  fn hold(self) { ScreenIo.hold() }
  fn release(self) { ScreenIo.release() }
  fn write(self, text: Str) { ScreenIo.write(text) }
  fn wait_for_resize(self) -> ScreenIo.wait_for_resize { ScreenIo.wait_for_resize() }
  fn suspend(self) -> ScreenIo.suspend { ScreenIo.suspend() }
}
