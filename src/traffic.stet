// Tells the view when the terminal has caught up with it. The event loop goes on taking keys and
// running timers while a frame is held up, so the view can't tell by itself.
import colors
import screen_io { ScreenIo }

pub shared port Traffic = Watch

pub port type Watch {
  is_frame_waiting: Bool = false,
  // Whether a frame has gone out or keys have come in since the view last asked.
  has_stirred: Bool = false,
}

pub fn Watch.new() -> Watch { Watch {} }

// Whether the terminal has yet to take a frame that's been sent.
pub fn Watch.is_drawing(self) -> Bool { @is_frame_waiting }

// Whether nothing has been on its way in or out since the last time that this was asked. A frame
// or a key that's waiting its turn would have been by now, if the event loop has run in between.
pub fn Watch.has_been_quiet(edit self) -> Bool {
  not replace(edit @has_stirred, false) and not @is_frame_waiting
}

internal fn Watch.note_drawing(edit self, is_drawing: Bool) {
  @is_frame_waiting = is_drawing
  @has_stirred = true
}

internal fn Watch.note_keys(edit self) { @has_stirred = true }

// Passes everything on to the real terminal, and tells `Traffic` what goes by.
pub data WatchedScreen {}

pub WatchedScreen is ScreenIo {
  fn draw(self, text: Str) -> ScreenIo.draw {
    Traffic.note_drawing(true)
    outcome = ScreenIo.draw(text)
    Traffic.note_drawing(false)
    outcome
  }

  fn read(self, max_bytes: Size) -> ScreenIo.read {
    keys = ScreenIo.read(max_bytes)
    if keys is :bytes(_) { Traffic.note_keys() }
    keys
  }

  fn size(self) -> (Int, Int) { ScreenIo.size() }
  fn palette(self) -> colors.ColorSupport { ScreenIo.palette() }
  fn is_full_screen(self) -> Bool { ScreenIo.is_full_screen() }
  fn hold(self) { ScreenIo.hold() }
  fn release(self) { ScreenIo.release() }
  fn write(self, text: Str) { ScreenIo.write(text) }
  fn wait_for_resize(self) -> ScreenIo.wait_for_resize { ScreenIo.wait_for_resize() }
  fn suspend(self) -> ScreenIo.suspend { ScreenIo.suspend() }
}
