// The table's clock, which stops during a save or a redraw. No keys are read then, so on a slow
// disk or link a held key would seem to have paused, and the light would move on unseen.
import screen_io { ScreenIo }

pub shared port Pauses = Stopwatch { begin, end, reading }

pub type Stopwatch {
  open_pauses: Size = 0,
  stopped_at: MonotonicTime = MonotonicTime.distant_past(),
  left_out: Duration = 0s,
}

pub fn Stopwatch.new() -> Stopwatch { Stopwatch {} }

fn Stopwatch.begin(edit self) {
  if @open_pauses == 0 { @stopped_at = Clock.monotonic() }
  @open_pauses += 1
}

fn Stopwatch.end(edit self) {
  @open_pauses -= 1
  if @open_pauses == 0 { @left_out += Clock.monotonic() - @stopped_at }
}

fn Stopwatch.reading(self) -> MonotonicTime {
  (if @open_pauses == 0 { Clock.monotonic() } else { @stopped_at }) - @left_out
}

// The clock stands still until this is dropped, as it is even after a panic.
pub unique type Pause {} cleanup Pauses.end()

pub fn pause() -> Pause {
  Pauses.begin()
  Pause {}
}

pub data PausingClock {}

pub PausingClock is Clock {
  forward now

  fn monotonic(self) -> MonotonicTime { Pauses.reading() }

  fn monotonic_micros(self) -> Int {
    behind = Clock.monotonic() - Pauses.reading()
    Clock.monotonic_micros() - behind.micros()
  }
}

// The real screen, with a pause for each redraw.
pub data PausingScreen {}

pub PausingScreen is ScreenIo {
  forward size, palette, is_full_screen, hold, release, write, read, wait_for_resize, suspend

  fn draw(self, text: Str) -> ScreenIo.draw {
    _pause = pause()
    ScreenIo.draw(text)
  }
}
