// Adds up the time that the terminal spends taking redraws. No keys are read then, so on a slow
// link a held key would seem to have paused.
import screen_io { ScreenIo }

pub shared port Lag = Total { add, total }

pub type Total { sum: Duration = 0s }

pub fn Total.new() -> Total { Total {} }

fn Total.add(edit self, time: Duration) { @sum += time }

fn Total.total(self) -> Duration { @sum }

// Passes everything on to the real screen.
pub data TimedScreen {}

pub TimedScreen is ScreenIo {
  forward size, palette, is_full_screen, hold, release, write, read, wait_for_resize, suspend

  fn draw(self, text: Str) -> ScreenIo.draw {
    started = Clock.monotonic()
    outcome = ScreenIo.draw(text)
    Lag.add(Clock.monotonic() - started)
    outcome
  }
}
