// The table's clock, which stops while the table works, saves or redraws. No keys are read then, so
// a held key would seem to have paused, and the light would move on unseen.
import screen_io { ScreenIo }
import tasks

// It's locked because the shelf's calls on files, which other threads make, may read the clock.
pub locked port Pauses = Stopwatch { begin, end, watch, look, reading }

// While it's watching for stalls, a task looks at it this often. A longer gap is a stall.
const look_gap = 5ms
const longest_gap = 10ms

pub type Stopwatch {
  open_pauses: Size = 0,
  is_watching: Bool = false,
  last_look: MonotonicTime = MonotonicTime.distant_past(),

  // How much it had left out by the last look.
  left_out: Duration = 0s,
}

pub fn Stopwatch.new() -> Stopwatch { Stopwatch {} }

fn Stopwatch.begin(edit self) {
  @look()
  @open_pauses += 1
}

fn Stopwatch.end(edit self) {
  @look()
  @open_pauses -= 1
}

fn Stopwatch.watch(edit self, is_watching: Bool) {
  @look()
  @is_watching = is_watching
}

fn Stopwatch.look(edit self) {
  now = Clock.monotonic()
  @left_out = @left_out_by(now)
  @last_look = now
}

fn Stopwatch.left_out_by(self, now: MonotonicTime) -> Duration {
  if @open_pauses > 0 { return @left_out + (now - @last_look) }
  if @is_watching { @left_out + max(now - @last_look - longest_gap, 0s) } else { @left_out }
}

fn Stopwatch.reading(self) -> MonotonicTime {
  now = Clock.monotonic()
  now - @left_out_by(now)
}

// For work that goes on beside the keys. The clock stops only while that holds up every task, as a
// slow rename does even when other threads make the calls on files.
pub fn leave_out_stalls(work: fn()) {
  Pauses.watch(true)
  tasks.cancel_when(work, () => while tasks.sleep(look_gap) is :woke { Pauses.look() })
  Pauses.watch(false)
}

// The clock stands still until this is dropped, as it is even after a panic.
pub unique type Pause {} cleanup Pauses.end()

pub fn pause() -> Pause {
  Pauses.begin()
  Pause {}
}

pub data PausingClock {}

pub PausingClock is Clock {
  forward now

  fn monotonic(self) -> MonotonicTime { Pauses.reading() }

  fn monotonic_micros(self) -> Int {
    behind = Clock.monotonic() - Pauses.reading()
    Clock.monotonic_micros() - behind.micros()
  }
}

// The real screen, with a pause for each redraw.
pub data PausingScreen {}

pub PausingScreen is ScreenIo {
  forward size, palette, is_full_screen, hold, release, write, read, wait_for_resize, suspend

  fn draw(self, text: Str) -> ScreenIo.draw {
    _pause = pause()
    ScreenIo.draw(text)
  }
}
