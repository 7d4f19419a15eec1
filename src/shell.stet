// Takes the keyboard over from the shell, at the start and after Ctrl-Z.
//
// If the terminal sends CR LF for Enter, the shell leaves the LF of its command behind. That's part
// of a press that has had its effect, and mustn't be taken for another.
import screen_io { ScreenIo }
import tasks

// A read needs some time, even for a key that's already there. The first screen waits this long.
const time_to_look = 5ms

// A byte that was read in looking for line feeds, and has yet to be passed on.
pub shared port TypedAhead = Spare { put_back, take_out }

pub type Spare { byte: u8? = none }

pub fn Spare.new() -> Spare { Spare {} }

fn Spare.put_back(edit self, byte: u8) { @byte = byte }

fn Spare.take_out(edit self) -> u8? { @byte.take() }

// Drops the line feeds that are already waiting, up to any other key.
pub fn skip_line_feeds() {
  while tasks.limit_waits(time_to_look, () => ScreenIo.read(1)) is :bytes([byte]) {
    if byte != '\n' { return TypedAhead.put_back(byte) }
  }
}

// The real screen, without the line feed that follows `fg`.
pub data ResumingScreen {}

pub ResumingScreen is ScreenIo {
  forward size, palette, is_full_screen, hold, release, draw, write, wait_for_resize

  fn read(self, max_bytes: Size) -> ScreenIo.read {
    if TypedAhead.take_out() is some(byte) { :bytes([byte]) } else { ScreenIo.read(max_bytes) }
  }

  fn suspend(self) -> ScreenIo.suspend {
    outcome = ScreenIo.suspend()
    if outcome is :resumed { skip_line_feeds() }
    outcome
  }
}
