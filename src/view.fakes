// A table for the tests that say `with view`. It runs the view with no terminal and no main.
import system { FakeDisk, FakeEnv }
import ./dots { painted }
import ./grid { Dot }
import ./picture { Color }
import ./samples { record_after }
import ./symmetry
import ./typing { space }

// No task keeps up with the changes here, so a piece is only kept when the table waits for that.
with Fs, Disk, FileInfo, FileControl = FakeDisk.new(),
  Env = FakeEnv.new(),
  pauses.Pauses = pauses.Stopwatch.new(),
  Keeper = keeper.Desk.new()

pub data Table { state: App, session: ui.Session }

pub fn Table.new(size: (Int, Int) = (80, 24)) -> Table {
  var started = Table { state: App.new(), session: ui.Session.new(size) }
  _ = started.text()
  started
}

pub fn after_typing(keys: Str) -> Table {
  var table = Table.new()
  table.type_keys(keys)
  table
}

pub fn Table.frame(edit self) -> tui.Frame {
  @session.render((edit provider) => with ui.View = edit provider { show(edit @state, "cards") })
}

pub fn Table.text(edit self) -> Text { @frame().text() }

pub fn Table.bottom_line(edit self) -> Text { dots.bottom_line(@frame()) }

pub fn Table.dots_of(self, color: Color) -> List<Dot> { painted(@state.drawing, :wash(color)) }

pub fn Table.ink(self) -> Int { painted(@state.drawing, :ink).size }

// Lets time pass, with a frame whenever a timer is due.
pub fn Table.wait(edit self, time: Duration) {
  var left = time
  while left > 0s {
    step = min(left, @session.next_timeout() else left)
    @session.advance(step)
    _ = @frame()
    left -= step
  }
}

// Waits a second between one burst of keys and the next.
pub fn Table.type_keys(edit self, keys: Str) {
  for at, burst in typing.bursts(keys) {
    if at > 0 { @wait(1s) }
    @session.send_keys(burst)
    _ = @frame()
  }
}

pub table Window | columns: Int {
  roomy          | 80
  too_small      | 40
}

// The window has this size for the pause too.
pub fn Table.type_after(edit self, pause: Duration, keys: Str, window: Window = :roomy) {
  @session.resize((window.columns, 24))
  @wait(pause)
  @type_keys(keys)
}

// Waits until the screen shows the light on this title, and then presses the single key.
pub fn Table.pick(edit self, title: Str, switch: Str = space) {
  for _ in 0..30 {
    if @text().replace("\n", " ").contains("> {title} ") {
      @wait(800ms)
      @type_keys(switch)
      return
    }

    @wait(@session.next_timeout() else panic("the light has stopped"))
  }

  panic("the light never came to {title}")
}

// Picks the choice with the switch alone, by way of the pages that lead to it.
pub fn Table.reach(edit self, goal: Choice, switch: Str) {
  if goal is :reopen(_) | :older_pieces {
    @reach(:open(:shelf), switch)
  } else if not @state.light.choices().has(goal) {
    pages = [Page.menu, :draw, :color, :families, :finish]
      + symmetry.Family.all.map(family => Page.patterns(family))
    page = pages.first_where(page => page.choices().has(goal)) else panic("no page has it")
    @reach(:open(page), switch)
  }

  for _ in 0..30 {
    @wait(800ms)
    if @state.light.lit() == goal { return @type_keys(switch) }
    @wait(@session.next_timeout() else panic("the light has stopped"))
  }

  panic("the light never came to it")
}

// Shelves sheets of 1, 2, 3 and more strokes. The first is the latest.
pub fn shelve(count: Size) {
  drawn = List.filled_by(count, i => Choice.stroke(if i % 2 == 0 { :right } else { :left }))
  for age in 0..count {
    record = record_after(drawn[..age + 1], Moment.from_seconds(-age))
    Fs.files["cards/pieces/older-{age}"] = record.encode()
  }
}
