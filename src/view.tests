// A Session runs the view with no terminal.
import ./grid { Dot }
import ./symmetry

const up = "\x1b[A"
const right = "\x1b[C"

type Table { state: App, session: ui.Session }

fn Table.new(size: (Int, Int) = (80, 24)) -> Table {
  var started = Table { state: App.new(), session: ui.Session.new(size) }
  _ = started.text()
  started
}

fn Table.frame(edit self) -> tui.Frame {
  @session.render((edit provider) => with ui.View = edit provider { show(edit @state) })
}

fn Table.text(edit self) -> Text { @frame().text() }

// The left part of the screen, which has the picture.
fn Table.art(edit self) -> List<List<Char>> {
  @text().lines().map(line => copy line.char_list().first_items(46))
}

fn Table.type_keys(edit self, keys: Str) {
  @session.send_keys(keys)
  _ = @frame()
}

// Lets time pass, with a frame whenever a timer is due.
fn Table.wait(edit self, time: Duration) {
  var left = time
  while left > 0s {
    step = min(left, @session.next_timeout() else left)
    @session.advance(step)
    _ = @frame()
    left -= step
  }
}

// Waits until the screen shows the light on this title, and then presses the single key.
fn Table.pick(edit self, title: Str) {
  for _ in 0..30 {
    if @text().replace("\n", " ").contains("> {title} ") {
      @wait(800ms)
      @type_keys(" ")
      return
    }

    @wait(@session.next_timeout() else panic("the light has stopped"))
  }

  panic("the light never came to {title}")
}

fn after_typing(keys: Str) -> Table {
  var desk = Table.new()
  desk.type_keys(keys)
  desk
}

test "arrows and the number pad steer the pen" {
  expect after_typing("{up}{right}{right}").state.drawing.pen() == Dot { x: 8, y: -4 }
  expect after_typing("33\x1b[H").state.drawing.pen() == Dot { x: 4, y: 4 }
}

test "a stroke shows on both sides of the center" {
  var desk = after_typing("66")
  expect desk.text().contains(" ▀▀▀▀▀▀▀▀█▀▀▀▀▀▀▀")
}

test "shortcuts work with Caps Lock on" {
  var desk = after_typing("L")
  expect desk.text().contains("Lower the pen")
}

test "a window that's too small says so, and takes no strokes" {
  var desk = Table.new(each((77, 24), (80, 23)))
  desk.type_keys("6")
  expect desk.text().contains("enlarge") and desk.state.drawing.marks.is_empty()
}

test "a window of any size can be drawn" (columns: u8, rows: u8) {
  var desk = Table.new((columns, rows))
  expect desk.text().contains("Undo") == (columns >= 78 and rows >= 24)
}

test "the single key draws in each direction" {
  var desk = Table.new()
  for title in ["↗ Up and right", "→ Right", "→ Right", "↑ Up"] { desk.pick(title) }
  expect desk.state.drawing.pen() == Dot { x: 12, y: -8 }
}

test "the light stays for its whole time, and longer after a press" {
  var desk = Table.new()
  desk.wait(2900ms)
  desk.type_keys(" ")
  desk.wait(2999ms)
  expect desk.text().contains("> ↑ Up ")
  desk.wait(2s)
  expect desk.text().contains("> ↗ Up and right")
  desk.wait(1ms)
  expect desk.text().contains("> → Right")
}

test "a held key makes one stroke, and the light waits for it" {
  var desk = after_typing(each(" ", "\r"))
  desk.wait(500ms)
  for _ in 0..200 {
    desk.type_keys(" ")
    desk.wait(40ms)
  }

  expect desk.state.drawing.marks.size == 1 and desk.text().contains("> ↑ Up ")
}

test "a long wait changes nothing, and the choices still come round" {
  var desk = after_typing(" ")
  before = copy desk.state.drawing
  desk.wait(10m)
  expect desk.state.drawing == before
  desk.pick("Undo")
  expect desk.state.drawing.marks.is_empty()
}

test "Tab and Enter work with no timer at all" {
  var desk = after_typing("\t\t\r\r")
  expect desk.state.drawing.pen() == Dot { x: 8, y: 0 } and desk.session.next_timeout() is none
}

test "a shortcut puts the light out, and the single key brings it back without drawing" {
  var desk = after_typing("6")
  expect desk.state.light.lit() is none
  desk.type_keys(" ")
  expect desk.state.drawing.marks.size == 1 and desk.text().contains("> ↑ Up ")
}

test "one press hops, and another colors all the twins" {
  var desk = after_typing("662277cn3")
  expect desk.state.drawing.picture().at(Dot { x: -20, y: 20 }) == :wash(:apricot)
  desk.type_keys("n8")
  expect desk.state.drawing.picture().at(Dot { x: -2, y: 6 }) == :wash(:violet)
}

test "the single key colors shapes, and a color that's only lit isn't kept" {
  var desk = after_typing("662277 ")
  for title in ["Color the shapes", "Next shape", "Teal", "Next shape", "Draw"] { desk.pick(title) }
  expect desk.state.drawing.picture().at(Dot { x: 20, y: 20 }) == :wash(:teal)
  expect desk.state.drawing.picture().at(Dot { x: 6, y: 2 }) == :wash(:paper)
}

test "off the drawing page, the arrows move the light and not the pen" {
  var desk = after_typing("c{up}{up}{right}")
  expect desk.state.light.lit() == Page.color.choices().last()
  expect desk.state.drawing.marks.is_empty()
}

test "a pattern that's lit is shown, but only kept if it's picked" {
  var desk = after_typing("662277 ")
  for title in ["Menu", "Change the pattern"] { desk.pick(title) }
  flower = desk.art()
  desk.pick("Wallpapers")
  expect desk.text().contains("Tiles wallpaper") and desk.text().contains("4 turns, mirror, slides")
  expect desk.art() != flower
  desk.pick("Menu")
  expect desk.art() == flower
}

test "the single key switches to any pattern and back, and the screen is as it was" {
  pattern = each(symmetry.Pattern.all)
  var desk = after_typing("662277c3n7m ")
  before = desk.frame()
  family = ["Rosettes", "Borders", "Wallpapers"][Int(pattern.family())]
  for title in ["Change the pattern", family, pattern.title, "Menu"] { desk.pick(title) }
  expect desk.state.drawing.pattern == pattern
  for title in ["Change the pattern", "Rosettes", "Flower", "Menu"] { desk.pick(title) }
  expect tui.Display.new(tui.Modes {}).draw(desk.frame()).bytes
    == tui.Display.new(tui.Modes {}).draw(before).bytes
}

test "redo brings back what was undone by mistake" {
  expect after_typing("66uurr").state.drawing == after_typing("66").state.drawing
}

test "nothing moves during a rest, and the press that ends it picks nothing" {
  var desk = Table.new()
  for title in ["↑ Up", "Menu", "Rest"] { desk.pick(title) }
  expect desk.session.next_timeout() is none and desk.text().contains("Resting")
  desk.wait(5h)
  desk.type_keys(" ")
  expect desk.text().contains("> Draw") and not desk.text().contains("Resting")
}

test "the single key slows the light" {
  var desk = Table.new()
  for title in ["Menu", "Slower light", "Slower light"] { desk.pick(title) }
  desk.wait(5s)
  expect desk.text().contains("> Faster light") and desk.session.next_timeout() == 4s
}
