// A Session runs the view with no terminal.
import ./grid { Dot }

const up = "\x1b[A"
const right = "\x1b[C"

type Table { state: App, session: ui.Session }

fn Table.new(size: (Int, Int) = (80, 24)) -> Table {
  var started = Table { state: App.new(), session: ui.Session.new(size) }
  _ = started.text()
  started
}

fn Table.frame(edit self) -> tui.Frame {
  @session.render((edit provider) => with ui.View = edit provider { show(edit @state) })
}

fn Table.text(edit self) -> Text { @frame().text() }

fn Table.type_keys(edit self, keys: Str) {
  @session.send_keys(keys)
  _ = @frame()
}

fn after_typing(keys: Str) -> Table {
  var desk = Table.new()
  desk.type_keys(keys)
  desk
}

test "arrows and the number pad steer the pen" {
  expect after_typing("{up}{right}{right}").state.drawing.pen() == Dot { x: 8, y: -4 }
  expect after_typing("33\x1b[H").state.drawing.pen() == Dot { x: 4, y: 4 }
}

test "a stroke shows on both sides of the center" {
  var desk = after_typing("66")
  expect desk.text().contains(" ▀▀▀▀▀▀▀▀█▀▀▀▀▀▀▀")
}

test "shortcuts work with Caps Lock on" {
  var desk = after_typing("L")
  expect desk.text().contains("Lower the pen")
}

test "a window that's too small says so, and takes no strokes" {
  var desk = Table.new(each((77, 24), (80, 23)))
  desk.type_keys("6")
  expect desk.text().contains("enlarge") and desk.state.drawing.marks.is_empty()
}

test "a window of any size can be drawn" (columns: u8, rows: u8) {
  var desk = Table.new((columns, rows))
  expect desk.text().contains("Undo") == (columns >= 78 and rows >= 24)
}
