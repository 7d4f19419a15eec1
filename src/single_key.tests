// The light, and the switch that picks from it, whether that sends Space or Enter.
import system { FakeDisk }
import ./art
import ./choices { Choice }
import ./drawing { Drawing }
import ./grid { Dot }
import ./keeper { Keeper }
import ./typing { HelperKey, down, enter, keys_of, space }
import ./view { Table, Window, after_typing, shelve }

with view

// The cycling light.

test "the light stays for its whole time, and longer after a press" {
  var table = Table.new()
  table.wait(2900ms)
  table.type_keys(space)
  table.wait(2999ms)
  expect table.text().contains("> ↑ Up ")
  table.wait(2s)
  expect table.text().contains("> ↗ Up and right")
  table.wait(1ms)
  expect table.text().contains("> → Right")
}

test "the single key slows the light" {
  var table = Table.new()
  for title in ["Menu", "Slower light", "Slower light"] { table.pick(title) }
  table.wait(5s)
  expect table.text().contains("> Faster light") and table.session.next_timeout() == 4s
}

test "+ and - change the pace by a second, down to 1 s" {
  var table = Table.new()
  for (key, seconds) in [("+", 1), ("+", 1), ("-", 2), ("-", 3)] {
    table.type_after(1s, key)
    expect table.bottom_line() == "The light stays for {seconds}s on each choice."
  }
}

test "a long wait changes nothing, and the choices still come round" {
  var table = after_typing(space)
  before = copy table.state.drawing
  table.wait(10m)
  expect table.state.drawing == before
  table.pick("Undo")
  expect table.state.drawing.marks.is_empty()
}

test "nothing moves during a rest, and the press that ends it picks nothing" {
  var table = Table.new()
  for title in ["↑ Up", "Menu", "Rest"] { table.pick(title) }
  expect table.session.next_timeout() is none and table.text().contains("Resting")
  table.wait(5h)
  table.type_keys(space)
  expect table.text().contains("> Draw") and not table.text().contains("Resting")
}

test "a shortcut puts the light out, and the single key brings it back without drawing" {
  var table = after_typing("6")
  expect table.state.light.lit() is none
  table.type_keys(space)
  expect table.state.drawing.marks.size == 1 and table.text().contains("> ↑ Up ")
}

// A light that's moved by hand.

test "Enter picks with no timer after Tab, and is the single key after that" {
  var table = after_typing("\t\t\r")
  table.wait(1s)
  expect table.state.drawing.pen() == Dot { x: 4, y: 0 } and table.session.next_timeout() is none
  table.type_keys(enter)
  expect table.state.drawing.pen() == Dot { x: 8, y: 0 } and table.session.next_timeout() == 3s
}

test "Tab and Enter in turn never set the light moving" {
  var table = after_typing("\t\t\r\t\r")
  table.wait(1m)
  expect table.state.drawing == after_typing("63").state.drawing
  expect table.text().contains("> ↘ Down and right")
}

test "the help says what Enter will do" {
  var table = after_typing("\t")
  expect table.text().contains("Tab moves, and Enter picks.")
  table.type_keys(enter)
  expect table.text().contains("Space or Enter picks and")
  expect table.text().contains("cycles on. Tab moves by hand.")
  expect not table.text().contains("Tab moves, and Enter picks.")
}

test "after a helper chose the pattern by hand, an Enter switch finishes the piece" {
  var table = after_typing("p {down} \r {down} \r")
  table.wait(1s)
  expect table.state.drawing.pattern is :pinwheel and table.text().contains("> ↑ Up ")
  expect table.session.next_timeout() is none
  table.type_keys(enter)
  expect table.state.drawing.marks.size == 1 and table.state.drawing.pen() == Dot { x: 0, y: -4 }
  table.wait(2999ms)
  expect not table.text().contains("> ↗ Up and right")
  table.wait(1ms)
  expect table.text().contains("> ↗ Up and right")
  for title in ["Color the shapes", "Teal", "Menu", "Save a card", "Finish", "Save and quit"] {
    table.pick(title, enter)
  }

  expect table.state.drawing.picture().at(Dot { x: 20, y: 20 }) == :wash(:teal)
  expect Fs.files["cards/card-001.txt"] == art.card(table.state.drawing.picture())
  expect table.session.has_quit()
}

test "whatever keys a helper pressed, either switch reaches any choice" (
  pressed: [HelperKey; 6],
  goal: Choice,
) {
  switch = each(space, enter)
  shelve(9)
  var table = Table.new()
  for key in pressed { table.type_keys(keys_of(key)) }

  // A press that picks a rest stops the light again, so it can take three.
  for _ in 0..3 {
    if table.session.next_timeout() is not none { break }
    table.wait(1s)
    table.type_keys(switch)
  }

  // The piece is over if the helper left the light on Save and quit.
  if table.session.has_quit() { return }
  table.reach(goal, switch)
  if goal is :open(page) { expect table.state.light.page == page }
  if goal is :reopen(_) { expect table.state.light.page is :draw }
  if goal is :older_pieces { expect table.state.light.pieces.first_shown == 8 }
  if goal is :switch_to(pattern) { expect table.state.drawing.pattern == pattern }
  expect table.session.has_quit() == (goal is :quit)
  expect (table.session.next_timeout() is none) == (goal is :rest)
}

// The ways to send Enter.

test "a bare line feed is a press, and one after a carriage return is part of that press" {
  expect after_typing("\n \n").ink() == 33
  expect after_typing("\r\n").ink() == 17
}

// One way for a terminal to send Enter.
table Ending | bytes: Str {
  cr         | "\r"
  lf         | "\n"
  cr_lf      | "\r\n"
}

type PauseMs = Int where 0 <= it <= 3500

// Plays the keys, each after its pause, at a table with a folder of its own. Returns the screen,
// the drawing and the light's timer after each.
fn outcomes(keys: [(Text, PauseMs, Window)]) -> List<(Text, Drawing, Duration?)> {
  with Fs, Disk, FileInfo, FileControl = FakeDisk.new(), Keeper = keeper.Desk.new() {
    var table = Table.new()
    keys.map(((key, pause, window)) => {
      table.type_after(Duration.from_ms(pause), key, window)
      (table.text(), table.state.drawing, table.session.next_timeout())
    })
  }
}

test "Enter does the same, with the same timing, however each press of it is sent" (
  steps: [(HelperKey, Ending, PauseMs, Window); 10],
) {
  usual = steps.map(((key, _, pause, window)) => (keys_of(key), pause, window))
  other = steps.map(((key, ending, pause, window)) => {
    (keys_of(key).replace(enter, ending.bytes), pause, window)
  })

  expect outcomes(other) == outcomes(usual)
}
