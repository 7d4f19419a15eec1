// A key that's held or tapped quickly picks one choice. main.tests holds keys on a slow table.
import ./grid { Dot }
import ./picture { Color }
import ./typing { enter, right, sample_keys, space, up }
import ./view { Table, Window, after_typing }

with view

// Sends the key as a keyboard does when it's held for a second and a half.
fn Table.hold(edit self, key: Str) {
  @type_keys(key)
  @wait(500ms)
  for _ in 0..30 {
    @type_keys(key)
    @wait(30ms)
  }
}

// How long a keyboard waits before it repeats a key, and then between repeats.
type GapMs = Int where 0 <= it < 750

// Repeats the key once in each of the windows, and then once more in a roomy one.
fn Table.repeat(edit self, key: Str, delay: GapMs, gap: GapMs, windows: [Window]) {
  for i, window in windows {
    @type_after(Duration.from_ms(if i == 0 { delay } else { gap }), key, window)
  }

  @type_after(0s, key)
}

// A hold is one press.

test "a held key makes one stroke, and the light waits for it" {
  var table = after_typing(each(space, enter))
  table.wait(500ms)
  for _ in 0..200 {
    table.type_keys(space)
    table.wait(40ms)
  }

  expect table.state.drawing.marks.size == 1 and table.text().contains("> ↑ Up ")
}

test "a held steering key makes one stroke" {
  var table = Table.new()
  table.hold(each(right, "6"))
  expect table.state.drawing.marks.size == 1 and table.state.drawing.pen() == Dot { x: 4, y: 0 }
}

test "a held undo takes back one stroke" {
  var table = after_typing("639")
  table.hold("u")
  expect table.state.drawing.picture() == after_typing("63").state.drawing.picture()
  table.type_keys("r")
  expect table.state.drawing == after_typing("639").state.drawing
}

test "a held undo takes back one color, on a keyboard that repeats slowly" {
  (key, rate) = (each("u", space, enter), each(2, 3, 4))
  var table = after_typing("6 e 3 9 e 3 e 2 e 1 c 4 n 1 n 7 d")
  table.type_keys(key)
  if key != "u" { table.pick("Undo", key) }  // The first press only started the light.
  table.type_after(500ms, key)
  for _ in 0..10 * rate { table.type_after(Duration.from_ms(1000 / rate), key) }
  expect table.ink() == 233
  expect [Color.gold, :rose, :paper].map(color => table.dots_of(color).size) == [452, 452, 544]
}

test "a held l lifts the pen once, even if Shift is brushed" {
  var table = Table.new()
  table.hold("l")
  expect not table.state.is_pen_down
  table.type_keys("L")
  expect not table.state.is_pen_down
}

test "a held Enter picks once from a light that was moved by hand, and leaves it still" {
  var table = after_typing("\t\t")
  table.hold(enter)
  table.wait(1m)
  expect table.state.drawing.marks.size == 1 and table.state.drawing.pen() == Dot { x: 4, y: 0 }
  expect table.text().contains("> → Right")
}

test "a held Enter picks once on a terminal that sends CR LF for it" {
  var table = after_typing(each("", "\t"))
  table.hold("\r\n")
  expect table.state.drawing.marks.size == 1
}

test "a rest that was picked by hand lasts while Enter is held, and Enter then ends it" {
  var table = after_typing("m" + "\t".repeat(6))
  table.hold(enter)
  expect table.text().contains("Resting") and table.state.light.mode is :off
  table.wait(1s)
  table.type_keys(enter)
  expect table.text().contains("> Draw") and table.state.light.mode is :cycling
}

test "a held key picks nothing on the page that it opened" {
  var table = after_typing("p\t")
  table.hold(enter)
  expect table.state.light.page == :patterns(:rosette) and table.state.drawing.pattern is :flower
}

test "the light moves on while a key that does nothing is held" {
  var table = after_typing("p \r {right}")
  table.wait(1500ms)
  table.hold(right)
  expect table.text().contains("> Borders")
}

test "any key that's held does just what its first press did" (
  steps: [u8; 8],
  delay: GapMs,
  gap: GapMs,
  windows: [Window; 4],
) {
  var table = after_typing("639")
  for step in steps {
    key = sample_keys[step % sample_keys.size]
    table.wait(1s)
    table.type_keys(key)
    if key == "\t" or (key == up and table.state.light.page is not :draw) { continue }

    // A key that does nothing leaves the light cycling, so there the same time has to pass.
    is_idle = table.state.light.mode is :cycling and key != space and key != enter
    var tapped = copy table
    table.repeat(key, delay, gap, windows)
    if is_idle { tapped.repeat("", delay, gap, windows) }
    expect table.state.drawing == tapped.state.drawing and table.state.light == tapped.state.light
    expect table.text() == tapped.text()
  }
}

// When a key counts again.

test "a key that was only tapped counts again once it's been left alone for 0.75 s" {
  (pause, strokes) = each((100ms, 1), (749ms, 1), (750ms, 2), (1s, 2))
  var table = after_typing("6")
  table.wait(pause)
  table.type_keys("6")
  expect table.state.drawing.marks.size == strokes and table.state.drawing.pen().x == 4 * strokes
}

test "a key counts again 0.75 s after its last repeat" {
  (pause, strokes) = each((250ms, 1), (749ms, 1), (750ms, 2))
  var table = after_typing("6")
  table.wait(700ms)
  table.type_keys("6")
  table.wait(pause)
  table.type_keys("6")
  expect table.state.drawing.marks.size == strokes
}

test "steady quick tapping makes one stroke, and a press after a rest makes another" {
  var table = after_typing("6")
  for _ in 0..3 { table.type_after(500ms, "6") }
  expect table.state.drawing.marks.size == 1 and table.ink() == 17
  table.type_after(1s, "6")
  expect table.ink() == 33
}

test "a key counts at once after any other key, even one that does nothing" {
  expect after_typing("636").state.drawing.marks.size == 3
  expect after_typing("6{right}6").state.drawing.marks.size == 3
  between = each("x", "\t", space, enter, "\x1bx", "\x0c")
  expect after_typing("6{between}6").state.drawing.marks.size == 2
}

test "the single key's timing is the same whatever comes between its presses" {
  var table = after_typing("_6_")
  expect table.state.drawing.marks.size == 2 and table.state.light.mode is :off
}

// In a window that's too small.

test "a key that's held while the window is too small is still one press afterwards" {
  (before, key) = each(("", "6"), ("", space), ("", enter), ("\t", enter))
  var table = after_typing(before + key)
  for window in [Window.too_small, :roomy] {
    for _ in 0..10 { table.type_after(100ms, key, window) }
  }

  expect table.state.drawing.marks.size == 1
}

test "a key that was first pressed in too small a window counts at once in a larger one" {
  key = each("6", space)
  var table = Table.new((40, 24))
  table.type_keys(key)
  table.session.resize((80, 24))
  table.type_keys(key)
  expect table.state.drawing.marks.size == 1
}
