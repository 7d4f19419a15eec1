// A Session runs the view with no terminal.
import system { FakeDisk, FakeEnv }
import ./art
import ./dots { painted }
import ./drawing { Drawing }
import ./grid { Dot }
import ./picture { Color }
import ./samples { record_after }
import ./symmetry { Pattern }
import ./typing { down, enter, right, space, up }

// No task keeps up with the changes here, so a piece is only kept when the table waits for that.
with Fs, Disk, FileInfo, FileControl = FakeDisk.new(),
  Env = FakeEnv.new(),
  pauses.Pauses = pauses.Stopwatch.new(),
  Keeper = keeper.Desk.new()

type Table { state: App, session: ui.Session }

fn Table.new(size: (Int, Int) = (80, 24)) -> Table {
  var started = Table { state: App.new(), session: ui.Session.new(size) }
  _ = started.text()
  started
}

fn Table.frame(edit self) -> tui.Frame {
  @session.render((edit provider) => with ui.View = edit provider { show(edit @state, "cards") })
}

fn Table.text(edit self) -> Text { @frame().text() }

// The left part of the screen, which has the picture.
fn Table.picture_text(edit self) -> List<List<Char>> {
  @text().lines().map(line => copy line.char_list().first_items(46))
}

// Waits a second between one burst of keys and the next.
fn Table.type_keys(edit self, keys: Str) {
  for at, burst in typing.bursts(keys) {
    if at > 0 { @wait(1s) }
    @session.send_keys(burst)
    _ = @frame()
  }
}

table Window | columns: Int {
  roomy      | 80
  too_small  | 40
}

// The window has this size for the pause too.
fn Table.type_after(edit self, pause: Duration, keys: Str, window: Window = :roomy) {
  @session.resize((window.columns, 24))
  @wait(pause)
  @type_keys(keys)
}

// Lets time pass, with a frame whenever a timer is due.
fn Table.wait(edit self, time: Duration) {
  var left = time
  while left > 0s {
    step = min(left, @session.next_timeout() else left)
    @session.advance(step)
    _ = @frame()
    left -= step
  }
}

// Sends the key as a keyboard does when it's held for a second and a half.
fn Table.hold(edit self, key: Str) {
  @type_keys(key)
  @wait(500ms)
  for _ in 0..30 {
    @type_keys(key)
    @wait(30ms)
  }
}

// Waits until the screen shows the light on this title, and then presses the single key.
fn Table.pick(edit self, title: Str, switch: Str = space) {
  for _ in 0..30 {
    if @text().replace("\n", " ").contains("> {title} ") {
      @wait(800ms)
      @type_keys(switch)
      return
    }

    @wait(@session.next_timeout() else panic("the light has stopped"))
  }

  panic("the light never came to {title}")
}

fn after_typing(keys: Str) -> Table {
  var table = Table.new()
  table.type_keys(keys)
  table
}

test "arrows and the number pad steer the pen" {
  expect after_typing("{up}{right} {right}").state.drawing.pen() == Dot { x: 8, y: -4 }
  expect after_typing("3 3\x1b[H").state.drawing.pen() == Dot { x: 4, y: 4 }
}

test "each direction goes the way that it says, by its title, its digit and its key" {
  (title, digit, key, x, y) = each(
    ("↑ Up", "8", up, 0, -4),
    ("↗ Up and right", "9", "\x1b[5~", 4, -4),
    ("→ Right", "6", right, 4, 0),
    ("↘ Down and right", "3", "\x1b[6~", 4, 4),
    ("↓ Down", "2", down, 0, 4),
    ("↙ Down and left", "1", "\x1b[F", -4, 4),
    ("← Left", "4", "\x1b[D", -4, 0),
    ("↖ Up and left", "7", "\x1b[H", -4, -4),
  )

  var table = Table.new()
  table.pick(title)
  expect table.state.drawing.pen() == grid.dot_at(x, y)
  expect after_typing(digit).state.drawing == table.state.drawing
  expect after_typing(key).state.drawing == table.state.drawing
}

test "a stroke is as long as the menu says" {
  (keys, name, steps) = each(("m", "medium", 4), ("em", "long", 8), ("e,em", "short", 2))
  var table = after_typing(keys)
  expect table.text().contains("Stroke length: {name}")
  table.type_keys("d6")
  expect table.state.drawing.pen().x == steps
}

test "a stroke shows on both sides of the center" {
  var table = after_typing("6 6")
  expect table.text().contains(" ▀▀▀▀▀▀▀▀█▀▀▀▀▀▀▀")
}

test "shortcuts work with Caps Lock on" {
  var table = after_typing("L")
  expect table.text().contains("Lower the pen")
}

test "a window that's too small says so, and takes no strokes" {
  var table = Table.new(each((77, 24), (80, 23)))
  table.type_keys("6")
  expect table.text().contains("enlarge") and table.state.drawing.marks.is_empty()
}

test "a window of any size can be drawn" (columns: u8, rows: u8) {
  var table = Table.new((columns, rows))
  expect table.text().contains("Undo") == (columns >= 78 and rows >= 24)
}

test "the single key draws in each direction" {
  var table = Table.new()
  for title in ["↗ Up and right", "→ Right", "→ Right", "↑ Up"] { table.pick(title) }
  expect table.state.drawing.pen() == Dot { x: 12, y: -8 }
}

test "the light stays for its whole time, and longer after a press" {
  var table = Table.new()
  table.wait(2900ms)
  table.type_keys(space)
  table.wait(2999ms)
  expect table.text().contains("> ↑ Up ")
  table.wait(2s)
  expect table.text().contains("> ↗ Up and right")
  table.wait(1ms)
  expect table.text().contains("> → Right")
}

test "a held key makes one stroke, and the light waits for it" {
  var table = after_typing(each(space, enter))
  table.wait(500ms)
  for _ in 0..200 {
    table.type_keys(space)
    table.wait(40ms)
  }

  expect table.state.drawing.marks.size == 1 and table.text().contains("> ↑ Up ")
}

test "a held steering key makes one stroke" {
  var table = Table.new()
  table.hold(each(right, "6"))
  expect table.state.drawing.marks.size == 1 and table.state.drawing.pen() == Dot { x: 4, y: 0 }
}

test "a held undo takes back one stroke" {
  var table = after_typing("639")
  table.hold("u")
  expect table.state.drawing.picture() == after_typing("63").state.drawing.picture()
  table.type_keys("r")
  expect table.state.drawing == after_typing("639").state.drawing
}

test "a held undo takes back one color, on a keyboard that repeats slowly" {
  (key, rate) = (each("u", space, enter), each(2, 3, 4))
  var table = after_typing("6 e 3 9 e 3 e 2 e 1 c 4 n 1 n 7 d")
  table.type_keys(key)
  if key != "u" { table.pick("Undo", key) }  // The first press only started the light.
  table.type_after(500ms, key)
  for _ in 0..10 * rate { table.type_after(Duration.from_ms(1000 / rate), key) }
  expect table.ink() == 233
  expect [Color.gold, :rose, :paper].map(color => table.dots_of(color).size) == [452, 452, 544]
}

test "steady quick tapping makes one stroke, and a press after a rest makes another" {
  var table = after_typing("6")
  for _ in 0..3 { table.type_after(500ms, "6") }
  expect table.state.drawing.marks.size == 1 and table.ink() == 17
  table.type_after(1s, "6")
  expect table.ink() == 33
}

test "a held l lifts the pen once, even if Shift is brushed" {
  var table = Table.new()
  table.hold("l")
  expect not table.state.is_pen_down
  table.type_keys("L")
  expect not table.state.is_pen_down
}

test "a key that was only tapped counts again once it's been left alone for 0.75 s" {
  (pause, strokes) = each((100ms, 1), (749ms, 1), (750ms, 2), (1s, 2))
  var table = after_typing("6")
  table.wait(pause)
  table.type_keys("6")
  expect table.state.drawing.marks.size == strokes and table.state.drawing.pen().x == 4 * strokes
}

test "a key counts again 0.75 s after its last repeat" {
  (pause, strokes) = each((250ms, 1), (749ms, 1), (750ms, 2))
  var table = after_typing("6")
  table.wait(700ms)
  table.type_keys("6")
  table.wait(pause)
  table.type_keys("6")
  expect table.state.drawing.marks.size == strokes
}

test "a key counts at once after any other key, even one that does nothing" {
  expect after_typing("636").state.drawing.marks.size == 3
  expect after_typing("6{right}6").state.drawing.marks.size == 3
  between = each("x", "\t", space, enter, "\x1bx", "\x0c")
  expect after_typing("6{between}6").state.drawing.marks.size == 2
}

test "a held Enter picks once from a light that was moved by hand, and leaves it still" {
  var table = after_typing("\t\t")
  table.hold(enter)
  table.wait(1m)
  expect table.state.drawing.marks.size == 1 and table.state.drawing.pen() == Dot { x: 4, y: 0 }
  expect table.text().contains("> → Right")
}

test "a held Enter picks once on a terminal that sends CR LF for it" {
  var table = after_typing(each("", "\t"))
  table.hold("\r\n")
  expect table.state.drawing.marks.size == 1
}

test "a bare line feed is a press, and one after a carriage return is part of that press" {
  expect after_typing("\n \n").ink() == 33
  expect after_typing("\r\n").ink() == 17
}

test "a held key picks nothing on the page that it opened" {
  var table = after_typing("p\t")
  table.hold(enter)
  expect table.state.light.page == :patterns(:rosette) and table.state.drawing.pattern is :flower
}

test "a key that's held while the window is too small is still one press afterwards" {
  (before, key) = each(("", "6"), ("", space), ("", enter), ("\t", enter))
  var table = after_typing(before + key)
  for window in [Window.too_small, :roomy] {
    for _ in 0..10 { table.type_after(100ms, key, window) }
  }

  expect table.state.drawing.marks.size == 1
}

test "a key that was first pressed in too small a window counts at once in a larger one" {
  key = each("6", space)
  var table = Table.new((40, 24))
  table.type_keys(key)
  table.session.resize((80, 24))
  table.type_keys(key)
  expect table.state.drawing.marks.size == 1
}

test "the single key's timing is the same whatever comes between its presses" {
  var table = after_typing("_6_")
  expect table.state.drawing.marks.size == 2 and table.state.light.mode is :off
}

test "a long wait changes nothing, and the choices still come round" {
  var table = after_typing(space)
  before = copy table.state.drawing
  table.wait(10m)
  expect table.state.drawing == before
  table.pick("Undo")
  expect table.state.drawing.marks.is_empty()
}

test "Enter picks with no timer after Tab, and is the single key after that" {
  var table = after_typing("\t\t\r")
  table.wait(1s)
  expect table.state.drawing.pen() == Dot { x: 4, y: 0 } and table.session.next_timeout() is none
  table.type_keys(enter)
  expect table.state.drawing.pen() == Dot { x: 8, y: 0 } and table.session.next_timeout() == 3s
}

test "Tab and Enter in turn never set the light moving" {
  var table = after_typing("\t\t\r\t\r")
  table.wait(1m)
  expect table.state.drawing == after_typing("63").state.drawing
  expect table.text().contains("> ↘ Down and right")
}

test "after a helper chose the pattern by hand, an Enter switch finishes the piece" {
  var table = after_typing("p {down} \r {down} \r")
  table.wait(1s)
  expect table.state.drawing.pattern is :pinwheel and table.text().contains("> ↑ Up ")
  expect table.session.next_timeout() is none
  table.type_keys(enter)
  expect table.state.drawing.marks.size == 1 and table.state.drawing.pen() == Dot { x: 0, y: -4 }
  table.wait(2999ms)
  expect not table.text().contains("> ↗ Up and right")
  table.wait(1ms)
  expect table.text().contains("> ↗ Up and right")
  for title in ["Color the shapes", "Teal", "Menu", "Save a card", "Finish", "Save and quit"] {
    table.pick(title, enter)
  }

  expect table.state.drawing.picture().at(Dot { x: 20, y: 20 }) == :wash(:teal)
  expect Fs.files["cards/card-001.txt"] == art.card(table.state.drawing.picture())
  expect table.session.has_quit()
}

test "a rest that was picked by hand lasts while Enter is held, and Enter then ends it" {
  var table = after_typing("m" + "\t".repeat(6))
  table.hold(enter)
  expect table.text().contains("Resting") and table.state.light.mode is :off
  table.wait(1s)
  table.type_keys(enter)
  expect table.text().contains("> Draw") and table.state.light.mode is :cycling
}

test "the help says what Enter will do" {
  var table = after_typing("\t")
  expect table.text().contains("Tab moves, and Enter picks.")
  table.type_keys(enter)
  expect table.text().contains("Space or Enter picks and")
  expect table.text().contains("cycles on. Tab moves by hand.")
  expect not table.text().contains("Tab moves, and Enter picks.")
}

test "a shortcut puts the light out, and the single key brings it back without drawing" {
  var table = after_typing("6")
  expect table.state.light.lit() is none
  table.type_keys(space)
  expect table.state.drawing.marks.size == 1 and table.text().contains("> ↑ Up ")
}

test "one press hops, and another colors all the twins" {
  var table = after_typing("6 62 27 7cn3")
  expect table.state.drawing.picture().at(Dot { x: -20, y: 20 }) == :wash(:apricot)
  table.type_keys("n8")
  expect table.state.drawing.picture().at(Dot { x: -2, y: 6 }) == :wash(:violet)
}

test "the single key colors shapes, and a color that's only lit isn't kept" {
  var table = after_typing("6 62 27 7_")
  for title in ["Color the shapes", "Next shape", "Teal", "Next shape", "Draw"] {
    table.pick(title)
  }

  expect table.state.drawing.picture().at(Dot { x: 20, y: 20 }) == :wash(:teal)
  expect table.state.drawing.picture().at(Dot { x: 6, y: 2 }) == :wash(:paper)
}

test "each color paints the shade that its name says, by its title and its digit" {
  (title, digit, shade) = each(
    ("Rose", "1", 211),
    ("Poppy", "2", 167),
    ("Apricot", "3", 215),
    ("Gold", "4", 221),
    ("Leaf", "5", 107),
    ("Teal", "6", 73),
    ("Sky", "7", 117),
    ("Violet", "8", 140),
    ("No color", "0", 230),
  )

  var table = after_typing("c1_")
  table.pick(title)
  sheet = table.state.drawing.picture()
  expect sheet.at(grid.center) is :wash(color) and art.shade(color) == shade
  expect after_typing("c{digit}").state.drawing.picture() == sheet
}

test "Color the rest comes between No color and Undo, and its key works on that page only" {
  var table = after_typing("c")
  lines = table.text().lines().map(line => copy line)
  expect lines[13].contains("No color") and lines[15].contains("Undo")
  expect lines[14].contains("Color the rest") and lines[14].trim().ends_with(" a")
  table.type_keys(each("a", "A"))
  expect table.dots_of(:gold) == grid.dots
  for page in ["", "m", "p", "p\t\r", "f", "g"] {
    expect after_typing("{page}a").state.drawing.marks.is_empty()
  }
}

test "off the drawing page, the arrows move the light and not the pen" {
  var table = after_typing("c{up}{up}{right}")
  expect table.state.light.lit() == Page.color.choices().last()
  expect table.state.drawing.marks.is_empty()
}

test "a pattern that's lit is shown, but only kept if it's picked" {
  var table = after_typing("6 62 27 7_")
  for title in ["Menu", "Change the pattern"] { table.pick(title) }
  flower = table.picture_text()
  table.pick("Wallpapers")
  expect table.text().contains("Tiles wallpaper")
    and table.text().contains("4 turns, mirror, slides")
  expect table.picture_text() != flower
  table.pick("Menu")
  expect table.picture_text() == flower
}

test "the single key switches to any pattern and back, and the screen is as it was" {
  pattern = each(Pattern.all)
  var table = after_typing("6 62 27 7c3n7m_")
  before = table.frame()
  family = ["Rosettes", "Borders", "Wallpapers"][Int(pattern.family())]
  for title in ["Change the pattern", family, pattern.title, "Menu"] { table.pick(title) }
  expect table.state.drawing.pattern == pattern
  for title in ["Change the pattern", "Rosettes", "Flower", "Menu"] { table.pick(title) }
  expect tui.Display.new(tui.Modes {}).draw(table.frame()).bytes
    == tui.Display.new(tui.Modes {}).draw(before).bytes
}

test "redo brings back what was undone by mistake" {
  expect after_typing("6 6u ur r").state.drawing == after_typing("6 6").state.drawing
}

test "nothing moves during a rest, and the press that ends it picks nothing" {
  var table = Table.new()
  for title in ["↑ Up", "Menu", "Rest"] { table.pick(title) }
  expect table.session.next_timeout() is none and table.text().contains("Resting")
  table.wait(5h)
  table.type_keys(space)
  expect table.text().contains("> Draw") and not table.text().contains("Resting")
}

test "the single key slows the light" {
  var table = Table.new()
  for title in ["Menu", "Slower light", "Slower light"] { table.pick(title) }
  table.wait(5s)
  expect table.text().contains("> Faster light") and table.session.next_timeout() == 4s
}

test "the single key saves a card, and an unchanged picture isn't saved twice" {
  var table = after_typing("6 62 27 7c3_")
  for title in ["Menu", "Save a card", "Save a card"] { table.pick(title) }
  expect table.text().contains("saved as card-001.txt") and Fs.files.size == 1
  expect Fs.files["cards/card-001.txt"] == art.card(table.state.drawing.picture())
}

test "the README's first piece comes out at any speed" {
  var table = after_typing("6e39e3e2e1c4n1n7fq".char_list().map(key => "{key}").join(each("", " ")))
  expect table.state.drawing.picture() == after_typing("63 39 9321 1c4n1n7").state.drawing.picture()
  expect table.session.has_quit()
}

test "a blank sheet makes no card" {
  var table = after_typing("s")
  expect table.text().contains("Draw or color something first") and Fs.files.is_empty()
}

test "starting afresh saves the picture, and keeps the pattern" {
  var table = after_typing("6 6_")
  for title in ["Menu", "Change the pattern", "Borders", "Vine"] { table.pick(title) }
  card = art.card(table.state.drawing.picture())
  for title in ["Menu", "Finish", "Save and start afresh"] { table.pick(title) }
  expect Fs.files["cards/card-001.txt"] == card
  expect table.state.drawing.marks.is_empty() and table.state.drawing.pattern is :vine
}

test "on a full disk the picture stays, and can be saved later" {
  Fs.free_bytes = 0
  var table = after_typing("6 6fn")
  expect table.text().contains("isn't saved") and table.state.drawing.marks.size == 2
  Fs.free_bytes = 1 << 20
  table.wait(1s)
  table.type_keys("n")
  expect Fs.files.has("cards/card-001.txt") and table.state.drawing.marks.is_empty()
}

const sample_keys: List<Text> =
  ["\t", enter, space, space, up, right] + "1234567890acdefglmnoprsuz+-".char_list().map(c => "{c}")

test "no run of keys and waits breaks the screen" (steps: [u8; 30]) {
  shelve(9)
  var table = Table.new()
  for step in steps {
    table.type_keys(sample_keys[step % sample_keys.size])
    table.wait(1s * (step % 4))
    expect table.text().contains("Space")
  }
}

// How long a keyboard waits before it repeats a key, and then between repeats.
type GapMs = Int where 0 <= it < 750

// Repeats the key once in each of the windows, and then once more in a roomy one.
fn Table.repeat(edit self, key: Str, delay: GapMs, gap: GapMs, windows: [Window]) {
  for i, window in windows {
    @type_after(Duration.from_ms(if i == 0 { delay } else { gap }), key, window)
  }

  @type_after(0s, key)
}

test "any key that's held does just what its first press did" (
  steps: [u8; 8],
  delay: GapMs,
  gap: GapMs,
  windows: [Window; 4],
) {
  var table = after_typing("639")
  for step in steps {
    key = sample_keys[step % sample_keys.size]
    table.wait(1s)
    table.type_keys(key)
    if key == "\t" or (key == up and table.state.light.page is not :draw) { continue }

    // A key that does nothing leaves the light cycling, so there the same time has to pass.
    is_idle = table.state.light.mode is :cycling and key != space and key != enter
    var tapped = copy table
    table.repeat(key, delay, gap, windows)
    if is_idle { tapped.repeat("", delay, gap, windows) }
    expect table.state.drawing == tapped.state.drawing and table.state.light == tapped.state.light
    expect table.text() == tapped.text()
  }
}

test "the light moves on while a key that does nothing is held" {
  var table = after_typing("p \r {right}")
  table.wait(1500ms)
  table.hold(right)
  expect table.text().contains("> Borders")
}

// Picks the choice with the switch alone, by way of the pages that lead to it.
fn Table.reach(edit self, goal: Choice, switch: Str) {
  if goal is :reopen(_) | :older_pieces {
    @reach(:open(:shelf), switch)
  } else if not @state.light.choices().has(goal) {
    pages = [Page.menu, :draw, :color, :families, :finish]
      + symmetry.Family.all.map(family => Page.patterns(family))
    page = pages.first_where(page => page.choices().has(goal)) else panic("no page has it")
    @reach(:open(page), switch)
  }

  for _ in 0..30 {
    @wait(800ms)
    if @state.light.lit() == goal { return @type_keys(switch) }
    @wait(@session.next_timeout() else panic("the light has stopped"))
  }

  panic("the light never came to it")
}

// The keys that move the light and pick have cases of their own, so that they come often.
type HelperKey = tab | enter | up | down | other(u8)

table bytes_of(key: HelperKey) -> Text {
  :tab         => "\t"
  :enter       => enter
  :up          => up
  :down        => down
  :other(step) => sample_keys[step % sample_keys.size]
}

// One way for a terminal to send Enter.
table Ending | bytes: Str {
  cr         | "\r"
  lf         | "\n"
  cr_lf      | "\r\n"
}

type PauseMs = Int where 0 <= it <= 3500

// Plays the keys, each after its pause, at a table with a folder of its own. Returns the screen,
// the drawing and the light's timer after each.
fn outcomes(keys: [(Text, PauseMs, Window)]) -> List<(Text, Drawing, Duration?)> {
  with Fs, Disk, FileInfo, FileControl = FakeDisk.new(), Keeper = keeper.Desk.new() {
    var table = Table.new()
    keys.map(((key, pause, window)) => {
      table.type_after(Duration.from_ms(pause), key, window)
      (table.text(), table.state.drawing, table.session.next_timeout())
    })
  }
}

test "Enter does the same, with the same timing, however each press of it is sent" (
  steps: [(HelperKey, Ending, PauseMs, Window); 10],
) {
  usual = steps.map(((key, _, pause, window)) => (bytes_of(key), pause, window))
  other = steps.map(((key, ending, pause, window)) => {
    (bytes_of(key).replace(enter, ending.bytes), pause, window)
  })

  expect outcomes(other) == outcomes(usual)
}

// Shelves sheets of 1, 2, 3 and more strokes. The first is the latest.
fn shelve(count: Size) {
  drawn = List.filled_by(count, i => Choice.stroke(if i % 2 == 0 { :right } else { :left }))
  for age in 0..count {
    record = record_after(drawn[..age + 1], Moment.from_seconds(-age))
    Fs.files["cards/pieces/older-{age}"] = record.encode()
  }
}

test "whatever keys a helper pressed, either switch reaches any choice" (
  pressed: [HelperKey; 6],
  goal: Choice,
) {
  switch = each(space, enter)
  shelve(9)
  var table = Table.new()
  for key in pressed { table.type_keys(bytes_of(key)) }

  // A press that picks a rest stops the light again, so it can take three.
  for _ in 0..3 {
    if table.session.next_timeout() is not none { break }
    table.wait(1s)
    table.type_keys(switch)
  }

  // The piece is over if the helper left the light on Save and quit.
  if table.session.has_quit() { return }
  table.reach(goal, switch)
  if goal is :open(page) { expect table.state.light.page == page }
  if goal is :reopen(_) { expect table.state.light.page is :draw }
  if goal is :older_pieces { expect table.state.light.pieces.first_shown == 8 }
  if goal is :switch_to(pattern) { expect table.state.drawing.pattern == pattern }
  expect table.session.has_quit() == (goal is :quit)
  expect (table.session.next_timeout() is none) == (goal is :rest)
}

fn Table.switch_to(edit self, pattern: Pattern) { @state.choose(:switch_to(pattern)) }

fn Table.dots_of(self, color: Color) -> List<Dot> { painted(@state.drawing, :wash(color)) }

fn Table.ink(self) -> Int { painted(@state.drawing, :ink).size }

test "a gold triangle stays gold in other patterns, and the background stays bare" {
  (pattern, gold) = each(
    (Pattern.flower, 168),
    (Pattern.pinwheel, 84),
    (Pattern.brooch, 84),
    (Pattern.swirl, 42),
    (Pattern.butterfly, 42),
    (Pattern.parade, 48),
    (Pattern.meadow, 138),
  )

  var table = after_typing("6 6 2 2 7 7 c 4")
  flower = table.state.drawing.picture()
  table.type_keys(space)
  table.reach(:switch_to(pattern), space)
  expect table.dots_of(:gold).size == gold and table.dots_of(:gold).has(Dot { x: 6, y: 2 })
  expect table.dots_of(:paper).has(Dot { x: 12, y: 6 })
  table.reach(:switch_to(:flower), space)
  expect table.state.drawing.picture() == flower
}

test "Color the rest colors the triangle that was drawn, as other patterns show" {
  (keys, inside) = each(("6 6 2 2 7 7", Dot { x: 6, y: 2 }), ("4 4 8 8 3 3", Dot { x: -6, y: -2 }))
  var table = after_typing("{keys} c a")
  table.switch_to(:butterfly)
  expect table.dots_of(:gold).size == 42 and table.dots_of(:gold).has(inside)
}

test "a triangle keeps its color in whichever of its places it was drawn" {
  (keys, inside) = each(
    ("6 6 8 8 1 1", Dot { x: 6, y: -2 }),
    ("4 4 2 2 9 9", Dot { x: -6, y: 2 }),
    ("4 4 8 8 3 3", Dot { x: -6, y: -2 }),
    ("2 2 6 6 7 7", Dot { x: 2, y: 6 }),
    ("2 2 4 4 9 9", Dot { x: -2, y: 6 }),
    ("8 8 6 6 1 1", Dot { x: 2, y: -6 }),
    ("8 8 4 4 3 3", Dot { x: -2, y: -6 }),
  )

  (pattern, gold) = each((Pattern.pinwheel, 84), (Pattern.butterfly, 42))
  var table = after_typing("{keys} c 4")
  table.switch_to(pattern)
  expect table.dots_of(:gold).size == gold and table.dots_of(:gold).has(inside)
}

test "the README's first piece is two gold diamonds on sky as a Brooch" {
  var table = after_typing("6 e 3 9 e 3 e 2 e 1 c 4 n 1 n 7")
  table.switch_to(:brooch)
  expect table.dots_of(:gold).size == 226
  expect table.dots_of(:paper).is_empty() and table.dots_of(:rose).is_empty()
  expect table.dots_of(:sky).has(Dot { x: 20, y: 20 })
}

test "a triangle at the edge of a wallpaper keeps its color in a rosette" {
  var table = Table.new()
  table.switch_to(:meadow)
  table.type_keys("l 6 6 6 l 6 6 2 2 7 7 c 4")
  expect table.dots_of(:gold).size == 180
  table.switch_to(:butterfly)
  expect table.dots_of(:gold).size == 42 and table.dots_of(:gold).has(Dot { x: 18, y: 2 })
}

test "a color that's redone stays with its triangle, and No color clears it in every pattern" {
  var table = after_typing("6 6 2 2 7 7 c 4 u r")
  table.switch_to(:butterfly)
  expect table.dots_of(:gold).size == 42
  table.switch_to(:flower)
  table.type_keys("c n 0")
  for pattern in Pattern.all {
    table.switch_to(pattern)
    expect table.dots_of(:gold).is_empty()
  }
}

test "with no strokes, a color fills the sheet in every pattern" {
  var table = after_typing("c 7")
  for pattern in Pattern.all {
    table.switch_to(pattern)
    expect table.dots_of(:sky) == grid.dots
  }
}

test "picking the color that a shape shows puts it on my own twin too" {
  // Two triangles that mirror each other and tie. Only the lower is colored in the Pinwheel.
  var table = Table.new()
  table.switch_to(:pinwheel)
  table.type_keys("6 6 2 2 7 7 c 4 d 6 6 8 8 1 1")
  table.switch_to(:flower)
  table.type_keys("c n 4")
  table.switch_to(:pinwheel)
  expect table.dots_of(:gold).has(Dot { x: 6, y: -2 })
}

test "picking the color that a shape has in every pattern leaves nothing to undo" {
  keys = each("4", "n 0", "n n 4")
  var table = after_typing("6 6 2 2 7 7 c 4 {keys}")
  expect table.state.drawing == after_typing("6 6 2 2 7 7 c 4").state.drawing
}

type Age = Int where 0 <= it < 20

test "either switch opens any piece, however late, and it's the one that was shown" (age: Age) {
  switch = each(space, enter)
  shelve(20)
  var table = Table.new()
  table.reach(:open(:shelf), switch)
  for _ in 0..age / 8 + 3 { table.pick("Older pieces", switch) }
  table.wait(1m)
  while table.state.light.lit() != :reopen(age % 8) { table.wait(1s) }
  shown = table.state.preview()
  table.type_keys(switch)
  expect table.state.drawing == shown and shown.marks.size == age + 1
  expect table.state.light.page is :draw and not Fs.files.has("cards/card-001.txt")
}

test "Older pieces is only offered if there are more than eight" {
  count = each(0, 1, 8, 9)
  shelve(count)
  var table = after_typing("g")
  expect table.text().count("Flower, ") == min(count, 8)
  expect table.text().contains("Older pieces") == (count > 8)
}

test "the list holds still, and a piece opens as it was shown" {
  shelve(2)
  var table = after_typing("g")
  Fs.files["cards/pieces/older-0"] = copy "hello".bytes
  table.wait(1m)
  expect table.text().count("Flower, ") == 2
  table.type_keys("1")
  expect table.state.drawing == after_typing("6").state.drawing
}

test "a piece isn't opened if the picture that it would replace can't get its card" {
  shelve(1)
  Fs.free_bytes = 0
  var table = after_typing("98g1")
  expect table.text().contains("isn't saved") and table.state.drawing.marks.size == 2
  expect table.state.light.page is :shelf
}

test "picking the piece that's on the table only goes back to drawing, even if it's not kept" {
  var table = after_typing("6g")
  Fs.free_bytes = each(0, 1 << 20)
  table.type_keys("d8g_")
  expect table.state.preview() == table.state.drawing
  table.type_keys("1")
  expect table.state.drawing.marks.size == 2 and table.state.light.page is :draw
  expect Fs.files.keys() == ["cards/pieces/piece-001"]
}
