import time
import ./grid { Dot }
import ./listing
import ./plain { Painter }
import ./samples { Hops, after, record_after, star }
import ./symmetry { Pattern }

test "a stroke draws, unless the pen is lifted" {
  expect after([:stroke(:right)]).drawing.picture().at(Dot { x: 0, y: -4 }) is :ink
  lifted = after([:lift_pen, :stroke(:right)]).drawing
  expect lifted.picture() == App.new().drawing.picture() and lifted.pen() == Dot { x: 4, y: 0 }
}

test "the pen stops at the edge, and that leaves nothing to undo" {
  app = after(List.filled(6, Choice.stroke(:up)))
  expect app.drawing.pen() == Dot { x: 0, y: -20 } and app.drawing.marks.size == 5
  expect app.notice.contains("edge")
}

test "undo takes the pen back too" {
  expect after([:stroke(:up), :stroke(:left), :undo]).drawing.pen() == Dot { x: 0, y: -4 }
  expect after([:undo]).notice == "There's nothing to undo."
}

fn color_at(app: App, x: grid.Coordinate, y: grid.Coordinate) -> Color? {
  if app.drawing.picture().at(Dot { x, y }) is :wash(color) { color } else { none }
}

test "hops go outward through the shapes, and then start again" {
  app = after(star + [:paint(:rose), :hop, :paint(:gold), :hop, :paint(:sky), :hop])
  expect color_at(app, 4, 1) == :rose and color_at(app, -1, -4) == :rose
  expect color_at(app, 7, 4) == :gold and color_at(app, 20, 20) == :sky
  expect app.spot() == after(star).spot()
}

test "coloring starts again at the first bare shape" {
  app = after(star + [:paint(:rose), :open(:draw), :open(:color)])
  expect app.spot() == after(star + [:hop]).spot()
}

test "undoing a color goes back to its shape" {
  app = after(star + [:paint(:rose), :paint(:rose), :hop, :undo, :paint(:teal)])
  expect app.drawing == after(star + [:paint(:teal)]).drawing
}

test "after Color the rest the same shape is chosen, with the light and the glow as after a color" {
  var app = after(star + List.filled(each(0..3), Choice.hop))
  for _ in 0..10 { app.light.tick() }
  expect app.light.lit() == :color_rest and app.is_glowing
  var painted = copy app
  painted.choose(:paint(:teal))
  app.choose(:color_rest)
  expect app == App { ..painted, drawing: app.drawing }
  expect [color_at(app, 4, 1), color_at(app, 7, 4), color_at(app, 20, 20)] == [:gold, :rose, :sky]
}

test "undoing Color the rest chooses the first shape that it colored" {
  app = after(star + [:paint(:rose), :color_rest, :undo])
  expect app.is_glowing and app.drawing.marks == after(star + [:paint(:rose)]).drawing.marks
  expect after(star + [:paint(:rose), :color_rest, :undo, :paint(:teal)]).drawing
    == after(star + [:paint(:rose), :hop, :paint(:teal)]).drawing
}

test "with no bare shape, Color the rest only says so" {
  var app = after(star + [:color_rest, :paint(:teal), :undo])
  app.light.tick()
  before = copy app
  app.choose(:color_rest)
  expect app == App { ..before, notice: "Every shape has a color already." }
}

test "a sheet that's all ink says that there's nothing to color" {
  var app = App.new()
  app.drawing.add(:line(grid.dots))
  app.choose(each(:open(:color), :hop, :paint(:rose), :color_rest))
  expect app.notice.contains("no room") and app.drawing.marks.size == 1
}

test "strokes come in three lengths" {
  app = after([:stroke(:up), :change_length, :stroke(:up), :change_length, :stroke(:up)])
  expect app.drawing.pen() == Dot { x: 0, y: -14 }
}

test "the light can be made as slow as anyone needs, but never too fast" {
  expect after(List.filled(100, Choice.slower)).pace == 102s
  expect after([:faster, :faster, :faster]).pace == 1s
}

// Waits for the light to reach the choice and presses the single key, with no other input.
fn App.pick(edit self, edit now: Duration, choice: Choice) {
  for _ in 0..20 {
    now += 1s
    if @light.mode is :off {
      expect @press(now) is none
    } else if @light.lit() == choice {
      expect @press(now) == choice
      return @choose(choice)
    } else {
      @tick(now)
    }
  }

  panic("the light never came to it")
}

// Enough pieces for two pages, so that every slot is offered.
fn full_shelf() -> Listing {
  record = record_after([:stroke(:up)])
  date = time.date(record.version.changed)
  entry = Entry { name: "piece", record, date, is_on_table: false }
  Listing.of(List.filled(listing.page_size + 1, Frozen.of(entry)), 0)
}

test "after anything at all, the single key reaches any choice" (
  before: [Choice; 6],
  goal: Choice,
) {
  var app = after(before), now = 0s
  app.light.offer(full_shelf())
  if app.light.page is not :menu { app.pick(edit now, :open(:menu)) }
  route: List<Page> = match goal {
    :stroke(_) | :lift_pen | :undo | :open(:menu) => [:draw]
    :hop | :paint(_) | :color_rest => [:color]
    :open(:patterns(_)) => [:families]
    :switch_to(pattern) => [:families, :patterns(pattern.family())]
    :new_sheet | :quit => [:finish]
    :reopen(_) | :older_pieces => [:shelf]
    else => []
  }

  for page in route { app.pick(edit now, :open(page)) }
  app.pick(edit now, goal)
}

test "every shape is one color, whatever was drawn, undone or switched" (chosen: [Choice; 24]) {
  sheet = after(star + chosen).drawing.picture()
  for dot in grid.dots {
    for direction in [Direction.right, :down] {
      next = dot.step(direction) else continue
      expect sheet.at(dot) is :ink or sheet.at(next) is :ink or sheet.at(dot) == sheet.at(next)
    }
  }
}

test "coloring starts at the shape around the center, in a staggered wallpaper too" {
  pattern = each(Pattern.tiles, :trellis, :scales)
  app = after([
    :switch_to(pattern),
    :change_length,
    :change_length,
    :lift_pen,
    :stroke(:up),
    :lift_pen,
    :stroke(:down_right),
    :stroke(:down_left),
    :open(:color),
    :paint(:rose),
  ])

  expect color_at(app, 0, 0) == :rose and color_at(app, 4, 2) == :paper
}

// Strokes that are drawn by chance seldom close, so whole figures are steps too.
type Step =
  | move(Direction)
  | walk(Direction)
  | square(Direction)
  | triangle(Direction)
  | resize
  | take_back
  | color_next
  | try_on(Pattern)

fn turning(first: Direction, eighths: [Int]) -> List<Choice> {
  eighths.map(turn => Choice.stroke(Direction.all[(Int(first) + turn) % 8]))
}

fn choices_for(step: Step) -> List<Choice> {
  match step {
    :move(way) => [:stroke(way)]
    :walk(way) => [:lift_pen, :stroke(way), :lift_pen]
    :square(way) => turning(way, [0, 2, 4, 6])
    :triangle(way) => turning(way, [0, 0, 2, 2, 5, 5])
    :resize => [:change_length]
    :take_back => [:undo]
    :color_next => [:open(:color), :paint(:rose)]
    :try_on(pattern) => [:switch_to(pattern)]
  }
}

fn lines_in(pattern: Pattern, own_strokes: [Dot]) -> Painter {
  var painter = Painter.new(pattern)
  painter.draw(own_strokes)
  painter
}

test "a color stays with my own twin, in every pattern where that's still a shape" (
  pattern: Pattern,
  steps: [Step; 5],
  hops: Hops,
) {
  var app = after([Choice.switch_to(pattern)] + steps.flat_map(step => choices_for(step)))
  for choice in [Choice.open(:color)] + List.filled(hops, Choice.hop) { app.choose(choice) }
  chosen = app.spot() else return
  var own_strokes = List<Dot>()
  for mark in app.drawing.marks {
    if mark is :line(stroke) { own_strokes.extend(stroke) }
  }

  twin = lines_in(app.drawing.pattern, own_strokes).own_twin(chosen, own_strokes)
  patterns =
    Pattern.all.filter(other => lines_in(other, own_strokes).shape_on_sheet(twin.keys()[0]) == twin)
  for color in [Color.gold, :rose, :paper] {
    var colored = copy app
    colored.choose(:paint(color))
    expect patterns.all(other => shows(colored, other, twin, color))
    if patterns.all(other => shows(app, other, twin, color)) {
      expect colored.drawing == app.drawing
    } else {
      expect colored.drawing.marks.last() is :fill(spot, _) and twin.has(spot)
    }
  }
}

// A drawing on the color page, in which a few shapes may have been colored or cleared.
fn partly_colored(pattern: Pattern, steps: [Step], colors: [(Hops, Color)]) -> App {
  drawn = steps.flat_map(step => choices_for(step))
  colored = colors.flat_map(((hops, color)) => List.filled(hops, Choice.hop) + [:paint(color)])
  after([Choice.switch_to(pattern)] + drawn + [:open(:color)] + colored)
}

test "Color the rest gives the plain painter's picture" (
  pattern: Pattern,
  steps: [Step; 5],
  colors: [(Hops, Color); 3],
) {
  var app = partly_colored(pattern, steps, colors), painter = Painter.new(app.drawing.pattern)
  for mark in app.drawing.marks { painter.add(mark) }

  painter.color_rest(app.drawing.picture().spots())
  app.choose(:color_rest)
  expect painter.matches(app.drawing.picture())
}

test "in every pattern, Color the rest looks as if each bare shape was colored by hand" (
  pattern: Pattern,
  steps: [Step; 5],
  colors: [(Hops, Color); 2],
) {
  var at_once = partly_colored(pattern, steps, colors), by_hand = copy at_once
  at_once.choose(:color_rest)
  colored = at_once.drawing.picture()
  for _ in colored.spots() {
    by_hand.choose(:open(:color))  // This chooses the first bare shape.
    spot = by_hand.spot() else break
    if by_hand.drawing.picture().at(spot) != :wash(:paper) { break }
    :wash(color) = colored.at(spot) else panic("it's in a shape")
    by_hand.choose(:paint(color))
  }

  for other in Pattern.all {
    at_once.choose(:switch_to(other))
    by_hand.choose(:switch_to(other))
    expect at_once.drawing.picture() == by_hand.drawing.picture()
  }
}

fn shows(app: App, pattern: Pattern, dots: Set<Dot>, color: Color) -> Bool {
  var tried = copy app.drawing
  tried.switch_to(pattern)
  sheet = tried.picture()
  dots.all(dot => sheet.at(dot) == :wash(color))
}
