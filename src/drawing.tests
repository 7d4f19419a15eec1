import ./grid { Direction }
import ./plain { Painter }

fn Drawing.steer(edit self, directions: [Direction]) {
  for direction in directions { @add(:line(@pen().stroke(direction, 4))) }
}

fn colored_triangle() -> Drawing {
  var drawing = Drawing.new(:flower)
  drawing.steer([:right, :right, :down, :down, :up_left, :up_left])
  drawing.add(:fill(Dot { x: 6, y: 2 }, :gold))
  drawing
}

test "the pen follows its strokes, and a lifted one leaves no ink" {
  var drawing = Drawing.new(:flower)
  drawing.add(:travel(drawing.pen().stroke(:up, 4)))
  expect drawing.pen() == Dot { x: 0, y: -4 } and drawing.picture() == Picture.blank(:flower)
  expect drawing.undo() and drawing.pen() == grid.center
  expect not drawing.undo()
}

test "colors come back after a pattern in which they leaked or were hidden" {
  var drawing = colored_triangle()
  drawing.switch_to(each(Pattern.all))
  expect drawing.pattern is :flower or drawing.picture() != colored_triangle().picture()
  drawing.switch_to(:flower)
  expect drawing.picture() == colored_triangle().picture()
}

test "a line through a colored shape leaves both parts colored" {
  var drawing = colored_triangle()
  drawing.add(:line(Dot { x: 4, y: 0 }.stroke(:down, 4)))
  expect drawing.picture().at(Dot { x: 3, y: 1 }) == :wash(:gold)
  expect drawing.picture().at(Dot { x: 6, y: 2 }) == :wash(:gold)
}

test "a new mark ends the chance to redo" {
  var drawing = colored_triangle()
  expect drawing.undo()
  drawing.steer([:up])
  expect not drawing.redo()
}

test "any marks give the plain painter's picture" (pattern: Pattern, marks: [Mark; 6]) {
  var drawing = Drawing.new(pattern), painter = Painter.new(pattern)
  for mark in marks {
    drawing.add(mark)
    painter.add(mark)
  }

  expect painter.matches(drawing.picture())
}

test "coloring the rest is one mark, which leaves the pen where it was" {
  var drawing = Drawing.new(:flower)
  drawing.steer([:right, :right, :down, :down, :up_left, :up_left, :up])
  before = copy drawing
  expect drawing.color_rest() and drawing.pen() == before.pen()
  expect drawing.marks.last() is :fills(fills) and fills.size == 2
  colored = copy drawing
  expect drawing.undo() and drawing.marks == before.marks
  expect drawing.redo() and drawing == colored
}

test "with no bare shape, coloring the rest keeps the chance to redo" {
  var drawing = colored_triangle()
  expect drawing.color_rest()
  drawing.steer([:up])
  expect drawing.undo()
  before = copy drawing
  expect not drawing.color_rest() and drawing == before
}

test "coloring the rest begins a piece, and lines that come later don't change its colors" {
  var drawing = Drawing.new(:flower)
  expect drawing.color_rest() and drawing.is_begun()
  drawing.steer([:right, :right, :down, :down, :up_left, :up_left])
  sheet = drawing.picture()
  expect grid.dots.all(dot => sheet.at(dot) is :ink | :wash(:gold))
}
