import ./grid { Direction }
import ./plain { Painter }

// Returns the middle of the sheet, with # for ink and a color's first letter.
fn middle(picture: Picture, reach: grid.Coordinate) -> Text {
  var rows = List<Text>()
  for y in -reach..=reach {
    var row = ""
    for x in -reach..=reach {
      row.add(match picture.at(Dot { x, y }) {
        :wash(:paper) => "."
        :wash(color) => color.name[..1]
        :ink => "#"
      })
    }

    rows.push(row)
  }

  rows.join("\n")
}

test "one stroke makes a whole pinwheel" {
  var picture = Picture.blank(:pinwheel)
  picture.draw(Dot { x: 1, y: 0 }.stroke(:down_right, 1))
  expect middle(picture, 2) == """
    ...#.
    #.#..
    .#.#.
    ..#.#
    .#...
    """
}

test "a stroke across a seam lands where the plain painter puts it, in every pattern" {
  pattern = each(Pattern.all)
  stroke = Dot { x: 4, y: 2 }.stroke(each(Direction.all), 8)
  var picture = Picture.blank(pattern), painter = Painter.new(pattern)
  picture.draw(stroke)
  painter.draw(stroke)
  expect painter.matches(picture)
}

fn diamond() -> Picture {
  var picture = Picture.blank(:flower)
  picture.draw(grid.center.stroke(:right, 4))
  picture.draw(Dot { x: 4, y: 0 }.stroke(:up_left, 4))
  picture
}

test "coloring one shape colors its twins, and doesn't leak through a slanting line" {
  var picture = diamond()
  _ = picture.fill(Dot { x: 2, y: 1 }, :rose)
  expect middle(picture, 4) == """
    ....#....
    ...###...
    ..#r#r#..
    .#rr#rr#.
    #########
    .#rr#rr#.
    ..#r#r#..
    ...###...
    ....#....
    """
}

test "a spot on a line colors nothing" {
  var picture = diamond()
  _ = picture.fill(grid.center, :rose)
  expect picture == diamond()
}

test "twin shapes have one spot, and the background's comes last" {
  [inside, outside] = diamond().spots() else panic("there should be two")
  expect diamond().shape_at(inside).size == 2 and diamond().shape_at(outside).size > 200
}

test "a sheet that's all ink has no shapes" {
  var picture = Picture.blank(:meadow)
  picture.draw(grid.dots)
  expect picture.spots().is_empty()
}

// Long strokes, so that a few of them enclose something.
fn scribble(edit picture: Picture, edit painter: Painter, strokes: [(Dot, Direction)]) {
  for (from, direction) in strokes {
    picture.draw(from.stroke(direction, 24))
    painter.draw(from.stroke(direction, 24))
  }
}

test "colors land where the plain painter puts them" (
  pattern: Pattern,
  strokes: [(Dot, Direction); 4],
  fills: [(Dot, Color); 2],
) {
  var picture = Picture.blank(pattern), painter = Painter.new(pattern)
  scribble(edit picture, edit painter, strokes)
  for (spot, color) in fills {
    _ = picture.fill(spot, color)
    painter.fill(spot, color)
  }

  expect painter.matches(picture)
}

test "every shape has exactly one spot, in every pattern" {
  pattern = each(Pattern.all)
  var picture = Picture.blank(pattern), painter = Painter.new(pattern)
  scribble(edit picture, edit painter, [
    (Dot { x: -20, y: 4 }, :right),
    (Dot { x: 4, y: -20 }, :down),
    (Dot { x: -12, y: -8 }, :down_right),
  ])

  for spot in picture.spots() {
    expect picture.at(spot) == :wash(:paper)
    _ = picture.fill(spot, :teal)
    painter.fill(spot, :teal)
    expect painter.matches(picture)
  }

  expect grid.dots.all(dot => picture.at(dot) != :wash(:paper))
}

type Radius = Int where 1 <= it <= 12

test "the shapes that a disk at the center would hide come before all the others" (
  strokes: [(Dot, Direction); 4],
  radius: Radius,
) {
  var picture = Picture.blank(each(Pattern.all))
  for (from, direction) in strokes { picture.draw(from.stroke(direction, 24)) }
  var covered = copy picture
  covered.draw(grid.dots.filter(dot => dot.distance_squared() <= radius * radius))
  shows =
    picture.spots().map(spot => picture.shape_at(spot).any(dot => covered.at(dot) is not :ink))
  expect shows.is_sorted()
}

// Square rings around the center, which leave ten shapes.
fn rings() -> Picture {
  var picture = Picture.blank(:flower)
  for x in 2..20 by 2 { picture.draw(Dot { x, y: 0 }.stroke(:down, x)) }
  picture
}

// Each ring's paint, from the center outward.
fn ring_paints(picture: Picture) -> List<Paint> {
  List.filled_by(10, ring => picture.at(Dot { x: 2 * ring + 1, y: 0 }))
}

fn washes(colors: [Color]) -> List<Paint> { colors.map(color => Paint.wash(color)) }

test "bare shapes take the eight colors in turn, from the center outward" {
  var picture = rings()
  picture.fill_each(picture.fills_for_rest())
  expect ring_paints(picture)
    == washes([:gold, :rose, :sky, :leaf, :violet, :apricot, :teal, :poppy, :gold, :rose])
  expect picture.fills_for_rest().is_empty()
}

test "colors that are further out count too, and a large shape counts no more than a small one" {
  var picture = rings()
  _ = picture.fill(Dot { x: 3, y: 0 }, :gold)
  _ = picture.fill(Dot { x: 19, y: 0 }, :rose)
  picture.fill_each(picture.fills_for_rest())
  expect ring_paints(picture)
    == washes([:sky, :gold, :leaf, :violet, :apricot, :teal, :poppy, :gold, :rose, :rose])
}

test "a color that many shapes have is passed over for as long as others are rarer" {
  var picture = rings()
  for x in [1, 3] { _ = picture.fill(Dot { x, y: 0 }, :gold) }
  picture.fill_each(picture.fills_for_rest())
  expect ring_paints(picture)
    == washes([:gold, :gold, :rose, :sky, :leaf, :violet, :apricot, :teal, :poppy, :rose])
}
