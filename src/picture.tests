import ./grid { Direction }
import ./plain { Painter }

// Returns the middle of the sheet, with # for ink.
fn middle(picture: Picture, reach: grid.Coordinate) -> Text {
  var rows = List<Text>()
  for y in -reach..=reach {
    var row = ""
    for x in -reach..=reach {
      row.add(match picture.at(Dot { x, y }) {
        :paper => "."
        :ink => "#"
      })
    }

    rows.push(row)
  }

  rows.join("\n")
}

test "one stroke makes a whole pinwheel" {
  var picture = Picture.blank(:pinwheel)
  picture.draw(Dot { x: 1, y: 0 }.stroke(:down_right, 1))
  expect middle(picture, 2) == """
    ...#.
    #.#..
    .#.#.
    ..#.#
    .#...
    """
}

test "a stroke across a seam lands where the plain painter puts it, in every pattern" {
  pattern = each(Pattern.all)
  stroke = Dot { x: 4, y: 2 }.stroke(each(Direction.all), 8)
  var picture = Picture.blank(pattern), painter = Painter.new(pattern)
  picture.draw(stroke)
  painter.draw(stroke)
  expect painter.matches(picture)
}
