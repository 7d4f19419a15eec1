import ./grid { Dot }

fn after(chosen: [Choice]) -> App {
  var app = App.new()
  for choice in chosen { app.choose(choice) }
  app
}

test "a stroke draws, unless the pen is lifted" {
  expect after([:stroke(:right)]).drawing.picture().at(Dot { x: 0, y: -4 }) is :ink
  lifted = after([:lift_pen, :stroke(:right)]).drawing
  expect lifted.picture() == App.new().drawing.picture() and lifted.pen() == Dot { x: 4, y: 0 }
}

test "the pen stops at the edge, and that leaves nothing to undo" {
  app = after(List.filled(6, Choice.stroke(:up)))
  expect app.drawing.pen() == Dot { x: 0, y: -20 } and app.drawing.marks.size == 5
  expect app.notice.contains("edge")
}

test "undo takes the pen back too" {
  expect after([:stroke(:up), :stroke(:left), :undo]).drawing.pen() == Dot { x: 0, y: -4 }
  expect after([:undo]).notice == "There's nothing to undo."
}
