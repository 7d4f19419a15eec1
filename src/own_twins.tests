// A color stays with the painter's own twin of its shape, as other patterns show.
import ./grid { Dot }
import ./symmetry { Pattern }
import ./typing { space }
import ./view { Table, after_typing }

with view

fn Table.switch_to(edit self, pattern: Pattern) { @state.choose(:switch_to(pattern)) }

test "a gold triangle stays gold in other patterns, and the background stays bare" {
  (pattern, gold) = each(
    (Pattern.flower, 168),
    (Pattern.pinwheel, 84),
    (Pattern.brooch, 84),
    (Pattern.swirl, 42),
    (Pattern.butterfly, 42),
    (Pattern.parade, 48),
    (Pattern.meadow, 138),
  )

  var table = after_typing("6 6 2 2 7 7 c 4")
  flower = table.state.drawing.picture()
  table.type_keys(space)
  table.reach(:switch_to(pattern), space)
  expect table.dots_of(:gold).size == gold and table.dots_of(:gold).has(Dot { x: 6, y: 2 })
  expect table.dots_of(:paper).has(Dot { x: 12, y: 6 })
  table.reach(:switch_to(:flower), space)
  expect table.state.drawing.picture() == flower
}

test "a triangle keeps its color in whichever of its places it was drawn" {
  (keys, inside) = each(
    ("6 6 8 8 1 1", Dot { x: 6, y: -2 }),
    ("4 4 2 2 9 9", Dot { x: -6, y: 2 }),
    ("4 4 8 8 3 3", Dot { x: -6, y: -2 }),
    ("2 2 6 6 7 7", Dot { x: 2, y: 6 }),
    ("2 2 4 4 9 9", Dot { x: -2, y: 6 }),
    ("8 8 6 6 1 1", Dot { x: 2, y: -6 }),
    ("8 8 4 4 3 3", Dot { x: -2, y: -6 }),
  )

  (pattern, gold) = each((Pattern.pinwheel, 84), (Pattern.butterfly, 42))
  var table = after_typing("{keys} c 4")
  table.switch_to(pattern)
  expect table.dots_of(:gold).size == gold and table.dots_of(:gold).has(inside)
}

test "Color the rest colors the triangle that was drawn, as other patterns show" {
  (keys, inside) = each(("6 6 2 2 7 7", Dot { x: 6, y: 2 }), ("4 4 8 8 3 3", Dot { x: -6, y: -2 }))
  var table = after_typing("{keys} c a")
  table.switch_to(:butterfly)
  expect table.dots_of(:gold).size == 42 and table.dots_of(:gold).has(inside)
}

test "the README's first piece is two gold diamonds on sky as a Brooch" {
  var table = after_typing("6 e 3 9 e 3 e 2 e 1 c 4 n 1 n 7")
  table.switch_to(:brooch)
  expect table.dots_of(:gold).size == 226
  expect table.dots_of(:paper).is_empty() and table.dots_of(:rose).is_empty()
  expect table.dots_of(:sky).has(Dot { x: 20, y: 20 })
}

test "a triangle at the edge of a wallpaper keeps its color in a rosette" {
  var table = Table.new()
  table.switch_to(:meadow)
  table.type_keys("l 6 6 6 l 6 6 2 2 7 7 c 4")
  expect table.dots_of(:gold).size == 180
  table.switch_to(:butterfly)
  expect table.dots_of(:gold).size == 42 and table.dots_of(:gold).has(Dot { x: 18, y: 2 })
}

test "a color that's redone stays with its triangle, and No color clears it in every pattern" {
  var table = after_typing("6 6 2 2 7 7 c 4 u r")
  table.switch_to(:butterfly)
  expect table.dots_of(:gold).size == 42
  table.switch_to(:flower)
  table.type_keys("c n 0")
  for pattern in Pattern.all {
    table.switch_to(pattern)
    expect table.dots_of(:gold).is_empty()
  }
}

test "with no strokes, a color fills the sheet in every pattern" {
  var table = after_typing("c 7")
  for pattern in Pattern.all {
    table.switch_to(pattern)
    expect table.dots_of(:sky) == grid.dots
  }
}

test "picking the color that a shape shows puts it on my own twin too" {
  // Two triangles that mirror each other and tie. Only the lower is colored in the Pinwheel.
  var table = Table.new()
  table.switch_to(:pinwheel)
  table.type_keys("6 6 2 2 7 7 c 4 d 6 6 8 8 1 1")
  table.switch_to(:flower)
  table.type_keys("c n 4")
  table.switch_to(:pinwheel)
  expect table.dots_of(:gold).has(Dot { x: 6, y: -2 })
}

test "picking the color that a shape has in every pattern leaves nothing to undo" {
  keys = each("4", "n 0", "n n 4")
  var table = after_typing("6 6 2 2 7 7 c 4 {keys}")
  expect table.state.drawing == after_typing("6 6 2 2 7 7 c 4").state.drawing
}
