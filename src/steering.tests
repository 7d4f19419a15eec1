// Steering the pen, and taking strokes back.
import ./choices { Page }
import ./grid { Dot }
import ./typing { down, right, up }
import ./view { Table, after_typing }

with view

test "arrows and the number pad steer the pen" {
  expect after_typing("{up}{right} {right}").state.drawing.pen() == Dot { x: 8, y: -4 }
  expect after_typing("3 3\x1b[H").state.drawing.pen() == Dot { x: 4, y: 4 }
}

test "each direction goes the way that it says, by its title, its digit and its key" {
  (title, digit, key, x, y) = each(
    ("↑ Up", "8", up, 0, -4),
    ("↗ Up and right", "9", "\x1b[5~", 4, -4),
    ("→ Right", "6", right, 4, 0),
    ("↘ Down and right", "3", "\x1b[6~", 4, 4),
    ("↓ Down", "2", down, 0, 4),
    ("↙ Down and left", "1", "\x1b[F", -4, 4),
    ("← Left", "4", "\x1b[D", -4, 0),
    ("↖ Up and left", "7", "\x1b[H", -4, -4),
  )

  var table = Table.new()
  table.pick(title)
  expect table.state.drawing.pen() == grid.dot_at(x, y)
  expect after_typing(digit).state.drawing == table.state.drawing
  expect after_typing(key).state.drawing == table.state.drawing
}

test "the single key draws in each direction" {
  var table = Table.new()
  for title in ["↗ Up and right", "→ Right", "→ Right", "↑ Up"] { table.pick(title) }
  expect table.state.drawing.pen() == Dot { x: 12, y: -8 }
}

test "a stroke is as long as the menu says" {
  (keys, name, steps) = each(("m", "medium", 4), ("em", "long", 8), ("e,em", "short", 2))
  var table = after_typing(keys)
  expect table.text().contains("Stroke length: {name}")
  table.type_keys("d6")
  expect table.state.drawing.pen().x == steps
}

test "a stroke shows on both sides of the center" {
  var table = after_typing("6 6")
  expect table.text().contains(" ▀▀▀▀▀▀▀▀█▀▀▀▀▀▀▀")
}

test "shortcuts work with Caps Lock on" {
  var table = after_typing("L")
  expect table.text().contains("Lower the pen")
}

test "off the drawing page, the arrows move the light and not the pen" {
  var table = after_typing("c{up}{up}{right}")
  expect table.state.light.lit() == Page.color.choices().last()
  expect table.state.drawing.marks.is_empty()
}

test "redo brings back what was undone by mistake" {
  expect after_typing("6 6u ur r").state.drawing == after_typing("6 6").state.drawing
}

test "u does nothing on the menu, but r redoes there" {
  var table = after_typing("6 9 m u")
  expect table.ink() == 49
  table.type_after(1s, "d u m")
  expect table.ink() == 17
  table.type_after(1s, "r")
  expect table.ink() == 49
  table.type_after(1s, "r")
  expect table.bottom_line() == "There's nothing to redo."
}
