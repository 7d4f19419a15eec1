// The keys and choices of the color page.
import ./art
import ./grid { Dot }
import ./view { after_typing }

with view

test "one press hops, and another colors all the twins" {
  var table = after_typing("6 62 27 7cn3")
  expect table.state.drawing.picture().at(Dot { x: -20, y: 20 }) == :wash(:apricot)
  table.type_keys("n8")
  expect table.state.drawing.picture().at(Dot { x: -2, y: 6 }) == :wash(:violet)
}

test "the single key colors shapes, and a color that's only lit isn't kept" {
  var table = after_typing("6 62 27 7_")
  for title in ["Color the shapes", "Next shape", "Teal", "Next shape", "Draw"] {
    table.pick(title)
  }

  expect table.state.drawing.picture().at(Dot { x: 20, y: 20 }) == :wash(:teal)
  expect table.state.drawing.picture().at(Dot { x: 6, y: 2 }) == :wash(:paper)
}

test "each color paints the shade that its name says, by its title and its digit" {
  (title, digit, shade) = each(
    ("Rose", "1", 211),
    ("Poppy", "2", 167),
    ("Apricot", "3", 215),
    ("Gold", "4", 221),
    ("Leaf", "5", 107),
    ("Teal", "6", 73),
    ("Sky", "7", 117),
    ("Violet", "8", 140),
    ("No color", "0", 230),
  )

  var table = after_typing("c1_")
  table.pick(title)
  sheet = table.state.drawing.picture()
  expect sheet.at(grid.center) is :wash(color) and art.shade(color) == shade
  expect after_typing("c{digit}").state.drawing.picture() == sheet
}

test "Color the rest comes between No color and Undo, and its key works on that page only" {
  var table = after_typing("c")
  lines = table.text().lines().map(line => copy line)
  expect lines[13].contains("No color") and lines[15].contains("Undo")
  expect lines[14].contains("Color the rest") and lines[14].trim().ends_with(" a")
  table.type_keys(each("a", "A"))
  expect table.dots_of(:gold) == grid.dots
  for page in ["", "m", "p", "p\t\r", "f", "g"] {
    expect after_typing("{page}a").state.drawing.marks.is_empty()
  }
}

// That's more colors than the easel lets wait.
test "after 4,200 colorings the last one shows, and undo shows the one before" {
  set_time_limit(120s)
  var table = after_typing("6 6 2 2 7 7 c 4 n " + "12".repeat(2100))
  gold = table.dots_of(:gold)
  poppy = table.dots_of(:poppy)
  expect table.ink() == 121 and gold.size == 168 and poppy.size == 1392
  table.type_after(1s, "d u")
  expect table.dots_of(:rose) == poppy and table.dots_of(:gold) == gold
}
