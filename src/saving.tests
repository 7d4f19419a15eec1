// Saving a card from the table. giving.tests has the cards that are given away.
import ./art
import ./view { after_typing }

with view

test "the single key saves a card, and an unchanged picture isn't saved twice" {
  var table = after_typing("6 62 27 7c3_")
  for title in ["Menu", "Save a card", "Save a card"] { table.pick(title) }
  expect table.text().contains("saved as card-001.txt") and Fs.files.size == 1
  expect Fs.files["cards/card-001.txt"] == art.card(table.state.drawing.picture())
}

test "a blank sheet makes no card" {
  var table = after_typing("s")
  expect table.text().contains("Draw or color something first") and Fs.files.is_empty()
}

test "starting afresh saves the picture, and keeps the pattern" {
  var table = after_typing("6 6_")
  for title in ["Menu", "Change the pattern", "Borders", "Vine"] { table.pick(title) }
  card = art.card(table.state.drawing.picture())
  for title in ["Menu", "Finish", "Save and start afresh"] { table.pick(title) }
  expect Fs.files["cards/card-001.txt"] == card
  expect table.state.drawing.marks.is_empty() and table.state.drawing.pattern is :vine
}

test "starting afresh lowers the pen, and keeps the stroke's length" {
  var table = after_typing("e 6 l 2 f n")
  expect table.text().contains("Lift the pen") and table.state.length is :long
  table.type_after(1s, "6")
  expect table.ink() == 33
}

test "on a full disk the picture stays, and can be saved later" {
  Fs.free_bytes = 0
  var table = after_typing("6 6fn")
  expect table.text().contains("isn't saved") and table.state.drawing.marks.size == 2
  Fs.free_bytes = 1 << 20
  table.wait(1s)
  table.type_keys("n")
  expect Fs.files.has("cards/card-001.txt") and table.state.drawing.marks.is_empty()
}
