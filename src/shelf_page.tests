// Picking a piece on the shelf page. another_day.tests does that after a restart.
import ./typing { enter, space }
import ./view { Table, after_typing, shelve }

with view

type Age = Int where 0 <= it < 20

test "either switch opens any piece, however late, and it's the one that was shown" (age: Age) {
  switch = each(space, enter)
  shelve(20)
  var table = Table.new()
  table.reach(:open(:shelf), switch)
  for _ in 0..age / 8 + 3 { table.pick("Older pieces", switch) }
  table.wait(1m)
  while table.state.light.lit() != :reopen(age % 8) { table.wait(1s) }
  shown = table.state.preview()
  table.type_keys(switch)
  expect table.state.drawing == shown and shown.marks.size == age + 1
  expect table.state.light.page is :draw and not Fs.files.has("cards/card-001.txt")
}

test "Older pieces is only offered if there are more than eight" {
  count = each(0, 1, 8, 9)
  shelve(count)
  var table = after_typing("g")
  expect table.text().count("Flower, ") == min(count, 8)
  expect table.text().contains("Older pieces") == (count > 8)
}

test "the list holds still, and a piece opens as it was shown" {
  shelve(2)
  var table = after_typing("g")
  Fs.files["cards/pieces/older-0"] = copy "hello".bytes
  table.wait(1m)
  expect table.text().count("Flower, ") == 2
  table.type_keys("1")
  expect table.state.drawing == after_typing("6").state.drawing
}

test "a piece isn't opened if the picture that it would replace can't get its card" {
  shelve(1)
  Fs.free_bytes = 0
  var table = after_typing("98g1")
  expect table.text().contains("isn't saved") and table.state.drawing.marks.size == 2
  expect table.state.light.page is :shelf
}

test "picking the piece that's on the table only goes back to drawing, even if it's not kept" {
  var table = after_typing("6g")
  Fs.free_bytes = each(0, 1 << 20)
  table.type_keys("d8g_")
  expect table.state.preview() == table.state.drawing
  table.type_keys("1")
  expect table.state.drawing.marks.size == 2 and table.state.light.page is :draw
  expect Fs.files.keys() == ["cards/pieces/piece-001"]
}
