// The view as a whole: its window, trying on patterns, and long runs of keys. Each other subject
// has a file of its own, which AGENTS.md lists.
import ./symmetry { Pattern }
import ./typing { sample_keys }

with view

// The left part of the screen, which has the picture.
fn Table.picture_text(edit self) -> List<List<Char>> {
  @text().lines().map(line => copy line.char_list().first_items(46))
}

test "a window that's too small says so, and takes no strokes" {
  var table = Table.new(each((77, 24), (80, 23)))
  table.type_keys("6")
  expect table.text().contains("enlarge") and table.state.drawing.marks.is_empty()
}

test "a window of any size can be drawn" (columns: u8, rows: u8) {
  var table = Table.new((columns, rows))
  expect table.text().contains("Undo") == (columns >= 78 and rows >= 24)
}

test "a pattern that's lit is shown, but only kept if it's picked" {
  var table = after_typing("6 62 27 7_")
  for title in ["Menu", "Change the pattern"] { table.pick(title) }
  flower = table.picture_text()
  table.pick("Wallpapers")
  expect table.text().contains("Tiles wallpaper")
    and table.text().contains("4 turns, mirror, slides")
  expect table.picture_text() != flower
  table.pick("Menu")
  expect table.picture_text() == flower
}

test "the single key switches to any pattern and back, and the screen is as it was" {
  pattern = each(Pattern.all)
  var table = after_typing("6 62 27 7c3n7m_")
  before = table.frame()
  family = ["Rosettes", "Borders", "Wallpapers"][Int(pattern.family())]
  for title in ["Change the pattern", family, pattern.title, "Menu"] { table.pick(title) }
  expect table.state.drawing.pattern == pattern
  for title in ["Change the pattern", "Rosettes", "Flower", "Menu"] { table.pick(title) }
  expect tui.Display.new(tui.Modes {}).draw(table.frame()).bytes
    == tui.Display.new(tui.Modes {}).draw(before).bytes
}

test "the README's first piece comes out at any speed" {
  var table = after_typing("6e39e3e2e1c4n1n7fq".char_list().map(key => "{key}").join(each("", " ")))
  expect table.state.drawing.picture() == after_typing("63 39 9321 1c4n1n7").state.drawing.picture()
  expect table.session.has_quit()
}

test "no run of keys and waits breaks the screen" (steps: [u8; 30]) {
  shelve(9)
  var table = Table.new()
  for step in steps {
    table.type_keys(sample_keys[step % sample_keys.size])
    table.wait(1s * (step % 4))
    expect table.text().contains("Space")
  }
}
