import ./dots { card_on_screen, colors_in, colors_of, pixels_in }
import ./drawing { Drawing, Mark }
import ./symmetry { Pattern }

test "a card shows every dot in its place and color" (pattern: Pattern, marks: [Mark; 6]) {
  var drawn = Drawing.new(pattern)
  for mark in marks { drawn.add(mark) }
  sheet = drawn.picture()
  expect colors_in(card_on_screen(card(sheet))) == colors_of(sheet)
}

test "a card has a frame all around, and leaves the terminal's colors as they were" {
  text = card(Picture.blank(:flower))
  pixels = pixels_in(card_on_screen(text))
  for i in 0..45 {
    expect [pixels[0][i], pixels[44][i], pixels[i][0], pixels[i][44]].all(c => c == :numbered(137))
  }

  expect text.lines().size == 23 and text.lines().all(line => line.ends_with("\x1b[0m"))
}

test "the lines show without color, at any scale" {
  var sheet = Picture.blank(:butterfly)
  sheet.draw(grid.center.stroke(:down_right, 1))
  expect tui.format_runs(rows(sheet, Map(), 1)[11], :plain).contains(" ▄▀▄ ")
  expect tui.format_runs(rows(sheet, Map(), 2)[23], :plain).contains(" ██  ██ ")
}
