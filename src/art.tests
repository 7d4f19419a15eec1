import ./drawing { Drawing, Mark }
import ./symmetry { Pattern }

// Plays the text on a terminal emulator, and returns the color of each pixel, by row and column.
fn pixels_shown(text: Str) -> List<List<tui.Color>> {
  var pane = tui.Pane.new(80, 24, 0), pixels = List<List<tui.Color>>()
  _ = pane.push(text.replace("\n", "\r\n"))
  for row in 0..23 {
    var top = List<tui.Color>(), bottom = List<tui.Color>()
    for run in pane.row(row) {
      for glyph in run.text.chars {
        top.push(if glyph is '█' | '▀' { run.style.color } else { run.style.background })
        bottom.push(if glyph is '█' | '▄' { run.style.color } else { run.style.background })
      }
    }

    pixels.append([top, bottom])
  }

  pixels
}

test "a card shows every dot in its place and color" (pattern: Pattern, marks: [Mark; 6]) {
  var piece = Drawing.new(pattern)
  for mark in marks { piece.add(mark) }
  sheet = piece.picture()
  pixels = pixels_shown(card(sheet))
  for dot in grid.dots {
    expected = if sheet.at(dot) is :wash(color) { shade(color) } else { 60 }
    expect pixels[dot.y + 22][dot.x + 22] == :numbered(expected)
  }
}

test "a card has a frame all around, and leaves the terminal's colors as they were" {
  text = card(Picture.blank(:flower))
  pixels = pixels_shown(text)
  for i in 0..45 {
    expect [pixels[0][i], pixels[44][i], pixels[i][0], pixels[i][44]].all(c => c == :numbered(137))
  }

  expect text.lines().size == 23 and text.lines().all(line => line.ends_with("\x1b[0m"))
}

test "the lines show without color, at any scale" {
  var sheet = Picture.blank(:butterfly)
  sheet.draw(grid.center.stroke(:down_right, 1))
  expect tui.format_runs(rows(sheet, Map(), 1)[11], :plain).contains(" ▄▀▄ ")
  expect tui.format_runs(rows(sheet, Map(), 2)[23], :plain).contains(" ██  ██ ")
}
