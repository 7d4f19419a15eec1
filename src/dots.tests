// Reads a drawing, a screen or a card back as dots.
import extra/tui { Frame }
import ./art
import ./drawing { Drawing }
import ./grid { Dot }
import ./picture { Paint, Picture }

// This isn't taken from art, so that the tests notice if it changes there.
pub const ink_shade: u8 = 60

pub fn painted(drawing: Drawing, paint: Paint) -> List<Dot> {
  sheet = drawing.picture()
  grid.dots.filter(dot => sheet.at(dot) == paint)
}

// The color that each dot should be shown in, in reading order.
pub fn colors_of(sheet: Picture) -> List<tui.Color> {
  grid.dots.map(dot => {
    tui.Color.numbered(if sheet.at(dot) is :wash(color) { art.shade(color) } else { ink_shade })
  })
}

// The color that each dot is shown in, by a framed picture that's in the top left corner.
pub fn colors_in(shown: Frame, scale: Int = 1) -> List<tui.Color> {
  pixels = pixels_in(shown)
  grid.dots.map(dot => pixels[(dot.y + 22) * scale][(dot.x + 22) * scale])
}

// The color of each half of each character, by row and column.
pub fn pixels_in(shown: Frame) -> List<List<tui.Color>> {
  var pixels = List<List<tui.Color>>()
  for runs in shown.runs() {
    var top = List<tui.Color>(), bottom = List<tui.Color>()
    for run in runs {
      for glyph in run.text.chars {
        top.push(if glyph is '█' | '▀' { run.style.color } else { run.style.background })
        bottom.push(if glyph is '█' | '▄' { run.style.color } else { run.style.background })
      }
    }

    pixels.append([top, bottom])
  }

  pixels
}

// What a terminal of 80 by 24 shows after this output.
pub fn screen_after(output: Str) -> Frame {
  var pane = tui.Pane.new(80, 24, 0)
  _ = pane.push(output)
  pane.frame(0)
}

// What `cat` shows of a card.
pub fn card_on_screen(card: Str) -> Frame { screen_after(card.replace("\n", "\r\n")) }

// What's under the picture, on a screen of 24 rows.
pub fn bottom_line(shown: Frame) -> Text { (shown.text().lines().get(23) else "").trim() }
