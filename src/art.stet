// Turns a picture into colored text, for the screen and for cards. Each character holds two pixels,
// one above the other, which makes them about square.
import colors { ColorSupport }
import extra/tui { Run, Style }
import ./grid { Dot }
import ./picture { Color, Picture }

// A mat and a frame go around the sheet.
const mat_radius = grid.radius + 1
const frame_radius = grid.radius + 2

// The width and height of a framed picture, in dots.
pub const side = 2 * frame_radius + 1

// Shades are numbers in the 256-color palette, which nearly every terminal shows alike. A line is
// drawn with block characters and a wash with the background, so the lines survive without color.
pub type Pixel = line(u8) | wash(u8)

pub const palette = ColorSupport.ansi256

const ink = Pixel.line(60)
const frame = Pixel.line(137)

pub table shade(color: Color) -> u8 {
  :rose    => 211
  :poppy   => 167
  :apricot => 215
  :gold    => 221
  :leaf    => 107
  :teal    => 73
  :sky     => 117
  :violet  => 140
  :paper   => 230
}

// Pixels that the screen shows over the picture, such as the pen.
pub type Accents = Map<Dot, Pixel>

// Returns the rows of text for the framed picture. Each dot is `scale` pixels wide.
pub fn rows(picture: Picture, accents: Accents, scale: Size) -> List<List<Run>> {
  require scale > 0

  pixels = side * scale
  List.filled_by(pixels.ceil_div(2), row => {
    var runs = List<Run>()
    for column in 0..side {
      top = pixel_at(picture, accents, column, 2 * row / scale)
      (glyph, style) = if 2 * row + 1 < pixels {
        cell(top, pixel_at(picture, accents, column, (2 * row + 1) / scale))
      } else {
        ("▀", Style { color: top.color() })
      }

      if runs.size == 0 or runs[runs.size - 1].style != style { runs.push(Run { text: "", style }) }
      runs[runs.size - 1].text.add(glyph.repeat(scale))
    }

    runs
  })
}

// Columns and rows count dots from the frame's top left corner.
fn pixel_at(picture: Picture, accents: Accents, column: Int, row: Int) -> Pixel {
  (x, y) = (column - frame_radius, row - frame_radius)
  dot = grid.dot_at(x, y) else {
    return if max(x.abs(), y.abs()) == mat_radius { :wash(shade(:paper)) } else { frame }
  }

  accents.get(dot) else match picture.at(dot) {
    :ink => ink
    :wash(color) => :wash(shade(color))
  }
}

fn cell(top: Pixel, bottom: Pixel) -> (Str, Style) {
  if top == bottom {
    (if top is :line(_) { "█" } else { " " }, Style { color: top.color(), background: top.color() })
  } else if top is :wash(_) and bottom is :line(_) {
    ("▄", Style { color: bottom.color(), background: top.color() })
  } else {
    ("▀", Style { color: top.color(), background: bottom.color() })
  }
}

fn Pixel.color(self) -> tui.Color {
  match self {
    :line(number) | :wash(number) => :numbered(number)
  }
}

// Returns the framed picture as text with color codes, which `cat` shows on a terminal.
pub fn card(picture: Picture) -> Text {
  rows(picture, Map(), 1).map(runs => tui.format_runs(runs, palette) + "\n").join("")
}
