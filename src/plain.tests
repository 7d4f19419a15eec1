// A slow, plain painter for tests to compare with. It copies each dot to its twins one move at a
// time, on a plane that's larger than the sheet, and knows nothing of homes.
import ./grid { Dot }
import ./picture { Color, Paint, Picture }
import ./symmetry { Pattern }

type Place = (Int, Int)

// A whole tile and more beyond the sheet, for the way from one twin to another.
const reach = 40

fn moves(pattern: Pattern, place: Place) -> List<Place> {
  (x, y) = place
  turned: List<Place> = match pattern.turns {
    :no_turns => []
    :halves => [(-x, -y)]
    :quarters => [(y, -x)]
  }

  mirrored: List<Place> = match pattern.mirror {
    :no_mirror => []
    :left_right => [(-x, y)]
    :top_bottom => [(x, -y)]
    :glide => [(x - 8, -y)]
    :diagonal_glide => [(x - 8, -y - 8)]
  }

  slid: List<Place> = match pattern.slides {
    :no_slides => []
    :row => [(x + 16, y), (x - 16, y)]
    :rows => [(x + 16, y), (x - 16, y), (x, y + 16), (x, y - 16)]
    :staggered => [(x + 8, y + 8), (x + 8, y - 8), (x - 8, y + 8), (x - 8, y - 8)]
  }

  turned + mirrored + slid
}

pub type Painter { pattern: Pattern, paints: Map<Place, Paint> = Map() }

pub fn Painter.new(pattern: Pattern) -> Painter { Painter { pattern } }

pub fn Painter.draw(edit self, stroke: [Dot]) {
  var waiting: List<Place> = stroke.map(dot => (Int(dot.x), Int(dot.y)))
  while waiting.pop() is some(place) {
    if place.0.abs() > reach or place.1.abs() > reach or @at(place) is :ink { continue }
    @paints[place] = :ink
    waiting.append(moves(@pattern, place))
  }
}

pub fn Painter.fill(edit self, spot: Dot, color: Color) {
  // A rosette ends at every edge of the sheet, and a border at the top and the bottom.
  width = if @pattern.family() is :rosette { 20 } else { reach }
  height = if @pattern.family() is :wallpaper { reach } else { 20 }
  var waiting: List<Place> = [(spot.x, spot.y)], seen = Set<Place>()
  while waiting.pop() is some(place) {
    (x, y) = place
    if x.abs() > width or y.abs() > height or @at(place) is :ink or seen.has(place) { continue }
    seen.add(place)
    @paints[place] = :wash(color)
    waiting.append([(x + 1, y), (x - 1, y), (x, y + 1), (x, y - 1)])
    waiting.append(moves(@pattern, place))
  }
}

fn Painter.at(self, place: Place) -> Paint { @paints.get(place) else :wash(:paper) }

pub fn Painter.matches(self, picture: Picture) -> Bool {
  grid.dots.all(dot => picture.at(dot) == @at((dot.x, dot.y)))
}
