// A slow, plain painter for tests to compare with. It copies each dot to its twins one move at a
// time, on a plane that's larger than the sheet, and knows nothing of homes.
import ./drawing { Mark }
import ./grid { Dot }
import ./picture { Color, Paint, Picture }
import ./symmetry { Pattern }

type Place = (Int, Int)

// A whole tile and more beyond the sheet, for the way from one twin to another.
const reach = 40

fn moves(pattern: Pattern, place: Place) -> List<Place> {
  (x, y) = place
  turned: List<Place> = match pattern.turns {
    :no_turns => []
    :halves => [(-x, -y)]
    :quarters => [(y, -x)]
  }

  mirrored: List<Place> = match pattern.mirror {
    :no_mirror => []
    :left_right => [(-x, y)]
    :top_bottom => [(x, -y)]
    :glide => [(x - 8, -y)]
    :diagonal_glide => [(x - 8, -y - 8)]
  }

  slid: List<Place> = match pattern.slides {
    :no_slides => []
    :row => [(x + 16, y), (x - 16, y)]
    :rows => [(x + 16, y), (x - 16, y), (x, y + 16), (x, y - 16)]
    :staggered => [(x + 8, y + 8), (x + 8, y - 8), (x - 8, y + 8), (x - 8, y - 8)]
  }

  turned + mirrored + slid
}

pub type Painter { pattern: Pattern, paints: Map<Place, Paint> = Map() }

pub fn Painter.new(pattern: Pattern) -> Painter { Painter { pattern } }

// This takes the mark apart itself, so that it checks `Mark.fill_at` too.
pub fn Painter.add(edit self, mark: Mark) {
  match mark {
    :line(stroke) => @draw(stroke)
    :travel(_) => {}
    :fill(spot, color) => @fill(spot, color)
    :fills(fills) => for fill in fills { @fill(fill.spot, fill.color) }
  }
}

pub fn Painter.draw(edit self, stroke: [Dot]) {
  var waiting: List<Place> = stroke.map(dot => (Int(dot.x), Int(dot.y)))
  while waiting.pop() is some(place) {
    if place.0.abs() > reach or place.1.abs() > reach or @at(place) is :ink { continue }
    @paints[place] = :ink
    waiting.append(moves(@pattern, place))
  }
}

pub fn Painter.fill(edit self, spot: Dot, color: Color) {
  // A rosette ends at every edge of the sheet, and a border at the top and the bottom.
  width = if @pattern.family() is :rosette { 20 } else { reach }
  height = if @pattern.family() is :wallpaper { reach } else { 20 }
  var waiting: List<Place> = [(spot.x, spot.y)], seen = Set<Place>()
  while waiting.pop() is some(place) {
    (x, y) = place
    if x.abs() > width or y.abs() > height or @at(place) is :ink or seen.has(place) { continue }
    seen.add(place)
    @paints[place] = :wash(color)
    waiting.append([(x + 1, y), (x - 1, y), (x, y + 1), (x, y - 1)])
    waiting.append(moves(@pattern, place))
  }
}

fn Painter.at(self, place: Place) -> Paint { @paints.get(place) else :wash(:paper) }

pub fn Painter.matches(self, picture: Picture) -> Bool {
  grid.dots.all(dot => picture.at(dot) == @at((dot.x, dot.y)))
}

// Gives each bare one of these shapes the color that the fewest of them have by then.
pub fn Painter.color_rest(edit self, spots: [Dot]) {
  for spot in spots {
    if @at((spot.x, spot.y)) != :wash(:paper) { continue }
    var best = Color.paper, fewest = spots.size + 1
    for color in [Color.gold, :rose, :sky, :leaf, :violet, :apricot, :teal, :poppy] {
      shapes = spots.count(other => @at((other.x, other.y)) == :wash(color))
      if shapes < fewest {
        best = color
        fewest = shapes
      }
    }

    @fill(spot, best)
  }
}

// The dots of the sheet that can be reached from this one without a line or a jump to a twin.
pub fn Painter.shape_on_sheet(self, spot: Dot) -> Set<Dot> {
  var waiting: List<Place> = [(spot.x, spot.y)], found = Set<Dot>()
  while waiting.pop() is some(place) {
    (x, y) = place
    dot = grid.dot_at(x, y) else continue
    if @at(place) is :ink or found.has(dot) { continue }
    found.add(dot)
    waiting.append([(x + 1, y), (x - 1, y), (x, y + 1), (x, y - 1)])
  }

  found
}

// Of the shape at `spot` and its twins, the one that has the most dots beside `own_strokes`. A tie
// goes to the one that comes nearest the center, and then to the first such dot in reading order.
pub fn Painter.own_twin(self, spot: Dot, own_strokes: [Dot]) -> Set<Dot> {
  var marked = Painter { ..self, paints: Map() }
  for place, paint in @paints {
    if paint is :ink { marked.paints[place] = :ink }
  }

  marked.fill(spot, :rose)
  var best = Set<Dot>(), most = -1, seen = Set<Dot>()
  for dot in grid.dots.sorted_by(dot => dot.x * dot.x + dot.y * dot.y) {
    if marked.at((dot.x, dot.y)) != :wash(:rose) or seen.has(dot) { continue }
    twin = @shape_on_sheet(dot)
    seen.add_all(twin)
    beside = twin.count(a => own_strokes.any(b => (a.x - b.x).abs() + (a.y - b.y).abs() == 1))
    if beside > most {
      best = twin
      most = beside
    }
  }

  best
}
