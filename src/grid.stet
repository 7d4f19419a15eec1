// The sheet of paper, which is a square of dots. Its center is (0, 0), and y grows downward.

// With its frame, a sheet of this size just fits a terminal of 24 rows.
pub const radius = 20
pub const side = 2 * radius + 1
pub const dot_count = side * side

pub type Coordinate = Int where -radius <= it <= radius
pub data Dot { x: Coordinate, y: Coordinate }

pub const center = Dot { x: 0, y: 0 }

// Every dot of the sheet, in reading order.
pub const dots: List<Dot> =
  List.filled_by(dot_count, index => { Dot { x: index % side - radius, y: index / side - radius } })

// Returns none if the position is off the sheet.
pub fn dot_at(x: Int, y: Int) -> Dot? { Dot { x: try Coordinate.of(x), y: try Coordinate.of(y) } }

// The dot's position in reading order.
pub fn Dot.index(self) -> Size { (@y + radius) * side + @x + radius }

expect dot_at(20, -20) == Dot { x: 20, y: -20 }
expect dot_at(21, 0) is none

test "the dots are listed by their indexes" {
  for index, dot in dots { expect dot.index() == index }
}
