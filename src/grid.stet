// The sheet of paper, which is a square of dots. Its center is (0, 0), and y grows downward.

// With its frame, a sheet of this size just fits a terminal of 24 rows.
pub const radius = 20
pub const side = 2 * radius + 1
pub const dot_count = side * side

pub type Coordinate = Int where -radius <= it <= radius
pub data Dot { x: Coordinate, y: Coordinate }

pub const center = Dot { x: 0, y: 0 }

// Every dot of the sheet, in reading order.
pub const dots: List<Dot> =
  List.filled_by(dot_count, index => { Dot { x: index % side - radius, y: index / side - radius } })

pub proof fn every_dot_is_listed() {
  claim every dot: Dot { dots.has(dot) } by { prove dots[dot.index()] == dot }
}

// Returns none if the position is off the sheet.
pub fn dot_at(x: Int, y: Int) -> Dot? { Dot { x: try Coordinate.of(x), y: try Coordinate.of(y) } }

// The dot's position in reading order.
pub fn Dot.index(self) -> Size { (@y + radius) * side + @x + radius }

// The square of the distance from the center.
pub fn Dot.distance_squared(self) -> Int { @x * @x + @y * @y }

// These go clockwise, as the light does when it cycles through them.
pub table Direction | dx: Int | dy: Int {
  up                | 0       | -1
  up_right          | 1       | -1
  right             | 1       | 0
  down_right        | 1       | 1
  down              | 0       | 1
  down_left         | -1      | 1
  left              | -1      | 0
  up_left           | -1      | -1
}

// Returns the next dot that way, or none at the edge of the sheet.
pub fn Dot.step(self, direction: Direction) -> Dot? { dot_at(@x + direction.dx, @y + direction.dy) }

// Whether two dots share a side. Those that only meet at a corner don't.
pub spec fn are_beside(a: Dot, b: Dot) -> Bool {
  (a.x == b.x and (a.y == b.y + 1 or a.y == b.y - 1))
    or (a.y == b.y and (a.x == b.x + 1 or a.x == b.x - 1))
}

// The dots that the pen passes over, including where it starts and stops.
pub type Stroke = List<Dot> where it.size > 0

// Returns a straight stroke of `length` steps, or as many as there's room for.
pub fn Dot.stroke(self, direction: Direction, length: Size) -> Stroke {
  claim result[0] == self and result.size <= length + 1
  claim every i in 1..result.size { result[i - 1].step(direction) == result[i] }
  claim result.size == length + 1 or result[result.size - 1].step(direction) is none

  var passed: List<Dot> = [self]
  while passed.size <= length {
    passed.push(passed[passed.size - 1].step(direction) else break)
  }

  passed
}

expect center.stroke(:up_right, 2) == [center, Dot { x: 1, y: -1 }, Dot { x: 2, y: -2 }]
expect Dot { x: 19, y: 0 }.stroke(:right, 4).size == 2
expect dot_at(20, -20) == Dot { x: 20, y: -20 }
expect dot_at(21, 0) is none

test "the dots are listed by their indexes" {
  for index, dot in dots { expect dot.index() == index }
}
