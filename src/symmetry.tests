import ./grid

fn twins_of(pattern: Pattern, x: Coordinate, y: Coordinate) -> List<(Int, Int)> {
  grid.dots
    .filter(dot => pattern.home(dot) == pattern.home(Dot { x, y }))
    .map(dot => (Int(dot.x), Int(dot.y)))
}

test "a rosette repeats a dot around the center" {
  expect twins_of(:butterfly, 3, 1) == [(-3, 1), (3, 1)]
  expect twins_of(:pinwheel, 3, 1) == [(1, -3), (-3, -1), (3, 1), (-1, 3)]
  expect twins_of(:flower, 3, 1).size == 8
  expect twins_of(:flower, 0, 0) == [(0, 0)]
}

test "a border repeats a dot from side to side" {
  expect twins_of(:parade, 3, 1) == [(-13, 1), (3, 1), (19, 1)]
  expect twins_of(:vine, 3, 1) == [(-5, -1), (11, -1), (-13, 1), (3, 1), (19, 1)]
}

test "a wallpaper repeats a dot all over the sheet" {
  expect twins_of(:meadow, 6, 7) == [(-10, -9), (6, -9), (-10, 7), (6, 7)]
}

test "no two patterns are the same" {
  expect Set.of(Pattern.all.map(pattern => twins_of(pattern, 3, 1))).size == Pattern.all.size
}
