// What's on the sheet under one pattern.
part shape_proof

import ./grid { Direction, Dot }
import ./symmetry { Pattern }

pub table Color | title: Str {
  rose          | "Rose"
  poppy         | "Poppy"
  apricot       | "Apricot"
  gold          | "Gold"
  leaf          | "Leaf"
  teal          | "Teal"
  sky           | "Sky"
  violet        | "Violet"
  paper         | "No color"
}

pub type Paint = ink | wash(Color)

// A color for the shape that `spot` is in, and all its twins.
pub data Fill { spot: Dot, color: Color }

// Only the entries of homes are used, and every other dot shows the paint of its home.
pub type Picture { pub readonly pattern: Pattern, paints: [Paint; grid.dot_count] }

pub fn Picture.blank(pattern: Pattern) -> Picture {
  claim result.pattern == pattern
  claim every dot: Dot { result.at(dot) == :wash(:paper) }
  claim result.is_even()

  Picture { pattern, paints: [:wash(:paper); grid.dot_count] }
}

pub fn Picture.at(self, dot: Dot) -> Paint { @paints[@pattern.home(dot).index()] }

pub fn Picture.is_blank(self) -> Bool {
  claim result == every dot: Dot { @at(dot) == :wash(:paper) }

  proof grid.every_dot_is_listed()
  grid.dots.all(dot => @at(dot) == :wash(:paper))
}

// Inks these dots and all their twins.
pub fn Picture.draw(edit self, stroke: [Dot]) {
  claim @pattern == old @pattern
  claim every dot: Dot {
    @at(dot) == if passes_twin(@pattern, stroke, dot) { :ink } else { (old self).at(dot) }
  }

  claim if (old self).is_even() { @is_even() }

  for passed in stroke { @set(passed, :ink) }
}

// Colors the shape that `spot` is in, and all its twins, and returns its homes. A spot on a line
// isn't in any shape.
fn Picture.fill(edit self, spot: Dot, color: Color) -> List<Dot> {
  claim every dot: Dot {
    result.has(@pattern.home(dot)) == (old self).are_joined(spot, dot)
  }

  claim @pattern == old @pattern
  claim every dot: Dot { (@at(dot) is :ink) == ((old self).at(dot) is :ink) }
  claim every dot: Dot {
    @at(dot) == if (old self).are_joined(spot, dot) { :wash(color) } else { (old self).at(dot) }
  }

  claim if (old self).is_even() { @is_even() } by { shapes_end_at_lines(old self, spot) }

  homes = @shape_at(spot)
  for done, home in homes {
    invariant every dot: Dot {
      @at(dot)
        == if homes[..done].has(@pattern.home(dot)) { :wash(color) } else { (old self).at(dot) }
    }

    @paints[home.index()] = :wash(color)
  }

  homes
}

// Gives each shape the color of the last fill that's in it. It's searched only for that one.
pub fn Picture.fill_each(edit self, fills: [Fill]) {
  claim @pattern == old @pattern
  claim every dot: Dot { (@at(dot) is :ink) == ((old self).at(dot) is :ink) }
  claim every dot: Dot { @at(dot) == (old self).paint_after(fills, dot) }
  claim if (old self).is_even() { @is_even() }

  var is_done = [false; grid.dot_count]
  for left, fill in reverse fills {
    invariant have_same_lines(old self, self) and if (old self).is_even() { @is_even() }

    // Whole shapes are done, and those have their last color. The rest are as they were.
    invariant every a: Dot {
      every b: Dot {
        if (old self).are_joined(a, b) {
          is_done[@pattern.home(a).index()] == is_done[@pattern.home(b).index()]
        }
      }
    }

    invariant every dot: Dot {
      last = (old self).paint_after(fills, dot)
      if is_done[@pattern.home(dot).index()] {
        @at(dot) == last
      } else {
        @at(dot) == (old self).at(dot) and last == (old self).paint_after(fills[..left], dot)
      }
    }

    if is_done[@pattern.home(fill.spot).index()] { continue }

    // Later fills haven't changed the shapes.
    proof lines_make_the_shapes(old self, self)
    proof shapes_are_whole(old self, fill.spot)
    spec was_done = is_done
    homes = @fill(fill.spot, fill.color)
    for marked, home in homes {
      invariant every dot: Dot {
        is_done[dot.index()] == (was_done[dot.index()] or homes[..marked].has(dot))
      }

      is_done[home.index()] = true
    }
  }
}

// Returns a color for each bare shape, from the center outward.
pub fn Picture.fills_for_rest(self) -> List<Fill> {
  claim every fill in result { @at(fill.spot) == :wash(:paper) and fill.color != :paper }
  claim if @is_even() { @covers_bare_shapes(result) }

  spots = @spots()
  var paints = spots.map(spot => @at(spot)), fills = List<Fill>()
  for i, spot in spots {
    invariant every done in spots[..i] {
      @at(done) != :wash(:paper) or any fill in fills { fill.spot == done }
    }

    if @at(spot) != :wash(:paper) { continue }
    color = rarest_color(paints)
    paints[i] = :wash(color)
    fills.push(Fill { spot, color })
  }

  prove every spot in spots {
    every dot: Dot {
      if @is_even() and @are_joined(spot, dot) { @at(dot) == @at(spot) }
    }
  } by {
    if @is_even() { a_shape_is_one_color(self, spot) }
  }

  fills
}

// A tie goes to the first of these.
const colors_for_rest: [Color; 8] = [:gold, :rose, :sky, :leaf, :violet, :apricot, :teal, :poppy]

fn rarest_color(paints: [Paint]) -> Color {
  claim result != :paper

  colors_for_rest.min_by(color => paints.count(paint => paint == :wash(color)))
    else panic("there are colors")
}

// Returns the homes of the shape that `spot` is in, which stand for the shape and all its twins.
//
// The search goes from home to home, so it follows a shape across a seam or off the sheet. It never
// steps diagonally, since that would slip between the dots of a slanting line.
pub fn Picture.shape_at(self, spot: Dot) -> List<Dot> {
  claim terminates
  claim never panics
  claim every home in result {
    @paints[home.index()] is not :ink and @pattern.home(home) == home
  }

  claim every dot: Dot { result.has(@pattern.home(dot)) == @are_joined(spot, dot) }

  var homes = List<Dot>(), is_seen = [false; grid.dot_count], waiting: List<Dot> = [spot]
  while waiting.pop() is some(dot) {
    decreases waiting.size + 4 * is_seen.count(seen => not seen)

    // Each home is found once, so the lists stay small.
    invariant waiting.size + 4 * is_seen.count(seen => not seen) <= 1 + 4 * grid.dot_count
    invariant homes.size + is_seen.count(seen => not seen) <= grid.dot_count
    invariant every home: Dot { is_seen[home.index()] == homes.has(home) }

    // The search never leaves the shape.
    invariant every home in homes { @pattern.home(home) == home and @are_joined(spot, home) }
    invariant every next in waiting { @at(next) is :ink or @are_joined(spot, next) }

    // It misses nothing, since whatever is beside a home that it found is found too, or waiting.
    invariant @is_covered(homes, spot) or waiting.has(spot)
    invariant every home in homes {
      every next: Dot {
        if grid.are_beside(home, next) { @is_covered(homes, next) or waiting.has(next) }
      }
    }

    home = @pattern.home(dot)
    if is_seen[home.index()] or @paints[home.index()] is :ink { continue }
    proof joined_to_home(self, spot, dot)
    is_seen[home.index()] = true
    homes.push(home)
    for direction in sides {
      if home.step(direction) is some(next) {
        proof joined_one_further(self, spot, home, next)
        waiting.push(next)
      }
    }
  }

  proof search_is_exact(self, spot, homes)
  homes
}

const sides: [Direction; 4] = [:up, :right, :down, :left]

fn neighbors(dot: Dot) -> List<Dot> {
  claim every next: Dot { result.has(next) == grid.are_beside(dot, next) }

  sides.filter_map(direction => dot.step(direction))
}

// Of the shape that `spot` is in and its twins, returns the one that has the most dots beside
// `own_strokes`. A tie goes to the one that comes nearest the center.
pub fn Picture.own_twin(self, spot: Dot, own_strokes: Set<Dot>) -> List<Dot> {
  claim is_one_patch(result) and @is_outlined(result)
  claim every dot in result { @are_joined(spot, dot) }

  homes = Set.of(@shape_at(spot))
  inside = grid.dots.filter(dot => homes.has(@pattern.home(dot)))
  var twins = List<List<Dot>>(), seen = Set<Dot>()
  for dot in inside.sorted_by(dot => dot.distance_squared()) {
    invariant every twin in twins {
      is_one_patch(twin)
        and @is_outlined(twin)
        and every member in twin { @are_joined(spot, member) }
    }

    if seen.has(dot) { continue }
    twin = @twin_at(dot)
    proof patch_is_joined(self, twin, dot)
    proof same_shape(self, spot, dot)
    seen.extend(twin)
    twins.push(twin)
  }

  twins.max_by(twin => twin.count(dot => neighbors(dot).any(next => own_strokes.has(next))))
    else panic("the spot is in a shape")
}

// Returns the dots of the one shape that `spot` is in, as it lies on the sheet, without its twins.
fn Picture.twin_at(self, spot: Dot) -> List<Dot> {
  claim is_one_patch(result) and result[0] == spot
  claim @at(spot) is :ink or @is_outlined(result)

  var found: List<Dot> = [spot], seen = Set.of([spot]), done = 0
  while done < found.size {
    // What's found hangs together, and has all that's clear beside the dots that are done.
    invariant found[0] == spot and is_one_patch(found)
    invariant every i in 0..done { @is_hemmed_in(found, found[i]) }
    invariant every dot: Dot { seen.has(dot) == found.has(dot) }
    invariant every dot in found { dot == spot or @at(dot) is not :ink }

    fresh = neighbors(found[done]).filter(next => not seen.has(next) and @at(next) is not :ink)
    proof patch_grows(self, found, done, fresh)
    seen.extend(fresh)
    found.append(fresh)
    done += 1
  }

  found
}

// Whether lines run all around these dots, as far as the sheet goes, and cross none of them.
pub fn Picture.outlines(self, dots: [Dot]) -> Bool {
  claim result == @is_outlined(dots)

  inside = Set.of(dots)
  dots.all(dot => {
    @at(dot) is not :ink and neighbors(dot).all(next => inside.has(next) or @at(next) is :ink)
  })
}

// Returns the twin of `spot` that's in `twin`, or its clearest dot if the edge has cut that one
// off.
pub fn Picture.spot_in(self, twin: [Dot], spot: Dot) -> Dot {
  claim twin.has(result)

  copies = twin.filter(dot => @pattern.home(dot) == @pattern.home(spot))
  @clearest(if copies.is_empty() { twin } else { copies })
}

// Returns one spot for each shape and its twins, from the center outward.
pub fn Picture.spots(self) -> List<Dot> {
  claim terminates
  claim never panics
  claim every spot in result { @at(spot) is not :ink and @pattern.home(spot) == spot }

  // Every shape has a spot, and none has two.
  claim every dot: Dot {
    @at(dot) is :ink or any spot in result { @are_joined(spot, dot) }
  }

  claim every i, a in result {
    every j, b in result { i == j or not @are_joined(a, b) }
  }

  var shapes = @shapes()
  nearest = nearest_twins(@pattern)
  shapes.sort_by(homes => outer_reach(homes, nearest))
  spots = shapes.map(homes => @clearest(homes))
  proof one_spot_each(self, shapes, spots)
  spots
}

// Returns the homes of each shape.
fn Picture.shapes(self) -> List<List<Dot>> {
  claim @is_divided_into(result)

  var shapes = List<List<Dot>>(), seen = Set<Dot>()
  for done, dot in grid.dots {
    invariant every homes in shapes { @is_shape(homes) }
    invariant are_apart(shapes)
    invariant every home: Dot {
      seen.has(home) == any homes in shapes { homes.has(home) }
    }

    invariant every earlier in grid.dots[..done] {
      @at(earlier) is :ink or seen.has(@pattern.home(earlier))
    }

    if @at(dot) is :ink or seen.has(@pattern.home(dot)) { continue }
    homes = @shape_at(dot)
    proof found_a_shape(self, dot, homes)
    proof new_shape_is_apart(self, shapes, homes, @pattern.home(dot))
    seen.extend(homes)
    shapes.push(homes)
  }

  proof grid.every_dot_is_listed()
  shapes
}

// For each home, the squared distance from the center to its nearest twin. After a glide or a
// staggered slide, that can be much nearer than the home itself.
fn nearest_twins(pattern: Pattern) -> [Int; grid.dot_count] {
  var nearest = [Int.max_value(); grid.dot_count]
  for dot in grid.dots {
    edit distance = nearest[pattern.home(dot).index()]
    distance = min(distance, dot.distance_squared())
  }

  nearest
}

fn outer_reach(homes: [Dot], nearest: [Int; grid.dot_count]) -> Int {
  homes.map(home => nearest[home.index()]).max() else panic("a shape has dots")
}

// A spot that's clear of the lines is easy to see, and likely to be in a shape in other patterns.
fn Picture.clearest(self, dots: [Dot]) -> Dot {
  claim dots.has(result)

  dots.min_by(dot => (@crowding(dot), dot.distance_squared())) else panic("a shape has dots")
}

fn Picture.crowding(self, dot: Dot) -> Int {
  Direction.all.count(
    direction => not (dot.step(direction) is some(next) and @at(next) is :wash(_))
  )
}

// Paints a dot and all its twins.
fn Picture.set(edit self, target: Dot, paint: Paint) {
  claim @pattern == old @pattern
  claim every dot: Dot {
    @at(dot) == if symmetry.are_twins(@pattern, target, dot) { paint } else { (old self).at(dot) }
  } by {
    symmetry.twins_share_a_home(@pattern, target, dot)
  }

  @paints[@pattern.home(target).index()] = paint
}

pub spec fn passes_twin(pattern: Pattern, stroke: [Dot], dot: Dot) -> Bool {
  any passed in stroke { symmetry.are_twins(pattern, passed, dot) }
}

// No picture has a mismatch, at a seam or anywhere else.
pub proof fn twins_look_alike(picture: Picture, a: Dot, b: Dot) {
  require symmetry.are_twins(picture.pattern, a, b)
  claim picture.at(a) == picture.at(b)

  symmetry.twins_share_a_home(picture.pattern, a, b)
}
