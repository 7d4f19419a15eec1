// What it means for dots to be in one shape, and the lemmas that tie `Picture.shape_at` to that.
part of picture

// Whether `to` is in the shape that `from` is in, or in one of that shape's twins. That's so if
// there's a way between them that never touches a line.
pub spec fn Picture.are_joined(self, from: Dot, to: Dot) -> Bool {
  opaque
  any way: Way { @leads(from, to, way.moves) }
}

spec data Way { moves: Int }

spec fn Picture.leads(self, from: Dot, to: Dot, moves: Int) -> Bool {
  if moves <= 0 { return from == to and @at(to) is not :ink }
  any last: Dot { @leads(from, last, moves - 1) and @is_move(last, to) }
}

// Each move of a way goes to a dot that's beside it, or to a twin.
pub spec fn Picture.is_move(self, from: Dot, to: Dot) -> Bool {
  opaque
  @at(to) is not :ink and (grid.are_beside(from, to) or symmetry.are_twins(@pattern, from, to))
}

proof fn moves_by_homes(picture: Picture, from: Dot, to: Dot) {
  claim picture.is_move(from, to)
    == (picture.at(to) is not :ink
      and (grid.are_beside(from, to) or picture.pattern.home(from) == picture.pattern.home(to)))

  symmetry.twins_share_a_home(picture.pattern, from, to)
}

pub proof fn joined_to_itself(picture: Picture, dot: Dot) {
  claim picture.are_joined(dot, dot) == (picture.at(dot) is not :ink)
}

proof fn way_joins(picture: Picture, from: Dot, to: Dot, way: Way) {
  claim if picture.leads(from, to, way.moves) { picture.are_joined(from, to) }
}

pub proof fn joined_dots_are_clear(picture: Picture, from: Dot, to: Dot) {
  claim if picture.are_joined(from, to) {
    picture.at(from) is not :ink and picture.at(to) is not :ink
  }

  prove every way: Way {
    if picture.leads(from, to, way.moves) {
      picture.at(from) is not :ink and picture.at(to) is not :ink
    }
  } by {
    ways_are_clear(picture, from, to, way.moves)
  }
}

proof fn ways_are_clear(picture: Picture, from: Dot, to: Dot, moves: Int) {
  require picture.leads(from, to, moves)
  claim picture.at(from) is not :ink and picture.at(to) is not :ink
  decreases moves

  if moves > 0 {
    prove every last: Dot {
      if picture.leads(from, last, moves - 1) { picture.at(from) is not :ink }
    } by {
      ways_are_clear(picture, from, last, moves - 1)
    }
  }
}

proof fn joined_one_further(picture: Picture, from: Dot, last: Dot, to: Dot) {
  require picture.are_joined(from, last)
  require grid.are_beside(last, to) or picture.pattern.home(last) == picture.pattern.home(to)
  claim picture.at(to) is :ink or picture.are_joined(from, to)

  moves_by_homes(picture, last, to)
  prove every way: Way {
    if picture.leads(from, last, way.moves) and picture.is_move(last, to) {
      picture.are_joined(from, to)
    }
  } by {
    prove picture.leads(from, last, max(way.moves, 0))
    way_joins(picture, from, to, Way { moves: max(way.moves, 0) + 1 })
  }
}

proof fn home_is_its_own(pattern: Pattern, dot: Dot) {
  claim pattern.home(pattern.home(dot)) == pattern.home(dot)

  symmetry.home_is_a_twin(pattern, dot)
  symmetry.twins_share_a_home(pattern, dot, pattern.home(dot))
}

proof fn joined_to_home(picture: Picture, from: Dot, to: Dot) {
  spec home = picture.pattern.home(to)
  claim picture.pattern.home(home) == home
  claim picture.are_joined(from, home) == picture.are_joined(from, to)

  home_is_its_own(picture.pattern, to)
  if picture.are_joined(from, to) { joined_one_further(picture, from, to, home) }
}

// Whether a search that has found `homes` has no need to visit this dot.
spec fn Picture.is_covered(self, homes: [Dot], dot: Dot) -> Bool {
  @at(dot) is :ink or homes.has(@pattern.home(dot))
}

// Whether a search that has found `homes` has nowhere left to go.
spec fn Picture.is_closed(self, homes: [Dot]) -> Bool {
  every home in homes {
    every next: Dot {
      if grid.are_beside(home, next) { @is_covered(homes, next) }
    }
  }
}

// A search that stayed in the shape, and has nowhere left to go, has found all of it.
proof fn search_is_exact(picture: Picture, spot: Dot, homes: [Dot]) {
  require every home in homes { picture.are_joined(spot, home) }
  require picture.is_covered(homes, spot), picture.is_closed(homes)
  claim every dot: Dot {
    homes.has(picture.pattern.home(dot)) == picture.are_joined(spot, dot)
  } by {
    joined_to_home(picture, spot, dot)
    prove every way: Way {
      if picture.leads(spot, dot, way.moves) { homes.has(picture.pattern.home(dot)) }
    } by {
      no_way_leaves(picture, homes, spot, dot, way.moves)
    }
  }
}

proof fn no_way_leaves(picture: Picture, homes: [Dot], from: Dot, to: Dot, moves: Int) {
  require picture.is_covered(homes, from), picture.is_closed(homes), picture.leads(from, to, moves)
  claim homes.has(picture.pattern.home(to))
  decreases moves

  if moves > 0 {
    prove every last: Dot {
      if picture.leads(from, last, moves - 1) and picture.is_move(last, to) {
        homes.has(picture.pattern.home(to))
      }
    } by {
      no_way_leaves(picture, homes, from, last, moves - 1)
      moves_by_homes(picture, last, to)
      if grid.are_beside(last, to) {
        symmetry.homes_have_every_neighbor(picture.pattern, last, to)
      }
    }
  }
}

// Dots that are joined are in the same shape, whichever of them it's found from.
pub proof fn joined_both_ways(picture: Picture, a: Dot, b: Dot) {
  claim picture.are_joined(a, b) == picture.are_joined(b, a)

  prove every way: Way {
    if picture.leads(a, b, way.moves) { picture.are_joined(b, a) }
  } by {
    way_back(picture, a, b, way.moves)
  }
}

proof fn way_back(picture: Picture, from: Dot, to: Dot, moves: Int) {
  require picture.leads(from, to, moves)
  claim picture.are_joined(to, from)
  decreases moves

  joined_to_itself(picture, to)
  if moves > 0 {
    prove every last: Dot {
      if picture.leads(from, last, moves - 1) and picture.is_move(last, to) {
        picture.are_joined(to, from)
      }
    } by {
      way_back(picture, from, last, moves - 1)
      moves_by_homes(picture, last, to)
      joined_one_further(picture, to, to, last)
      joined_through(picture, to, last, from)
    }
  }
}

pub proof fn joined_through(picture: Picture, a: Dot, b: Dot, c: Dot) {
  claim if picture.are_joined(a, b) and picture.are_joined(b, c) { picture.are_joined(a, c) }

  prove every way: Way {
    if picture.are_joined(a, b) and picture.leads(b, c, way.moves) { picture.are_joined(a, c) }
  } by {
    way_onward(picture, a, b, c, way.moves)
  }
}

proof fn way_onward(picture: Picture, start: Dot, from: Dot, to: Dot, moves: Int) {
  require picture.are_joined(start, from), picture.leads(from, to, moves)
  claim picture.are_joined(start, to)
  decreases moves

  if moves > 0 {
    prove every last: Dot {
      if picture.leads(from, last, moves - 1) and picture.is_move(last, to) {
        picture.are_joined(start, to)
      }
    } by {
      way_onward(picture, start, from, last, moves - 1)
      moves_by_homes(picture, last, to)
      joined_one_further(picture, start, last, to)
    }
  }
}

// Whether these are all the homes of one shape.
spec fn Picture.is_shape(self, homes: [Dot]) -> Bool {
  opaque
  homes.size > 0 and every home in homes {
    @at(home) is not :ink
      and @pattern.home(home) == home
      and every dot: Dot { homes.has(@pattern.home(dot)) == @are_joined(home, dot) }
  }
}

spec fn share_no_dot(a: [Dot], b: [Dot]) -> Bool {
  every dot in a { not b.has(dot) }
}

spec fn are_apart(shapes: [List<Dot>]) -> Bool {
  every i, a in shapes {
    every j, b in shapes { i == j or share_no_dot(a, b) }
  }
}

// Whether these are all the shapes, each listed once.
spec fn Picture.is_divided_into(self, shapes: [List<Dot>]) -> Bool {
  (every homes in shapes { @is_shape(homes) }) and are_apart(shapes) and every dot: Dot {
    @at(dot) is :ink or any homes in shapes { homes.has(@pattern.home(dot)) }
  }
}

proof fn found_a_shape(picture: Picture, spot: Dot, homes: [Dot]) {
  require picture.at(spot) is not :ink
  require every home in homes { picture.pattern.home(home) == home }
  require every dot: Dot {
    homes.has(picture.pattern.home(dot)) == picture.are_joined(spot, dot)
  }

  claim picture.is_shape(homes) and homes.has(picture.pattern.home(spot))

  prove every home in homes {
    every dot: Dot {
      picture.are_joined(home, dot) == picture.are_joined(spot, dot)
    }
  } by {
    same_shape(picture, spot, home)
  }
}

pub proof fn same_shape(picture: Picture, a: Dot, b: Dot) {
  require picture.are_joined(a, b)
  claim every dot: Dot { picture.are_joined(a, dot) == picture.are_joined(b, dot) } by {
    joined_both_ways(picture, a, b)
    joined_through(picture, a, b, dot)
  }
}

proof fn shapes_are_whole(picture: Picture, spot: Dot) {
  claim every a: Dot {
    every b: Dot {
      if picture.are_joined(a, b) { picture.are_joined(spot, a) == picture.are_joined(spot, b) }
    }
  } by {
    joined_both_ways(picture, a, b)
    joined_through(picture, spot, a, b)
  }
}

proof fn new_shape_is_apart(picture: Picture, shapes: [List<Dot>], new: [Dot], home: Dot) {
  require picture.is_shape(new), new.has(home)
  require every homes in shapes { picture.is_shape(homes) and not homes.has(home) }
  claim every homes in shapes { share_no_dot(homes, new) and share_no_dot(new, homes) }
}

proof fn one_spot_each(picture: Picture, shapes: [List<Dot>], spots: [Dot]) {
  require picture.is_divided_into(shapes), spots.size == shapes.size
  require every i, spot in spots { shapes[i].has(spot) }
  claim every spot in spots {
    picture.at(spot) is not :ink and picture.pattern.home(spot) == spot
  }

  claim every dot: Dot {
    picture.at(dot) is :ink or any spot in spots { picture.are_joined(spot, dot) }
  }

  claim every i, a in spots {
    every j, b in spots { i == j or not picture.are_joined(a, b) }
  }
}

// Whether the paint only ever changes at a line.
pub spec fn Picture.is_even(self) -> Bool {
  opaque
  every a: Dot {
    every b: Dot {
      if grid.are_beside(a, b) { @at(a) is :ink or @at(b) is :ink or @at(a) == @at(b) }
    }
  }
}

pub proof fn a_shape_is_one_color(picture: Picture, spot: Dot) {
  require picture.is_even()
  claim every dot: Dot {
    if picture.are_joined(spot, dot) { picture.at(dot) == picture.at(spot) }
  } by {
    prove every way: Way {
      if picture.leads(spot, dot, way.moves) { picture.at(dot) == picture.at(spot) }
    } by {
      way_is_one_color(picture, spot, dot, way.moves)
    }
  }
}

proof fn way_is_one_color(picture: Picture, from: Dot, to: Dot, moves: Int) {
  require picture.is_even(), picture.leads(from, to, moves)
  claim picture.at(to) == picture.at(from) and picture.at(to) is not :ink
  decreases moves

  if moves > 0 {
    prove every last: Dot {
      if picture.leads(from, last, moves - 1) and picture.is_move(last, to) {
        picture.at(to) == picture.at(from)
      }
    } by {
      way_is_one_color(picture, from, last, moves - 1)
      moves_by_homes(picture, last, to)
    }
  }
}

proof fn shapes_end_at_lines(picture: Picture, spot: Dot) {
  claim every a: Dot {
    every b: Dot {
      if grid.are_beside(a, b) and picture.are_joined(spot, a) {
        picture.at(b) is :ink or picture.are_joined(spot, b)
      }
    }
  } by {
    joined_one_further(picture, spot, a, b)
  }
}

// A patch is dots that hang together: each after the first is beside an earlier one.
pub spec fn is_one_patch(dots: [Dot]) -> Bool {
  dots.size > 0 and every i in 1..dots.size {
    any j in 0..i { grid.are_beside(dots[j], dots[i]) }
  }
}

// Whether no line crosses these dots, and whatever else is beside them is a line.
pub spec fn Picture.is_outlined(self, dots: [Dot]) -> Bool {
  every dot in dots { @at(dot) is not :ink and @is_hemmed_in(dots, dot) }
}

spec fn Picture.is_hemmed_in(self, dots: [Dot], dot: Dot) -> Bool {
  every next: Dot {
    if grid.are_beside(dot, next) { dots.has(next) or @at(next) is :ink }
  }
}

// Adding all that's clear beside one dot of a patch hems that dot in, and keeps the patch whole.
proof fn patch_grows(picture: Picture, patch: [Dot], done: Int, fresh: [Dot]) {
  require 0 <= done < patch.size, is_one_patch(patch)
  require every i in 0..done { picture.is_hemmed_in(patch, patch[i]) }
  require every next: Dot {
    fresh.has(next)
      == (grid.are_beside(patch[done], next)
        and not patch.has(next)
        and picture.at(next) is not :ink)
  }

  spec grown = patch + fresh
  claim is_one_patch(grown)
  claim every i in 0..done + 1 { picture.is_hemmed_in(grown, grown[i]) }
}

// A patch that no line crosses is in one shape, whatever the pattern.
pub proof fn patch_is_joined(picture: Picture, patch: [Dot], spot: Dot) {
  require is_one_patch(patch), patch.has(spot)
  require every dot in patch { picture.at(dot) is not :ink }
  claim every dot in patch { picture.are_joined(spot, dot) }

  prove every i, dot in patch { picture.are_joined(patch[0], dot) } by {
    joined_to_first(picture, patch, i)
  }

  same_shape(picture, patch[0], spot)
}

proof fn joined_to_first(picture: Picture, patch: [Dot], i: Int) {
  require is_one_patch(patch), 0 <= i < patch.size
  require every dot in patch { picture.at(dot) is not :ink }
  claim picture.are_joined(patch[0], patch[i])
  decreases i

  prove every j in 0..i {
    if grid.are_beside(patch[j], patch[i]) { picture.are_joined(patch[0], patch[i]) }
  } by {
    joined_to_first(picture, patch, j)
    joined_one_further(picture, patch[0], patch[j], patch[i])
  }
}

// Colors make no difference to where the shapes are.
pub proof fn lines_make_the_shapes(a: Picture, b: Picture) {
  require have_same_lines(a, b)
  claim every from: Dot {
    every to: Dot { a.are_joined(from, to) == b.are_joined(from, to) }
  } by {
    prove every way: Way { a.leads(from, to, way.moves) == b.leads(from, to, way.moves) } by {
      same_ways(a, b, from, to, way.moves)
    }
  }
}

pub spec fn have_same_lines(a: Picture, b: Picture) -> Bool {
  a.pattern == b.pattern and every dot: Dot { (a.at(dot) is :ink) == (b.at(dot) is :ink) }
}

proof fn same_ways(a: Picture, b: Picture, from: Dot, to: Dot, moves: Int) {
  require have_same_lines(a, b)
  claim a.leads(from, to, moves) == b.leads(from, to, moves)
  decreases moves

  if moves > 0 {
    prove every last: Dot {
      a.leads(from, last, moves - 1) == b.leads(from, last, moves - 1)
        and a.is_move(last, to) == b.is_move(last, to)
    } by {
      same_ways(a, b, from, last, moves - 1)
    }
  }
}

// A dot has the color of the last fill that's in its shape, if there is one.
pub spec fn Picture.paint_after(self, fills: [Fill], dot: Dot) -> Paint {
  claim if every fill in fills { not @are_joined(fill.spot, dot) } {
    result == @at(dot)
  } else {
    any fill in fills { @are_joined(fill.spot, dot) and result == :wash(fill.color) }
  }

  last = fills.last() else return @at(dot)
  if @are_joined(last.spot, dot) { return :wash(last.color) }
  @paint_after(fills[..fills.size - 1], dot)
}

pub spec fn Picture.covers_bare_shapes(self, fills: [Fill]) -> Bool {
  every dot: Dot {
    @at(dot) != :wash(:paper) or any fill in fills { @are_joined(fill.spot, dot) }
  }
}
