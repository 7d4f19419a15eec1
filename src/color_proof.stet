// What the claims about coloring mean, and their lemmas: first that a color stays with the
// painter's own twin, and then that Color the rest colors just what's bare.
part of drawing

// The mark's spot may be anywhere in the chosen shape or its twins.
pub spec fn adds_color(before: Drawing, after: Drawing, chosen: Dot, color: Color) -> Bool {
  after.marks.last() is :fill(spot, _)
    and after.marks == before.marks + [:fill(spot, color)]
    and after.pattern == before.pattern
    and before.picture().are_joined(chosen, spot)
}

// Whether all of `twin` has this color, in every pattern where it's still a shape.
pub spec fn Drawing.keeps_color(self, twin: [Dot], color: Color) -> Bool {
  every pattern: Pattern {
    sheet = @tried_in(pattern).picture()
    if sheet.is_outlined(twin) {
      every dot in twin { sheet.at(dot) == :wash(color) }
    }
  }
}

spec fn Drawing.lacks_in(self, pattern: Pattern, twin: [Dot], spot: Dot, color: Color) -> Bool {
  sheet = @tried_in(pattern).picture()
  sheet.is_outlined(twin) and sheet.at(spot) != :wash(color)
}

proof fn spot_colors_the_twin(drawing: Drawing, twin: [Dot], spot: Dot, color: Color) {
  require picture.is_one_patch(twin), twin.has(spot)
  require every pattern: Pattern { not drawing.lacks_in(pattern, twin, spot, color) }
  claim drawing.keeps_color(twin, color)

  prove every pattern: Pattern {
    sheet = drawing.tried_in(pattern).picture()
    if sheet.is_outlined(twin) {
      every dot in twin { sheet.at(dot) == :wash(color) }
    }
  } by {
    if drawing.tried_in(pattern).picture().is_outlined(twin) {
      picture.patch_is_joined(drawing.tried_in(pattern).picture(), twin, spot)
      picture.a_shape_is_one_color(drawing.tried_in(pattern).picture(), spot)
    }
  }
}

pub spec fn adds_fills(before: Drawing, after: Drawing) -> Bool {
  after.marks.last() is :fills(fills)
    and after.marks == before.marks + [:fills(fills)]
    and after.pattern == before.pattern
}

pub spec fn has_bare_dot(sheet: Picture) -> Bool {
  any dot: Dot { sheet.at(dot) == :wash(:paper) }
}

// Whether every dot that was bare has a color, and every other is as it was.
pub spec fn is_rest_colored(before: Picture, after: Picture) -> Bool {
  every dot: Dot { is_colored_if_bare(before.at(dot), after.at(dot)) }
}

spec fn is_colored_if_bare(before: Paint, after: Paint) -> Bool {
  if before == :wash(:paper) { after is :wash(color) and color != :paper } else { after == before }
}

// Fills that are in every bare shape and in no other color just the rest.
proof fn fills_color_the_rest(sheet: Picture, fills: [Fill]) {
  require sheet.is_even()
  require every fill in fills {
    sheet.at(fill.spot) == :wash(:paper) and fill.color != :paper
  }

  require sheet.covers_bare_shapes(fills)
  claim every dot: Dot {
    is_colored_if_bare(sheet.at(dot), sheet.paint_after(fills, dot))
  }

  prove every fill in fills {
    every dot: Dot {
      if sheet.are_joined(fill.spot, dot) { sheet.at(dot) == :wash(:paper) }
    }
  } by {
    picture.a_shape_is_one_color(sheet, fill.spot)
  }
}
