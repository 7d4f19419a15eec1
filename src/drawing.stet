// A drawing: the marks that the painter made, and the pattern that repeats them.
//
// The picture is worked out from those two each time, and never stored. That's why a change of
// pattern can't damage it.
part color_proof, easel

import bytes { Bytes }
import ./grid { Dot, Stroke }
import ./picture { Color, Fill, Paint, Picture }
import ./symmetry { Pattern }

pub type Mark =
  | line(Stroke)
  | travel(Stroke)    // a move with the pen lifted
  | fill(Dot, Color)  // a color that was picked
  | fills(Fills)      // all of Color the rest, which is one step for undo

pub type Fills = List<Fill> where it.size > 0

// One of the colors that a mark puts on, or none past the last. Code reads them only through this.
//
// A `:fill` does just what a `:fills` of one does. But it was in pieces' files before there was
// Color the rest, and those files' bytes must stay as they are, so both cases remain.
pub fn Mark.fill_at(self, position: Size) -> Fill? {
  claim result == fills_of(self).get(position)

  match self {
    :line(_) | :travel(_) => none
    :fill(spot, color) => if position == 0 { Fill { spot, color } } else { none }
    :fills(fills) => fills.get(position)
  }
}

spec fn fills_of(mark: Mark) -> [Fill] {
  match mark {
    :line(_) | :travel(_) => []
    :fill(spot, color) => [Fill { spot, color }]
    :fills(fills) => fills
  }
}

pub type Drawing {
  pub readonly pattern: Pattern,
  pub readonly marks: List<Mark> = [],
  pub readonly undone: List<Mark> = [],
}

pub Drawing is Bytes

pub fn Drawing.new(pattern: Pattern) -> Drawing { Drawing { pattern } }

pub fn Drawing.add(edit self, take mark: Mark) {
  claim @marks == old @marks + [old mark] and @pattern == old @pattern
  claim @undone.is_empty()

  // The picture gains just what the mark stands for.
  claim every dot: Dot {
    @picture().at(dot) == paint_after((old self).picture(), old mark, dot)
  }

  @marks.push(mark)
  @undone.clear()
  proof last_mark_goes_on_top(old self, self, old mark)
}

pub spec fn paint_after(sheet: Picture, mark: Mark, dot: Dot) -> Paint {
  match mark {
    :line(stroke) if picture.passes_twin(sheet.pattern, stroke, dot) => :ink
    :fill(spot, color) if sheet.are_joined(spot, dot) => :wash(color)
    :fills(fills) => sheet.paint_after(fills, dot)
    else => sheet.at(dot)
  }
}

proof fn last_mark_goes_on_top(before: Drawing, after: Drawing, mark: Mark) {
  require after.pattern == before.pattern, after.marks == before.marks + [mark]
  claim every dot: Dot {
    after.picture().at(dot) == paint_after(before.picture(), mark, dot)
  }

  if before.picture() returns was and after.picture() returns now {
    // The two pictures are painted alike, up to the new mark.
    prove every i, earlier in before.marks { after.marks[i] == earlier }
    prove every n in 0..before.marks.size + 1 {
      Drawing.picture.given(after).after(n).easel == Drawing.picture.given(before).after(n).easel
    }

    prove every dot: Dot { now.at(dot) == paint_after(was, mark, dot) }
  }
}

// Returns false if there's nothing to undo.
pub fn Drawing.undo(edit self) -> Bool {
  @undone.push(@marks.pop() else return false)
  true
}

// Returns false if there's nothing to redo.
pub fn Drawing.redo(edit self) -> Bool {
  @marks.push(@undone.pop() else return false)
  true
}

pub fn Drawing.switch_to(edit self, pattern: Pattern) {
  claim @pattern == pattern and @marks == old @marks

  @pattern = pattern
}

// Whether there's a line or a color. A move of the lifted pen is neither.
pub fn Drawing.is_begun(self) -> Bool { @marks.any(mark => mark is not :travel(_)) }

// The pen is where its last stroke ended, so an undo takes it back too.
pub fn Drawing.pen(self) -> Dot {
  claim result == pen_after(@marks)

  for mark in reverse @marks {
    if mark is :line(stroke) | :travel(stroke) { return stroke[stroke.size - 1] }
  }

  grid.center
}

spec fn pen_after(marks: [Mark]) -> Dot {
  last = marks.last() else return grid.center
  match last {
    :line(stroke) | :travel(stroke) => stroke[stroke.size - 1]
    :fill(_, _) | :fills(_) => pen_after(marks[..marks.size - 1])
  }
}

// The dots that the lowered pen really passed over, without their copies.
pub fn Drawing.own_strokes(self) -> Set<Dot> {
  claim every dot: Dot {
    result.has(dot) == any mark in @marks { mark is :line(stroke) and stroke.has(dot) }
  }

  var passed = Set<Dot>()
  for mark in @marks {
    if mark is :line(stroke) { passed.extend(stroke) }
  }

  passed
}

// Colors the shape that `chosen` is in and all its twins, from a spot in the painter's own twin.
pub fn Drawing.color(edit self, chosen: Dot, color: Color) {
  claim self == old self or adds_color(old self, self, chosen, color)
  claim every dot: Dot {
    @picture().at(dot) == paint_after((old self).picture(), :fill(chosen, color), dot)
  }

  claim @keeps_color((old self).picture().own_twin(chosen, (old self).own_strokes()), color)

  sheet = @picture()
  twin = sheet.own_twin(chosen, @own_strokes())
  spot = sheet.spot_in(twin, chosen)
  proof picture.a_shape_is_one_color(sheet, chosen)
  proof picture.same_shape(sheet, chosen, spot)

  // The shape may have this color only through a twin, which another pattern would part from it.
  if sheet.at(spot) != :wash(color) or @lacks_in_any_pattern(twin, spot, color) {
    @add(:fill(spot, color))
    prove every pattern: Pattern {
      @tried_in(pattern).picture().at(spot) is :ink
        or @tried_in(pattern).picture().at(spot) == :wash(color)
    } by {
      last_mark_goes_on_top((old self).tried_in(pattern), @tried_in(pattern), :fill(spot, color))
      picture.joined_to_itself((old self).tried_in(pattern).picture(), spot)
    }
  }

  proof spot_colors_the_twin(self, twin, spot, color)
}

// Colors every bare shape with one mark, from a spot in the painter's own twin of each. Returns
// false if none is bare.
pub fn Drawing.color_rest(edit self) -> Bool {
  claim result == has_bare_dot((old self).picture())
  claim if result { adds_fills(old self, self) } else { self == old self }
  claim is_rest_colored((old self).picture(), @picture())

  sheet = @picture()
  own_strokes = @own_strokes()
  planned = sheet.fills_for_rest()
  fills = planned.map(fill => {
    Fill { ..fill, spot: sheet.spot_in(sheet.own_twin(fill.spot, own_strokes), fill.spot) }
  })

  prove every i, fill in fills {
    sheet.at(fill.spot) == :wash(:paper) and every dot: Dot {
      sheet.are_joined(fill.spot, dot) == sheet.are_joined(planned[i].spot, dot)
    }
  } by {
    picture.a_shape_is_one_color(sheet, planned[i].spot)
    picture.same_shape(sheet, planned[i].spot, fill.spot)
  }

  proof fills_color_the_rest(sheet, fills)
  if fills.is_empty() { return false }
  @add(:fills(fills))
  true
}

// Whether there's a pattern in which `twin` is still a shape, and its `spot` has another color.
fn Drawing.lacks_in_any_pattern(self, twin: [Dot], spot: Dot, color: Color) -> Bool {
  claim result == any pattern: Pattern { @lacks_in(pattern, twin, spot, color) }

  // Lines are much quicker to work out than colors, so they're tried first.
  var lines = Drawing { pattern: @pattern, marks: @marks.filter(mark => mark is :line(_)) }
  for done, pattern in Pattern.all {
    invariant every earlier in Pattern.all[..done] { not @lacks_in(earlier, twin, spot, color) }

    lines.switch_to(pattern)
    outline = lines.picture()
    prove every dot: Dot {
      is_inked(pattern, lines.marks, dot) == is_inked(pattern, @marks, dot)
    }

    prove outline.is_outlined(twin) == @tried_in(pattern).picture().is_outlined(twin)
    if outline.outlines(twin) and @tried_in(pattern).picture().at(spot) != :wash(color) {
      return true
    }
  }

  false
}

fn Drawing.tried_in(self, pattern: Pattern) -> Drawing { Drawing { ..self, pattern } }

pub fn Drawing.picture(self) -> Picture {
  claim terminates
  claim never panics

  // There's ink at every twin of every line's dots, and nowhere else.
  claim result.pattern == @pattern
  claim every dot: Dot { (result.at(dot) is :ink) == is_inked(@pattern, @marks, dot) }

  // No shape is ever left partly colored, and its twins match it.
  claim result.is_even()

  var easel = Easel { sheet: Picture.blank(@pattern) }
  for mark in @marks { easel.add(mark) }
  easel.picture()
}

spec fn is_inked(pattern: Pattern, marks: [Mark], dot: Dot) -> Bool {
  any mark in marks {
    mark is :line(stroke) and picture.passes_twin(pattern, stroke, dot)
  }
}

pub fn switching_back_restores_the_picture(drawing: Drawing, others: [Pattern]) -> Bool {
  claim result

  var changed = copy drawing
  for other in others { changed.switch_to(other) }
  changed.switch_to(drawing.pattern)
  changed.picture() == drawing.picture()
}

pub fn undo_takes_back_a_mark(drawing: Drawing, mark: Mark) -> Bool {
  claim result

  var changed = copy drawing
  changed.add(mark)
  changed.undo() and changed.picture() == drawing.picture() and changed.pen() == drawing.pen()
}

pub fn redo_takes_back_an_undo(drawing: Drawing) -> Bool {
  claim result

  var changed = copy drawing
  not changed.undo() or (changed.redo() and changed == drawing)
}
