// What it means for dots to be twins, and the proof that `Pattern.home` agrees with that.
part of symmetry

// Whether `b` is where `a` lands after the pattern's mirror or not, then any of its turns, and then
// any of its slides. This is on an endless plane, so the way there may leave the sheet.
pub spec fn are_twins(pattern: Pattern, a: Dot, b: Dot) -> Bool {
  turns_onto(pattern, a.x, a.y, b) or match pattern.mirror {
    :no_mirror => false
    :left_right => turns_onto(pattern, -a.x, a.y, b)
    :top_bottom => turns_onto(pattern, a.x, -a.y, b)
    :glide => turns_onto(pattern, a.x + 8, -a.y, b)
    :diagonal_glide => turns_onto(pattern, a.x + 8, 8 - a.y, b)
  }
}

spec fn turns_onto(pattern: Pattern, x: Int, y: Int, to: Dot) -> Bool {
  is_slide(pattern.slides, to.x - x, to.y - y)
    or (pattern.turns != :no_turns and is_slide(pattern.slides, to.x + x, to.y + y))
    or (pattern.turns == :quarters and is_slide(pattern.slides, to.x + y, to.y - x))
    or (pattern.turns == :quarters and is_slide(pattern.slides, to.x - y, to.y + x))
}

spec fn is_slide(slides: Slides, across: Int, down: Int) -> Bool {
  match slides {
    :no_slides => across == 0 and down == 0
    :row => across.floor_mod(16) == 0 and down == 0
    :rows => across.floor_mod(16) == 0 and down.floor_mod(16) == 0
    :staggered => across.floor_mod(8) == 0 and (across - down).floor_mod(16) == 0
  }
}

// Twins share a home, and no other dots do.
pub proof fn twins_share_a_home(pattern: Pattern, a: Dot, b: Dot) {
  claim (pattern.home(a) == pattern.home(b)) == are_twins(pattern, a, b)

  mirrored_a = reflect(pattern.mirror, a)
  mirrored_b = reflect(pattern.mirror, b)
  turned_alike(pattern, a, b)
  turned_alike(pattern, a, mirrored_b)
  turned_alike(pattern, mirrored_a, b)
  turned_alike(pattern, mirrored_a, mirrored_b)
  mirror_suits_turns(pattern, a, b)
  mirror_suits_turns(pattern, mirrored_a, b)
  mirror_undoes_itself(pattern, a, b)
  mirror_makes_twins(pattern, a, b)
}

// The lemmas below follow the layers of `home`, from the mirror down to the slides.
proof fn mirror_makes_twins(pattern: Pattern, a: Dot, b: Dot) {
  spec mirrored = reflect(pattern.mirror, a)
  claim are_twins(pattern, a, b)
    == (turns_onto(pattern, a.x, a.y, b) or turns_onto(pattern, mirrored.x, mirrored.y, b))
}

proof fn mirror_suits_turns(pattern: Pattern, a: Dot, b: Dot) {
  spec mirrored = reflect(pattern.mirror, a)
  claim turns_onto(pattern, a.x, a.y, reflect(pattern.mirror, b))
    == turns_onto(pattern, mirrored.x, mirrored.y, b)
}

proof fn mirror_undoes_itself(pattern: Pattern, a: Dot, b: Dot) {
  spec twice = reflect(pattern.mirror, reflect(pattern.mirror, a))
  claim turns_onto(pattern, twice.x, twice.y, b) == turns_onto(pattern, a.x, a.y, b) by {
    cases pattern
  }
}

proof fn turned_alike(pattern: Pattern, a: Dot, b: Dot) {
  claim (pattern.first_turned(a) == pattern.first_turned(b))
      == turns_onto(pattern, a.x, a.y, b) by {
    cases pattern.turns
  }

  slid_alike(pattern.slides, a, b)
  half_turned_alike(pattern.slides, a, b)
  half_turned_alike(pattern.slides, a, quarter_turn(b))
  half_turned_alike(pattern.slides, quarter_turn(a), b)
  half_turned_alike(pattern.slides, quarter_turn(a), quarter_turn(b))
  slides_suit_turns(pattern.slides, b.x - a.x, b.y - a.y)
  slides_suit_turns(pattern.slides, b.x + a.x, b.y + a.y)
  slides_suit_turns(pattern.slides, b.x + a.y, b.y - a.x)
  slides_suit_turns(pattern.slides, b.x - a.y, b.y + a.x)
}

proof fn half_turned_alike(slides: Slides, a: Dot, b: Dot) {
  claim (first_half_turned(slides, a) == first_half_turned(slides, b))
    == (is_slide(slides, b.x - a.x, b.y - a.y) or is_slide(slides, b.x + a.x, b.y + a.y))

  slid_alike(slides, a, b)
  slid_alike(slides, a, half_turn(b))
  slid_alike(slides, half_turn(a), b)
  slid_alike(slides, half_turn(a), half_turn(b))
  slides_suit_turns(slides, b.x - a.x, b.y - a.y)
  slides_suit_turns(slides, b.x + a.x, b.y + a.y)
}

proof fn slid_alike(slides: Slides, a: Dot, b: Dot) {
  claim (first_slid(slides, a) == first_slid(slides, b)) == is_slide(slides, b.x - a.x, b.y - a.y)
}

proof fn slides_suit_turns(slides: Slides, across: Int, down: Int) {
  claim is_slide(slides, across, down) == is_slide(slides, -across, -down)
  claim if slides != :row {
    is_slide(slides, across, down) == is_slide(slides, -down, across)
  }
}

// Whatever is beside a dot has a twin beside that dot's home. So a search that only looks around
// homes misses nothing, even at a seam or at the edge of the sheet.
pub proof fn homes_have_every_neighbor(pattern: Pattern, dot: Dot, neighbor: Dot) {
  require grid.are_beside(dot, neighbor)
  claim any next: Dot {
    grid.are_beside(pattern.home(dot), next) and pattern.home(next) == pattern.home(neighbor)
  }

  home = pattern.home(dot)
  home_is_a_twin(pattern, dot)
  home_is_inside(pattern, dot)
  twins_have_like_neighbors(pattern, dot, neighbor, home)
  prove every next: Dot {
    if are_twins(pattern, neighbor, next) { pattern.home(next) == pattern.home(neighbor) }
  } by {
    twins_share_a_home(pattern, neighbor, next)
  }
}

pub proof fn home_is_a_twin(pattern: Pattern, dot: Dot) {
  claim are_twins(pattern, dot, pattern.home(dot))

  turned_is_a_twin(pattern, dot)
  mirror_makes_twins(pattern, dot, pattern.home(dot))
}

proof fn turned_is_a_twin(pattern: Pattern, dot: Dot) {
  claim turns_onto(pattern, dot.x, dot.y, pattern.first_turned(dot))

  slid_is_a_twin(pattern.slides, dot)
  slid_is_a_twin(pattern.slides, half_turn(dot))
}

proof fn slid_is_a_twin(slides: Slides, dot: Dot) {
  spec slid = first_slid(slides, dot)
  claim is_slide(slides, slid.x - dot.x, slid.y - dot.y)
}

// Whether the dot is clear of each edge that the pattern carries on past.
spec fn is_inside(pattern: Pattern, dot: Dot) -> Bool {
  (pattern.slides is :no_slides or -20 < dot.x < 20)
    and (pattern.slides is :no_slides | :row or -20 < dot.y < 20)
}

proof fn home_is_inside(pattern: Pattern, dot: Dot) { claim is_inside(pattern, pattern.home(dot)) }

proof fn twins_have_like_neighbors(pattern: Pattern, dot: Dot, neighbor: Dot, twin: Dot) {
  require grid.are_beside(dot, neighbor), are_twins(pattern, dot, twin), is_inside(pattern, twin)
  claim (twin.step(:up) is some(next) and are_twins(pattern, neighbor, next))
    or (twin.step(:right) is some(next) and are_twins(pattern, neighbor, next))
    or (twin.step(:down) is some(next) and are_twins(pattern, neighbor, next))
    or (twin.step(:left) is some(next) and are_twins(pattern, neighbor, next))
}
