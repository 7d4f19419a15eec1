// What's on the sheet under one pattern.
import ./grid { Dot }
import ./symmetry { Pattern }

pub type Paint = paper | ink

// Only the entries of homes are used, and every other dot shows the paint of its home.
pub type Picture { pub readonly pattern: Pattern, paints: [Paint; grid.dot_count] }

pub fn Picture.blank(pattern: Pattern) -> Picture {
  claim result.pattern == pattern
  claim every dot: Dot { result.at(dot) is :paper }

  Picture { pattern, paints: [:paper; grid.dot_count] }
}

pub fn Picture.at(self, dot: Dot) -> Paint { @paints[@pattern.home(dot).index()] }

// Inks these dots and all their twins.
pub fn Picture.draw(edit self, stroke: [Dot]) {
  claim @pattern == old @pattern
  claim every dot: Dot {
    @at(dot) == if passes_twin(@pattern, stroke, dot) { :ink } else { (old self).at(dot) }
  }

  for done, passed in stroke {
    invariant @pattern == old @pattern
    invariant every dot: Dot {
      @at(dot) == if passes_twin(@pattern, stroke[..done], dot) { :ink } else { (old self).at(dot) }
    }

    @set(passed, :ink)
  }
}

// Paints a dot and all its twins.
fn Picture.set(edit self, target: Dot, paint: Paint) {
  claim @pattern == old @pattern
  claim every dot: Dot {
    @at(dot) == if symmetry.are_twins(@pattern, target, dot) { paint } else { (old self).at(dot) }
  } by {
    symmetry.twins_share_a_home(@pattern, target, dot)
  }

  @paints[@pattern.home(target).index()] = paint
}

pub spec fn passes_twin(pattern: Pattern, stroke: [Dot], dot: Dot) -> Bool {
  any passed in stroke { symmetry.are_twins(pattern, passed, dot) }
}

// No picture has a mismatch, at a seam or anywhere else.
pub proof fn twins_look_alike(picture: Picture, a: Dot, b: Dot) {
  require symmetry.are_twins(picture.pattern, a, b)
  claim picture.at(a) == picture.at(b)

  symmetry.twins_share_a_home(picture.pattern, a, b)
}
