// Works out a picture from its marks, quickly enough to do that at each key however many there are.
//
// The slow part is the search for a color's shape. So colors wait until a line changes the shapes,
// and only the last in each shape is then put on. There's only so much room for new lines.
part of drawing

type Easel { sheet: Picture, waiting: List<Fill> = [] }
  // A line only divides shapes, and a color fills whole ones.
  claim @sheet.is_even()
  claim @waiting.size <= most_waiting

// This only bounds the memory. If more colors come, those that are waiting are put on first.
const most_waiting = 4096

fn Easel.picture(self) -> Picture {
  claim result.is_even() and picture.have_same_lines(@sheet, result)
  claim every dot: Dot { result.at(dot) == @at(dot) }

  var sheet = copy @sheet
  sheet.fill_each(@waiting)
  sheet
}

spec fn Easel.at(self, dot: Dot) -> Paint { @sheet.paint_after(@waiting, dot) }

fn Easel.add(edit self, mark: Mark) {
  claim @sheet.pattern == old @sheet.pattern
  claim every dot: Dot {
    (@sheet.at(dot) is :ink)
      == ((old @sheet).at(dot) is :ink
        or (mark is :line(stroke) and picture.passes_twin(@sheet.pattern, stroke, dot)))
  }

  claim every dot: Dot { @at(dot) == paint_after((old self).picture(), mark, dot) }

  spec before = @picture()
  if mark is :line(stroke) { return @draw(stroke) }
  spec fills = fills_of(mark)
  var done = 0
  while mark.fill_at(done) is some(fill) {
    decreases fills.size - done
    invariant done <= fills.size
    invariant every dot: Dot { @at(dot) == before.paint_after(fills[..done], dot) }

    proof picture.lines_make_the_shapes(@sheet, before)
    @fill(fill)
    done += 1
  }
}

fn Easel.draw(edit self, stroke: [Dot]) {
  claim @sheet.pattern == old @sheet.pattern
  claim every dot: Dot {
    is_passed = picture.passes_twin(@sheet.pattern, stroke, dot)
    @at(dot) == (if is_passed { :ink } else { (old self).at(dot) })
      and (@sheet.at(dot) is :ink) == (is_passed or (old @sheet).at(dot) is :ink)
  }

  // Going over a line changes nothing.
  if stroke.all(dot => @sheet.at(dot) is :ink) {
    prove every dot: Dot {
      if picture.passes_twin(@sheet.pattern, stroke, dot) {
        @sheet.at(dot) is :ink and @at(dot) is :ink
      }
    } by {
      prove every passed in stroke {
        if symmetry.are_twins(@sheet.pattern, passed, dot) { @sheet.at(dot) is :ink }
      } by {
        picture.twins_look_alike(@sheet, passed, dot)
      }

      prove every fill in @waiting {
        if @sheet.at(dot) is :ink { not @sheet.are_joined(fill.spot, dot) }
      }
    }

    return
  }

  @put_colors_on()
  @sheet.draw(stroke)
}

fn Easel.fill(edit self, fill: Fill) {
  claim picture.have_same_lines(old @sheet, @sheet)
  claim every dot: Dot {
    @at(dot)
      == if (old @sheet).are_joined(fill.spot, dot) {
        :wash(fill.color)
      } else {
        (old self).at(dot)
      }
  }

  if @waiting.size == most_waiting { @put_colors_on() }
  proof picture.lines_make_the_shapes(old @sheet, @sheet)
  @waiting.push(fill)
}

fn Easel.put_colors_on(edit self) {
  claim picture.have_same_lines(old @sheet, @sheet) and @waiting.is_empty()
  claim every dot: Dot { @sheet.at(dot) == (old self).at(dot) }

  @sheet.fill_each(@waiting)
  @waiting.clear()
}
