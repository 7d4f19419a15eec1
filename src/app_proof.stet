// What the claims on `App.choose` mean, and the rules that are about several choices in a row.
part of app

spec fn adds_mark(before: Drawing, after: Drawing, mark: Mark) -> Bool {
  after.pattern == before.pattern and after.marks == before.marks + [mark]
}

spec fn is_stroke(before: App, stroke: Stroke, after: Drawing) -> Bool {
  if stroke.size == 1 { return after == before.drawing }
  adds_mark(before.drawing, after, if before.is_pen_down { :line(stroke) } else { :travel(stroke) })
    and after.pen() == stroke[stroke.size - 1]
}

spec fn is_undo(before: Drawing, after: Drawing) -> Bool {
  mark = before.marks.last() else return after == before
  adds_mark(after, before, mark) and after.undone == before.undone + [mark]
}

spec fn is_redo(before: Drawing, after: Drawing) -> Bool {
  mark = before.undone.last() else return after == before
  adds_mark(before, after, mark) and before.undone == after.undone + [mark]
}

// Whatever a slip onto a stroke, a color or Color the rest did, one undo puts the picture and the
// pen back.
pub fn undo_takes_back_a_slip(start: App, slip: Choice) -> Bool {
  require slip is :stroke(_) | :paint(_) | :color_rest
  claim result

  var state = copy start
  state.choose(slip)
  if state.drawing != start.drawing { state.choose(:undo) }
  state.drawing.picture() == start.drawing.picture() and state.drawing.pen() == start.drawing.pen()
}

// Wherever they start, as many hops as there are shapes come to every one of them. This returns
// where they landed.
pub fn hops_visit_every_shape(start: App) -> List<Dot> {
  spec sheet = start.drawing.picture()
  claim every dot: Dot {
    sheet.at(dot) is :ink or any spot in result { sheet.are_joined(spot, dot) }
  }

  spots = start.drawing.picture().spots()
  from = start.spot() else return []
  spec first = spots.find_where(spot => sheet.are_joined(spot, from)) else 0
  var state = copy start, visited = List<Dot>()
  for hops in 0..spots.size {
    invariant state.drawing == start.drawing and visited.size == hops
    invariant state.spot() is some(spot)
      and sheet.are_joined(spots[round(first + hops, spots.size)], spot)
    invariant every i, spot in visited { spot == spots[round(first + i + 1, spots.size)] }

    state.choose(:hop)
    visited.push(state.spot() else break)
  }

  prove every i, spot in spots {
    visited[round(i + spots.size - first - 1, spots.size)] == spot
  }

  visited
}

// Where a position that may be past the end of a list comes to, if it starts again at the front.
spec fn round(position: Int, size: Int) -> Int {
  if position < size { position } else { position - size }
}

// Picking a piece, once the picture on the table is safe, opens the drawing that was shown.
pub fn a_piece_opens_as_shown(start: App, slot: Slot) -> Bool {
  require start.light.lit() == :reopen(slot)
  proved require start.has_nothing_to_lose()
  claim result

  var state = copy start
  state.choose(:reopen(slot))
  state.drawing == start.preview() and state.light.page is :draw
}
