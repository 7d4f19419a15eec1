// What the claims on `App.choose` mean, and the rules that are about several choices in a row.
part of app

spec fn adds_mark(before: Drawing, after: Drawing, mark: Mark) -> Bool {
  after.pattern == before.pattern and after.marks == before.marks + [mark]
}

spec fn is_stroke(before: App, stroke: Stroke, after: Drawing) -> Bool {
  if stroke.size == 1 { return after == before.drawing }
  adds_mark(before.drawing, after, if before.is_pen_down { :line(stroke) } else { :travel(stroke) })
    and after.pen() == stroke[stroke.size - 1]
}

spec fn is_undo(before: Drawing, after: Drawing) -> Bool {
  mark = before.marks.last() else return after == before
  adds_mark(after, before, mark) and after.undone == before.undone + [mark]
}

spec fn is_redo(before: Drawing, after: Drawing) -> Bool {
  mark = before.undone.last() else return after == before
  adds_mark(before, after, mark) and before.undone == after.undone + [mark]
}

// Whatever a slip onto a stroke or a color did, one undo puts the picture and the pen back.
pub fn undo_takes_back_a_slip(start: App, slip: Choice) -> Bool {
  require slip is :stroke(_) | :paint(_)
  claim result

  var state = copy start
  state.choose(slip)
  if state.drawing != start.drawing { state.choose(:undo) }
  state.drawing.picture() == start.drawing.picture() and state.drawing.pen() == start.drawing.pen()
}
