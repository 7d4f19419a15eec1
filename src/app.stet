// The drawing table's state, and what each choice does to it. This module uses no ports.
import ./choices { Choice, Page }
import ./drawing { Drawing }
import ./grid { Direction, Stroke }

const stroke_length = 4

pub type App {
  pub readonly drawing: Drawing,
  pub readonly page: Page = :draw,
  pub readonly is_pen_down: Bool = true,

  // What the last choice did, if the picture doesn't show that.
  pub notice: Text = "",
}

pub fn App.new() -> App { App { drawing: Drawing.new(:flower) } }

pub fn App.choose(edit self, choice: Choice) {
  @notice = ""
  match choice {
    :stroke(direction) => @move_pen(direction)
    :lift_pen => @is_pen_down = not @is_pen_down
    :undo => @undo()
  }
}

// The stroke that the pen would make in this direction.
pub fn App.stroke(self, direction: Direction) -> Stroke {
  @drawing.pen().stroke(direction, stroke_length)
}

fn App.move_pen(edit self, direction: Direction) {
  stroke = @stroke(direction)
  if stroke.size == 1 {
    @notice = "The pen is at the edge of the paper."
  } else {
    @drawing.add(if @is_pen_down { :line(stroke) } else { :travel(stroke) })
  }
}

fn App.undo(edit self) {
  if not @drawing.undo() { @notice = "There's nothing to undo." }
}
