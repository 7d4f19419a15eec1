// What the screen shows: the picture, with the choices beside it and a notice below.
import extra/tui { Frame, Style }
import ./app { App }
import ./art { Accents, Pixel }
import ./choices { Choice }
import ./grid { Direction }

const gap = 3
const panel_width = 30

const min_columns = art.side + gap + panel_width
const min_rows = art.side.ceil_div(2) + 1

const lowered_pen = Pixel.line(196)
const lifted_pen = Pixel.line(27)

const plain = Style {}
const faint = Style { dim: true }
const strong = Style { bold: true }

pub fn has_room(columns: Int, rows: Int) -> Bool { columns >= min_columns and rows >= min_rows }

pub fn draw(edit frame: Frame, state: App) {
  if not has_room(frame.columns, frame.rows) {
    frame.put(0, 0, "Please enlarge the window", plain)
    frame.put(0, 1, "to {min_columns} by {min_rows} or more.", plain)
    return
  }

  // A large window gets a large picture.
  scale = min((frame.columns - gap - panel_width) / art.side, 2 * (frame.rows - 1) / art.side)
  rows = art.rows(state.drawing.picture(), accents(state), scale)
  left = (frame.columns - art.side * scale - gap - panel_width) / 2
  top = (frame.rows - rows.size - 1) / 2
  for row, runs in rows {
    frame.put(left, top + row, "", plain)
    for run in runs { frame.append(run.text, run.style) }
  }

  frame.put(left, top + rows.size, state.notice, strong)
  draw_panel(edit frame, left + art.side * scale + gap, top, state)
}

fn accents(state: App) -> Accents {
  var shown = Accents()
  pen = state.drawing.pen()
  pixel = if state.is_pen_down { lowered_pen } else { lifted_pen }
  shown[pen] = pixel
  for direction in [Direction.up, :right, :down, :left] {
    if pen.step(direction) is some(arm) { shown[arm] = pixel }
  }

  shown
}

fn draw_panel(edit frame: Frame, left: Int, top: Int, state: App) {
  pattern = state.drawing.pattern
  frame.put(left, top, "Gentle Pattern Painter", strong)
  frame.put(left, top + 1, "{pattern.title} {pattern.family().name}", plain)
  for position, choice in state.page.choices() {
    row = top + 3 + position
    frame.put(left, row, "  {title(state, choice)}", plain)
    if choices.shortcut(choice) is some(key) {
      frame.put(left + panel_width - 2, row, "{key}", faint)
    }
  }
}

fn title(state: App, choice: Choice) -> Text {
  match choice {
    :stroke(direction) => direction_title(direction)
    :lift_pen => if state.is_pen_down { "Lift the pen" } else { "Lower the pen" }
    :undo => "Undo"
  }
}

table direction_title(direction: Direction) -> Str {
  :up         => "↑ Up"
  :up_right   => "↗ Up and right"
  :right      => "→ Right"
  :down_right => "↘ Down and right"
  :down       => "↓ Down"
  :down_left  => "↙ Down and left"
  :left       => "← Left"
  :up_left    => "↖ Up and left"
}
