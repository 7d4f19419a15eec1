// What the screen shows: the picture, with the choices beside it and notices below.
import system { FsError }
import time
import extra/tui { Frame, Style }
import unicode/wrapping
import ./app { App }
import ./art { Accents, Pixel }
import ./choices { Choice }
import ./grid { Direction }
import ./light
import ./listing { Slot }
import ./picture { Picture }
import ./symmetry { Family, Pattern }

const gap = 3
const panel_width = 30

const min_columns = art.side + gap + panel_width
const min_rows = art.side.ceil_div(2) + 1

const lowered_pen = Pixel.line(196)
const lifted_pen = Pixel.line(27)
const next_stroke = Pixel.line(203)
const next_twins = Pixel.wash(250)
const glow = Pixel.wash(231)
const bare_glow = Pixel.wash(251)

const plain = Style {}
const faint = Style { dim: true }
const strong = Style { bold: true }
const lit = Style { bold: true, reverse: true }

pub fn has_room(columns: Int, rows: Int) -> Bool { columns >= min_columns and rows >= min_rows }

// `unkept` is why the piece isn't being kept, if it isn't.
pub fn draw(edit frame: Frame, state: App, unkept: FsError? = none) {
  if not has_room(frame.columns, frame.rows) {
    frame.put(0, 0, "Please enlarge the window", plain)
    frame.put(0, 1, "to {min_columns} by {min_rows} or more.", plain)
    return
  }

  // A large window gets a large picture.
  scale = min((frame.columns - gap - panel_width) / art.side, 2 * (frame.rows - 1) / art.side)
  sheet = state.preview().picture()
  rows = art.rows(sheet, accents(state, sheet), scale)
  left = (frame.columns - art.side * scale - gap - panel_width) / 2
  top = (frame.rows - rows.size - 1) / 2
  for row, runs in rows {
    frame.put(left, top + row, "", plain)
    for run in runs { frame.append(run.text, run.style) }
  }

  (bottom_line, overflow) = fit(notices(state, unkept), frame.columns - left)
  frame.put(left, top + rows.size, bottom_line, strong)
  draw_panel(edit frame, left + art.side * scale + gap, top, state, sheet.pattern, overflow)
}

// The most pressing is first.
fn notices(state: App, unkept: FsError?) -> List<Text> {
  var all = List<Text>()
  if unkept is some(reason) { all.push("This piece isn't being kept: {reason}.") }
  if state.light.page is :shelf and state.light.pieces.warning() is some(warning) {
    all.push(warning)
  }

  if not state.notice.is_empty() { all.push(state.notice) }
  all
}

// Returns a line with the first notice and as many more as fit, and then the rest.
fn fit(notices: [Text], columns: Int) -> (Text, Text) {
  var count = notices.size
  while count > 1 and notices[..count].join(" ").char_count() > columns { count -= 1 }
  (notices[..count].join(" "), notices[count..].join(" "))
}

fn accents(state: App, sheet: Picture) -> Accents {
  var shown = Accents()
  match state.light.page {
    :draw => {
      if state.light.lit() is :stroke(direction) { preview_stroke(edit shown, state, direction) }
      mark_pen(edit shown, state)
    }
    :color => if state.light.lit() is not :color_rest { mark_shape(edit shown, state, sheet) }
    :menu | :families | :patterns(_) | :finish | :shelf => {}
  }

  shown
}

// The chosen shape and its twins try on the color that's lit, or else glow in a checked pattern.
fn mark_shape(edit shown: Accents, state: App, sheet: Picture) {
  homes = Set.of(sheet.shape_at(state.spot_on(sheet) else return))
  for dot in grid.dots {
    if not homes.has(sheet.pattern.home(dot)) { continue }

    // A shape of one dot has no room for checks, so it gets the shade that shows on it.
    is_bare = sheet.at(dot) == :wash(:paper)
    is_white = if homes.size == 1 { not is_bare } else { (dot.x + dot.y) % 2 == 0 }
    if state.light.lit() is :paint(color) {
      shown[dot] = :wash(art.shade(color))
    } else if state.is_glowing and is_white {
      shown[dot] = glow
    } else if state.is_glowing and is_bare {
      shown[dot] = bare_glow
    }
  }
}

fn preview_stroke(edit shown: Accents, state: App, direction: Direction) {
  stroke = state.stroke(direction)
  if state.is_pen_down {
    pattern = state.drawing.pattern
    homes = stroke.map(dot => pattern.home(dot))
    for dot in grid.dots {
      if homes.has(pattern.home(dot)) { shown[dot] = next_twins }
    }
  }

  for dot in stroke { shown[dot] = next_stroke }
}

// The pen is a small cross. While it points somewhere it's just a dot, so as not to hide the way.
fn mark_pen(edit shown: Accents, state: App) {
  pen = state.drawing.pen()
  pixel = if state.is_pen_down { lowered_pen } else { lifted_pen }
  shown[pen] = pixel
  if state.light.lit() is :stroke(_) { return }
  for direction in [Direction.up, :right, :down, :left] {
    if pen.step(direction) is some(arm) { shown[arm] = pixel }
  }
}

fn draw_panel(edit frame: Frame, left: Int, top: Int, state: App, pattern: Pattern, notice: Str) {
  frame.put(left, top, "Gentle Pattern Painter", strong)
  frame.put(left, top + 1, "{pattern.title} {pattern.family().name}", plain)
  frame.put(left, top + 2, recipe(pattern), faint)
  for position, choice in state.light.choices() {
    row = top + 4 + position
    if state.light.lit() == choice {
      frame.put(left, row, "> {title(state, choice)}".pad_end(panel_width - 3), lit)
    } else {
      frame.put(left, row, "  {title(state, choice)}", plain)
    }

    if choice is :paint(color) {
      frame.put(left + 12, row, "      ", Style { background: :numbered(art.shade(color)) })
    }

    if choices.shortcut(choice) is some(key) {
      frame.put(left + panel_width - 2, row, "{key}", faint)
    }
  }

  below = top + 4 + state.light.choices().size
  lines = wrapping.at_spaces(notice, F64(panel_width), word => F64(word.char_count()))
  for row, line in lines { frame.put(left, below + row, line, strong) }

  // A long notice on a long page pushes the help down, but never onto the bottom line.
  help_row = max(top + 20, below + lines.size)
  (first, second) = help(state.light.mode)
  for row, line in [first, second] {
    if help_row + row < top + min_rows - 1 { frame.put(left, help_row + row, line, plain) }
  }
}

table help(mode: light.Mode) -> (Str, Str) {
  :cycling => ("Space picks what's lit.", "No hurry: it comes again.")
  :moved   => ("Tab moves, and Enter picks.", "Space picks and cycles on.")
  :still   => ("Space or Enter picks and", "cycles on. Tab moves by hand.")
  :off     => ("Space starts the light.", "Tab moves it by hand.")
}

fn title(state: App, choice: Choice) -> Text {
  match choice {
    :stroke(direction) => direction_title(direction)
    :lift_pen => if state.is_pen_down { "Lift the pen" } else { "Lower the pen" }
    :hop => "Next shape"
    :paint(color) => color.title
    :color_rest => "Color the rest"
    :undo => "Undo"
    :redo => "Redo"
    :change_length => "Stroke length: {state.length.name}"
    :slower => "Slower light"
    :faster => "Faster light"
    :rest => "Rest"
    :save => "Save a card"
    :open(:finish) => "Finish"
    :new_sheet => if state.light.page is :shelf { "New sheet" } else { "Save and start afresh" }
    :quit => "Save and quit"
    :switch_to(pattern) => pattern.title
    :open(:menu) => "Menu"
    :open(:families) => "Change the pattern"
    :open(:patterns(family)) => family_title(family)
    :open(:draw) => "Draw"
    :open(:color) => "Color the shapes"
    :open(:shelf) => "Go on with a piece"
    :reopen(slot) => piece_title(state, slot)
    :older_pieces => "Older pieces"
  }
}

// As in "Flower, 7 Jan".
fn piece_title(state: App, slot: Slot) -> Text {
  date = (state.light.pieces.at(slot) else panic("the page only offers listed pieces")).date
  month = time.month_names[date.month - 1].first_bytes(3)
  "{state.drawing_in(slot).pattern.title}, {date.day} {month}"
}

table family_title(family: Family) -> Str {
  :rosette   => "Rosettes"
  :border    => "Borders"
  :wallpaper => "Wallpapers"
}

// Says how the pattern repeats a stroke, as in "4 turns, mirror, slides".
fn recipe(pattern: Pattern) -> Text {
  turns: Str? = match pattern.turns {
    :no_turns => none
    :halves => "2 turns"
    :quarters => "4 turns"
  }

  mirror: Str? = match pattern.mirror {
    :no_mirror => none
    :left_right | :top_bottom => "mirror"
    :glide | :diagonal_glide => "glide"
  }

  slides: Str? = if pattern.slides is :no_slides { none } else { "slides" }
  [turns, mirror, slides].filter_map(part => part).join(", ")
}

table direction_title(direction: Direction) -> Str {
  :up         => "↑ Up"
  :up_right   => "↗ Up and right"
  :right      => "→ Right"
  :down_right => "↘ Down and right"
  :down       => "↓ Down"
  :down_left  => "↙ Down and left"
  :left       => "← Left"
  :up_left    => "↖ Up and left"
}
