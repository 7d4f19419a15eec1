// The claims end at the picture, so these tests read the screen's cells back as dots.
import ./dots { colors_in, colors_of }
import ./grid { Dot }
import ./samples { Hops, after, star, strokes }

// Returns the color that the screen shows at each dot, in reading order. The picture starts in the
// top left corner, since the window is only just large enough for it.
fn colors_shown(state: App, scale: Int = 1) -> List<tui.Color> {
  var frame = Frame.new(if scale == 1 { (78, 24) } else { (123, 46) })
  draw(edit frame, state)
  colors_in(frame, scale)
}

// Two kinds of triangle, one of them gold, and the background.
fn gold_star(pattern: Pattern) -> App { after(star + [:paint(:gold), :switch_to(pattern)]) }

fn App.light_up(edit self, choice: Choice) {
  while @light.lit() != choice { @light.step(is_forward: true) }
}

fn App.picture_after(self, choice: Choice) -> Picture {
  var after = copy self
  after.choose(choice)
  after.drawing.picture()
}

test "the screen shows every dot in its place and color, at either size" (pattern: Pattern) {
  var state = gold_star(pattern)
  state.choose(:open(:menu))
  expect colors_shown(state, each(1, 2)) == colors_of(state.drawing.picture())
}

test "a color or a pattern that's lit shows just what picking it gives" (
  pattern: Pattern,
  hops: Hops,
) {
  (page, choice) = each(
    (choices.Page.color, Choice.paint(:teal)),
    (choices.Page.color, Choice.color_rest),
    (choices.Page.patterns(:border), Choice.switch_to(:vine)),
  )

  var state = gold_star(pattern)
  state.choose(:open(page))
  for _ in 0..hops { state.choose(:hop) }
  state.light_up(choice)
  expect colors_shown(state) == colors_of(state.picture_after(choice))
}

test "nothing glows while Color the rest is lit, even if no shape is bare" {
  var state = gold_star(:flower)
  for choice in [Choice.open(:color), :color_rest, :hop] { state.choose(choice) }
  expect has_visible_glow(state)
  state.light_up(:color_rest)
  expect colors_shown(state) == colors_of(state.drawing.picture())
}

test "the shape that glows is the one that a color would fill" (pattern: Pattern, hops: Hops) {
  var state = gold_star(pattern)
  state.choose(:open(:color))
  for _ in 0..hops { state.choose(:hop) }
  shown = colors_shown(state)
  (now, filled) =
    (colors_of(state.drawing.picture()), colors_of(state.picture_after(:paint(:teal))))
  for i, dot in grid.dots {
    if filled[i] == now[i] {
      expect shown[i] == now[i]
    } else if (dot.x + dot.y) % 2 == 0 or now[i] == :numbered(art.shade(:paper)) {
      expect shown[i] != now[i]
    }
  }
}

test "a stroke that's lit shows at each dot that it would ink, and at no other" (
  pattern: Pattern,
  direction: Direction,
) {
  var state = App.new()
  for choice in [Choice.switch_to(pattern), :lift_pen, :stroke(:right), :lift_pen] {
    state.choose(choice)
  }

  state.light_up(:stroke(direction))
  shown = colors_shown(state)
  inked = state.picture_after(:stroke(direction))
  for i, dot in grid.dots {
    expect (shown[i] != :numbered(art.shade(:paper))) == (inked.at(dot) is :ink)
  }
}

// Whether any dot looks unlike the plain picture. White on bare paper doesn't count.
fn has_visible_glow(state: App) -> Bool {
  (shown, unlit) = (colors_shown(state), colors_of(state.drawing.picture()))
  (white, paper) = (tui.Color.numbered(231), tui.Color.numbered(art.shade(:paper)))
  for i, color in shown {
    if color != unlit[i] and (color, unlit[i]) != (white, paper) { return true }
  }

  false
}

test "a colored shape of one dot glows" {
  var state = after([:stroke(:right), :stroke(:up_left), :stroke(:down), :stroke(:down_right)])
  for choice in [Choice.open(:color), :paint(:rose), :hop, :hop] { state.choose(choice) }
  expect state.spot() is some(spot) and state.drawing.picture().shape_at(spot).size == 1
  expect has_visible_glow(state)
}

test "a bare shape of one dot glows" {
  state = after([
    :change_length,
    :change_length,
    :stroke(:right),
    :stroke(:down),
    :switch_to(:pinwheel),
    :stroke(:left),
    :open(:color),
  ])
  expect state.spot() is some(spot) and state.drawing.picture().shape_at(spot).size == 1
  expect has_visible_glow(state)
}

test "every shape glows when it's chosen, bare or colored" (
  pattern: Pattern,
  directions: [Direction; 6],
  is_short: Bool,
) {
  lengths: List<Choice> = if is_short { [:change_length, :change_length] } else { [] }
  var state = after([Choice.switch_to(pattern)] + lengths + strokes(directions) + [:open(:color)])
  for _ in 0..2 * state.drawing.picture().spots().size {
    expect has_visible_glow(state)
    state.choose(:paint(:gold))
    state.choose(:hop)
  }
}

test "a gold triangle stays gold while another pattern is only lit" {
  pattern = each(Pattern.pinwheel, :brooch, :swirl, :butterfly, :parade, :meadow)
  triangle = strokes([:right, :right, :down, :down, :up_left, :up_left])
  var state = after(triangle + [:open(:color), :paint(:gold), :open(:patterns(pattern.family()))])
  state.light_up(:switch_to(pattern))
  shown = colors_shown(state)
  expect shown[Dot { x: 6, y: 2 }.index()] == :numbered(art.shade(:gold))
  expect shown == colors_of(state.picture_after(:switch_to(pattern)))
}

test "a notice that doesn't fit beside the warning is shown in full, on the longest page" {
  var state = after([:open(:color)]), frame = Frame.new((78, 24))
  state.notice = "Your picture is still here, but it isn't saved: {each(FsError.all)}"
  draw(edit frame, state, :full)
  lines = frame.text().lines().map(line => copy line)
  expect lines[23].trim() == "This piece isn't being kept: {FsError.full}."
  below_choices = lines[18..23].map(line => {
    copy line.char_list()[art.side..].map(char => "{char}").join("").trim()
  })

  expect below_choices.join(" ").starts_with("{state.notice} Space picks what's lit.")
}
