// The light that cycles through a page's choices, so that a single key can pick any of them.
import ./choices { Choice, Choices, Page }
import ./listing { Listing }

pub type Mode =
  | cycling
  | moved  // by hand, since the last pick
  | still  // after a pick by hand
  | off

pub type Light {
  pub readonly page: Page = :draw,
  pub readonly position: Size = 0,
  pub readonly mode: Mode = :cycling,

  // What the shelf page offers.
  pub readonly pieces: Listing = Listing.empty(),
}
  claim @position < @page.choices(@pieces).size

pub fn Light.new() -> Light { Light {} }

pub fn Light.choices(self) -> Choices { @page.choices(@pieces) }

pub fn Light.lit(self) -> Choice? {
  if @mode is :off { none } else { @choices()[@position] }
}

// This is all that the passing of time does.
pub fn Light.tick(edit self) {
  claim @follows(old self)

  if @mode is :cycling { @position = (@position + 1) % @choices().size }
}

// A cycling light goes on to the next choice, or from the last to the first. Any other stays put.
pub spec fn Light.follows(self, before: Light) -> Bool {
  next = if before.position == before.choices().size - 1 { 0 } else { before.position + 1 }
  @page == before.page
    and @pieces == before.pieces
    and @mode == before.mode
    and @position == if @mode is :cycling { next } else { before.position }
}

// The single key picks what's lit, and always leaves the light cycling. So whatever state a helper
// left it in, the painter can carry on alone.
pub fn Light.press(edit self) -> Choice? {
  claim result == (old self).lit() and @mode is :cycling and @page == old @page

  picked = @lit()
  @mode = :cycling
  picked
}

// Moves the light by hand. If it was off, it only comes on.
pub fn Light.step(edit self, is_forward: Bool) {
  count = @choices().size
  if @mode is not :off {
    @position = (@position + if is_forward { 1 } else { count - 1 }) % count
  }

  @mode = :moved
}

// Picks what the light was moved to, and starts no timer.
pub fn Light.pick_by_hand(edit self) -> Choice? {
  require @mode is :moved

  @mode = :still
  @lit()
}

pub fn Light.switch_off(edit self) {
  @mode = :off
  @position = 0
}

pub fn Light.open(edit self, page: Page) {
  claim @page == page and @position == 0 and @mode == old @mode

  @position = 0
  @page = page
}

pub fn Light.offer(edit self, take pieces: Listing) {
  @position = 0
  @pieces = pieces
}

pub fn Light.show_older(edit self) {
  @position = 0
  @pieces.show_older()
}

test "a light that's off comes on without picking anything" {
  var light = Light.new()
  light.switch_off()
  light.tick()
  expect light.press() is none and light.lit() == :stroke(:up)
}

test "a light that's moved by hand wraps, and waits for the single key" {
  var light = Light.new()
  light.step(is_forward: false)
  light.tick()
  expect light.lit() == light.choices().last()
  expect light.press() is not none and light.mode is :cycling
}
