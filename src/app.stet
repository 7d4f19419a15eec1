// The drawing table's state, and what each choice does to it. This module uses no ports.
import ./choices { Choice }
import ./drawing { Drawing }
import ./grid { Direction, Stroke }
import ./light { Light }
import ./presses { Presses }

const stroke_length = 4

// After a press the light stays a little longer, since the hand has to come off the key.
const recovery_time = 1s

pub type App {
  pub readonly drawing: Drawing,
  pub light: Light = Light.new(),
  pub readonly is_pen_down: Bool = true,

  // How long the light stays on each choice.
  pub readonly pace: Duration = 2s,
  presses: Presses = Presses.new(),

  // When the light last moved or the single key was last heard, and which of those it was.
  pub readonly waiting_since: Duration = 0s,
  was_just_pressed: Bool = true,

  // What the last choice did, if the picture doesn't show that.
  pub notice: Text = "",
}

pub fn App.new() -> App { App { drawing: Drawing.new(:flower) } }

// How long after `waiting_since` the light moves on.
pub fn App.dwell(self) -> Duration {
  if @was_just_pressed { @pace + recovery_time } else { @pace }
}

pub fn App.tick(edit self, now: Duration) {
  // Waiting moves the light, and does nothing else.
  claim self == App { ..old self, light: @light, waiting_since: now, was_just_pressed: false }
  claim @light.page == old @light.page and @light.mode == old @light.mode

  @light.tick()
  @waiting_since = now
  @was_just_pressed = false
}

// Returns the choice that the single key picks. The light waits for as long as the key is held.
pub fn App.press(edit self, now: Duration) -> Choice? {
  @waiting_since = now
  @was_just_pressed = true
  if @presses.counts(now) { @light.press() } else { none }
}

pub fn App.choose(edit self, choice: Choice) {
  @notice = ""
  match choice {
    :stroke(direction) => @move_pen(direction)
    :lift_pen => {
      @is_pen_down = not @is_pen_down
      @light.open(:draw)
    }
    :undo => @undo()
  }
}

// The stroke that the pen would make in this direction.
pub fn App.stroke(self, direction: Direction) -> Stroke {
  @drawing.pen().stroke(direction, stroke_length)
}

fn App.move_pen(edit self, direction: Direction) {
  stroke = @stroke(direction)
  if stroke.size == 1 {
    @notice = "The pen is at the edge of the paper."
  } else {
    @drawing.add(if @is_pen_down { :line(stroke) } else { :travel(stroke) })
  }
}

fn App.undo(edit self) {
  if not @drawing.undo() { @notice = "There's nothing to undo." }
}
