// Which choice each key picks. This module uses no ports.
import extra/tui { Event, Key }
import ./app { App }
import ./choices { Choice }
import ./grid { Direction }
import ./light { Light }
import ./presses { LastPick }

// A chord is a key with Ctrl or Alt. Those are the terminal library's, and not the table's.
pub type Input = key(Key) | ctrl_z | other_chord | no_key

pub fn input_of(event: Event) -> Input {
  match event {
    // This is a line feed. One that follows a carriage return comes too soon to count again.
    :key(:char('j'), :ctrl) => :key(:enter)
    :key(key, :plain | :shift) => :key(key)
    :key(:char('z'), :ctrl) => :ctrl_z
    :key(_, _) => :other_chord
    else => :no_key
  }
}

// A chord picks nothing, but it's still a key that came between two presses.
pub fn note_chord(edit state: App) { state.last_pick = LastPick.new() }

// Returns the choice that a key picks, if any. Every one comes from a page, so the single key can
// pick it too.
pub fn read_key(edit state: App, typed: Key, now: Duration, may_pick: Bool = true) -> Choice? {
  // Only the choice, once it's carried out, can touch the drawing.
  claim state.drawing == old state.drawing

  key = lower_case(typed)

  // This comes first, since the first press may have changed what the key means.
  if state.last_pick.is_repeated_by(key, now) { return none }
  if may_pick { return pick(edit state, key, now) }

  // A single key that's held is still followed, so that its next repeat isn't taken for a press.
  if is_single_key(key) and state.presses.is_echo(now) { _ = state.press(now) }
  none
}

fn pick(edit state: App, key: Key, now: Duration) -> Choice? {
  if key is :enter and state.light.mode is :moved {
    state.last_pick = LastPick.of(key, now)
    return state.light.pick_by_hand()
  }

  if is_single_key(key) { return state.press(now) }
  if key is :tab or (key is :up | :down and state.light.page is not :draw) {
    state.light.step(is_forward: key is not :up)
    return none
  }

  choice = try shortcut_choice(state.light, key)
  state.last_pick = LastPick.of(key, now)

  // Someone who uses shortcuts has no need of a moving light.
  state.light.switch_off()
  choice
}

fn is_single_key(key: Key) -> Bool { key is :char(' ') | :enter }

// A letter is the same key with Shift or Caps Lock.
pub fn lower_case(key: Key) -> Key {
  if key is :char(char) { :char(char.lower_ascii()) } else { key }
}

fn shortcut_choice(light: Light, key: Key) -> Choice? {
  if key is :char(char) { return light.page.choice_for(char, light.pieces) }
  if light.page is :draw { :stroke(try steering(key)) } else { none }
}

// The diagonals are the corners of a number pad with Num Lock off.
table steering(key: Key) -> Direction? {
  :up        => :up
  :page_up   => :up_right
  :right     => :right
  :page_down => :down_right
  :down      => :down
  :end       => :down_left
  :left      => :left
  :home      => :up_left
  else       => none
}
