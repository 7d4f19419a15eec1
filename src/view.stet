// Joins the table to the terminal. It hands on each key, runs the light's timer and draws the
// screen.
part reach_proof

import extra/term_ui as ui
import extra/tui { Key }
import ./actions { carry_out }
import ./app { App }
import ./choices { Choice, Page }
import ./keeper { Keeper }
import ./keys { read_key }
import ./pauses
import ./screen

// This runs again after every key or timer, so it changes the state only inside a handler.
pub fn show(edit state: App, folder: Path) {
  // No key is read until this returns, however long a picture, a save or the shelf takes.
  _pause = pauses.pause()
  ui.with_size((columns, rows) => {
    // Nobody should draw on a picture that they can't see.
    has_room = screen.has_room(columns, rows)
    had_key = handle_keys(edit state, folder, has_room)
    if has_room { run_light(edit state) }

    // A run that had a key is followed by another, and only the last is shown.
    unkept = Keeper.problem()
    ui.canvas((edit frame) => if not had_key { screen.draw(edit frame, state, unkept) })
  })
}

// A timer with a new name starts afresh, so each choice gets its whole time.
fn run_light(edit state: App) {
  // A cycling light always has a timer of its whole time, and moves on when that runs out.
  claim if old state.light.mode is :cycling { ui.after(_, (old state).dwell()) called }
  claim if ui.after returned true {
    state.light.follows(old state.light)
  } else {
    state == old state
  }

  // Waiting never picks, and never ends the piece.
  claim state.drawing == old state.drawing
  claim never uses App.choose
  claim never uses ui.quit

  if state.light.mode is :cycling and ui.after("light {state.waiting_since.ms()}", state.dwell()) {
    state.tick(ui.elapsed())
  }
}

// Returns whether it took a key.
fn handle_keys(edit state: App, folder: Path, has_room: Bool) -> Bool {
  now = ui.elapsed()
  var had_key = false
  ui.intercept_keys(event => {
    input = keys.input_of(event)
    handle_input(edit state, input, now, folder, has_room)
    if input is :key(_) { had_key = true }
    input is :key(_)
  })

  had_key
}

fn handle_input(edit state: App, input: keys.Input, now: Duration, folder: Path, has_room: Bool) {
  match input {
    :key(key) => if read_key(edit state, key, now, may_pick: has_room) is some(choice) {
      carry_out(edit state, choice, folder)
    }
    :ctrl_z => {
      keys.note_chord(edit state)

      // A program that's suspended can't finish keeping its piece.
      _ = actions.keep_now(state, folder)
    }
    :other_chord => keys.note_chord(edit state)
    :no_key => {}
  }
}

// Once any key has picked a choice, its repeats pick nothing, for as long as it's held, on any
// keyboard that leaves less than 0.75 s before each repeat.
pub fn a_held_key_picks_once(start: App, key: Key, times: [Duration]) -> Bool {
  require times.size >= 1
  require every i in 1..times.size { times[i] - times[i - 1] < 750ms }
  claim result

  var state = copy start
  choice = read_key(edit state, key, times[0]) else return true
  state.choose(choice)
  for i in 1..times.size {
    invariant if i < times.size { is_held(state, key, times[i]) }

    if read_key(edit state, key, times[i]) is not none { return false }
  }

  true
}

// Whether the key, arriving now, would be taken for a repeat.
spec fn is_held(state: App, key: Key, now: Duration) -> Bool {
  if state.last_pick.key == keys.lower_case(key) { return state.last_pick.presses.is_echo(now) }
  (key is :char(' ') or (key is :enter and state.light.mode is not :moved))
    and state.presses.is_echo(now)
}

// Whatever a helper did before, each unhurried press of a switch picks what's lit, and every press
// after the first leaves the light cycling. From there, every choice comes round.
pub fn a_switch_is_never_stranded(start: App, switch: Key, now: Duration, later: Duration) -> Bool {
  require switch is :char(' ') | :enter, later - now >= 750ms
  proved require start.presses.is_settled(now), start.last_pick.presses.is_settled(now)
  claim result

  var state = copy start
  first = read_key(edit state, switch, now)
  if first is some(choice) { state.choose(choice) }
  lit = state.light.lit()
  second = read_key(edit state, switch, later)
  first == start.light.lit() and second == lit and state.light.mode is :cycling
}
