// Joins the table to the terminal: hands on each key, runs the light's timer and draws the screen.
part key_proof

import extra/term_ui as ui
import extra/tui { Key }
import ./actions { carry_out }
import ./app { App }
import ./choices { Choice, Page }
import ./keeper { Keeper }
import ./keys { read_key }
import ./pauses
import ./screen

// This runs again after every key or timer, so it changes the state only inside a handler.
pub fn show(edit state: App, folder: Path) {
  // No key is read until this returns, however long a picture, a save or the shelf takes.
  _pause = pauses.pause()
  ui.with_size((columns, rows) => {
    // Nobody should draw on a picture that they can't see.
    has_room = screen.has_room(columns, rows)
    had_key = handle_keys(edit state, folder, has_room)
    if has_room { run_light(edit state) }

    // A run that had a key is followed by another, and only the last is shown.
    unkept = Keeper.problem()
    ui.canvas((edit frame) => if not had_key { screen.draw(edit frame, state, unkept) })
  })
}

// A timer with a new name starts afresh, so each choice gets its whole time.
fn run_light(edit state: App) {
  // A cycling light always has a timer of its whole time, and moves on when that runs out.
  claim if old state.light.mode is :cycling { ui.after(_, (old state).dwell()) called }
  claim if ui.after returned true {
    state.light.follows(old state.light)
  } else {
    state == old state
  }

  // Waiting never picks, and never ends the piece.
  claim state.drawing == old state.drawing
  claim never uses App.choose
  claim never uses ui.quit

  if state.light.mode is :cycling and ui.after("light {state.waiting_since.ms()}", state.dwell()) {
    state.tick(ui.elapsed())
  }
}

// Returns whether it took a key.
fn handle_keys(edit state: App, folder: Path, has_room: Bool) -> Bool {
  now = ui.elapsed()
  var had_key = false
  ui.intercept_keys(event => {
    input = keys.input_of(event)
    handle_input(edit state, input, now, folder, has_room)
    if input is :key(_) { had_key = true }
    input is :key(_)
  })

  had_key
}

fn handle_input(edit state: App, input: keys.Input, now: Duration, folder: Path, has_room: Bool) {
  match input {
    :key(key) => if read_key(edit state, key, now, may_pick: has_room) is some(choice) {
      carry_out(edit state, choice, folder)
    }
    :ctrl_z => {
      keys.note_chord(edit state)

      // A program that's suspended can't finish keeping its piece.
      _ = actions.keep_now(state, folder)
    }
    :other_chord => keys.note_chord(edit state)
    :no_key => {}
  }
}
