// What each key does.
part reach_proof

import system { FsError }
import extra/term_ui as ui
import extra/tui { Key, Mods }
import ./app { App }
import ./cards
import ./choices { Choice, Page }
import ./grid { Direction }
import ./keeper { Keeper }
import ./light { Light }
import ./pauses
import ./presses { LastPick }
import ./screen
import ./shelf

// This runs again after every key or timer, so it changes the state only inside a handler.
pub fn show(edit state: App, folder: Path) {
  // No key is read until this returns, however long a picture, a save or the shelf takes.
  _pause = pauses.pause()
  ui.with_size((columns, rows) => {
    // Nobody should draw on a picture that they can't see.
    has_room = screen.has_room(columns, rows)
    had_key = handle_keys(edit state, folder, has_room)
    if has_room { run_light(edit state) }

    // A run that had a key is followed by another, and only the last is shown.
    unkept = Keeper.problem()
    ui.canvas((edit frame) => if not had_key { screen.draw(edit frame, state, unkept) })
  })
}

// A timer with a new name starts afresh, so each choice gets its whole time.
fn run_light(edit state: App) {
  // A cycling light always has a timer of its whole time, and moves on when that runs out.
  claim if old state.light.mode is :cycling { ui.after(_, (old state).dwell()) called }
  claim if ui.after returned true {
    state.light.follows(old state.light)
  } else {
    state == old state
  }

  // Waiting never picks, and never ends the piece.
  claim state.drawing == old state.drawing
  claim never uses App.choose
  claim never uses ui.quit

  if state.light.mode is :cycling and ui.after("light {state.waiting_since.ms()}", state.dwell()) {
    state.tick(ui.elapsed())
  }
}

// Returns whether it took a key.
fn handle_keys(edit state: App, folder: Path, has_room: Bool) -> Bool {
  now = ui.elapsed()
  var had_key = false
  ui.intercept_keys(event => {
    (key, mods) = match event {
      // This is a line feed. One that follows a carriage return comes too soon to count again.
      :key(:char('j'), :ctrl) => (Key.enter, Mods.plain)
      :key(sent, held) => (sent, held)
      else => return false
    }

    // With Ctrl or Alt it isn't ours, but it's still another key.
    if mods is not :plain | :shift {
      state.last_pick = LastPick.new()

      // A program that's suspended can't finish keeping its piece.
      if key is :char('z') and mods is :ctrl { _ = keep_now(state, folder) }
      return false
    }

    if not has_room {
      note_repeat(edit state, key, now)
    } else if read_key(edit state, key, now) is some(choice) {
      carry_out(edit state, choice, folder)
    }

    had_key = true
    true
  })

  had_key
}

// Picks nothing, but keeps up with a held key, so that its next repeat isn't taken for a press.
fn note_repeat(edit state: App, key: Key, now: Duration) {
  if state.last_pick.is_repeated_by(lower_case(key), now) { return }
  if key is :char(' ') | :enter and state.presses.is_echo(now) { _ = state.press(now) }
}

fn carry_out(edit state: App, choice: Choice, folder: Path) {
  // A choice is carried out once, unless its save fails.
  claim App.choose.calls.size == if cards.save_if_new failed _ { 0 } else { 1 }
  spec needs_card = choice is :save or (old state).is_left_by(choice)
  claim before App.choose(ready, chosen) {
    chosen == choice and (not needs_card or ready.has_nothing_to_lose())
  }

  // A piece has a last try before it's left.
  claim before App.choose(_, _) {
    not (old state).is_left_by(choice) or keeper.keep_now returned _
  }

  claim needs_card == (cards.save_if_new called)
  claim (ui.quit called) == (choice is :quit)

  is_leaving = state.is_left_by(choice)
  if (choice is :save or is_leaving) and not save_card(edit state, folder) { return }
  unkept = if is_leaving { keep_now(state, folder) } else { none }
  if choice is :open(:shelf) { read_shelf(edit state, folder) }
  state.choose(choice)
  if unkept is some(reason) { state.notice = "The piece you left wasn't kept: {reason}." }
  Keeper.note(state, Clock.now())

  // main saves the card, as it does however the program ends.
  if choice is :quit { ui.quit() }
}

// Returns false if it failed, and tells the painter why.
fn save_card(edit state: App, folder: Path) -> Bool {
  cards.save_if_new(edit state, folder) catch e {
    state.notice = "Your picture is still here, but it isn't saved: {e.reason}"
    return false
  }

  true
}

fn keep_now(state: App, folder: Path) -> FsError? {
  Keeper.note(state, Clock.now())
  keeper.keep_now(folder)
}

// The table's own piece is kept first, so that it's listed as it is now.
fn read_shelf(edit state: App, folder: Path) {
  _ = keeper.keep_now(folder)
  state.light.offer(shelf.read(folder, Keeper.place()))
}

// Returns the choice that a key picks, if any. Every one comes from a page, so the single key can
// pick it too.
fn read_key(edit state: App, typed: Key, now: Duration) -> Choice? {
  // Only the choice, once it's carried out, can touch the drawing.
  claim state.drawing == old state.drawing

  key = lower_case(typed)

  // This comes first, since the first press may have changed what the key means.
  if state.last_pick.is_repeated_by(key, now) { return none }
  if key is :enter and state.light.mode is :moved {
    state.last_pick = LastPick.of(key, now)
    return state.light.pick_by_hand()
  }

  if key is :char(' ') | :enter { return state.press(now) }
  if key is :tab or (key is :up | :down and state.light.page is not :draw) {
    state.light.step(is_forward: key is not :up)
    return none
  }

  choice = try shortcut_choice(state.light, key)
  state.last_pick = LastPick.of(key, now)

  // Someone who uses shortcuts has no need of a moving light.
  state.light.switch_off()
  choice
}

// A letter is the same key with Shift or Caps Lock.
fn lower_case(key: Key) -> Key {
  if key is :char(char) { :char(char.lower_ascii()) } else { key }
}

fn shortcut_choice(light: Light, key: Key) -> Choice? {
  if key is :char(char) { return light.page.choice_for(char, light.pieces) }
  if light.page is :draw { :stroke(try steering(key)) } else { none }
}

// The diagonals are the corners of a number pad with Num Lock off.
table steering(key: Key) -> Direction? {
  :up        => :up
  :page_up   => :up_right
  :right     => :right
  :page_down => :down_right
  :down      => :down
  :end       => :down_left
  :left      => :left
  :home      => :up_left
  else       => none
}

// Once any key has picked a choice, its repeats pick nothing, for as long as it's held, on any
// keyboard that leaves less than 0.75 s before each repeat.
pub fn a_held_key_picks_once(start: App, key: Key, times: [Duration]) -> Bool {
  require times.size >= 1
  require every i in 1..times.size { times[i] - times[i - 1] < 750ms }
  claim result

  var state = copy start
  choice = read_key(edit state, key, times[0]) else return true
  state.choose(choice)
  for i in 1..times.size {
    invariant if i < times.size { is_held(state, key, times[i]) }

    if read_key(edit state, key, times[i]) is not none { return false }
  }

  true
}

// Whether the key, arriving now, would be taken for a repeat.
spec fn is_held(state: App, key: Key, now: Duration) -> Bool {
  if state.last_pick.key == lower_case(key) { return state.last_pick.presses.is_echo(now) }
  (key is :char(' ') or (key is :enter and state.light.mode is not :moved))
    and state.presses.is_echo(now)
}

// Whatever a helper did before, each unhurried press of a switch picks what's lit, and every press
// after the first leaves the light cycling. From there, every choice comes round.
pub fn a_switch_is_never_stranded(start: App, switch: Key, now: Duration, later: Duration) -> Bool {
  require switch is :char(' ') | :enter, later - now >= 750ms
  proved require start.presses.is_settled(now), start.last_pick.presses.is_settled(now)
  claim result

  var state = copy start
  first = read_key(edit state, switch, now)
  if first is some(choice) { state.choose(choice) }
  lit = state.light.lit()
  second = read_key(edit state, switch, later)
  first == start.light.lit() and second == lit and state.light.mode is :cycling
}
