// Carries out a choice, with the work on disk that it needs: saving the card, keeping the piece or
// reading the shelf.
import system { FsError }
import extra/term_ui as ui
import ./app { App }
import ./cards
import ./choices { Choice }
import ./keeper { Keeper }
import ./shelf

pub fn carry_out(edit state: App, choice: Choice, folder: Path) {
  // A choice is carried out once, unless its save fails.
  claim App.choose.calls.size == if cards.save_if_new failed _ { 0 } else { 1 }
  spec needs_card = choice is :save or (old state).is_left_by(choice)
  claim before App.choose(ready, chosen) {
    chosen == choice and (not needs_card or ready.has_nothing_to_lose())
  }

  // A piece has a last try before it's left.
  claim before App.choose(_, _) {
    not (old state).is_left_by(choice) or keeper.keep_now returned _
  }

  claim needs_card == (cards.save_if_new called)
  claim (ui.quit called) == (choice is :quit)

  is_leaving = state.is_left_by(choice)
  if (choice is :save or is_leaving) and not save_card(edit state, folder) { return }
  unkept = if is_leaving { keep_now(state, folder) } else { none }
  if choice is :open(:shelf) { read_shelf(edit state, folder) }
  state.choose(choice)
  if unkept is some(reason) { state.notice = "The piece you left wasn't kept: {reason}." }
  Keeper.note(state, Clock.now())

  // main saves the card, as it does however the program ends.
  if choice is :quit { ui.quit() }
}

// Returns false if it failed, and tells the painter why.
fn save_card(edit state: App, folder: Path) -> Bool {
  cards.save_if_new(edit state, folder) catch e {
    state.notice = "Your picture is still here, but it isn't saved: {e.reason}"
    return false
  }

  true
}

// Keeps the piece as it stands. Returns why it isn't kept, if it isn't.
pub fn keep_now(state: App, folder: Path) -> FsError? {
  Keeper.note(state, Clock.now())
  keeper.keep_now(folder)
}

// The table's own piece is kept first, so that it's listed as it is now.
fn read_shelf(edit state: App, folder: Path) {
  _ = keeper.keep_now(folder)
  state.light.offer(shelf.read(folder, Keeper.place()))
}
