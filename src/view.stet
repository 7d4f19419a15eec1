// What each key does.
import extra/term_ui as ui
import extra/tui { Key }
import ./app { App }
import ./grid { Direction }
import ./screen

// This runs again after every key or timer, so it changes the state only inside a handler.
pub fn show(edit state: App) {
  ui.with_size((columns, rows) => {
    // Nobody should draw on a picture that they can't see.
    if screen.has_room(columns, rows) {
      ui.intercept_keys(event => event is :key(key, :plain) and handle_key(edit state, key))
    }

    ui.canvas((edit frame) => screen.draw(edit frame, state))
  })
}

// Returns false if the key means nothing here.
fn handle_key(edit state: App, key: Key) -> Bool {
  if steering(key) is some(direction) {
    state.choose(:stroke(direction))
  } else if key is :char(char) and state.page.choice_for(char.lower_ascii()) is some(choice) {
    state.choose(choice)
  } else {
    return false
  }

  true
}

// The diagonals are the corners of a number pad with Num Lock off.
table steering(key: Key) -> Direction? {
  :up        => :up
  :page_up   => :up_right
  :right     => :right
  :page_down => :down_right
  :down      => :down
  :end       => :down_left
  :left      => :left
  :home      => :up_left
  else       => none
}
