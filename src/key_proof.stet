// The proofs about keys: a held key picks once, and a switch reaches every choice and every piece.
// Each plays a painter, through the same functions that the timer and the keys call.
part of view

// Once any key has picked a choice, its repeats pick nothing, for as long as it's held, on any
// keyboard that leaves less than 0.75 s before each repeat.
pub fn a_held_key_picks_once(start: App, key: Key, times: [Duration]) -> Bool {
  require times.size >= 1
  require every i in 1..times.size { times[i] - times[i - 1] < 750ms }
  claim result

  var state = copy start
  choice = read_key(edit state, key, times[0]) else return true
  state.choose(choice)
  for i in 1..times.size {
    invariant if i < times.size { is_held(state, key, times[i]) }

    if read_key(edit state, key, times[i]) is not none { return false }
  }

  true
}

// Whether the key, arriving now, would be taken for a repeat.
spec fn is_held(state: App, key: Key, now: Duration) -> Bool {
  if state.last_pick.key == keys.lower_case(key) { return state.last_pick.presses.is_echo(now) }
  (key is :char(' ') or (key is :enter and state.light.mode is not :moved))
    and state.presses.is_echo(now)
}

// Whatever a helper did before, each unhurried press of a switch picks what's lit, and every press
// after the first leaves the light cycling.
//
// The next proof only says what the last press picks. This one adds that the first presses pick
// just what's shown, and it has no exception for Save and quit.
pub fn a_switch_is_never_stranded(start: App, switch: Key, now: Duration, later: Duration) -> Bool {
  require switch is :char(' ') | :enter, later - now >= 750ms
  proved require start.presses.is_settled(now), start.last_pick.presses.is_settled(now)
  claim result

  var state = copy start
  first = read_key(edit state, switch, now)
  if first is some(choice) { state.choose(choice) }
  lit = state.light.lit()
  second = read_key(edit state, switch, later)
  first == start.light.lit() and second == lit and state.light.mode is :cycling
}

// Whatever a helper did before, six unhurried presses at most pick any choice but the shelf's own:
// two to set the light cycling, three to open pages, and one for the choice. The one exception is a
// light that was left standing on Save and quit, which the first press picks.
pub fn a_switch_reaches_any_choice(
  start: App,
  switch: Key,
  times: [Duration; 6],
  goal: Choice,
  folder: Path,
) -> Bool {
  require switch is :char(' ') | :enter
  require goal is not :reopen(_) | :older_pieces
  require every i in 1..6 { times[i] - times[i - 1] >= 750ms }
  require start.light.mode is :cycling or start.light.lit() != :quit
  proved require is_settled(start, times[0])
  claim result
  claim ui.quit never called

  var state = copy start
  if state.light.mode is not :cycling { press_once(edit state, switch, times[0], folder) }
  if state.light.mode is not :cycling { press_once(edit state, switch, times[1], folder) }

  // From here on, the way to the choice leaves no mark.
  drawing = copy state.drawing
  page = choices.page_with(goal)
  proof choices.every_choice_can_be_reached(state.light.page, goal)
  if state.light.page is not :menu { go_to(edit state, :menu, switch, times[2], folder) }
  if page is :patterns(_) { go_to(edit state, :families, switch, times[3], folder) }
  if page is not :menu { go_to(edit state, page, switch, times[4], folder) }
  wait_for(edit state, goal)
  read_key(edit state, switch, times[5]) == goal and state.drawing == drawing
}

// From the shelf page as it opens, one unhurried press for each page of newer pieces, and then one
// more, picks any piece that was read.
pub fn a_switch_reaches_any_piece(
  start: App,
  switch: Key,
  times: [Duration],
  wanted: Size,
  folder: Path,
) -> Bool {
  require switch is :char(' ') | :enter
  require start.light.page is :shelf, start.light.mode is :cycling
  require start.light.pieces.first_shown == 0, wanted < start.light.pieces.entries.size
  require times.size == wanted / 8 + 1
  require every i in 1..times.size { times[i] - times[i - 1] >= 750ms }
  proved require is_settled(start, times[0])
  claim result

  var state = copy start
  for turns in 0..wanted / 8 {
    invariant state.light.pieces.entries == start.light.pieces.entries
    invariant state.light.pieces.first_shown == 8 * turns
    invariant state.drawing == start.drawing and is_settled(state, times[turns])

    turn_to_older(edit state, switch, times[turns], folder)
  }

  slot = wanted % 8
  proof choices.every_shown_piece_is_offered(state.light.pieces, slot)
  wait_for(edit state, :reopen(slot))
  read_key(edit state, switch, times[wanted / 8]) == :reopen(slot)
    and state.light.pieces.at(slot) == start.light.pieces.entries[wanted]
    and state.drawing == start.drawing
}

fn turn_to_older(edit state: App, switch: Key, now: Duration, folder: Path) {
  require switch is :char(' ') | :enter
  proved require is_settled(state, now)
  proved require state.light.page is :shelf, state.light.mode is :cycling
  proved require state.light.pieces.first_shown + 8 < state.light.pieces.entries.size
  claim state.light.page is :shelf and state.light.mode is :cycling
  claim state.light.pieces.entries == old state.light.pieces.entries
  claim state.light.pieces.first_shown == old state.light.pieces.first_shown + 8
  claim state.drawing == old state.drawing and settles_after(state, now)

  wait_for(edit state, :older_pieces)
  press_once(edit state, switch, now, folder)
}

spec fn is_settled(state: App, now: Duration) -> Bool {
  state.presses.is_settled(now) and state.last_pick.presses.is_settled(now)
}

spec fn settles_after(state: App, now: Duration) -> Bool {
  every later: Duration {
    if later - now >= 750ms { is_settled(state, later) }
  }
}

fn press_once(edit state: App, switch: Key, now: Duration, folder: Path) {
  require switch is :char(' ') | :enter
  proved require is_settled(state, now)
  spec lit = (old state).light.lit()
  claim settles_after(state, now)
  claim (ui.quit called) == (lit == :quit)
  claim if lit is :open(page) {
    state.light.page == page and state.drawing == old state.drawing
  }

  claim state.light.mode
    == if lit == :rest {
      :off
    } else if switch is :enter and old state.light.mode is :moved {
      :still
    } else {
      :cycling
    }

  claim state.light.position == 0
    or (state.light.page == old state.light.page
      and state.light.position == old state.light.position)

  if read_key(edit state, switch, now) is some(choice) { carry_out(edit state, choice, folder) }
}

fn go_to(edit state: App, page: Page, switch: Key, now: Duration, folder: Path) {
  require switch is :char(' ') | :enter
  proved require is_settled(state, now)
  proved require state.light.mode is :cycling, state.light.choices().has(:open(page))
  claim state.light.page == page and state.light.mode is :cycling
  claim state.drawing == old state.drawing and settles_after(state, now)
  claim ui.quit never called

  wait_for(edit state, :open(page))
  press_once(edit state, switch, now, folder)
}

// Watches the light for less than one round, until it's on the choice. That's from any state of a
// cycling light, so a choice that was missed comes round again.
fn wait_for(edit state: App, choice: Choice) {
  proved require state.light.mode is :cycling, state.light.choices().has(choice)
  claim never panics
  claim state.light.lit() == choice and state.light.mode is :cycling
  claim state.drawing == old state.drawing
  claim state.light.page == old state.light.page and state.light.pieces == old state.light.pieces
  claim state.presses == old state.presses and state.last_pick == old state.last_pick

  offered = state.light.choices()
  spec first = state.light.position
  spec wanted = offered.find(choice) else 0
  for ticks in 0..offered.size - 1 {
    invariant state.light.position == first + ticks
      or state.light.position == first + ticks - offered.size
    invariant ticks <= wanted - first + if wanted < first { offered.size } else { 0 }

    if state.light.lit() == choice { break }
    state.tick(state.waiting_since + state.dwell())
  }
}
