// Helpers for tests that run the real main in a scene, as several tables on one disk.
import io
import tasks
import extra/tui
import server/scenarios {
  HostProcess, becomes_true, main_host, read_file, read_file_bytes, start_command,
}
import ./art
import ./dots
import ./main
import ./piece { Piece }
import ./typing

pub fn play(scene: fn()) { play_on(["TERM=xterm-256color"], scene) }

// The same, with these settings for the terminal.
pub fn play_on(terminal: [Text], scene: fn()) {
  scenarios.run(main.main, autostart: false, settings: terminal + ["TZ=UTC"], scene)
}

pub fn start() -> HostProcess {
  table = start_command("", has_terminal: true)
  expect becomes_true(1s, () => shows(table, "Gentle Pattern Painter"))
  table
}

// Waits a second after each burst of keys.
pub fn type_keys(table: HostProcess, keys: Str) {
  for burst in typing.bursts(keys) {
    table.type_text(burst)
    _ = tasks.sleep(1s)
  }
}

pub fn finish(table: HostProcess) {
  type_keys(table, "f q")
  expect table.wait_for_exit(1m) == 0
}

// Starts a table, types the keys, and then saves and quits.
pub fn visit(keys: Str) {
  table = start()
  type_keys(table, keys)
  finish(table)
}

pub fn kill(table: HostProcess) {
  table.signal(:kill)
  expect table.wait_for_exit(1s) is not none
}

pub fn frame(table: HostProcess) -> tui.Frame { dots.screen_after(table.terminal_output()) }

pub fn shows(table: HostProcess, text: Str) -> Bool { frame(table).text().contains(text) }

pub fn bottom_line(table: HostProcess) -> Text { dots.bottom_line(frame(table)) }

// The page's choices, each after a > if it's lit.
pub fn titles(table: HostProcess) -> List<Text> {
  rows = frame(table).text().lines()[4..20].map(line => line.char_list().map(char => "{char}"))
  titles =
    rows.filter(row => row.size > 49).map(row => copy row[49..min(row.size, 76)].join("").trim())
  titles.filter(title => not title.is_empty())
}

// How many dots of the sheet the screen shows in this shade.
pub fn dots_shown(table: HostProcess, shade: u8) -> Int { dots_in(frame(table), shade) }

// The same for the folder's first card.
pub fn dots_on_card(shade: u8) -> Int { dots_in(card_frame("card-001.txt"), shade) }

// Each character of the framed picture, with its colors.
pub type Cells = List<(Char, tui.Style)>

pub fn picture_shown(table: HostProcess) -> Cells { picture_in(frame(table), 1) }

pub fn picture_on(card: Str) -> Cells { picture_in(card_frame(card), 0) }

fn picture_in(shown: tui.Frame, left: Size) -> Cells {
  shown.runs()[..23].flat_map(runs => {
    row = runs.flat_map(run => run.text.char_list().map(glyph => (glyph, run.style)))
    copy row[left..left + art.side]
  })
}

fn card_frame(name: Str) -> tui.Frame {
  dots.card_on_screen(read_file("cards/{name}") else panic("there's no {name}"))
}

fn dots_in(shown: tui.Frame, shade: u8) -> Int {
  dots.pixels_in(shown).sum(row => row.count(color => color == :numbered(shade)))
}

pub fn card_count() -> Int { names_in("cards").count(name => name.starts_with("card-")) }

pub fn names_in(folder: Path) -> List<Text> {
  main_host().run_function(() => io.list_names(folder) catch e {
    if e.reason is :missing { [] } else { panic("it can't be listed: {e}") }
  })
}

// The pieces, in the order of their files' names.
pub fn pieces() -> List<Piece> {
  names_in("cards/pieces").filter(name => not name.starts_with(".")).map(name => {
    file = read_file_bytes("cards/pieces/{name}") else panic("it's listed")
    (piece.decode(file) else panic("{name} isn't a piece")).version.piece
  })
}
