// Helpers for tests that run the real main in a scene, as several tables on one disk.
import io
import tasks
import extra/tui
import server/scenarios { HostProcess, becomes_true, main_host, read_file_bytes, start_command }
import ./grid
import ./main
import ./picture { Paint }
import ./piece { Piece }

pub fn play(scene: fn()) { scenarios.run(main.main, autostart: false, scene) }

pub fn start() -> HostProcess {
  table = start_command("", has_terminal: true)
  expect becomes_true(1s, () => shows(table, "Gentle Pattern Painter"))
  table
}

// Types keys that have spaces between them, and waits a second after each. An _ stands for Space.
pub fn type_keys(table: HostProcess, keys: Str) {
  for key in keys.split(' ') {
    table.type_text(key.replace("_", " "))
    _ = tasks.sleep(1s)
  }
}

pub fn finish(table: HostProcess) {
  type_keys(table, "f q")
  expect table.wait_for_exit(1m) == 0
}

// Starts a table, types the keys, and then saves and quits.
pub fn visit(keys: Str) {
  table = start()
  type_keys(table, keys)
  finish(table)
}

pub fn kill(table: HostProcess) {
  table.signal(:kill)
  expect table.wait_for_exit(1s) is not none
}

pub fn frame(table: HostProcess) -> tui.Frame {
  var pane = tui.Pane.new(80, 24, 0)
  _ = pane.push(table.terminal_output().bytes)
  pane.frame(0)
}

pub fn shows(table: HostProcess, text: Str) -> Bool { frame(table).text().contains(text) }

pub fn bottom_line(table: HostProcess) -> Text {
  (frame(table).text().lines().get(23) else "").trim()
}

pub fn names_in(folder: Path) -> List<Text> {
  main_host().run_function(() => io.list_names(folder) catch e {
    if e.reason is :missing { [] } else { panic("it can't be listed: {e}") }
  })
}

// The pieces, in the order of their files' names.
pub fn pieces() -> List<Piece> {
  names_in("cards/pieces").filter(name => not name.starts_with(".")).map(name => {
    file = read_file_bytes("cards/pieces/{name}") else panic("it's listed")
    (piece.decode(file) else panic("{name} isn't a piece")).version.piece
  })
}

pub fn count(piece: Piece, paint: Paint) -> Int {
  sheet = piece.drawing.picture()
  grid.dots.count(dot => sheet.at(dot) == paint)
}
