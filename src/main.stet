// painter [FOLDER] [--pace TIME]
//
// Runs the drawing table on the terminal, and saves the picture however that ends.
import cli
import file_changes
import io
import screen_io { ScreenIo }
import sockets
import tasks
import terminal
import unix { SignalKind }
import extra/term_ui as ui
import ./app { App, Pace }
import ./art
import ./cards
import ./keeper { Keeper }
import ./pauses { Pauses }
import ./shelf
import ./shell { TypedAhead }
import ./view

// Nothing can replace or remove a card, or remove a piece. The only file that's ever open to write
// is a trial with no name, and the only one that's replaced is a piece on the shelf.
claim never uses files except [
  files.read,
  io.make_folders,
  io.save_new,
  file_changes.create_unnamed,
  io.File.add,
  io.File.close,
  file_changes.Snapshot.replace_if_unchanged,
]

claim never uses file_changes.Snapshot.replace_if_unchanged except [shelf.Place.keep]

// Nothing else can call a picture saved.
claim never uses App.note_saved except [cards.save_if_new]
claim never uses App.note_checked except [cards.save_if_new]

// A drawing table where one short stroke repeats into a whole pattern.
data Options {
  folder: cli.File?,            // where cards and pieces are kept, or else in ./cards
  pace: Pace = app.usual_pace,  // how long the light stays on each choice
}

Options is cli.Cli { folder as "FOLDER", pace as "--pace TIME" }

// How long the table has to close after a signal such as SIGTERM. It may be in a slow save.
const time_to_stop = 1m

// Takes over the terminal, runs the view until it ends, and then puts the terminal back.
// Returns the exit code, and the signal that stopped it, if one did.
fn run_on_screen(edit state: App, folder: Path) -> (u8, SignalKind?) {
  (ending, received) = with Pauses = pauses.Stopwatch.new(), TypedAhead = shell.Spare.new() {
    tasks.cancel_when(
      () => terminal.full_screen(time_to_stop, screen => with ScreenIo = screen.io() {
        shell.skip_line_feeds()
        with ScreenIo = shell.ResumingScreen {} { run_view(edit state, folder) }
      }),
      () => keeper.keep_up(folder),
    )
  }

  match ending {
    :quit => (0, received)
    :interrupted => (130, received)  // as a shell reports Ctrl-C
  }
}

fn run_view(edit state: App, folder: Path) -> ui.Ending {
  // A terminal's settings don't tell what it can show, so the screen always has the card's colors.
  options = ui.Options { uses_mouse: false, palette: art.palette, redraw_on: keeper.news }

  // allow(unused-provider): the stopwatch has to read the real clock
  with Clock = pauses.PausingClock {}, ScreenIo = pauses.PausingScreen {} {
    ui.run(edit state, options, (edit draft, edit provider) => with ui.View = edit provider {
      view.show(edit draft, folder)
    })
  }
}

fn main() -> u8 {
  // However the table closes, its picture is then saved, or else printed.
  claim after run_on_screen returned _ { keep_picture called }
  claim after run_on_screen failed _ { keep_picture called }
  claim if keep_picture returned false { result == 1 }
  claim before keep_picture(kept, _) {
    every run_on_screen(closed, _) returned _ { kept.drawing == closed.drawing }
  }

  // Then the piece has its last try, and the exit code says if that failed.
  claim after keep_picture returned _ { keep_piece called }
  claim if keep_piece returned false { result == 1 }

  // The table only opens on a folder that has taken a trial card.
  claim before run_on_screen(_, opened) { cards.try_folder(opened) returned _ }

  // This call starts a countdown, and its signal takes the place of the exit code.
  claim before Signals.exit_with_signal(_) {
    keep_picture returned true and keep_piece returned true
  }

  options = cli.read<Options>("painter") catch e { return cli.report(e) }
  folder: Path = if options.folder is some(named) { named.path() } else { "cards" }

  // It's kinder to find a bad folder now than after the painter has spent their strength.
  cards.try_folder(folder) catch e { return io.report(1, "painter: can't keep cards there: {e}") }

  // Once the terminal is put back, a Ctrl-C that's still held is a signal. The screen takes these
  // while it's open, and after that they're left unread, so that none can cut the last save short.
  sockets.receive_signals([:int, :term, :hup, :quit], _ => with Keeper = keeper.Desk.new() {
    var state = App.new(options.pace)
    state.start_with(shelf.read(folder, Keeper.place()))
    (exit_code, received) = run_on_screen(edit state, folder) catch e {
      (io.report(1, "painter: can't use the terminal: {e}"), none)
    }

    has_card = keep_picture(edit state, folder)
    if not keep_piece(state, folder) or not has_card { return 1 }
    if received is some(signal) { Signals.exit_with_signal(signal) }
    exit_code
  })
}

// Saves the picture and shows its card. Returns false if it could only be printed.
fn keep_picture(edit state: App, folder: Path) -> Bool {
  claim state.drawing == old state.drawing
  claim if result {
    state.has_nothing_to_lose()
  } else {
    any Console.print(text) returned _ { text == art.card(state.drawing.picture()) }
  }

  cards.save_if_new(edit state, folder) catch e {
    Console.print(art.card(state.drawing.picture()))
    _ = io.report(1, "painter: can't save the card, so it's printed above: {e}")
    return false
  }

  if cards.to_show(state, folder) is some(card) {
    Console.print("{art.card(card.picture)}Saved as {folder.display()}/{card.name}")
  }

  true
}

// Makes the last try to keep the piece. Returns false if that fails.
fn keep_piece(state: App, folder: Path) -> Bool {
  claim result == (keeper.keep_now returned none)
  claim result or io.report called

  Keeper.note(state, Clock.now())
  reason = keeper.keep_now(folder) else return true
  _ = io.report(1, "painter: this piece isn't being kept: {reason}")
  false
}
