// Keeps the piece that's on the table, in a task of its own, so that no key waits for the disk.
import cores
import io
import system { FsError }
import tasks
import ./app { App }
import ./pauses
import ./piece { Record, Version }
import ./shelf { Place }

// A disk that has stopped answering mustn't hold the table, or leave the painter untold.
const time_to_try = 15s

// Another table may open this one's latest version and change it. That's noticed within this time.
const check_gap = 500ms

// Woken when a try is due or has ended.
const progress = tasks.Notify.new()

// Woken when `Keeper.problem` has a new answer.
pub const news = tasks.Notify.new()

pub shared port Keeper = Desk {
  note,
  problem,
  place,
  is_due,
  holds_kept_work,
  is_trying,
  begin_try,
  end_try,
}

// One sheet's time on the table. It has no record until the sheet is a piece.
data Sitting {
  sheet_number: Size = 0,
  record: Record? = none,
  place: Place = Place.new(),
  problem: FsError? = none,
}

fn Sitting.of(state: App) -> Sitting {
  entry = state.reopened else return Sitting { sheet_number: state.sheet_number }
  place = Place.of(entry.name, entry.record)
  Sitting { sheet_number: state.sheet_number, record: entry.record, place }
}

pub type Desk { sitting: Sitting = Sitting {}, is_due: Bool = false, is_trying: Bool = false }

pub fn Desk.new() -> Desk { Desk {} }

// Looks at the table, and asks for a try if its piece has changed or has a new card.
fn Desk.note(edit self, state: App, now: Moment) {
  if @sitting.sheet_number != state.sheet_number { @sitting = Sitting.of(state) }

  piece = state.piece()
  if @sitting.record is none and not piece.drawing.is_begun() { return }
  changed = if @sitting.record is some(last) and last.version.piece == piece {
    last.version.changed
  } else {
    now
  }

  record = Record { version: Version { piece, changed }, card: state.cards.in_piece }
  if @sitting.record == record { return }
  @sitting.record = record
  @is_due = true
  progress.wake_all()
}

// Why the piece on the table isn't being kept, if its last try failed.
fn Desk.problem(self) -> FsError? { @sitting.problem }

fn Desk.place(self) -> Place { @sitting.place }

fn Desk.is_due(self) -> Bool { @is_due }

fn Desk.holds_kept_work(self) -> Bool { @sitting.place.was_changed_here and @problem() is none }

fn Desk.is_trying(self) -> Bool { @is_trying }

fn Desk.begin_try(edit self) -> Sitting {
  @is_due = false
  @is_trying = true
  @sitting
}

fn Desk.end_try(edit self, tried: Sitting) {
  @is_trying = false
  progress.wake_all()
  if tried.sheet_number != @sitting.sheet_number { return }
  if tried.problem != @sitting.problem { news.wake_all() }
  @sitting = Sitting { ..tried, record: @sitting.record }
}

// Keeps each change, until it's canceled. Those that come during a try are kept together.
pub fn keep_up(folder: Path) {
  loop {
    is_due = progress.wait_until(check_gap, () => Keeper.is_due())
    if tasks.is_canceled() { return }
    if is_due or Keeper.holds_kept_work() {
      pauses.leave_out_stalls(() => { _ = keep_now(folder) })
    }
  }
}

// Waits for any try that's under way, and makes another. A signal doesn't cut either short.
// Returns why the piece isn't kept, if it isn't.
pub fn keep_now(folder: Path) -> FsError? {
  _ = tasks.uncanceled(forever, () => progress.wait_until(() => not Keeper.is_trying()))
  var sitting = Keeper.begin_try()
  if sitting.record is some(record) {
    sitting.problem = try_to_keep(edit sitting.place, folder, record)
  }

  Keeper.end_try(sitting)
  sitting.problem
}

fn try_to_keep(edit place: Place, folder: Path, record: Record) -> FsError? {
  tasks.uncanceled(time_to_try, () => place.keep(folder, record)) catch e {
    if place.has_kept(record.version) { return none }
    return match e {
      io.Error(failure) => failure.reason
      cores.Interrupted(_) => :busy
    }
  }

  none
}
