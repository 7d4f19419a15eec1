import file_details
import sim
import system { FakeDisk, FakeEnv }
import tasks
import ./grid { Direction }
import ./samples { record_after, strokes }

with Fs, Disk, FileInfo, FileControl = FakeDisk.new(), Env = FakeEnv.new()

// Each stroke takes a second.
fn record_of(directions: [Direction]) -> Record {
  record_after(strokes(directions), Moment.from_seconds(directions.size))
}

// What the files hold, by name.
fn on_shelf() -> List<Record?> {
  names = io.list_names("ward/pieces").filter(name => name.starts_with("piece-"))
  names.map(name => piece.decode(Fs.files["ward/pieces/{name}"]))
}

const first_file = "ward/pieces/piece-001"
const cross: Record = record_of([:right])
const up: Record = record_of([:right, :up])
const down: Record = record_of([:right, :down])

fn drawn(record: Record) -> Place {
  var place = Place.new()
  place.keep("ward", record)
  place
}

fn reopened(record: Record) -> Place { Place.of("piece-001", record) }

test "a piece stays in one file as it changes, and another piece gets another" {
  var place = drawn(cross)
  place.keep("ward", up)
  _ = drawn(cross)
  expect on_shelf() == [up, cross] and place.has_kept(up.version)
  expect io.list_names("ward/pieces") == ["piece-001", "piece-002"]
}

test "tables that change a piece at once each keep their version" {
  set_time_limit(120s)
  _ = drawn(cross)
  Fs.supports_links = each(true, false)
  Fs.supports_new_renames = Fs.supports_links
  versions = [up, down, record_of([:right, :left])]
  simulate(only: [:slow], () => tasks.each_index(3, i => {
    var place = reopened(cross)
    place.keep("ward", versions[i])
  }))

  expect on_shelf().size == 3 and versions.all(version => on_shelf().has(version))
}

test "a table's version is rescued if another table went on from it" {
  var first = drawn(cross), second = reopened(cross)
  second.keep("ward", up)
  first.keep("ward", cross)
  first.keep("ward", cross)
  expect on_shelf() == [up, cross]
}

test "a table that only looked at a piece writes nothing" {
  var first = drawn(cross), second = reopened(cross)
  first.keep("ward", up)
  second.keep("ward", cross)
  expect on_shelf() == [up]
}

test "a file that's damaged under a table is left alone, and the piece gets another" {
  var place = drawn(cross)
  Fs.files[first_file] = copy "hello".bytes
  latest = each(cross, up)
  place.keep("ward", latest)
  expect on_shelf() == [none, latest] and Fs.files[first_file] == "hello"
}

test "a piece that was cleared away only comes back if it's changed" {
  var place = drawn(cross)
  io.remove(first_file)
  place.keep("ward", cross)
  expect on_shelf().is_empty()
  place.keep("ward", up)
  expect on_shelf() == [up]
}

test "whatever the disk does, a piece that's called kept lasts, and no file holds half of one" {
  var place = Place.new()
  simulate(
    () => for record in [cross, up] {
      place.keep("ward", record) catch _ {}
    }
  )
  Disk.restart(Sim.below(9))
  left = on_shelf() catch io.Error { reason: :missing, .. } { [] }
  expect left == [up] or (not place.has_kept(up.version) and (left == [cross] or left.is_empty()))
}

test "a try that works after any failure leaves one file, which lasts" {
  var place = Place.new()
  simulate(
    () => for record in [cross, up] {
      place.keep("ward", record) catch _ {}
    }
  )
  latest = each(up, down)
  place.keep("ward", latest)
  Disk.restart(Sim.below(9))
  expect on_shelf() == [latest]
}

fn listed(on_table: Place = Place.new()) -> Listing { read("ward", on_table) }

fn changed_at(seconds: Int) -> Record {
  Record { ..cross, version: Version { ..cross.version, changed: Moment.from_seconds(seconds) } }
}

type Second = Int where 0 <= it <= 5

test "pages of eight show each piece once, the latest changed first, and then start again" (
  seconds: List<Second>,
) {
  for second in seconds { _ = drawn(changed_at(second)) }
  var pages = listed(), shown = List<Frozen<Entry>>()
  for _ in 0..seconds.size.ceil_div(8) {
    expect pages.shown_count() == min(8, seconds.size - shown.size)
    for slot in 0..8 {
      if pages.at(slot) is some(entry) { shown.push(entry) }
    }

    pages.show_older()
  }

  expect pages == listed() and pages.has_older() == (seconds.size > 8) and pages.warning() is none
  expect shown.map(entry => entry.record) == seconds.sorted().reversed().map(at => changed_at(at))
  expect Set.of(shown.map(entry => copy entry.name)).size == seconds.size
}

test "a piece's date is the local one" {
  (setting, day) = each(("UTC", 2), ("JST-9", 2), ("EST5", 1), ("Nowhere/Known", 2))
  Env.vars["TZ"] = setting
  _ = drawn(changed_at(25 * 3600))
  expect listed().entries is [entry] and entry.date.day == day
}

test "what can't be read as a piece is counted, but folders and hidden files aren't" {
  _ = drawn(cross)
  Fs.files["ward/pieces/my rose"] = up.encode()
  Fs.files["ward/pieces/.DS_Store"] = []
  Fs.files["ward/pieces/old/piece-001"] = up.encode()
  Fs.files["ward/pieces/empty"] = []
  expect listed().entries.map(entry => entry.record) == [up, cross]
  expect listed().warning() == "1 piece can't be read."
  Fs.files["ward/pieces/short"] = copy up.encode()[..50]
  file_details.chmod(first_file, 0)
  file_details.make_symlink("nowhere", "ward/pieces/link")
  expect listed().entries.size == 1 and listed().warning() == "4 pieces can't be read."
}

test "a shelf that can't be listed isn't taken for an empty one" {
  Fs.files["ward/pieces"] = []
  expect listed().warning() == "The shelf can't be read: it isn't a folder."
}

test "a file is the table's own piece until another table changes it" {
  _ = drawn(cross)
  var mine = drawn(cross), theirs = Place.of("piece-002", cross)
  Fs.free_bytes = 0
  expect mine.keep("ward", up) fails io.Error { reason: :full, .. }
  expect listed(mine).entries.map(entry => entry.is_on_table) == [true, false]
  Fs.free_bytes = 1 << 20
  theirs.keep("ward", down)
  expect listed(mine).entries.all(entry => not entry.is_on_table)
}

fn with_card(record: Record) -> Record {
  Record { ..record, card: CardNote.of("card-001.txt", "a card") }
}

test "one table's card and another's change make one piece" {
  var first = drawn(cross), second = reopened(cross)
  second.keep("ward", with_card(cross))
  first.keep("ward", up)
  expect on_shelf() == [with_card(up)]
}

test "a card isn't noted over another table's change" {
  var first = drawn(cross), second = reopened(cross)
  first.keep("ward", up)
  second.keep("ward", with_card(cross))
  expect on_shelf() == [up]
}
