// The shelf, which is a subfolder with one file for each piece.
//
// While a piece is kept, other threads make the calls on files, so that the keys go on working.
import cores
import file_changes { Snapshot }
import io
import system
import zone { Zone }
import ./listing { Entry, Listing }
import ./piece { CardNote, Record, Version }

// Reads every piece. `on_table` is where this table keeps its own.
pub fn read(folder: Path, on_table: Place) -> Listing {
  names = io.list_names(shelf_path(folder)) catch e {
    return if e.reason is :missing { Listing.empty() } else { Listing.failed(e.reason) }
  }

  local = zone.local(system.time_zone()) catch _ { Zone.new_utc() }
  var entries = List<Frozen<Entry>>(), unreadable = 0
  for name in names {
    // A save's draft is hidden, and so are the files that a file manager leaves.
    if name.starts_with(".") { continue }
    found = read_piece(folder, name) catch e {
      if e.reason is :is_folder { continue }
      none
    }

    if found is some(record) {
      date = local.to_local(record.version.changed).date
      is_on_table = on_table.name == name and on_table.ours.has(record.version)
      entries.push(Frozen.of(Entry { name, record, date, is_on_table }))
    } else {
      unreadable += 1
    }
  }

  Listing.of(entries, unreadable)
}

// Returns none if the file isn't a piece. A stray file may be huge, so its start is read first.
pub fn read_piece(folder: Path, name: Str) -> Record? {
  file = io.open(piece_path(folder, name))
  if file.read_exact(0, piece.heading.size) != piece.heading { return none }
  piece.decode(file.read_all())
}

// Where one table keeps one piece.
pub type Place {
  name: Text? = none,

  // What the file may hold and still be this table's to write over. That's what was last found
  // there, and what was last sent, since a save that fails may still have been made.
  ours: List<Version> = [],

  // The table's latest version, once that's safely in the file.
  kept: Version? = none,
  pub readonly was_changed_here: Bool = false,

  // The piece's last card, as this table knew it when it last read or wrote the file.
  card: CardNote? = none,
}

// For a piece that has no file yet.
pub fn Place.new() -> Place { Place {} }

// For a piece that was read from this file.
pub fn Place.of(name: Str, record: Record) -> Place {
  Place { name, ours: [record.version], kept: record.version, card: record.card }
}

pub fn Place.has_kept(self, version: Version) -> Bool { @kept == version }

// Puts the record in its file, or in a new one if that's no longer this table's.
pub fn Place.keep(edit self, folder: Path, record: Record) {
  // All that's ever replaced is a file on the shelf that holds a version of this table's own.
  claim before Snapshot.replace_if_unchanged(seen, path, _) {
    (old @name is some(name) and path == piece_path(folder, name))
      and seen.bytes is some(file)
      and file.starts_with(piece.heading)
      and last piece.decode(file) returned some(had)
      and (had.version == record.version or (old @ours).has(had.version))
  }

  claim every version in @ours { version == record.version or (old @ours).has(version) }

  // A change only counts as kept once it has been written.
  claim if succeeds { @has_kept(record.version) }
  claim if @has_kept(record.version) and not (old self).has_kept(record.version) {
    any Snapshot.replace_if_unchanged(_, _, file) returned _ { is_file_of(file, record.version) }
      or any io.save_new(_, file, _) returned _ { is_file_of(file, record.version) }
  }

  if not @has_kept(record.version) {
    @kept = none
    @was_changed_here = true
  }

  while @name is some(name) {
    path = piece_path(folder, name)
    seen = cores.without_blocking(() => file_changes.snapshot(path))
    found = piece.decode(seen.bytes else [])
    if found is some(had) and @ours.has(had.version) {
      // Another table may have made a card without changing the piece.
      latest = if record.card == @card { Record { ..record, card: had.card } } else { record }
      if @kept is not none and latest == had { return }
      @ours = [had.version, record.version]
      if not replace(seen, path, latest) { continue }
      return @note_kept(record)
    }

    // With no new change, there's only something to rescue if this table's work was written over.
    if @kept is not none and (seen.bytes is none or not @was_changed_here) { return }
    break
  }

  @add(folder, record)
}

spec fn is_file_of(file: [u8], version: Version) -> Bool {
  any Record.encode(record) returned encoded { record.version == version and encoded == file }
}

// Returns false if the file has changed since it was seen.
fn replace(seen: Snapshot, path: Path, record: Record) -> Bool {
  cores.without_blocking(
    () => seen.replace_if_unchanged(path, record.encode())
  ) catch io.Error { reason: :changed, .. } {
    return false
  }

  true
}

fn Place.add(edit self, folder: Path, record: Record) {
  @kept = none
  @ours = [record.version]
  taken = Set.of(cores.without_blocking(() => {
    io.make_folders(shelf_path(folder))
    io.list_names(shelf_path(folder))
  }))

  var number = 0
  loop {
    number += 1
    name = "piece-{number.zero_pad(3)}"
    if taken.has(name) { continue }

    // Another painter who shares the folder may have just taken this name.
    @name = name
    cores.without_blocking(
      () => io.save_new(piece_path(folder, name), record.encode())
    ) catch io.Error { reason: :exists, .. } {
      continue
    }

    return @note_kept(record)
  }
}

fn Place.note_kept(edit self, record: Record) {
  @kept = record.version
  @card = record.card
}

fn shelf_path(folder: Path) -> Path { "{folder}/pieces" }

fn piece_path(folder: Path, name: Str) -> Path { "{folder}/pieces/{name}" }
