// The shelf, which is a subfolder with one file for each piece.
//
// Its calls on files are made by other threads, so that a slow disk doesn't hold up the keys.
import cores
import file_changes { Snapshot }
import io
import ./piece { Record, Version }

// Where one table keeps one piece.
pub type Place {
  name: Text? = none,

  // What the file may hold and still be this table's to write over. That's what was last found
  // there, and what was last sent, since a save that fails may still have been made.
  ours: List<Version> = [],

  // The table's latest version, once that's safely in the file.
  kept: Version? = none,
  was_changed_here: Bool = false,
}

// For a piece that has no file yet.
pub fn Place.new() -> Place { Place {} }

// For a piece that was read from this file.
pub fn Place.of(name: Str, version: Version) -> Place {
  Place { name, ours: [version], kept: version }
}

pub fn Place.has_kept(self, version: Version) -> Bool { @kept == version }

// Puts the record in its file, or in a new one if that's no longer this table's.
pub fn Place.keep(edit self, folder: Path, record: Record) {
  if not @has_kept(record.version) {
    @kept = none
    @was_changed_here = true
  }

  while @name is some(name) {
    path = piece_path(folder, name)
    seen = cores.without_blocking(() => file_changes.snapshot(path))
    found = piece.decode(seen.bytes else [])
    if found is some(had) and @ours.has(had.version) {
      if @kept is not none { return }
      @ours = [had.version, record.version]
      if not replace(seen, path, record) { continue }
      @kept = record.version
      return
    }

    // With no new change, there's only something to rescue if this table's work was written over.
    if @kept is not none and (seen.bytes is none or not @was_changed_here) { return }
    break
  }

  @add(folder, record)
}

// Returns false if the file has changed since it was seen.
fn replace(seen: Snapshot, path: Path, record: Record) -> Bool {
  cores.without_blocking(
    () => seen.replace_if_unchanged(path, record.encode())
  ) catch io.Error { reason: :changed, .. } {
    return false
  }

  true
}

fn Place.add(edit self, folder: Path, record: Record) {
  @kept = none
  @ours = [record.version]
  taken = Set.of(cores.without_blocking(() => {
    io.make_folders(shelf_path(folder))
    io.list_names(shelf_path(folder))
  }))

  var number = 0
  loop {
    number += 1
    name = "piece-{number.zero_pad(3)}"
    if taken.has(name) { continue }

    // Another painter who shares the folder may have just taken this name.
    @name = name
    cores.without_blocking(
      () => io.save_new(piece_path(folder, name), record.encode())
    ) catch io.Error { reason: :exists, .. } {
      continue
    }

    @kept = record.version
    return
  }
}

fn shelf_path(folder: Path) -> Path { "{folder}/pieces" }

fn piece_path(folder: Path, name: Str) -> Path { "{folder}/pieces/{name}" }
