// Saves pictures as cards, which are numbered files in one folder.
import file_changes
import io
import ./app { App }
import ./art
import ./picture { Picture }

// Makes the folder, and fails unless it can take a card. The trial file has no name, so it takes no
// card's number, meets no other painter's, and is gone once it's closed.
pub fn try_folder(folder: Path) {
  io.make_folders(folder)
  _ = io.list_names(folder)  // A save needs these to number its card.
  trial = file_changes.create_unnamed(folder)
  trial.add(art.card(Picture.blank(:flower)))
  trial.close()
}

// Saves the picture, unless it's blank or was the last one saved.
pub fn save_if_new(edit state: App, folder: Path) {
  // The picture only counts as saved once a card of it has been written, under that name.
  claim before App.note_saved(noted, name) {
    last io.save_new(path, text, _) returned _
      and text == art.card(noted.drawing.picture())
      and path == card_path(folder, name)
  }

  claim if succeeds { state.has_nothing_to_lose() } else { state == old state }
  claim state.differs_only_in_card(old state)
  claim if (old state).has_nothing_to_lose() { succeeds and io.save_new never called }

  sheet = state.unsaved() else return
  text = art.card(sheet)
  io.make_folders(folder)
  taken = Set.of(io.list_names(folder))
  var number = 0
  loop {
    number += 1
    name = "card-{number.zero_pad(3)}.txt"
    if taken.has(name) { continue }

    // Another painter who shares the folder may have just taken this name.
    io.save_new(card_path(folder, name), text) catch io.Error { reason: :exists, .. } { continue }
    state.note_saved(name)
    return
  }
}

fn card_path(folder: Path, name: Str) -> Path { "{folder}/{name}" }
