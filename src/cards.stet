// Saves pictures as cards, which are numbered files in one folder.
import io
import ./app { App }
import ./art

// Saves the picture, unless it's blank or was the last one saved.
pub fn save_if_new(edit state: App, folder: Path) {
  // The picture only counts as saved once its card has been written.
  claim before App.note_saved(_, _) { io.save_new returned _ }

  sheet = state.unsaved() else return
  text = art.card(sheet)
  io.make_folders(folder)
  taken = Set.of(io.list_names(folder))
  var number = 0
  loop {
    number += 1
    name = "card-{number.zero_pad(3)}.txt"
    if taken.has(name) { continue }

    // Another painter who shares the folder may have just taken this name.
    io.save_new("{folder}/{name}", text) catch io.Error { reason: :exists, .. } { continue }
    state.note_saved(name)
    return
  }
}
